// The teacher's password comes from TEACHER_PASSWORD, at each start.
import server/scenarios { TestClient, as_user, kill, power_loss, start_command, start, stored_rows }
import ./classroom { start_lesson, try_to_log_in, with_server }

with scenarios

fn restart(name: Str, password: Str) {
  start(["TEACHER_NAME={name}", "TEACHER_PASSWORD={password}"])
}

test "a new password shuts out the old one and its tokens, and nobody else" {
  with_server(() => {
    lesson = start_lesson()
    restart("teacher", "teacher password")
    expect lesson.teacher.get("/students").status() == 200

    restart("teacher", "a new password")
    expect lesson.teacher.get("/students").status() == 401
    expect try_to_log_in("teacher", "teacher password").status() == 401
    expect try_to_log_in("teacher", "a new password").status() == 200
    expect lesson.take_run().status() == 204 and lesson.student.get("/exercises").status() == 200

    restart("aziza", "a third password")
    expect try_to_log_in("aziza", "a third password").status() == 401
    aziza = as_user("aziza").with_login(try_to_log_in("aziza", "aziza password"))
    expect aziza.get("/students").status() == 403
    expect lesson.student.get("/exercises").status() == 200
  })
}

test "a new name adds a second teacher, and neither can remove the other" {
  with_server(() => {
    restart("colleague", "colleague password")
    logins = ["teacher", "colleague"].map(name => try_to_log_in(name, "{name} password"))
    teachers = logins.map(login => as_user(login.text_at("name")).with_login(login))
    for at, teacher in teachers {
      expect teacher.delete("/students/{logins[1 - at].text_at("id")}").status() == 403
    }

    for teacher in teachers { expect teacher.get("/students").status() == 200 }
  })
}

test "a password that a new teacher couldn't have stops the start, and changes nothing" {
  with_server(() => {
    lesson = start_lesson()
    (password, reason) = each(
      ("short", "8 to 4096 characters"),
      ("password123", "most common"),
      (" ".repeat(10), "only spaces"),
      ("a tab\tinside", "control character"),
    )

    kill()
    rows = stored_rows()
    refused = start_command("TEACHER_PASSWORD='{password}'")
    expect refused.wait_for_exit(10s) == 2 and refused.stderr().contains(reason)
    expect stored_rows() == rows

    restart("teacher", "teacher password")
    expect lesson.teacher.get("/students").status() == 200
  })
}

test "whatever fails during the start, the password ends up changed" {
  set_time_limit(120s)
  with_server(() => {
    lesson = start_lesson()
    simulate(() => restart("teacher", "a new password"))
    expect lesson.teacher.get("/students").status() == 401
    expect try_to_log_in("teacher", "teacher password").status() == 401
    expect try_to_log_in("teacher", "a new password").status() == 200
  })
}

// Aziza is a student. The others are teachers, once a start has named them and given a password.
table Named   | setting: Str   | account: Str {
  teacher     | "teacher"      | "teacher"
  in_capitals | "TEACHER"      | "teacher"
  colleague   | "t@example.uz" | "t@example.uz"
  student     | "aziza"        | "aziza"
  nobody      | ""             | ""
}

table Given | setting: Str {
  first     | "teacher password"
  second    | "a new password"
  padded    | " a new password "
  unset     | ""
}

type Starts = List<(Named, Given)> where it.size <= 5

data Session { account: Text, client: TestClient, is_live: Bool = true }

test "after any starts, an account opens only to its latest password, and tokens made since" (
  starts: Starts,
) {
  set_time_limit(120s)
  with_server(() => {
    lesson = start_lesson()
    var passwords: Map<Text, Text> =
      Map.of_pairs([("teacher", "teacher password"), ("aziza", "aziza password")])
    var sessions: List<Session> = [
      Session { account: "teacher", client: lesson.teacher },
      Session { account: "aziza", client: lesson.student },
    ]

    for (named, given) in starts {
      power_loss()
      restart(named.setting, given.setting)
      if named is not :student | :nobody
          and given is not :unset
          and passwords.get(named.account) != given.setting {
        passwords[named.account] = given.setting
        for edit session in sessions {
          if session.account == named.account { session.is_live = false }
        }
      }

      for account, password in passwords {
        login = try_to_log_in(account, password)
        expect login.status() == 200
        sessions.push(Session { account, client: as_user(account).with_login(login) })
        for other in Given.all.filter(other => other is not :unset and other.setting != password) {
          expect try_to_log_in(account, other.setting).status() == 401
        }
      }

      for session in sessions {
        if_live = if session.account == "aziza" { 403 } else { 200 }
        expect session.client.get("/students").status()
          == if session.is_live { if_live } else { 401 }
      }

      expect lesson.take_run().status() == 204
    }
  })
}
