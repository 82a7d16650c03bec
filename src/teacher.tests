// The teacher's password comes from TEACHER_PASSWORD, at each start.
import json
import server/scenarios {
  Reply, TestClient, anonymous, as_user, kill, start_command, start, stored_rows,
}
import ./classroom { start_lesson, with_server }

with scenarios

fn restart(name: Str, password: Str) {
  start(["TEACHER_NAME={name}", "TEACHER_PASSWORD={password}"])
}

fn try_to_log_in(name: Str, password: Str) -> Reply {
  anonymous().post("/login", json.object().put("name", name).put("password", password).finish())
}

test "a new password shuts out the old one and its tokens, and nobody else" {
  with_server(() => {
    lesson = start_lesson()
    restart("teacher", "teacher password")
    expect lesson.teacher.get("/students").status() == 200

    restart("teacher", "a new password")
    expect lesson.teacher.get("/students").status() == 401
    expect try_to_log_in("teacher", "teacher password").status() == 401
    expect try_to_log_in("teacher", "a new password").status() == 200
    expect lesson.take_run().status() == 204 and lesson.student.get("/exercises").status() == 200

    restart("aziza", "a third password")
    expect try_to_log_in("aziza", "a third password").status() == 401
    aziza = as_user("aziza").with_login(try_to_log_in("aziza", "aziza password"))
    expect aziza.get("/students").status() == 403
    expect lesson.student.get("/exercises").status() == 200
  })
}

test "a password that a new teacher couldn't have stops the start, and changes nothing" {
  with_server(() => {
    lesson = start_lesson()
    (password, reason) = each(
      ("short", "8 to 4096 characters"),
      ("password123", "most common"),
      (" ".repeat(10), "only spaces"),
      ("a tab\tinside", "control character"),
    )

    kill()
    rows = stored_rows()
    refused = start_command("TEACHER_PASSWORD='{password}'")
    expect refused.wait_for_exit(10s) == 2 and refused.stderr().contains(reason)
    expect stored_rows() == rows

    restart("teacher", "teacher password")
    expect lesson.teacher.get("/students").status() == 200
  })
}
