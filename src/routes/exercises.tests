import server/scenarios { anonymous, kill, start, stored_rows }
import ../classroom { failed, join, log_in, sign_exercise, start_lesson, submit, with_server }

with scenarios

test "the teacher publishes an exercise" {
  with_server(() => {
    published = log_in("teacher").post("/exercises", sign_exercise)
    expect published.status() == 201 and published.int_at("bugs") == 3
    expect anonymous().post("/exercises", sign_exercise).status() == 401
  })
}

test "a refusal says which bug is wrong, and why" {
  with_server(() => {
    teacher = log_in("teacher")
    for (right, wrong, code, bug) in [
      (`"line":2`, `"line":5`, "no_such_line", "bugs[0]"),
      ("return n", "return 1", "changes_nothing", "bugs[1]"),
      ("return 2", "return n", "planted_twice", "bugs[2]"),
    ] {
      refused = teacher.post("/exercises", sign_exercise.replace(right, wrong))
      expect refused.status() == 400 and refused.contains(code) and refused.contains(bug)
    }
  })
}

test "a student reads the program, but nothing of its bugs except their number" {
  with_server(() => {
    path = classroom.publish(log_in("teacher"))
    shown = join("aziza").get(path)
    expect shown.text_at("program").starts_with("def sign(n):\n") and shown.int_at("bugs") == 3
    expect not shown.contains("n <= 0") and not shown.contains("Try the edge.")
    expect anonymous().get(path).status() == 401
  })
}

test "exercises are listed in pages, oldest first" {
  with_server(() => {
    (teacher, aziza) = (log_in("teacher"), join("aziza"))
    (older, newer) = (classroom.publish(teacher), classroom.publish(teacher))
    first = aziza.get("/exercises?limit=1")
    second = aziza.get("/exercises?limit=1&from={first.text_at("next")}")
    expect older.ends_with(first.text_at("items.0.id"))
    expect newer.ends_with(second.text_at("items.0.id")) and not second.body.contains("next")
  })
}

test "a removed exercise's tests and runs go, and no other exercise's do" {
  with_server(() => {
    lesson = start_lesson()
    lesson.submit(["a", "b"])
    run = lesson.take_run()
    _ = submit(lesson.student, classroom.publish(lesson.teacher), [("kept", "code")])

    for status in [204, 404] {
      expect lesson.teacher.delete(lesson.exercise).status() == status
    }

    expect stored_rows("test_code").size == 1
    expect lesson.report().status() == 404 and lesson.finish(run, failed).status() == 410
    expect lesson.take_run().text_at("test_name") == "kept"
  })
}

test "bugs that only change a line's indentation are published" {
  with_server(() => {
    form = `{"title":"Indent","program":"if x:\n  a()\n  b()\n",`
      + `"bugs":[{"line":3,"replacement":"b()"},{"line":3,"replacement":" b()"}]}`
    published = log_in("teacher").post("/exercises", form)
    expect published.status() == 201 and published.int_at("bugs") == 2
  })
}

test "an exercise is open until it's closed, and closing or reopening it outlasts a crash" {
  with_server(() => {
    (teacher, aziza) = (log_in("teacher"), join("aziza"))
    published = teacher.post("/exercises", sign_exercise)
    id = published.text_at("id")
    expect published.json_at("closed") == "false"
    expect aziza.get("/exercises").json_at("items.0.closed") == "false"
    expect aziza.get("/exercises/{id}").json_at("closed") == "false"

    for (action, closed) in [("close", true), ("reopen", false)] {
      listed = json.object()
        .put("id", id)
        .put("title", "Sign")
        .put("bugs", 3)
        .put("closed", closed)
        .finish()
      for _ in 0..2 {
        reply = teacher.post("/exercises/{id}/{action}", "")
        expect reply.status() == 200 and reply.body == listed
      }

      kill()
      start([])
      expect aziza.get("/exercises").json_at("items.0") == listed
      expect aziza.get("/exercises/{id}").json_at("closed") == "{closed}"
    }
  })
}

test "only the teacher can close or reopen an exercise, and only one that exists" {
  with_server(() => {
    (lesson, is_closed) = (start_lesson(), each(false, true))
    if is_closed { _ = lesson.close() }
    for action in ["close", "reopen"] {
      expect lesson.student.post("{lesson.exercise}/{action}", "").status() == 403
      expect anonymous().post("{lesson.exercise}/{action}", "").status() == 401
      expect lesson.teacher.post("/exercises/unknown/{action}", "").status() == 404
      expect lesson.student.get(lesson.exercise).json_at("closed") == "{is_closed}"
    }
  })
}
