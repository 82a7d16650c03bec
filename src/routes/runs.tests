import tasks
import server/scenarios { wait }
import ../classroom { join, start_lesson, submit, with_server }

with scenarios

test "tests are tried on the correct program, in the order that they were submitted" {
  with_server(() => {
    lesson = start_lesson()
    _ = submit(join("bobur"), lesson.exercise, [("first", "code 1")])
    wait(1s)
    _ = submit(lesson.student, lesson.exercise, [("second", "code 2"), ("third", "code 3")])
    for at, name in ["first", "second", "third"] {
      run = lesson.take_run()
      expect run.text_at("test_name") == name and run.text_at("test_code") == "code {at + 1}"
      expect run.text_at("version") == "correct"
      expect run.text_at("program") == lesson.student.get(lesson.exercise).text_at("program")
    }

    expect lesson.take_run().status() == 204
  })
}

test "only a runner can take a run, and only until its key is revoked" {
  with_server(() => {
    lesson = start_lesson()
    lesson.submit(["a"])
    _ = lesson.teacher.delete("/runners/{lesson.teacher.get("/runners").text_at("items.0.id")}")
    for client in [lesson.student, lesson.teacher, lesson.runner] {
      expect client.post("/runs", "").status() == 401
    }
  })
}

test "runners that ask at the same time get different jobs" {
  with_server(() => {
    lesson = start_lesson()
    lesson.submit(["a", "b"])
    replies = simulate(only: [], () => tasks.map_index(3, _ => lesson.take_run()))
    runs = replies.filter(reply => reply.status() != 204)
    expect runs.map(run => run.text_at("test_name")).sorted() == ["a", "b"]
  })
}
