import server/scenarios
import ../classroom {
  add_runner, failed, is_idle, join, log_in, marks, reached, run_job, start_abc_lesson, with_server,
}

with scenarios

test "making a runner's key takes the teacher, and their password" {
  with_server(() => {
    for client in [log_in("teacher"), join("aziza")] {
      expect client.post("/runners", `{"label":"lab","password":"aziza password"}`).status() == 403
    }
  })
}

test "a runner's key doesn't open the class's routes, and can be revoked" {
  with_server(() => {
    teacher = log_in("teacher")
    runner = add_runner(teacher, "lab")
    expect runner.get("/exercises").status() == 401 and runner.get("/runners").status() == 401

    listed = teacher.get("/runners")
    expect listed.text_at("items.0.label") == "lab"
    expect teacher.delete("/runners/{listed.text_at("items.0.id")}").status() == 204
    expect teacher.get("/runners").int_at("items.size") == 0
  })
}

test "a runner's results stand after its key is revoked" {
  with_server(() => {
    var lesson = start_abc_lesson()
    lesson.submit(["p"])
    run_job(lesson, "p's trial", reached([1]))
    run_job(lesson, "p on bug 0", failed)

    id = lesson.teacher.get("/runners").text_at("items.0.id")
    expect lesson.teacher.delete("/runners/{id}").status() == 204
    lesson.runner = add_runner(lesson.teacher, "another")
    expect marks(lesson) == (:finished, 1, 2) and is_idle(lesson)
  })
}
