// What a revision does to the class's reports and runs.
import server/scenarios { move_clock, wait }
import ./classroom { Lesson, failed, job_of, passed, reached, start_abc_lesson, with_server }

with scenarios

// Takes the next run, which has to be this job, and ends it this way.
fn run_job(lesson: Lesson, job: Str, outcome: Str = passed) {
  run = lesson.take_run()
  expect job_of(run) == job and lesson.finish(run, outcome).status() == 200
}

fn is_idle(lesson: Lesson) -> Bool { lesson.take_run().status() == 204 }

// Whether the report is finished, its score, and what that's out of.
fn marks(lesson: Lesson) -> (Bool, Int, Int) {
  report = lesson.report()
  (report.json_at("finished") == "true", report.int_at("score"), report.int_at("out_of"))
}

test "a withdrawn bug stops counting, and counts again with its results when it's restored" {
  with_server(() => {
    lesson = start_abc_lesson()
    lesson.submit(["p", "q"])
    for outcome in [reached([1]), reached([2]), failed, failed] { lesson.run_next(outcome) }
    at_first = lesson.report().body
    for _ in 0..2 { expect lesson.withdraw(0).status() == 200 }

    refused = lesson.withdraw(1)
    expect refused.status() == 409 and refused.contains("last_bug")
    expect lesson.report().body
      == `{"finished":true,"score":1,"out_of":1,"catches":[{"bug":1,"by":"q"}],"survivors":[],`
        + `"redundant_tests":["p"],"invalid_tests":[],"stalled_tests":[],"withdrawn_bugs":[0]}`
    scores = lesson.teacher.get("{lesson.exercise}/scores")
    expect scores.int_at("items.0.score") == 1 and scores.int_at("items.0.out_of") == 1
    expect lesson.student.get(lesson.exercise).int_at("bugs") == 1
    expect lesson.student.get("/exercises").int_at("items.1.bugs") == 1

    expect lesson.restore(0).status() == 200
    expect lesson.report().body == at_first and marks(lesson) == (true, 2, 2) and is_idle(lesson)
    expect lesson.student.get(lesson.exercise).int_at("bugs") == 2
  })
}

test "a withdrawal ends its bug's runs for good, and an expired job is still one afterward" {
  with_server(() => {
    lesson = start_abc_lesson()
    lesson.submit(["p"])
    lesson.run_next(reached([1, 2]))
    canceled = lesson.take_run()
    expect job_of(canceled) == "p on bug 0" and lesson.withdraw(0).status() == 200
    expect lesson.finish(canceled, failed).status() == 410
    run_job(lesson, "p on bug 1")
    expect marks(lesson) == (true, 0, 1)

    _ = lesson.restore(0)
    expect marks(lesson) == (false, 0, 2) and lesson.finish(canceled, failed).status() == 410
    expect job_of(lesson.take_run()) == "p on bug 0"
    move_clock(6m)
    wait(3s)
    if each(false, true) { expect job_of(lesson.take_run()) == "p on bug 0" }
    expect lesson.report().json_at("stalled_tests") == `["p"]`
    _ = lesson.withdraw(0)
    expect lesson.report().json_at("stalled_tests") == "[]" and is_idle(lesson)
    _ = lesson.restore(0)
    expect lesson.report().json_at("stalled_tests") == `["p"]`
  })
}

test "a miss on a withdrawn bug doesn't count against its test" {
  with_server(() => {
    (lesson, is_withdrawn) = (start_abc_lesson(), each(true, false))
    lesson.submit(["p", "q"])
    for _ in 0..2 { lesson.run_next(reached([1, 2])) }
    run_job(lesson, "p on bug 0")
    if is_withdrawn { _ = lesson.withdraw(0) }
    run_job(lesson, if is_withdrawn { "p on bug 1" } else { "q on bug 1" })
  })
}

test "a student who first submits while a bug is withdrawn is paired with it once it's restored" {
  with_server(() => {
    lesson = start_abc_lesson()
    _ = lesson.withdraw(0)
    lesson.submit(["p"])
    lesson.run_next(reached([1]))
    expect marks(lesson) == (true, 0, 1) and is_idle(lesson)
    _ = lesson.restore(0)
    run_job(lesson, "p on bug 0", failed)
    expect marks(lesson) == (true, 1, 2)
  })
}
