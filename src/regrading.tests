// What regrading an exercise does to its runs, results and scores.
import tasks
import server/saved_state
import server/scenarios { anonymous, kill, start, stored_rows, wait }
import ./classroom {
  Lesson, failed, is_idle, job_of, marks, reached, run_job, sign_exercise, skip_ahead,
  start_abc_lesson, start_lesson, submit, take_job, timed_out, with_server,
}
import ./exercise { Bug, Exercise }
import ./samples
import ./state { State }

with scenarios

// Aziza has submitted one test, p.
fn lesson_with_p() -> Lesson {
  lesson = start_abc_lesson()
  lesson.submit(["p"])
  lesson
}

// A sound runner finds that p reaches lines 1 and 2, and fails only on bug 0. No other run is left.
fn grade_soundly(lesson: Lesson) {
  run_job(lesson, "p's trial", reached([1, 2]))
  run_job(lesson, "p on bug 0", failed)
  run_job(lesson, "p on bug 1")
  expect is_idle(lesson)
}

const ungraded = `{"finished":false,"final":false,"score":0,"out_of":2,"catches":[],"survivors":[],`
  + `"redundant_tests":[],"invalid_tests":[],"stalled_tests":[],"withdrawn_bugs":[]}`

fn submitted_at(lesson: Lesson) -> Text { lesson.scores().text_at("items.0.submitted_at") }

test "a regrade undoes a final 0 from a runner that failed a good test, and the exercise stays closed" {
  with_server(() => {
    lesson = lesson_with_p()
    lesson.run_next(failed)
    _ = lesson.close()
    expect marks(lesson) == (:final, 0, 2)
    at_first = submitted_at(lesson)
    wait(1s)

    reply = lesson.regrade()
    expect reply.status() == 200 and reply.int_at("bugs") == 2 and reply.json_at("closed") == "true"
    expect reply.body == lesson.student.get("/exercises").json_at("items.1")
    expect lesson.report().body == ungraded
    refused = submit(lesson.student, lesson.exercise, [("p", "p")])
    expect refused.status() == 409 and refused.text_at("error") == "closed"

    grade_soundly(lesson)
    expect marks(lesson) == (:final, 1, 2) and submitted_at(lesson) == at_first
  })
}

test "a regrade forgets the lines that a runner reported, and outlasts a crash" {
  with_server(() => {
    lesson = lesson_with_p()
    lesson.run_next(reached([]))
    expect marks(lesson) == (:finished, 0, 2)
    expect lesson.report().json_at("redundant_tests") == `["p"]`

    expect lesson.regrade().json_at("closed") == "false"
    kill()
    start([])
    expect lesson.report().body == ungraded and stored_rows("reached_lines").is_empty()

    grade_soundly(lesson)
    bugs = lesson.teacher.get("{lesson.exercise}/bugs")
    expect marks(lesson) == (:finished, 1, 2)
    expect bugs.int_at("bugs.0.caught") == 1 and bugs.int_at("bugs.1.missed") == 1
  })
}

test "a regrade takes back full marks from a runner that timed out on every broken copy" {
  with_server(() => {
    lesson = lesson_with_p()
    lesson.run_next(reached([1, 2]))
    for _ in 0..2 { lesson.run_next(timed_out) }
    expect marks(lesson) == (:finished, 2, 2)

    _ = lesson.regrade()
    grade_soundly(lesson)
    expect marks(lesson) == (:finished, 1, 2)
  })
}

test "bugs on a comment and an else are caught once the runner lists those lines, after a regrade" {
  with_server(() => {
    form = `{"title":"Else","program":"r = 0\n# count\nif n:\n  r = 1\nelse:\n  r = 2\n","bugs":[`
      + `{"line":2,"replacement":"n += 1"},{"line":5,"replacement":"elif n > 5:"},`
      + `{"line":6,"replacement":"  r = 3"}]}`
    lesson = start_lesson().on_new_exercise(form)
    lesson.submit(["p"])
    for outcome in [reached([1, 3, 6]), failed] { lesson.run_next(outcome) }
    _ = lesson.close()
    expect marks(lesson) == (:final, 1, 3)
    expect lesson.teacher.get("{lesson.exercise}/bugs").int_at("bugs.1.unreached") == 1

    _ = lesson.regrade()
    for outcome in [reached([1, 2, 3, 5, 6]), failed, failed, failed] { lesson.run_next(outcome) }
    expect marks(lesson) == (:final, 3, 3)
  })
}

test "a regrade ends the runs that are out, moves nobody in line, and touches no other exercise" {
  with_server(() => {
    aziza = start_abc_lesson()
    bobur = aziza.joined_by("bobur")
    other = bobur.on_new_exercise(sign_exercise)
    other.submit(["o"])
    for outcome in [reached([2]), failed] { other.run_next(outcome) }
    other_report = other.report().body

    aziza.submit(["p"])
    bobur.submit(["q"])
    kept = aziza.take_run()
    expect job_of(aziza, kept) == "p's trial" and aziza.regrade().status() == 200
    expect aziza.runner.get("/runs/{kept.text_at("id")}").status() == 410
    expect aziza.finish(kept, failed).status() == 410

    for job in ["q's trial", "p's trial"] { expect take_job(aziza) == job }
    expect aziza.finish(kept, failed).status() == 410
    expect other.report().body == other_report and marks(other) == (:finished, 1, 3)
    expect stored_rows("reached_lines").size == 1
  })
}

test "a regrade forgets results on a withdrawn bug, which stays withdrawn" {
  with_server(() => {
    lesson = lesson_with_p()
    grade_soundly(lesson)
    _ = lesson.withdraw(0)
    for _ in 0..2 { expect lesson.regrade().int_at("bugs") == 1 }
    run_job(lesson, "p's trial", reached([1, 2]))
    run_job(lesson, "p on bug 1")
    expect is_idle(lesson) and marks(lesson) == (:finished, 0, 1)

    _ = lesson.restore(0)
    expect marks(lesson) == (:unfinished, 0, 2)
    run_job(lesson, "p on bug 0", failed)
    expect is_idle(lesson) and marks(lesson) == (:finished, 1, 2)
  })
}

test "a regrade forgets that a job has expired, so it no longer goes last" {
  with_server(() => {
    aziza = lesson_with_p()
    _ = aziza.take_run()
    skip_ahead(6m)
    if each(false, true) { _ = aziza.take_run() }
    aziza.joined_by("bobur").submit(["q"])
    expect aziza.report().json_at("stalled_tests") == `["p"]`

    _ = aziza.regrade()
    skip_ahead(6m)
    expect aziza.report().body == ungraded
    for job in ["p's trial", "q's trial"] { run_job(aziza, job, failed) }
  })
}

test "a regrade that's repeated with its idempotency key gets the first reply, and forgets nothing" {
  with_server(() => {
    lesson = lesson_with_p()
    teacher = lesson.teacher.with_header("idempotency-key", "k".repeat(32))
    first = teacher.post("{lesson.exercise}/regrade", "")
    run_job(lesson, "p's trial", reached([1]))
    run_job(lesson, "p on bug 0", failed)

    again = teacher.post("{lesson.exercise}/regrade", "")
    expect first.status() == 200 and again.status() == 200 and again.body == first.body
    expect marks(lesson) == (:finished, 1, 2) and is_idle(lesson)
  })
}

test "only the teacher can regrade an exercise, and only one that exists" {
  with_server(() => {
    lesson = lesson_with_p()
    grade_soundly(lesson)
    expect lesson.student.post("{lesson.exercise}/regrade", "").status() == 403
    expect lesson.runner.post("{lesson.exercise}/regrade", "").status() == 401
    expect anonymous().post("{lesson.exercise}/regrade", "").status() == 401
    expect lesson.teacher.post("/exercises/unknown/regrade", "").status() == 404
    expect marks(lesson) == (:finished, 1, 2)
  })
}

test "a submission in older data, with no lines or saved place, starts afresh where it stands" {
  var state = State {}
  key: (Text, Text) = ("e", "aziza")
  state.exercises.insert("e", Exercise("Title", "a\nb", [Bug { line: 1, replacement: "x" }]))
  state.submit(saved_state.fake_tx("aziza", Moment.epoch() + 1h), "e", Map.of_pairs([("p", "p")]))
  expect state.submissions.update(key, row => row.saved_place = none)
  as_submitted = state.submissions.get(key)
  expect state.submissions.update(key, row => {
    row.suite.record_trial(0, samples.passes([1]))
    row.suite.record_pairing(0, 0, samples.fails_outright)
  })

  state.regrade("e")
  expect state.submissions.get(key) == as_submitted
}

test "a result that races a regrade doesn't count, and tests that race it are kept" {
  with_server(() => {
    aziza = lesson_with_p()
    bobur = aziza.joined_by("bobur")
    trial = aziza.take_run()
    _ = simulate(only: [], () => {
      tasks.map_index(3, i => match i {
        0 => expect aziza.regrade().status() == 200
        1 => expect aziza.finish(trial, reached([])).status() is 200 | 410
        else => bobur.submit(["q"])
      })
    })

    expect aziza.report().body == ungraded and stored_rows("reached_lines").is_empty()
    jobs = [take_job(aziza), take_job(aziza)]
    expect jobs == ["p's trial", "q's trial"] and is_idle(aziza)
  })
}

test "a run that's taken as the teacher regrades either counts, or has its job handed out again" {
  with_server(() => {
    lesson = lesson_with_p()
    replies = simulate(only: [], () => {
      tasks.map_index(2, i => if i == 0 { lesson.take_run() } else { lesson.regrade() })
    })

    expect replies[1].status() == 200
    if lesson.finish(replies[0], failed).status() == 410 { run_job(lesson, "p's trial", failed) }
    expect is_idle(lesson) and marks(lesson) == (:finished, 0, 2)
  })
}

test "whatever fails, a regrade reaches every submission or none, and lasts if it's acknowledged" {
  set_time_limit(5m)
  with_server(() => {
    aziza = start_abc_lesson()
    class = [aziza, aziza.joined_by("bobur"), Lesson { ..aziza, student: aziza.teacher }]
    for lesson in class {
      lesson.submit(["p"])
      grade_soundly(lesson)
    }

    graded = aziza.report().body
    was_acknowledged = simulate(() => aziza.regrade().end is :status(200))

    is_regraded = was_acknowledged or aziza.report().body != graded
    for lesson in class {
      expect lesson.report().body == if is_regraded { ungraded } else { graded }
    }

    expect stored_rows("reached_lines").size == if is_regraded { 0 } else { 3 }
  })
}
