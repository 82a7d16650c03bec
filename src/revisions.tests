// What a revision does to the class's reports and runs.
import tasks
import server/saved_state
import server/scenarios { kill, start, wait }
import ./classroom {
  Lesson, Stage, failed, is_idle, job_of, marks, passed, reached, run_job, skip_ahead,
  start_abc_lesson, take_job, with_server,
}
import ./samples

with scenarios

test "a withdrawn bug stops counting, and counts again with its results when it's restored" {
  with_server(() => {
    lesson = start_abc_lesson()
    lesson.submit(["p", "q"])
    for outcome in [reached([1]), reached([2]), failed, failed] { lesson.run_next(outcome) }
    at_first = lesson.report().body
    for _ in 0..2 { expect lesson.withdraw(0).status() == 200 }

    refused = lesson.withdraw(1)
    expect refused.status() == 409 and refused.contains("last_bug")
    expect lesson.report().body
      == `{"finished":true,"final":false,"score":1,"out_of":1,"catches":[{"bug":1,"by":"q"}],`
        + `"survivors":[],"redundant_tests":["p"],"invalid_tests":[],"stalled_tests":[],`
        + `"withdrawn_bugs":[0]}`
    scores = lesson.scores()
    expect scores.int_at("items.0.score") == 1 and scores.int_at("items.0.out_of") == 1
    expect lesson.student.get(lesson.exercise).int_at("bugs") == 1
    expect lesson.student.get("/exercises").int_at("items.1.bugs") == 1

    expect lesson.restore(0).status() == 200
    expect lesson.report().body == at_first
      and marks(lesson) == (:finished, 2, 2)
      and is_idle(lesson)
    expect lesson.student.get(lesson.exercise).int_at("bugs") == 2
  })
}

test "a withdrawal ends its bug's runs for good, and an expired job is still one afterward" {
  with_server(() => {
    lesson = start_abc_lesson()
    lesson.submit(["p"])
    lesson.run_next(reached([1, 2]))
    canceled = lesson.take_run()
    expect job_of(lesson, canceled) == "p on bug 0" and lesson.withdraw(0).status() == 200
    expect lesson.finish(canceled, failed).status() == 410
    run_job(lesson, "p on bug 1")
    expect marks(lesson) == (:finished, 0, 1)

    _ = lesson.restore(0)
    expect marks(lesson) == (:unfinished, 0, 2) and lesson.finish(canceled, failed).status() == 410
    expect take_job(lesson) == "p on bug 0"
    skip_ahead(6m)
    if each(false, true) { expect take_job(lesson) == "p on bug 0" }
    expect lesson.report().json_at("stalled_tests") == `["p"]`
    _ = lesson.withdraw(0)
    expect lesson.report().json_at("stalled_tests") == "[]" and is_idle(lesson)
    _ = lesson.restore(0)
    expect lesson.report().json_at("stalled_tests") == `["p"]`
  })
}

test "a miss on a withdrawn bug doesn't count against its test" {
  with_server(() => {
    (lesson, is_withdrawn) = (start_abc_lesson(), each(true, false))
    lesson.submit(["p", "q"])
    for _ in 0..2 { lesson.run_next(reached([1, 2])) }
    run_job(lesson, "p on bug 0")
    if is_withdrawn { _ = lesson.withdraw(0) }
    run_job(lesson, if is_withdrawn { "p on bug 1" } else { "q on bug 1" })
  })
}

test "a student who first submits while a bug is withdrawn is paired with it once it's restored" {
  with_server(() => {
    lesson = start_abc_lesson()
    _ = lesson.withdraw(0)
    lesson.submit(["p"])
    lesson.run_next(reached([1]))
    expect marks(lesson) == (:finished, 0, 1) and is_idle(lesson)
    _ = lesson.restore(0)
    run_job(lesson, "p on bug 0", failed)
    expect marks(lesson) == (:finished, 1, 2)
  })
}

test "an added bug is paired with the tests that reached its line, even before a restart" {
  with_server(() => {
    lesson = start_abc_lesson()
    lesson.submit(["p", "q"])
    for outcome in [reached([1, 3]), reached([1]), passed, passed] { lesson.run_next(outcome) }
    expect lesson.report().json_at("redundant_tests") == `["p","q"]`
    kill()
    start([])
    added = lesson.add_bug(3, "z")
    expect added.status() == 201 and added.int_at("bug") == 2 and added.int_at("undecided") == 1

    report = lesson.report()
    expect marks(lesson) == (:unfinished, 0, 3) and report.json_at("redundant_tests") == `["q"]`
    expect report.int_at("survivors.size") == 2
    for bug in 0..2 { expect report.int_at("survivors.{bug}.bug") == bug }
    run_job(lesson, "p on bug 2", failed)
    expect marks(lesson) == (:finished, 1, 3) and is_idle(lesson)
  })
}

test "a trial that's running during revisions is paired with the bugs as they are when it ends" {
  with_server(() => {
    lesson = start_abc_lesson()
    lesson.submit(["p"])
    trial = lesson.take_run()
    expect lesson.add_bug(3, "z").status() == 201 and lesson.withdraw(0).status() == 200
    expect lesson.finish(trial, reached([1, 3])).status() == 200
    run_job(lesson, "p on bug 2")
    expect is_idle(lesson)

    _ = lesson.restore(0)
    run_job(lesson, "p on bug 0")
    expect is_idle(lesson)
  })
}

fn times_of_submitting(lesson: Lesson) -> List<Text> {
  scores = lesson.scores()
  [0, 1].map(at => scores.text_at("items.{at}.submitted_at"))
}

test "a revision moves nobody in line, and an added bug's hint waits until it has survived" {
  with_server(() => {
    aziza = start_abc_lesson()
    bobur = aziza.joined_by("bobur")
    bobur.submit(["b1"])
    wait(1s)
    aziza.submit(["a1"])
    for _ in 0..2 { aziza.run_next(reached([3])) }
    times = times_of_submitting(aziza)
    wait(1s)

    _ = aziza.teacher.post("{aziza.exercise}/bugs", `{"line":3,"replacement":"z","hint":"old"}`)
    expect aziza.set_hint(2, `"new"`).status() == 200
    for lesson in [aziza, bobur] { expect not lesson.report().body.contains("hint") }
    for job in ["b1 on bug 2", "a1 on bug 2"] { run_job(aziza, job) }
    for lesson in [aziza, bobur] {
      report = lesson.report()
      expect report.int_at("survivors.2.bug") == 2 and report.text_at("survivors.2.hint") == "new"
    }

    _ = aziza.set_hint(2, "null")
    for lesson in [aziza, bobur] { expect not lesson.report().body.contains("hint") }
    expect times_of_submitting(aziza) == times
  })
}

test "a valid test in older data is taken to reach an added bug, and an invalid one isn't" {
  var state = State {}
  state.exercises.insert("e", Exercise("Title", "a\nb", [Bug { line: 1, replacement: "x" }]))
  code: Map<Text, Text> = Map.of_pairs([("valid", "1"), ("invalid", "2"), ("untried", "3")])
  state.submit(saved_state.fake_tx("aziza", Moment.epoch()), "e", code)
  expect state.submissions.update(("e", "aziza"), row => {
    row.suite.record_trial(0, samples.passes([1]))
    row.suite.record_trial(1, samples.fails_outright)
  })

  expect add(edit state, "e", Bug { line: 2, replacement: "y" }) == 1
  tests = state.submissions.get(("e", "aziza"))?.suite.tests else panic("it was submitted")
  expect tests.map(t => t.pairings[1]) == [:untried, :unreached, :unreached]
}

test "of two bugs that are withdrawn at the same time, one is left" {
  with_server(() => {
    lesson = start_abc_lesson()
    statuses = simulate(only: [], () => tasks.map_index(2, bug => lesson.withdraw(bug).status()))
    expect statuses.sorted() == [200, 409]
  })
}

test "bugs that are added at the same time get their own numbers, unless they're the same" {
  with_server(() => {
    lesson = start_abc_lesson()
    replies =
      simulate(only: [], () => tasks.map_index(3, i => lesson.add_bug(3, ["z", "w", "z"][i])))
    added = replies.filter(reply => reply.status() == 201)
    expect added.map(reply => reply.int_at("bug")).sorted() == [2, 3]
    expect replies.count(reply => reply.contains("planted_twice")) == 1
  })
}

test "a catch that races a withdrawal is kept if it's accepted, and else its job waits again" {
  with_server(() => {
    lesson = start_abc_lesson()
    lesson.submit(["p"])
    lesson.run_next(reached([1]))
    run = lesson.take_run()
    statuses = simulate(only: [], () => {
      tasks.map_index(
        2,
        i => (if i == 0 { lesson.finish(run, failed) } else { lesson.withdraw(0) }).status(),
      )
    })

    expect marks(lesson) == (:finished, 0, 1) and lesson.restore(0).status() == 200
    if statuses[0] == 410 { run_job(lesson, "p on bug 0", failed) }
    expect marks(lesson) == (:finished, 1, 2) and is_idle(lesson)
  })
}

test "a bug that's added as a trial ends and a classmate first submits reaches them both" {
  with_server(() => {
    aziza = start_abc_lesson()
    bobur = aziza.joined_by("bobur")
    aziza.submit(["a"])
    trial = aziza.take_run()
    _ = simulate(only: [], () => {
      tasks.map_index(3, i => match i {
        0 => expect aziza.add_bug(3, "z").status() == 201
        1 => expect aziza.finish(trial, reached([3])).status() == 200
        else => bobur.submit(["b"])
      })
    })

    for _ in 0..3 { aziza.run_next(reached([3])) }
    for lesson in [aziza, bobur] {
      expect marks(lesson) == (:finished, 0, 3)
      expect lesson.report().int_at("survivors.2.missed_by.size") == 1
    }
  })
}

test "whatever fails, a revision reaches the whole class or nobody, and lasts if it's acknowledged" {
  set_time_limit(5m)
  with_server(() => {
    aziza = start_abc_lesson()
    bobur = aziza.joined_by("bobur")
    for lesson in [aziza, bobur] { lesson.submit(["p"]) }
    for _ in 0..2 { aziza.run_next(reached([3])) }
    (was_added, was_withdrawn) = simulate(() => {
      (aziza.add_bug(3, "z").end is :status(201), aziza.withdraw(0).end is :status(200))
    })

    listed = aziza.teacher.get("{aziza.exercise}/bugs")
    is_added = listed.int_at("bugs.size") == 3
    is_withdrawn = listed.json_at("bugs.0.withdrawn") == "true"
    expect (is_added or not was_added) and (is_withdrawn or not was_withdrawn)
    stage: Stage = if is_added { :unfinished } else { :finished }
    for lesson in [aziza, bobur] {
      expect marks(lesson) == (stage, 0, 2 + Int(is_added) - Int(is_withdrawn))
    }
  })
}
