// What closing an exercise does to submissions, grading and scores.
import tasks
import server/scenarios { becomes_true, kill, start, stored_rows, wait }
import ./classroom {
  Lesson, Stage, abc_exercise, failed, is_idle, marks, passed, reached, run_job, skip_ahead,
  start_abc_lesson, start_lesson, submit, timed_out, with_server,
}

with scenarios

// Aziza's one test, p, has caught bug 0 and missed bug 1, whose hint is "h". Bobur has submitted
// nothing.
fn graded_lesson() -> (Lesson, Lesson) {
  aziza = start_abc_lesson()
  _ = aziza.set_hint(1, `"h"`)
  aziza.submit(["p"])
  for outcome in [reached([1, 2]), failed, passed] { aziza.run_next(outcome) }
  (aziza, aziza.joined_by("bobur"))
}

fn is_refused(lesson: Lesson, names: [Str]) -> Bool {
  reply = submit(lesson.student, lesson.exercise, names.map(name => (name, name)))
  reply.status() == 409 and reply.text_at("error") == "closed"
}

test "closing makes a finished report and its score final, and changes nothing else in them" {
  with_server(() => {
    (aziza, _) = graded_lesson()
    (report, listed) = (aziza.report(), aziza.scores())
    expect marks(aziza) == (:finished, 1, 2)

    for _ in 0..2 { expect aziza.close().int_at("bugs") == 2 }
    expect marks(aziza) == (:final, 1, 2)
    expect aziza.report().body == report.body.replace(`"final":false`, `"final":true`)
    expect aziza.scores().body == listed.body.replace(`"final":false`, `"final":true`)
    id = listed.text_at("items.0.student.id")
    expect aziza.teacher.get("{aziza.exercise}/reports/{id}").body == aziza.report().body
  })
}

test "a closed exercise refuses everyone's tests, and nothing changes" {
  with_server(() => {
    (aziza, bobur) = graded_lesson()
    teacher = Lesson { ..aziza, student: aziza.teacher }
    _ = aziza.close()
    (report, listed) = (aziza.report().body, aziza.scores().body)
    wait(1s)

    expect is_refused(aziza, ["p"]) and is_refused(aziza, ["p", "q"])
    expect is_refused(bobur, ["b"]) and is_refused(teacher, ["t"])
    expect aziza.report().body == report and aziza.scores().body == listed
    expect bobur.report().status() == 404 and teacher.report().status() == 404
    expect aziza.scores().int_at("items.size") == 1 and is_idle(aziza)
  })
}

test "a malformed submission to a closed exercise still gets 400" {
  with_server(() => {
    lesson = start_lesson()
    _ = lesson.close()
    expect submit(lesson.student, lesson.exercise, []).status() == 400
    expect submit(lesson.student, lesson.exercise, [("a", "x"), ("a", "y")]).status() == 400
  })
}

test "closing and reopening outlast crashes, and lose no result" {
  with_server(() => {
    (aziza, _) = graded_lesson()
    at_first = aziza.report().body
    _ = aziza.close()
    kill()
    start([])
    expect marks(aziza) == (:final, 1, 2) and is_refused(aziza, ["p"])

    for _ in 0..2 { expect aziza.reopen().json_at("closed") == "false" }
    kill()
    start([])
    expect aziza.report().body == at_first and is_idle(aziza)

    aziza.submit(["p", "q"])
    run_job(aziza, "q's trial", reached([2]))
    run_job(aziza, "q on bug 1", failed)
    expect is_idle(aziza) and marks(aziza) == (:finished, 2, 2)
    _ = aziza.close()
    expect marks(aziza) == (:final, 2, 2)
  })
}

test "closing and reopening move nobody in line, and change no submitted_at" {
  with_server(() => {
    (aziza, bobur) = graded_lesson()
    bobur.submit(["b1", "b2"])
    aziza.submit(["p", "q", "r"])
    run_job(aziza, "q's trial", failed)
    listed = aziza.scores().body
    wait(1s)

    expect aziza.close().status() == 200 and aziza.reopen().status() == 200
    expect aziza.scores().body == listed
    for job in ["b1's trial", "r's trial", "b2's trial"] { run_job(aziza, job, failed) }
  })
}

test "grading goes on after a close, and each score is final once its own has ended" {
  with_server(() => {
    (aziza, bobur) = graded_lesson()
    bobur.submit(["b"])
    trial = bobur.take_run()
    _ = aziza.close()
    expect marks(aziza) == (:final, 1, 2) and marks(bobur) == (:unfinished, 0, 2)

    expect bobur.finish(trial, reached([1, 2])).status() == 200
    run_job(bobur, "b on bug 0", failed)
    expect marks(bobur) == (:unfinished, 1, 2) and bobur.report().json_at("survivors") == "[]"
    run_job(bobur, "b on bug 1")
    expect marks(bobur) == (:final, 1, 2)
    expect bobur.report().int_at("survivors.0.line") == 2
    expect bobur.report().text_at("survivors.0.hint") == "h"
  })
}

test "a stalled test keeps a score from being final until a runner answers for it" {
  with_server(() => {
    (aziza, _) = graded_lesson()
    aziza.submit(["p", "hangs"])
    _ = aziza.take_run()
    _ = aziza.close()
    skip_ahead(6m)
    expect marks(aziza) == (:unfinished, 1, 2)
      and aziza.report().json_at("stalled_tests") == `["hangs"]`

    run_job(aziza, "hangs's trial", timed_out)
    expect marks(aziza) == (:final, 1, 2)
  })
}

test "a closed exercise's bugs can be revised, and a score that needs no run stays final" {
  with_server(() => {
    (aziza, _) = graded_lesson()
    _ = aziza.close()
    expect aziza.set_hint(1, `"new"`).status() == 200 and marks(aziza) == (:final, 1, 2)
    expect aziza.report().text_at("survivors.0.hint") == "new"
    expect aziza.withdraw(1).status() == 200 and marks(aziza) == (:final, 1, 1)
    expect aziza.restore(1).status() == 200 and marks(aziza) == (:final, 1, 2)
    expect aziza.add_bug(3, "z").status() == 201 and marks(aziza) == (:final, 1, 3)
    expect aziza.student.get(aziza.exercise).json_at("closed") == "true"
    expect aziza.teacher.get("{aziza.exercise}/bugs").int_at("bugs.0.caught") == 1
  })
}

test "a score isn't final while a bug that was added or restored after the close is undecided" {
  with_server(() => {
    (aziza, _) = graded_lesson()
    _ = aziza.close()
    expect aziza.add_bug(1, "w").status() == 201 and marks(aziza) == (:unfinished, 1, 3)
    expect aziza.withdraw(2).status() == 200 and marks(aziza) == (:final, 1, 2)
    expect aziza.restore(2).status() == 200 and marks(aziza) == (:unfinished, 1, 3)
    aziza.run_next(failed)
    expect marks(aziza) == (:final, 2, 3)
  })
}

test "closing affects no other exercise, and stops no removal" {
  with_server(() => {
    (aziza, bobur) = graded_lesson()
    other = bobur.on_new_exercise(abc_exercise)
    _ = aziza.close()
    submitted = submit(other.student, other.exercise, [("b", "b")])
    expect submitted.status() == 200 and submitted.json_at("final") == "false"
    for outcome in [reached([1]), failed] { other.run_next(outcome) }
    expect marks(other) == (:finished, 1, 2)

    id = aziza.scores().text_at("items.0.student.id")
    expect aziza.teacher.delete("/students/{id}").status() == 204
    expect aziza.scores().json_at("items") == "[]"
    expect becomes_true(1m, () => stored_rows("submissions").size == 1)
    expect aziza.teacher.delete(aziza.exercise).status() == 204
  })
}

test "tests that race a close are either refused, or graded before their score is final" {
  with_server(() => {
    (aziza, bobur) = graded_lesson()
    replies = simulate(only: [], () => {
      tasks.map_index(3, i => match i {
        0 => {
          expect aziza.close().status() == 200
          aziza.scores()
        }
        1 => submit(aziza.student, aziza.exercise, [("q", "q")])
        else => submit(bobur.student, bobur.exercise, [("b", "b")])
      })
    })

    // Nothing got in after the scores that the teacher read on closing.
    expect aziza.scores().body == replies[0].body
    for reply in replies[1..] { expect reply.status() is 200 | 409 }
    expect bobur.report().status() == if replies[2].status() == 200 { 200 } else { 404 }
    expect marks(aziza)
      == if replies[1].status() == 200 { (:unfinished, 0, 2) } else { (:final, 1, 2) }
  })
}

test "a result and a revision that race a close are both kept" {
  with_server(() => {
    (aziza, _) = graded_lesson()
    _ = aziza.add_bug(1, "w")
    run = aziza.take_run()
    _ = simulate(only: [], () => {
      tasks.map_index(3, i => match i {
        0 => expect aziza.close().status() == 200
        1 => expect aziza.finish(run, failed).status() == 200
        else => expect aziza.withdraw(1).status() == 200
      })
    })

    expect marks(aziza) == (:final, 2, 2)
  })
}

test "whatever fails, a close or a reopening lasts if it's acknowledged, and loses no result" {
  set_time_limit(5m)
  with_server(() => {
    ((aziza, _), is_closing) = (graded_lesson(), each(true, false))
    if not is_closing { _ = aziza.close() }
    was_acknowledged = simulate(() => {
      (if is_closing { aziza.close() } else { aziza.reopen() }).end is :status(200)
    })

    is_closed = aziza.student.get(aziza.exercise).json_at("closed") == "true"
    expect is_closed == is_closing or not was_acknowledged
    stage: Stage = if is_closed { :final } else { :finished }
    expect marks(aziza) == (stage, 1, 2) and is_refused(aziza, ["p"]) == is_closed
  })
}
