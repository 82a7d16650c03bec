import json
import tasks
import server/scenarios { move_clock, power_loss, start, stored_rows, wait }
import ../classroom {
  add_runner, failed, join, passed, reached, skip_ahead, start_lesson, submit, timed_out,
  with_server,
}

with scenarios

test "tests are tried on the correct program, in the order that they were submitted" {
  with_server(() => {
    lesson = start_lesson()
    _ = submit(join("bobur"), lesson.exercise, [("first", "code 1")])
    wait(1s)
    _ = submit(lesson.student, lesson.exercise, [("second", "code 2"), ("third", "code 3")])
    for at, name in ["first", "second", "third"] {
      run = lesson.take_run()
      expect run.text_at("test_name") == name and run.text_at("test_code") == "code {at + 1}"
      expect run.text_at("version") == "correct"
      expect run.text_at("program") == lesson.student.get(lesson.exercise).text_at("program")
    }

    expect lesson.take_run().status() == 204
  })
}

// Text of this size, with what a careless trim, escape or change of case would spoil at both ends.
fn awkward(size: Int) -> Text {
  edge = " \t\"Ў\\<\u{0}\t "
  edge + "x".repeat(size - 2 * edge.size) + edge
}

test "the longest program, bug, test and hint are passed on byte for byte" {
  with_server(() => {
    (program, replacement, hint) = (awkward(199_998) + "\nb", awkward(4_000), awkward(2_000))
    bug = json.object().put("line", 2).put("replacement", replacement).put("hint", hint).finish()
    form = `{"title":"Long","program":` + json.quote(program) + `,"bugs":[` + bug + "]}"
    lesson = start_lesson().on_new_exercise(form)

    (name, code) = (awkward(200), awkward(20_000))
    _ = submit(lesson.student, lesson.exercise, [(name, code)])
    for expected in [program, awkward(199_998) + "\n" + replacement] {
      run = lesson.take_run()
      expect run.text_at("program") == expected
      expect run.text_at("test_name") == name and run.text_at("test_code") == code
      _ = lesson.finish(run, reached([2]))
    }

    expect lesson.report().text_at("survivors.0.hint") == hint
  })
}

test "only a runner can take a run, and only until its key is revoked" {
  with_server(() => {
    lesson = start_lesson()
    lesson.submit(["a"])
    _ = lesson.teacher.delete("/runners/{lesson.teacher.get("/runners").text_at("items.0.id")}")
    for client in [lesson.student, lesson.teacher, lesson.runner] {
      expect client.post("/runs", "").status() == 401
    }
  })
}

test "a runner's idempotency key doesn't have a copy of the program stored" {
  with_server(() => {
    lesson = start_lesson()
    lesson.submit(["a"])
    row_count = stored_rows().size
    runner = lesson.runner.with_header("idempotency-key", "k".repeat(32))
    for status in [201, 204] { expect runner.post("/runs", "").status() == status }
    expect stored_rows().size == row_count
  })
}

test "runners that ask at the same time get different jobs" {
  with_server(() => {
    lesson = start_lesson()
    lesson.submit(["a", "b"])
    replies = simulate(only: [], () => tasks.map_index(3, _ => lesson.take_run()))
    runs = replies.filter(reply => reply.status() != 204)
    expect runs.map(run => run.text_at("test_name")).sorted() == ["a", "b"]
  })
}

test "a valid test is run on each copy whose bug it reaches, and a timeout there is a catch" {
  with_server(() => {
    lesson = start_lesson()
    lesson.submit(["a"])
    lesson.run_next(reached([4, 1, 4]))
    for (last_line, outcome) in [("  return n", passed), ("  return 2", timed_out)] {
      run = lesson.take_run()
      expect run.text_at("version") == "broken"
      expect run.text_at("program").ends_with("return 0\n{last_line}\n")
      expect lesson.finish(run, outcome).body == `{"canceled":[]}`
    }

    expect lesson.take_run().status() == 204
    report = lesson.report()
    expect report.json_at("finished") == "true"
      and report.json_at("catches") == `[{"bug":2,"by":"a"}]`
    expect report.text_at("survivors.0.hint") == "Try the edge."
    expect report.json_at("survivors.1.missed_by") == `["a"]`
  })
}

test "a test that fails on the correct program isn't paired, and its student sees why" {
  with_server(() => {
    lesson = start_lesson()
    lesson.submit(["a"])
    (outcome, ending) = (each("failed", "timed_out"), "ў".repeat(499) + "!")
    lesson.run_next(
      json.object().put("outcome", outcome).put("lines", [2, 4]).put("output", "ў{ending}").finish()
    )
    expect lesson.take_run().status() == 204

    report = lesson.report()
    expect report.int_at("score") == 0 and report.text_at("invalid_tests.0.output") == ending
    expect report.json_at("invalid_tests.0.timed_out") == "{outcome == "timed_out"}"
  })
}

test "a pass on the correct program needs lines that the program has" {
  with_server(() => {
    lesson = start_lesson()
    lesson.submit(["a"])
    run = lesson.take_run()
    for wrong in [reached([0]), reached([2, 5]), passed] {
      expect lesson.finish(run, wrong).status() == 400
    }

    expect lesson.finish(run, reached([])).status() == 200
    expect lesson.report().int_at("survivors.size") == 3
  })
}

test "a result's lines and output may each be null" {
  with_server(() => {
    lesson = start_lesson()
    lesson.submit(["a"])
    lesson.run_next(reached([2]))
    lesson.run_next(`{"outcome":"timed_out","` + each("lines", "output") + `":null}`)
    expect lesson.report().int_at("score") == 1
  })
}

test "a result counts the same whatever its output is" {
  set_time_limit(120s)
  with_server(() => {
    (is_trial, outcome) = (each(true, false), each("passed", "failed", "timed_out"))
    output = each("null", `""`, json.quote(awkward(100_000)))
    lesson = start_lesson()
    lesson.submit(["a"])
    if not is_trial { lesson.run_next(reached([2])) }
    lesson.run_next(`{"outcome":"` + outcome + `","lines":[],"output":` + output + "}")

    report = lesson.report()
    expect report.json_at("finished") == "true"
    expect report.int_at("score") == Int(not is_trial and outcome != "passed")
    expect report.int_at("invalid_tests.size") == Int(is_trial and outcome != "passed")
  })
}

test "a result whose output is too long, or isn't Unicode, can be sent again without it" {
  with_server(() => {
    lesson = start_lesson()
    lesson.submit(["a"])
    run = lesson.take_run()
    (output, status) = if each(true, false) { ("x".repeat(5 << 20), 413) } else { (`\udcff`, 400) }
    expect lesson.finish(run, `{"outcome":"failed","output":"` + output + `"}`).status() == status
    expect lesson.finish(run, failed).status() == 200
  })
}

test "a run takes one result, from the runner that has it" {
  with_server(() => {
    lesson = start_lesson()
    lesson.submit(["a"])
    run = lesson.take_run()
    stranger = add_runner(lesson.teacher, "other")
    expect stranger.post("/runs/{run.text_at("id")}/result", failed).status() == 410
    expect lesson.finish(run, failed).status() == 200
    expect lesson.finish(run, reached([2])).status() == 410
  })
}

test "a result for a test's old code isn't taken for its new code" {
  with_server(() => {
    lesson = start_lesson()
    lesson.submit(["a", "b"])
    (old_run, kept_run) = (lesson.take_run(), lesson.take_run())
    _ = submit(lesson.student, lesson.exercise, [("b", "b"), ("a", "edited")])
    expect lesson.finish(old_run, reached([2])).status() == 410
    expect lesson.finish(kept_run, failed).status() == 200
    expect lesson.report().text_at("invalid_tests.0.name") == "b"
    expect lesson.take_run().text_at("test_code") == "edited"
  })
}

test "a catch cancels another run on the same bug" {
  with_server(() => {
    lesson = start_lesson()
    lesson.submit(["a", "b", "c"])
    for _ in 0..3 { lesson.run_next(reached([2])) }
    (first, second_id) = (lesson.take_run(), lesson.take_run().text_at("id"))
    expect lesson.runner.get("/runs/{second_id}").status() == 200
    expect lesson.finish(first, failed).json_at("canceled") == json.encode([second_id])
    expect lesson.runner.get("/runs/{second_id}").status() == 410
    expect lesson.take_run().status() == 204
    expect lesson.report().json_at("redundant_tests") == `["b","c"]`
  })
}

test "when two tests catch a bug at the same time, it counts once" {
  with_server(() => {
    lesson = start_lesson()
    lesson.submit(["a", "b"])
    for _ in 0..2 { lesson.run_next(reached([2])) }
    runs = [lesson.take_run(), lesson.take_run()]
    statuses =
      simulate(only: [], () => tasks.map_index(2, i => lesson.finish(runs[i], failed).status()))
    expect statuses.sorted() == [200, 410] and lesson.report().int_at("score") == 1
  })
}

test "a likelier catch doesn't jump the line, and one student's catch isn't another's" {
  with_server(() => {
    lesson = start_lesson()
    lesson.submit(["narrow"])
    wait(1s)
    _ = submit(join("bobur"), lesson.exercise, [("wide", "code")])
    for outcome in [reached([4]), reached([1, 4])] { lesson.run_next(outcome) }
    for name in ["narrow", "wide", "narrow", "wide"] {
      run = lesson.take_run()
      expect run.text_at("test_name") == name
      _ = lesson.finish(run, if name == "wide" { failed } else { passed })
    }

    expect lesson.report().int_at("score") == 0
  })
}

test "a silent runner's job goes to another after five minutes, even across a restart" {
  with_server(() => {
    lesson = start_lesson()
    lesson.submit(["a"])
    if each(false, true) { lesson.run_next(reached([2])) }
    abandoned = lesson.take_run()
    report = lesson.report().body
    power_loss()
    start([])
    skip_ahead(290s)
    expect lesson.take_run().status() == 204

    skip_ahead(10s)
    expect lesson.take_run().text_at("program") == abandoned.text_at("program")
    expect lesson.finish(abandoned, failed).status() == 410
    expect lesson.report().body == report.replace(`"stalled_tests":[]`, `"stalled_tests":["a"]`)
  })
}

test "a test that outlasts every run doesn't keep the only runner from a classmate's" {
  with_server(() => {
    lesson = start_lesson()
    lesson.submit(["hangs"])
    _ = lesson.take_run()
    skip_ahead(6m)
    _ = submit(join("bobur"), lesson.exercise, [("quick", "code")])
    for name in ["quick", "hangs"] { expect lesson.take_run().text_at("test_name") == name }
  })
}

test "an overdue run is over at once, even before its job is taken back" {
  with_server(() => {
    lesson = start_lesson()
    lesson.submit(["a"])
    run = lesson.take_run()
    move_clock(5m)
    expect lesson.runner.get("/runs/{run.text_at("id")}").status() == 410
    expect lesson.finish(run, failed).status() == 410
  })
}

test "a run that isn't overdue is left with its runner" {
  with_server(() => {
    lesson = start_lesson()
    lesson.submit(["a", "b"])
    early = lesson.take_run()
    skip_ahead(3m)
    late = lesson.take_run()
    skip_ahead(3m)
    expect lesson.finish(early, failed).status() == 410
    expect lesson.finish(late, failed).status() == 200
  })
}

test "whatever fails, an acknowledged catch is kept, and grading can be finished" {
  set_time_limit(5m)
  with_server(() => {
    lesson = start_lesson()
    lesson.submit(["a"])
    lesson.run_next(reached([4]))
    was_acknowledged = simulate(() => {
      run = lesson.take_run()
      run.end is :status(201) and lesson.finish(run, failed).end is :status(200)
    })

    if was_acknowledged { expect lesson.report().int_at("score") == 1 }

    skip_ahead(5m)
    for _ in lesson.report().int_at("score")..2 { lesson.run_next(failed) }
    expect lesson.report().int_at("score") == 2 and lesson.report().json_at("finished") == "true"
  })
}
