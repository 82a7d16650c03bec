// What closing an exercise does to submissions, grading and scores.
import server/scenarios { Reply, kill, start, wait }
import ./classroom {
  Lesson, failed, is_idle, passed, reached, run_job, start_lesson, submit, with_server,
}

with scenarios

// Bug 1 has the hint "h". Returns the exercise's path.
fn publish_abc(lesson: Lesson) -> Text {
  form = `{"title":"ABC","program":"a\nb\nc\n",`
    + `"bugs":[{"line":1,"replacement":"x"},{"line":2,"replacement":"y","hint":"h"}]}`
  "/exercises/{lesson.teacher.post("/exercises", form).text_at("id")}"
}

// Aziza's one test, p, has caught bug 0 and missed bug 1. Bobur has submitted nothing.
fn graded_lesson() -> (Lesson, Lesson) {
  var aziza = start_lesson()
  aziza.exercise = publish_abc(aziza)
  aziza.submit(["p"])
  for outcome in [reached([1, 2]), failed, passed] { aziza.run_next(outcome) }
  (aziza, aziza.joined_by("bobur"))
}

fn scores(lesson: Lesson) -> Reply { lesson.teacher.get("{lesson.exercise}/scores") }

fn is_refused(lesson: Lesson, names: [Str]) -> Bool {
  reply = submit(lesson.student, lesson.exercise, names.map(name => (name, name)))
  reply.status() == 409 and reply.text_at("error") == "closed"
}

test "a closed exercise refuses everyone's tests, and nothing changes" {
  with_server(() => {
    (aziza, bobur) = graded_lesson()
    teacher = Lesson { ..aziza, student: aziza.teacher }
    _ = aziza.close()
    (report, listed) = (aziza.report().body, scores(aziza).body)
    wait(1s)

    expect is_refused(aziza, ["p"]) and is_refused(aziza, ["p", "q"])
    expect is_refused(bobur, ["b"]) and is_refused(teacher, ["t"])
    expect aziza.report().body == report and scores(aziza).body == listed
    expect bobur.report().status() == 404 and teacher.report().status() == 404
    expect scores(aziza).int_at("items.size") == 1 and is_idle(aziza)
  })
}

test "a malformed submission to a closed exercise still gets 400" {
  with_server(() => {
    lesson = start_lesson()
    _ = lesson.close()
    expect submit(lesson.student, lesson.exercise, []).status() == 400
    expect submit(lesson.student, lesson.exercise, [("a", "x"), ("a", "y")]).status() == 400
  })
}

test "closing and reopening outlast crashes, and lose no result" {
  with_server(() => {
    (aziza, _) = graded_lesson()
    at_first = aziza.report().body
    _ = aziza.close()
    kill()
    start([])
    expect is_refused(aziza, ["p"])

    for _ in 0..2 { expect aziza.reopen().json_at("closed") == "false" }
    kill()
    start([])
    expect aziza.report().body == at_first and is_idle(aziza)

    aziza.submit(["p", "q"])
    run_job(aziza, "q's trial", reached([2]))
    run_job(aziza, "q on bug 1", failed)
    expect is_idle(aziza) and aziza.report().int_at("score") == 2
  })
}

test "closing and reopening move nobody in line, and change no submitted_at" {
  with_server(() => {
    (aziza, bobur) = graded_lesson()
    bobur.submit(["b1", "b2"])
    aziza.submit(["p", "q", "r"])
    run_job(aziza, "q's trial", failed)
    listed = scores(aziza).body
    wait(1s)

    expect aziza.close().status() == 200 and aziza.reopen().status() == 200
    expect scores(aziza).body == listed
    for job in ["b1's trial", "r's trial", "b2's trial"] { run_job(aziza, job, failed) }
  })
}
