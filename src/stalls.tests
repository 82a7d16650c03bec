// A report names the tests whose runs have expired.
import server/scenarios { kill, start }
import ./classroom {
  Lesson, failed, job_of, reached, skip_ahead, start_abc_lesson, take_job, timed_out, with_server,
}

with scenarios

fn stalled(lesson: Lesson) -> Text { lesson.report().json_at("stalled_tests") }

test "a test whose trial has expired is listed until that has a result" {
  with_server(() => {
    lesson = start_abc_lesson()
    lesson.submit(["hangs", "quick"])
    expect take_job(lesson) == "hangs's trial"
    skip_ahead(4m)
    expect stalled(lesson) == "[]"
    skip_ahead(2m)
    expect stalled(lesson) == `["hangs"]`
    kill()
    start([])
    expect stalled(lesson) == `["hangs"]`

    quick = lesson.take_run()
    expect job_of(lesson, quick) == "quick's trial" and lesson.finish(quick, failed).status() == 200
    again = lesson.take_run()
    expect job_of(lesson, again) == "hangs's trial" and stalled(lesson) == `["hangs"]`

    expect lesson.finish(again, timed_out).status() == 200
    expect stalled(lesson) == "[]" and lesson.report().int_at("invalid_tests.size") == 2
    expect lesson.report().json_at("finished") == "true"
  })
}

// Both tests reach only line 1, and the run of p on bug 0 has expired.
fn lesson_with_expired_pairing() -> Lesson {
  lesson = start_abc_lesson()
  lesson.submit(["p", "q"])
  for _ in 0..2 { lesson.run_next(reached([1])) }
  expect take_job(lesson) == "p on bug 0"
  skip_ahead(6m)
  lesson
}

test "a test whose pairing has expired is listed until another catches that bug" {
  with_server(() => {
    lesson = lesson_with_expired_pairing()
    expect stalled(lesson) == `["p"]`
    run = lesson.take_run()
    expect job_of(lesson, run) == "q on bug 0" and lesson.finish(run, failed).status() == 200
    expect stalled(lesson) == "[]"
    expect lesson.report().json_at("finished") == "true" and lesson.report().int_at("score") == 1
  })
}

test "it's listed again if the catch is dropped, whether or not that canceled a second run" {
  with_server(() => {
    lesson = lesson_with_expired_pairing()
    catching = lesson.take_run()
    if each(false, true) { expect take_job(lesson) == "p on bug 0" }
    _ = lesson.finish(catching, failed)
    expect stalled(lesson) == "[]"
    lesson.submit(["p"])
    expect stalled(lesson) == `["p"]`

    // It's still an expired job, so it goes behind a newer submission's.
    lesson.joined_by("bobur").submit(["b"])
    expect take_job(lesson) == "b's trial"
  })
}

test "each is listed once, in the submission's order, and stays unless it's edited" {
  with_server(() => {
    lesson = start_abc_lesson()
    lesson.submit(["p", "q"])
    lesson.run_next(reached([1, 2]))
    for _ in 0..3 { _ = lesson.take_run() }
    skip_ahead(6m)
    if each(false, true) {
      for _ in 0..3 { _ = lesson.take_run() }
    }

    expect stalled(lesson) == `["p","q"]`
    lesson.submit(["q", "new", "p"])
    expect stalled(lesson) == `["q","p"]`
    _ = classroom.submit(lesson.student, lesson.exercise, [("q", "edited"), ("p", "p")])
    expect stalled(lesson) == `["p"]`
  })
}
