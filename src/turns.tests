// Submissions take turns.
import server/scenarios { kill, start, wait }
import ./classroom {
  Lesson, failed, job_of, reached, skip_ahead, start_abc_lesson, take_job, with_server,
}

with scenarios

// Aziza submits a1, and then Bobur submits b1, b2 and b3.
fn two_students() -> (Lesson, Lesson) {
  aziza = start_abc_lesson()
  bobur = aziza.joined_by("bobur")
  aziza.submit(["a1"])
  bobur.submit(["b1", "b2", "b3"])
  (aziza, bobur)
}

// Takes this many runs, one at a time, and returns their jobs. Each passes, and reaches both bugs.
fn pass_next(lesson: Lesson, count: Int) -> List<Text> {
  var jobs = List<Text>()
  for _ in 0..count {
    run = lesson.take_run()
    expect lesson.finish(run, reached([1, 2])).status() == 200
    jobs.push(job_of(lesson, run))
  }

  jobs
}

test "a short submission takes turns with a longer one" {
  with_server(() => {
    (aziza, _) = two_students()
    expect pass_next(aziza, 5)
      == ["a1's trial", "b1's trial", "a1 on bug 0", "b2's trial", "a1 on bug 1"]
    expect aziza.report().json_at("finished") == "true" and aziza.report().int_at("score") == 0
    expect pass_next(aziza, 1) == ["b3's trial"]
  })
}

test "submitting again neither gains a turn nor loses one" {
  with_server(() => {
    (aziza, bobur) = two_students()
    var jobs = List<Text>()
    for n in 0..6 {
      bobur.submit(["x{n}", "y{n}", "z{n}"])
      aziza.submit(["a1"])
      jobs += pass_next(aziza, 1)
    }

    expect jobs
      == ["a1's trial", "x1's trial", "a1 on bug 0", "x3's trial", "a1 on bug 1", "x5's trial"]
  })
}

test "the line survives a restart" {
  with_server(() => {
    (aziza, _) = two_students()
    _ = pass_next(aziza, 3)
    kill()
    start([])
    expect pass_next(aziza, 3) == ["b2's trial", "a1 on bug 1", "b3's trial"]
  })
}

test "a submission keeps its place while it has nothing to run" {
  with_server(() => {
    (aziza, _) = two_students()
    aziza.run_next(failed)
    expect pass_next(aziza, 2) == ["b1's trial", "b2's trial"]

    aziza.joined_by("charos").submit(["c1"])
    aziza.submit(["a2"])
    expect pass_next(aziza, 3) == ["a2's trial", "b3's trial", "c1's trial"]
  })
}

test "expired jobs go last, by when they expired and not by their places in line" {
  with_server(() => {
    (aziza, bobur) = two_students()
    _ = aziza.take_run()
    wait(1s)
    _ = bobur.take_run()
    aziza.submit(["a1", "a2"])
    skip_ahead(6m)

    // Once it has had a2's trial, Aziza's submission is at the back.
    bobur.submit(["b1"])
    jobs = ["a2's trial", "a1's trial", "b1's trial"]
    for job in jobs { expect take_job(aziza) == job }
  })
}
