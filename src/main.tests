// Tests of the whole server, which find each route by themselves. Those of one feature are beside
// its routes.
import json
import server/access_test { Customer }
import server/request_search
import server/scenarios { TestClient, anonymous }
import server/two_worlds
import ./classroom {
  Lesson, failed, join, passed, reached, sign_exercise, start_lesson, submit, with_server,
}

with scenarios

fn set_up_customer(name: Str) -> Customer {
  lesson = start_lesson(name)
  lesson.submit(["{name} one", "{name} two"])
  expect lesson.regrade().status() == 200
  for outcome in [reached([2, 4]), reached([4]), failed] { lesson.run_next(outcome) }
  _ = lesson.runner.get("/runs/{lesson.take_run().text_at("id")}")
  for reply in [
    lesson.add_bug(1, "pass"),
    lesson.withdraw(3),
    lesson.withdraw(0),
    lesson.restore(0),
    lesson.close(),
    lesson.reopen(),
  ] {
    expect reply.status() < 300
  }

  Customer {
    people: [lesson.student],
    staff: [lesson.teacher, lesson.runner],
    staff_only: [
      "POST /exercises",
      "DELETE /exercises/:id",
      "/runners/*",
      "/runs/*",
      "/students/*",
      "/exercises/:id/bugs/*",
      "/exercises/:id/close",
      "/exercises/:id/reopen",
      "/exercises/:id/regrade",
      "/exercises/:id/scores",
      "/exercises/:id/reports/*",
    ],
  }
}

// A job that was left waiting would be first in line, and get a result meant for the next student.
fn set_up_and_empty_the_queue(name: Str) -> Customer {
  customer = set_up_customer(name)
  runner = customer.staff[1]
  while runner.post("/runs", "").status() == 201 {}
  customer
}

test "each route keeps students apart" {
  set_time_limit(5m)
  access_test.run(with_server, set_up_and_empty_the_queue, [
    // The whole class uses each exercise.
    :shared_input("/exercises/:id/*", "id"),
    :shared("GET /exercises"),
    :shared("GET /exercises/:id"),
  ])
}

test "no sequence of requests breaks a rule" (seed: request_search.Seed) {
  request_search.run(with_server, seed, set_up_customer)
}

// two_worlds can't find these routes' ids by itself.
fn try_teachers_routes(lesson: Lesson, student: TestClient) {
  expect student.delete(lesson.exercise).status() == 403
  expect student.put("{lesson.exercise}/bugs/0/hint", `{"hint":"x"}`).status() == 403
  for action in ["bugs/0/withdraw", "bugs/0/restore", "close", "reopen", "regrade"] {
    expect student.post("{lesson.exercise}/{action}", "").status() == 403
  }

  for list in ["/runners", "/students"] {
    expect student.delete("{list}/{lesson.teacher.get(list).text_at("items.0.id")}").status() == 403
  }
}

test "no other student can tell what Aziza submitted" {
  two_worlds.run(with_server, worlds => {
    (lesson, bobur) = (start_lesson(), join("bobur"))
    _ = worlds.secretly(
      owner: lesson.student,
      outsiders: [bobur, anonymous()],
      () => submit(lesson.student, lesson.exercise, [("a", "code")]),
    )

    try_teachers_routes(lesson, bobur)
  })
}

test "no other student can tell whether Aziza's test caught a bug" {
  two_worlds.run(with_server, worlds => {
    (lesson, bobur) = (start_lesson(), join("bobur"))
    lesson.submit(["a"])
    lesson.run_next(reached([2]))
    run = lesson.take_run()
    _ = submit(bobur, lesson.exercise, [("a", "a")])
    lesson.run_next(reached([2]))
    _ = worlds.secretly_either(
      owner: lesson.student,
      outsiders: [bobur, anonymous()],
      () => lesson.finish(run, failed),
      () => lesson.finish(run, passed),
    )

    lesson.run_next(passed)
    try_teachers_routes(lesson, bobur)
  })
}

test "a student can't tell what a bug's code is, even if a runner sends it back" {
  two_worlds.run(with_server, worlds => {
    var lesson = start_lesson()
    published = worlds.secretly_either(
      owner: lesson.runner,
      outsiders: [lesson.student, anonymous()],
      () => lesson.teacher.post("/exercises", sign_exercise),
      () => lesson.teacher.post(
        "/exercises",
        sign_exercise.replace("return n", "return -n").replace("return 2", "return 3"),
      ),
    )

    lesson.exercise = "/exercises/{published.text_at("id")}"
    lesson.submit(["a"])
    lesson.run_next(reached([4]))
    for outcome in ["passed", "failed"] {
      run = lesson.take_run()
      _ = lesson.finish(
        run,
        json.object().put("outcome", outcome).put("output", run.text_at("program")).finish(),
      )
    }

    expect lesson.report().int_at("score") == 1
    try_teachers_routes(lesson, lesson.student)
  })
}

test "a student can't tell what an added bug's code is, even once it's withdrawn" {
  is_withdrawn = each(false, true)
  two_worlds.run(with_server, worlds => {
    lesson = start_lesson()
    lesson.submit(["a"])
    lesson.run_next(reached([3]))
    _ = worlds.secretly_either(
      owner: lesson.teacher,
      outsiders: [lesson.student, anonymous()],
      () => lesson.add_bug(3, "  pass"),
      () => lesson.add_bug(3, "  return 5"),
    )

    lesson.run_next(passed)
    if is_withdrawn { expect lesson.withdraw(3).status() == 200 }
    try_teachers_routes(lesson, lesson.student)
  })
}
