// Tests of the whole server, which find each route by themselves. Those of one feature are beside
// its routes.
import server/access_test { Customer }
import server/request_search
import server/scenarios
import ./classroom { failed, reached, start_lesson, with_server }

with scenarios

fn set_up_customer(name: Str) -> Customer {
  lesson = start_lesson(name)
  lesson.submit(["{name} one", "{name} two"])
  for outcome in [reached([2, 4]), reached([4]), failed] { lesson.run_next(outcome) }
  _ = lesson.runner.get("/runs/{lesson.take_run().text_at("id")}")
  Customer {
    people: [lesson.student],
    staff: [lesson.teacher, lesson.runner],
    staff_only: [
      "POST /exercises",
      "DELETE /exercises/:id",
      "/runners/*",
      "/runs/*",
      "/students/*",
      "/exercises/:id/scores",
      "/exercises/:id/reports/*",
    ],
  }
}

test "each route keeps students apart" {
  set_time_limit(5m)
  access_test.run(with_server, set_up_customer, [
    // The whole class uses each exercise.
    :shared_input("/exercises/:id/*", "id"),
    :shared("GET /exercises"),
    :shared("GET /exercises/:id"),
  ])
}

test "no sequence of requests breaks a rule" (seed: request_search.Seed) {
  request_search.run(with_server, seed, set_up_customer)
}
