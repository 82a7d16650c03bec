// Tests of the whole server, which find each route by themselves. Those of one feature are beside
// its routes.
import server/access_test { Customer }
import server/request_search
import server/scenarios
import ./classroom { add_runner, join, log_in, publish, submit, with_server }

with scenarios

fn set_up_customer(name: Str) -> Customer {
  (teacher, student) = (log_in("teacher"), join(name))
  _ = add_runner(teacher, "lab")
  exercise = publish(teacher)
  _ = submit(student, exercise, [("{name} one", "{name} code"), ("{name} two", "{name} code")])
  Customer { people: [student], staff: [teacher], staff_only: ["POST /exercises", "/runners/*"] }
}

test "each route keeps students apart" {
  set_time_limit(5m)
  access_test.run(with_server, set_up_customer, [
    // The whole class uses each exercise.
    :shared_input("/exercises/:id/*", "id"),
    :shared("GET /exercises"),
    :shared("GET /exercises/:id"),
  ])
}

test "no sequence of requests breaks a rule" (seed: request_search.Seed) {
  request_search.run(with_server, seed, set_up_customer)
}
