// Tests of the whole server, which find each route by themselves. Those of one feature are beside
// its routes.
import server/access_test { Customer }
import server/request_search
import server/scenarios
import ./classroom { log_in, publish, with_server }

with scenarios

fn set_up_customer(_name: Str) -> Customer {
  teacher = log_in("teacher")
  _ = publish(teacher)
  Customer { people: [teacher] }
}

test "no sequence of requests breaks a rule" (seed: request_search.Seed) {
  request_search.run(with_server, seed, set_up_customer)
}
