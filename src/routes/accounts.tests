import server/scenarios
import ../classroom { try_to_join, with_server }

with scenarios

test "joining takes the class's code" {
  with_server(() => {
    expect try_to_join("aziza", each("", "chors", "Chorsu")).status() == 403
    expect try_to_join("aziza", "chorsu").status() == 201
  })
}

test "only someone who has the code learns that a name is taken" {
  with_server(() => {
    expect try_to_join("teacher", "a guess").status() == 403
    expect try_to_join("teacher", "chorsu").status() == 409
  })
}
