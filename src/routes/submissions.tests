import server/scenarios { stored_rows }
import ../classroom { join, log_in, publish, with_server }

with scenarios

test "a student has one submission for an exercise, however often they submit" {
  with_server(() => {
    (exercise, aziza) = (publish(log_in("teacher")), join("aziza"))
    for code in ["first", "second"] {
      expect classroom.submit(aziza, exercise, [("a", code)]).status() == 204
    }

    expect stored_rows("submissions").size == 1
  })
}

test "a submission needs an exercise, a test, and a different name for each test" {
  with_server(() => {
    (exercise, aziza) = (publish(log_in("teacher")), join("aziza"))
    expect classroom.submit(aziza, "/exercises/unknown", [("a", "x")]).status() == 404
    expect classroom.submit(aziza, exercise, []).status() == 400
    repeated = classroom.submit(aziza, exercise, [("a", "x"), ("b", "x"), ("a", "y")])
    expect repeated.status() == 400 and repeated.contains("same_name")
  })
}
