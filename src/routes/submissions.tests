import server/scenarios { becomes_true, stored_rows }
import ../classroom { join, log_in, publish, reached, with_server }

with scenarios

test "a student has one submission for an exercise, however often they submit" {
  with_server(() => {
    (exercise, aziza) = (publish(log_in("teacher")), join("aziza"))
    for code in ["first", "second"] {
      expect classroom.submit(aziza, exercise, [("a", code)]).status() == 200
    }

    expect stored_rows("submissions").size == 1
  })
}

test "a submission needs an exercise, a test, and a different name for each test" {
  with_server(() => {
    (exercise, aziza) = (publish(log_in("teacher")), join("aziza"))
    expect classroom.submit(aziza, "/exercises/unknown", [("a", "x")]).status() == 404
    expect classroom.submit(aziza, exercise, []).status() == 400
    repeated = classroom.submit(aziza, exercise, [("a", "x"), ("b", "x"), ("a", "y")])
    expect repeated.status() == 400 and repeated.contains("same_name")
  })
}

test "a new submission's report gives nothing away, and only its student has one" {
  with_server(() => {
    (exercise, aziza) = (publish(log_in("teacher")), join("aziza"))
    submitted = classroom.submit(aziza, exercise, [("a", "x")])
    expect submitted.body
      == `{"finished":false,"final":false,"score":0,"out_of":3,"catches":[],"survivors":[],`
        + `"redundant_tests":[],"invalid_tests":[],"stalled_tests":[],"withdrawn_bugs":[]}`
    expect aziza.get("{exercise}/report").body == submitted.body
    expect join("bobur").get("{exercise}/report").status() == 404
  })
}

test "submitting again and again under new idempotency keys stores nothing more" {
  with_server(() => {
    (exercise, aziza) = (publish(log_in("teacher")), join("aziza"))
    var row_counts = Set<Int>()
    for n in 0..3 {
      client = aziza.with_header("idempotency-key", n.zero_pad(32))
      expect classroom.submit(client, exercise, [("a", "x")]).status() == 200
      row_counts.add(stored_rows().size)
    }

    expect row_counts.size == 1
  })
}

test "a valid test's lines are kept until it's edited or dropped, or its student or exercise goes" {
  with_server(() => {
    aziza = classroom.start_lesson()
    aziza.joined_by("bobur").submit(["kept"])
    aziza.submit(["kept", "edited", "dropped", "invalid"])
    for _ in 0..4 { aziza.run_next(reached([1])) }
    aziza.run_next(`{"outcome":"failed","lines":[1]}`)
    expect stored_rows("reached_lines").size == 4

    _ = classroom.submit(aziza.student, aziza.exercise, [("edited", "new"), ("kept", "kept")])
    expect stored_rows("reached_lines").size == 2
    _ = aziza.teacher.delete("/students/{aziza.teacher.get("/students").text_at("items.0.id")}")
    expect becomes_true(1m, () => stored_rows("reached_lines").size == 1)
    _ = aziza.teacher.delete(aziza.exercise)
    expect stored_rows("reached_lines").is_empty()
  })
}
