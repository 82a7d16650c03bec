import server/scenarios { anonymous }
import ../classroom { log_in, sign_exercise, with_server }

with scenarios

test "the teacher publishes an exercise" {
  with_server(() => {
    published = log_in("teacher").post("/exercises", sign_exercise)
    expect published.status() == 201 and published.int_at("bugs") == 3
    expect anonymous().post("/exercises", sign_exercise).status() == 401
  })
}

test "a refusal says which bug is wrong, and why" {
  with_server(() => {
    teacher = log_in("teacher")
    for (right, wrong, code, bug) in [
      (`"line":2`, `"line":5`, "no_such_line", "bugs[0]"),
      ("return n", "return 1", "changes_nothing", "bugs[1]"),
      ("return 2", "return n", "planted_twice", "bugs[2]"),
    ] {
      refused = teacher.post("/exercises", sign_exercise.replace(right, wrong))
      expect refused.status() == 400 and refused.contains(code) and refused.contains(bug)
    }
  })
}
