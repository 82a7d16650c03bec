// These tests break each rule in `State.rules` on purpose. The routes never do, so nothing else
// would notice if a rule were weakened or removed.
import ./exercise { Bug, Title }

fn sample(title: Title) -> Exercise { Exercise(title, "a", [Bug { line: 1, replacement: "b" }]) }

// Returns whether the rules let `user_id` make this edit to a State that has the exercise "e".
fn is_allowed(user_id: Str, make_edit: fn(edit State)) -> Bool {
  var before = State {}
  before.exercises.insert("e", sample("First"))
  role = if user_id == "teacher" { access.teacher_role } else { 0 }
  var after = copy before, tx = saved_state.fake_tx(user_id, Moment.epoch(), role)
  make_edit(edit after)
  saved_state.run_rules(before, after, edit tx)
  tx.broken_rule is none
}

test "only the teacher can add or remove an exercise" {
  expect is_allowed("teacher", state => state.exercises.insert("f", sample("Second")))
  expect not is_allowed("aziza", state => state.exercises.insert("f", sample("Second")))
  expect not is_allowed("aziza", state => state.exercises.remove("e"))
}

test "an exercise is never edited" {
  expect not is_allowed("teacher", state => state.exercises.put("e", sample("Second")))
}

fn submit_as(edit state: State, student: Str) {
  state.submit(saved_state.fake_tx(student, Moment.epoch()), "e", Map.of_pairs([("a", "code")]))
}

test "a student can change only their own tests" {
  expect is_allowed("aziza", state => submit_as(edit state, "aziza"))
  expect not is_allowed(each("bobur", "teacher"), state => submit_as(edit state, "aziza"))
}

test "only a runner can give a test a result" {
  expect not is_allowed("aziza", state => {
    submit_as(edit state, "aziza")
    _ = state.submissions.update(("e", "aziza"), row => row.suite.record_trial(0, :passed(Set())))
  })
}
