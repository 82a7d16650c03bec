// These tests break, on purpose, each rule in `State.rules` that's checked as a change is saved.
// The routes never do, so nothing else would notice if one were weakened or removed. The rules in
// state/proved_rules.stet never run, so no test can break them. `stet review` lists edits to those.
import ./exercise { Bug, Title }
import ./revisions
import ./samples { fails_outright }

fn sample(title: Title) -> Exercise { Exercise(title, "a\na", [Bug { line: 1, replacement: "b" }]) }

// Returns whether the rules let `user_id` make this edit to a State that has the exercise "e", for
// which Dildora has one valid test.
fn is_allowed(user_id: Str, make_edit: fn(edit State), is_closed: Bool = false) -> Bool {
  var before = State {}
  before.exercises.insert("e", sample("First"))
  submit_as(edit before, "dildora")
  edit_suite(edit before, suite => suite.record_trial(0, :passed(Set.of([1]))))
  before.set_closed("e", is_closed)
  role = if user_id == "teacher" { access.teacher_role } else { 0 }
  var after = copy before, tx = saved_state.fake_tx(user_id, Moment.epoch(), role)
  make_edit(edit after)
  saved_state.run_rules(before, after, edit tx)
  tx.broken_rule is none
}

test "only the teacher can add or remove an exercise" {
  expect is_allowed("teacher", state => state.exercises.insert("f", sample("Second")))
  expect not is_allowed("aziza", state => state.exercises.insert("f", sample("Second")))
  expect not is_allowed("aziza", state => state.exercises.remove("e"))
}

test "a title, a program and a bug's code never change" {
  for edited in [
    sample("Second"),
    Exercise("First", "c\na", [Bug { line: 1, replacement: "b" }]),
    Exercise("First", "a\na", [Bug { line: 2, replacement: "b" }]),
    Exercise("First", "a\na", [Bug { line: 1, replacement: "c" }]),
  ] {
    expect not is_allowed("teacher", state => state.exercises.put("e", edited))
  }
}

test "only the teacher can revise an exercise" {
  user_id = each("teacher", "dildora", "key:lab", "")
  is_teacher = user_id == "teacher"
  expect is_allowed(user_id, state => revisions.set_hint(edit state, "e", 0, "hint")) == is_teacher
  added = Bug { line: 2, replacement: "b" }
  expect is_allowed(user_id, state => _ = revisions.add(edit state, "e", added) catch _ { 0 })
    == is_teacher
}

test "only the teacher can close an exercise" {
  user_id = each("teacher", "dildora", "key:lab", "")
  expect is_allowed(user_id, state => state.set_closed("e", true)) == (user_id == "teacher")
}

fn submit_as(edit state: State, student: Str) {
  state.submit(saved_state.fake_tx(student, Moment.epoch()), "e", Map.of_pairs([("a", "code")]))
}

const dildoras: (Text, Text) = ("e", "dildora")

fn edit_suite(edit state: State, make_edit: fn(edit Suite)) {
  expect state.submissions.update(dildoras, row => make_edit(edit row.suite))
}

test "a student can change only their own tests" {
  expect is_allowed("aziza", state => submit_as(edit state, "aziza"))
  expect not is_allowed(each("bobur", "teacher"), state => submit_as(edit state, "aziza"))
}

test "neither a student's list of tests nor their code can be changed by someone else" {
  user_id = each("dildora", "bobur", "teacher", "key:lab", "")
  is_owner = user_id == "dildora"
  expect is_allowed(user_id, state => state.submissions.remove(dildoras)) == is_owner
  expect is_allowed(user_id, state => edit_suite(edit state, suite => suite.submit([]))) == is_owner
  expect is_allowed(user_id, state => state.test_code.put(dildoras, Map())) == is_owner
}

test "a closed exercise accepts no tests, though those it has can be removed" {
  is_closed = each(false, true)
  new_code: Map<Text, Text> = Map.of_pairs([("a", "edited")])
  expect is_allowed("dildora", state => state.test_code.put(dildoras, new_code), is_closed)
    != is_closed
  expect is_allowed("dildora", state => {
    state.submissions.remove(dildoras)
    state.test_code.remove(dildoras)
  }, is_closed)
}

test "only a runner can give a test a catch" {
  user_id = each("key:lab", "dildora", "teacher", "")
  is_caught = is_allowed(user_id, state => {
    edit_suite(edit state, suite => suite.record_pairing(0, 0, fails_outright))
  })

  expect is_caught == (user_id == "key:lab")
}

test "only a runner can give a test a result" {
  expect not is_allowed("aziza", state => {
    submit_as(edit state, "aziza")
    _ = state.submissions.update(("e", "aziza"), row => row.suite.record_trial(0, :passed(Set())))
  })
}

test "only a runner can say which lines a test reached" {
  user_id = each("key:lab", "dildora", "teacher", "")
  is_kept = is_allowed(user_id, state => state.reached_lines.put(("e", "dildora", "a"), BitSet()))
  expect is_kept == (user_id == "key:lab")
}

test "an added bug can't come with a result" {
  expect not is_allowed("teacher", state => {
    edit_suite(edit state, suite => {
      suite.add_bug(2, [true])
      suite.record_pairing(0, 1, each(fails_outright, :passed(Set())))
    })
  })
}

test "a bug is never taken off an exercise" {
  var longer = sample("First")
  longer.add_bug(Bug { line: 2, replacement: "b" })
  expect longer.keeps_code_of(sample("First")) and not sample("First").keeps_code_of(longer)
}
