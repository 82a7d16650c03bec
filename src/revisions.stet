// The teacher's changes to an exercise's bugs. Each reaches every submission in the same change,
// and moves none of them in line.
import error
import ./exercise { Bug, Exercise, Hint, Line, max_bugs }
import ./state { State }

// Returns its number.
pub fn add(edit state: State, id: Str, bug: Bug) -> Size {
  var exercise = error.found(state.exercises.get(id))
  number = exercise.bug_count()
  if number >= max_bugs {
    fail error.conflict("the exercise has no room for another bug", code: "too_many_bugs")
  }

  exercise.add_bug(bug)
  state.exercises.put(id, exercise)
  for key in state.submissions.keys_in(:under(id)) {
    var submission = state.submissions.get(key) else panic("its key was just listed")
    is_reached = submission.suite.tests.map(t => reaches(state, key, t.id.name, bug.line))
    submission.suite.add_bug(bug.line, is_reached)
    state.submissions.put(key, submission)
  }

  number
}

// A valid test whose lines weren't kept may reach any. If it were left out, a bug that it could
// catch would be marked as surviving.
fn reaches(state: State, key: (Text, Text), test_name: Str, line: Line) -> Bool {
  state.reached_lines.read((key.0, key.1, test_name), lines => lines.has(line)) else true
}

pub fn withdraw(edit state: State, id: Str, bug: Size, now: Moment) {
  var exercise = exercise_with(state, id, bug)
  if exercise.withdrawn.has(bug) { return }
  if not exercise.has_another_that_counts(bug) {
    fail error.conflict("that's the only bug that still counts", code: "last_bug")
  }

  exercise.set_withdrawn(bug, true)
  state.exercises.put(id, exercise)
  for key in state.submissions.keys_in(:under(id)) {
    _ = state.submissions.update(key, submission => submission.suite.withdraw(bug, now))
  }
}

pub fn restore(edit state: State, id: Str, bug: Size) {
  var exercise = exercise_with(state, id, bug)
  if not exercise.withdrawn.has(bug) { return }
  exercise.set_withdrawn(bug, false)
  state.exercises.put(id, exercise)
  for key in state.submissions.keys_in(:under(id)) {
    _ = state.submissions.update(key, submission => submission.suite.restore(bug))
  }
}

pub fn set_hint(edit state: State, id: Str, bug: Size, hint: Hint?) {
  claim succeeds == (old state.exercises.row(id) is some(was) and bug < was.bug_count())
  claim if fails { identical(state, old state) }
  claim identical(state, State { ..old state, exercises: state.exercises })
  claim state.exercises.differs_only_at(old state.exercises, id)
  claim if succeeds {
    old state.exercises.row(id) is some(was)
      and state.exercises.row(id) is some(now)
      and now.is_hinted_from(was, bug, hint)
  }

  var exercise = exercise_with(state, id, bug)
  exercise.set_hint(bug, hint)
  state.exercises.put(id, exercise)
}

fn exercise_with(state: State, id: Str, bug: Size) -> Exercise {
  exercise = error.found(state.exercises.get(id))
  if bug >= exercise.bug_count() { fail error.not_found() }
  exercise
}
