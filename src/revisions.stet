// The teacher's changes to an exercise's bugs. Each reaches every submission in the same change,
// and moves none of them in line.
import error
import ./exercise { Exercise, Hint }
import ./state { State }

pub fn withdraw(edit state: State, id: Str, bug: Size, now: Moment) {
  var exercise = exercise_with(state, id, bug)
  if exercise.withdrawn.has(bug) { return }
  if not exercise.has_another_that_counts(bug) {
    fail error.conflict("that's the only bug that still counts", code: "last_bug")
  }

  exercise.set_withdrawn(bug, true)
  state.exercises.put(id, exercise)
  for key in state.submissions.keys_in(:under(id)) {
    _ = state.submissions.update(key, submission => submission.suite.withdraw(bug, now))
  }
}

pub fn restore(edit state: State, id: Str, bug: Size) {
  var exercise = exercise_with(state, id, bug)
  if not exercise.withdrawn.has(bug) { return }
  exercise.set_withdrawn(bug, false)
  state.exercises.put(id, exercise)
  for key in state.submissions.keys_in(:under(id)) {
    _ = state.submissions.update(key, submission => submission.suite.restore(bug))
  }
}

pub fn set_hint(edit state: State, id: Str, bug: Size, hint: Hint?) {
  claim succeeds == (old state.exercises.row(id) is some(was) and bug < was.bug_count())
  claim if fails { identical(state, old state) }
  claim identical(state, State { ..old state, exercises: state.exercises })
  claim state.exercises.differs_only_at(old state.exercises, id)
  claim if succeeds {
    old state.exercises.row(id) is some(was)
      and state.exercises.row(id) is some(now)
      and now.is_hinted_from(was, bug, hint)
  }

  var exercise = exercise_with(state, id, bug)
  exercise.set_hint(bug, hint)
  state.exercises.put(id, exercise)
}

fn exercise_with(state: State, id: Str, bug: Size) -> Exercise {
  exercise = error.found(state.exercises.get(id))
  if bug >= exercise.bug_count() { fail error.not_found() }
  exercise
}
