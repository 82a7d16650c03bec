// The teacher's changes to an exercise's bugs. Each reaches every submission in the same change,
// and moves none of them in line.
import error
import ./exercise { Bug, Exercise, Hint, Line, max_bugs }
import ./state { State }
import ./suite { Suite }

// Returns its number.
pub fn add(edit state: State, id: Str, bug: Bug) -> Size {
  claim succeeds
    == (old state.exercises.row(id) is some(was) and was.bug_count() < 100 and was.would_take(bug))
  claim if succeeds { state.is_revised_from(old state, id) } else { identical(state, old state) }
  claim if succeeds {
    old state.exercises.row(id) is some(was)
      and state.exercises.row(id) is some(now)
      and now.is_added_to(was, bug)
      and result == was.bug_count()
  }

  claim every key: (Text, Text) {
    if succeeds and key.0 == id and old state.submissions.row(key) is some(was) {
      state.submissions.row(key) is some(now)
        and gains_bug(state, key, was.suite, now.suite, bug.line)
    }
  }

  var exercise = error.found(state.exercises.get(id))
  number = exercise.bug_count()
  if number >= max_bugs {
    fail error.conflict("the exercise has no room for another bug", code: "too_many_bugs")
  }

  exercise.add_bug(bug)
  state.exercises.put(id, exercise)
  spec before = state
  keys = state.submissions.keys_in(:under(id))
  for done, key in keys {
    invariant state.is_revised_from(before, id) and identical(state.exercises, before.exercises)
    invariant every i, listed in keys {
      old state.submissions.row(listed) is some(was)
        and state.submissions.row(listed) is some(later)
        and if i < done {
          gains_bug(before, listed, was.suite, later.suite, bug.line)
        } else {
          later == was
        }
    }

    var submission = state.submissions.get(key) else panic("its key was just listed")
    is_reached = submission.suite.tests.map(t => reaches(state, key, t.id.name, bug.line))
    submission.suite.add_bug(bug.line, is_reached)
    state.submissions.put(key, submission)
  }

  number
}

// Each valid test is paired with the new bug, unless its lines were kept and don't have this one.
spec fn gains_bug(state: State, key: (Text, Text), was: Suite, now: Suite, line: Line) -> Bool {
  now.is_added_to(
    was,
    line,
    was.tests.map(t => state.reached_lines.row((key.0, key.1, t.id.name))?.has(line) != false),
  )
}

// A valid test whose lines weren't kept may reach any. If it were left out, a bug that it could
// catch would be marked as surviving.
fn reaches(state: State, key: (Text, Text), test_name: Str, line: Line) -> Bool {
  state.reached_lines.read((key.0, key.1, test_name), lines => lines.has(line)) else true
}

pub fn withdraw(edit state: State, id: Str, bug: Size, now: Moment) {
  claim succeeds
    == (old state.exercises.row(id) is some(was)
      and bug < was.bug_count()
      and any other in 0..was.bug_count() { other != bug and not was.withdrawn.has(other) })
  claim if succeeds { state.is_revised_from(old state, id) } else { identical(state, old state) }
  claim if succeeds {
    old state.exercises.row(id) is some(was)
      and state.exercises.row(id) is some(later)
      and later.is_set_from(was, bug, true)
  }

  claim every key: (Text, Text) {
    if succeeds and key.0 == id and old state.submissions.row(key) is some(was) {
      state.submissions.row(key) is some(later)
        and if old state.exercises.row(id)?.withdrawn.has(bug) == true {
          later == was
        } else {
          later.suite.is_withdrawn_from(was.suite, bug, now)
        }
    }
  }

  var exercise = exercise_with(state, id, bug)
  if exercise.withdrawn.has(bug) { return }
  if not exercise.has_another_that_counts(bug) {
    fail error.conflict("that's the only bug that still counts", code: "last_bug")
  }

  exercise.set_withdrawn(bug, true)
  state.exercises.put(id, exercise)
  spec before = state
  keys = state.submissions.keys_in(:under(id))
  for done, key in keys {
    invariant state.is_revised_from(before, id) and identical(state.exercises, before.exercises)
    invariant every i, listed in keys {
      old state.submissions.row(listed) is some(was)
        and state.submissions.row(listed) is some(later)
        and if i < done { later.suite.is_withdrawn_from(was.suite, bug, now) } else { later == was }
    }

    _ = state.submissions.update(key, submission => submission.suite.withdraw(bug, now))
  }
}

pub fn restore(edit state: State, id: Str, bug: Size) {
  claim succeeds == (old state.exercises.row(id) is some(was) and bug < was.bug_count())
  claim if succeeds { state.is_revised_from(old state, id) } else { identical(state, old state) }
  claim if succeeds {
    old state.exercises.row(id) is some(was)
      and state.exercises.row(id) is some(now)
      and now.is_set_from(was, bug, false)
  }

  claim every key: (Text, Text) {
    if succeeds and key.0 == id and old state.submissions.row(key) is some(was) {
      state.submissions.row(key) is some(now)
        and if old state.exercises.row(id)?.withdrawn.has(bug) == true {
          now.suite.is_restored_from(was.suite, bug)
        } else {
          now == was
        }
    }
  }

  var exercise = exercise_with(state, id, bug)
  if not exercise.withdrawn.has(bug) { return }
  exercise.set_withdrawn(bug, false)
  state.exercises.put(id, exercise)
  spec before = state
  keys = state.submissions.keys_in(:under(id))
  for done, key in keys {
    invariant state.is_revised_from(before, id) and identical(state.exercises, before.exercises)
    invariant every i, listed in keys {
      old state.submissions.row(listed) is some(was)
        and state.submissions.row(listed) is some(later)
        and if i < done { later.suite.is_restored_from(was.suite, bug) } else { later == was }
    }

    _ = state.submissions.update(key, submission => submission.suite.restore(bug))
  }
}

pub fn set_hint(edit state: State, id: Str, bug: Size, hint: Hint?) {
  claim succeeds == (old state.exercises.row(id) is some(was) and bug < was.bug_count())
  claim if fails { identical(state, old state) }
  claim identical(state, State { ..old state, exercises: state.exercises })
  claim state.exercises.differs_only_at(old state.exercises, id)
  claim if succeeds {
    old state.exercises.row(id) is some(was)
      and state.exercises.row(id) is some(now)
      and now.is_hinted_from(was, bug, hint)
  }

  var exercise = exercise_with(state, id, bug)
  exercise.set_hint(bug, hint)
  state.exercises.put(id, exercise)
}

fn exercise_with(state: State, id: Str, bug: Size) -> Exercise {
  exercise = error.found(state.exercises.get(id))
  if bug >= exercise.bug_count() { fail error.not_found() }
  exercise
}
