// The teacher's changes to an exercise's bugs. Each reaches every submission in the same change,
// and moves none of them in line.
import error
import ./exercise { Bug, Exercise, Hint, max_bugs }
import ./state { State }

// Returns its number.
pub fn add(edit state: State, id: Str, bug: Bug) -> Size {
  claim succeeds
    == (old state.exercises.row(id) is some(was)
      and was.bug_count_with_withdrawn() < 100
      and was.would_take(bug))
  claim if succeeds { is_revised_from(state, old state, id) } else { identical(state, old state) }
  claim if succeeds {
    old state.exercises.row(id) is some(was)
      and state.exercises.row(id) is some(now)
      and now.is_added_to(was, bug)
      and result == was.bug_count_with_withdrawn()
  }

  claim if succeeds {
    state.has_changed_every_suite(old state, id, :add_bug(bug.line))
  }

  var exercise = error.found(state.exercises.get(id))
  number = exercise.bug_count_with_withdrawn()
  if number >= max_bugs {
    fail error.conflict("the exercise has no room for another bug", code: "too_many_bugs")
  }

  exercise.add_bug(bug)
  state.exercises.put(id, exercise)
  state.change_every_suite(id, :add_bug(bug.line))
  number
}

pub fn withdraw(edit state: State, id: Str, bug: Size, now: Moment) {
  claim succeeds
    == (old state.exercises.row(id) is some(was)
      and bug < was.bug_count_with_withdrawn()
      and any other in 0..was.bug_count_with_withdrawn() {
        other != bug and not was.withdrawn.has(other)
      })

  claim if succeeds { is_revised_from(state, old state, id) } else { identical(state, old state) }
  claim if succeeds {
    old state.exercises.row(id) is some(was)
      and state.exercises.row(id) is some(later)
      and later.is_withdrawn_or_restored_from(was, bug, true)
  }

  claim if succeeds {
    if old state.exercises.row(id)?.withdrawn.has(bug) == true {
      identical(state, old state)
    } else {
      state.has_changed_every_suite(old state, id, :withdraw(bug, now))
    }
  }

  var exercise = exercise_with(state, id, bug)
  if exercise.withdrawn.has(bug) { return }
  if not exercise.has_another_that_counts(bug) {
    fail error.conflict("that's the only bug that still counts", code: "last_bug")
  }

  exercise.set_withdrawn(bug, true)
  state.exercises.put(id, exercise)
  state.change_every_suite(id, :withdraw(bug, now))
}

pub fn restore(edit state: State, id: Str, bug: Size) {
  claim succeeds
    == (old state.exercises.row(id) is some(was) and bug < was.bug_count_with_withdrawn())
  claim if succeeds { is_revised_from(state, old state, id) } else { identical(state, old state) }
  claim if succeeds {
    old state.exercises.row(id) is some(was)
      and state.exercises.row(id) is some(now)
      and now.is_withdrawn_or_restored_from(was, bug, false)
  }

  claim if succeeds {
    if old state.exercises.row(id)?.withdrawn.has(bug) == true {
      state.has_changed_every_suite(old state, id, :restore(bug))
    } else {
      identical(state, old state)
    }
  }

  var exercise = exercise_with(state, id, bug)
  if not exercise.withdrawn.has(bug) { return }
  exercise.set_withdrawn(bug, false)
  state.exercises.put(id, exercise)
  state.change_every_suite(id, :restore(bug))
}

pub fn set_hint(edit state: State, id: Str, bug: Size, hint: Hint?) {
  claim succeeds
    == (old state.exercises.row(id) is some(was) and bug < was.bug_count_with_withdrawn())
  claim if fails { identical(state, old state) }
  claim identical(state, State { ..old state, exercises: state.exercises })
  claim state.exercises.differs_only_at(old state.exercises, id)
  claim if succeeds {
    old state.exercises.row(id) is some(was)
      and state.exercises.row(id) is some(now)
      and now.is_hinted_from(was, bug, hint)
  }

  var exercise = exercise_with(state, id, bug)
  exercise.set_hint(bug, hint)
  state.exercises.put(id, exercise)
}

fn exercise_with(state: State, id: Str, bug: Size) -> Exercise {
  exercise = error.found(state.exercises.get(id))
  if bug >= exercise.bug_count_with_withdrawn() { fail error.not_found() }
  exercise
}

// Whether the two differ only in one exercise, and in its submissions' suites.
spec fn is_revised_from(state: State, earlier: State, id: Str) -> Bool {
  identical(state, State { ..earlier, exercises: state.exercises, submissions: state.submissions })
    and state.exercises.differs_only_at(earlier.exercises, id)
    and state.keeps_all_but_suites_of(earlier, id)
}
