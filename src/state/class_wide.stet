// Changes that reach every submission to an exercise.
part of state

// Has every test for this exercise start afresh, with its trial.
pub fn State.regrade(edit self, id: Str) {
  claim succeeds == (old @exercises.row(id) is not none)
  claim if succeeds { @is_regraded_from(old self, id) } else { identical(self, old self) }

  if not @exercises.has(id) { fail error.not_found() }
  keys = @submissions.keys_in(:under(id))
  for done, key in keys {
    invariant @is_revised_from(old self, id) and identical(@exercises, old @exercises)
    invariant every i, listed in keys {
      old @submissions.row(listed) is some(was)
        and @submissions.row(listed) is some(later)
        and if i < done { later.suite.is_afresh_from(was.suite) } else { later == was }
    }

    _ = @submissions.update(key, submission => submission.suite.start_afresh())
  }

  _ = @reached_lines.remove_range(:under(id))
}

// Every submission to this exercise has started afresh, with no lines, and nothing else has
// changed.
spec fn State.is_regraded_from(self, earlier: State, id: Str) -> Bool {
  identical(self, State { ..earlier, submissions: @submissions, reached_lines: @reached_lines })
    and (every key: (Text, Text) {
      if key.0 == id and earlier.submissions.row(key) is some(was) {
        @submissions.row(key) is some(now)
          and now.suite.is_afresh_from(was.suite)
          and now.place() == was.place()
          and now.submitted_at == was.submitted_at
      } else {
        @submissions.row(key) == earlier.submissions.row(key)
      }
    })
    and every key: (Text, Text, Text) {
      if key.0 == id {
        @reached_lines.row(key) is none
      } else {
        identical(@reached_lines.row(key), earlier.reached_lines.row(key))
      }
    }
}
