// Changes that reach every submission to an exercise: three of the revisions, and a regrade.
part of state

// This is a variant and not a closure, so that one loop's claim can say what each change does.
pub type SuiteChange =
  | add_bug(Line)
  | withdraw(bug: Size, now: Moment)
  | restore(bug: Size)
  | start_afresh

pub fn State.change_every_suite(edit self, id: Str, change: SuiteChange) {
  claim identical(self, State { ..old self, submissions: @submissions })
  claim @keeps_all_but_suites_of(old self, id) and @has_changed_every_suite(old self, id, change)

  keys = @submissions.keys_in(:under(id))
  for done, key in keys {
    invariant identical(self, State { ..old self, submissions: @submissions })
    invariant @keeps_all_but_suites_of(old self, id)
    invariant every i, listed in keys {
      old @submissions.row(listed) is some(was)
        and @submissions.row(listed) is some(later)
        and if i < done {
          change.leads_to(later.suite, was.suite, old self, listed)
        } else {
          later == was
        }
    }

    var submission = @submissions.get(key) else panic("its key was just listed")
    edit suite = submission.suite
    match change {
      :add_bug(line) => suite.add_bug(line, suite.tests.map(t => @reaches(key, t.id.name, line)))
      :withdraw(bug, now) => suite.withdraw(bug, now)
      :restore(bug) => suite.restore(bug)
      :start_afresh => suite.start_afresh()
    }

    @submissions.put(key, submission)
  }
}

// A valid test whose lines weren't kept may reach any. If it were left out, a bug that it could
// catch would be marked as surviving.
fn State.reaches(self, key: (Text, Text), test_name: Str, line: Line) -> Bool {
  @reached_lines.read((key.0, key.1, test_name), lines => lines.has(line)) else true
}

pub spec fn State.has_changed_every_suite(
  self,
  earlier: State,
  id: Str,
  change: SuiteChange,
) -> Bool {
  every key: (Text, Text) {
    if key.0 == id and earlier.submissions.row(key) is some(was) {
      @submissions.row(key) is some(later) and change.leads_to(later.suite, was.suite, earlier, key)
    }
  }
}

spec fn SuiteChange.leads_to(
  self,
  later: Suite,
  was: Suite,
  state: State,
  key: (Text, Text),
) -> Bool {
  match self {
    // Each valid test is paired with the new bug, unless its lines were kept and don't have this
    // one.
    :add_bug(line) => later.is_added_to(
      was,
      line,
      was.tests.map(t => state.reached_lines.row((key.0, key.1, t.id.name))?.has(line) != false),
    )
    :withdraw(bug, now) => later.is_withdrawn_from(was, bug, now)
    :restore(bug) => later.is_restored_from(was, bug)
    :start_afresh => later.is_afresh_from(was)
  }
}

// Has every test for this exercise start afresh, with its trial.
pub fn State.regrade(edit self, id: Str) {
  claim succeeds == (old @exercises.row(id) is not none)
  claim if succeeds { @is_regraded_from(old self, id) } else { identical(self, old self) }

  if not @exercises.has(id) { fail error.not_found() }
  @change_every_suite(id, :start_afresh)
  _ = @reached_lines.remove_range(:under(id))
}

// Every submission to this exercise has started afresh, with no lines, and nothing else has
// changed.
spec fn State.is_regraded_from(self, earlier: State, id: Str) -> Bool {
  identical(self, State { ..earlier, submissions: @submissions, reached_lines: @reached_lines })
    and (every key: (Text, Text) {
      if key.0 == id and earlier.submissions.row(key) is some(was) {
        @submissions.row(key) is some(now)
          and now.suite.is_afresh_from(was.suite)
          and now.place() == was.place()
          and now.submitted_at == was.submitted_at
      } else {
        @submissions.row(key) == earlier.submissions.row(key)
      }
    })
    and every key: (Text, Text, Text) {
      if key.0 == id {
        @reached_lines.row(key) is none
      } else {
        identical(@reached_lines.row(key), earlier.reached_lines.row(key))
      }
    }
}
