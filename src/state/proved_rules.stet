// What the rules that are only proved say. Nothing here runs.
part of state

// Each suite is graded on its exercise's bugs, and its results are about the code that runners are
// sent. No code or result outlasts its exercise.
pub spec fn State.is_consistent(self) -> Bool {
  every key: (Text, Text) {
    if @submissions.row(key) is some(submission) {
      @exercises.row(key.0) is some(exercise)
        and exercise.has_bugs_on(submission.suite.bug_lines)
        and (every bug: Size {
          submission.suite.withdrawn.has(bug) == exercise.withdrawn.has(bug)
        })
        and @test_code.row(key) is some(code)
        and is_code_of(submission.suite, code)
    } else {
      @test_code.row(key) is none
    }
  }
}

// Lines are only kept for a valid test. It's paired with just the bugs on them, whether those were
// published or added, and whether or not they've ever been withdrawn.
pub spec fn State.follows_lines(self) -> Bool {
  every key: (Text, Text, Text) {
    if @reached_lines.row(key) is some(lines) {
      @submissions.row((key.0, key.1)) is some(submission) and any t in submission.suite.tests {
        t.id.name == key.2 and t.is_paired_by(lines, submission.suite.bug_lines)
      }
    }
  }
}

pub proof fn new_state_is_consistent() {
  claim State {}.is_consistent() and State {}.follows_lines()
}

// A test gets its lines as it passes its trial, and they stay as they are for as long as it does.
spec fn State.keeps_lines_with_trials_of(self, before: State) -> Bool {
  every key: (Text, Text) {
    every t in tests_of(@submissions.row(key)) {
      lines = @reached_lines.row((key.0, key.1, t.id.name))
      if tests_of(before.submissions.row(key))
          .any(was => was.id == t.id and was.trial is :passed(_)) {
        identical(lines, before.reached_lines.row((key.0, key.1, t.id.name)))
      } else {
        t.trial is not :passed(_) or lines is not none
      }
    }
  }
}

spec fn is_code_of(suite: Suite, code: Map<Text, Text>) -> Bool {
  suite.tests.size == code.size and every t in suite.tests {
    code.get(t.id.name) is some(text) and sha256.sha256(text) == t.id.digest
  }
}

// A result is final, for as long as its test stays in the submission. So is a job's having expired,
// until it has a result.
spec fn State.keeps_results_of(self, before: State) -> Bool {
  every key: (Text, Text) {
    if before.submissions.row(key) is some(was) and @submissions.row(key) is some(now) {
      every earlier in was.suite.tests {
        every t in now.suite.tests {
          t.id != earlier.id or (t.keeps_results_of(earlier) and t.keeps_expiries_of(earlier))
        }
      }
    }
  }
}

// A closed exercise gains no submission, and those that stay have the same tests, sent at the same
// time.
spec fn State.keeps_closed_tests_of(self, before: State) -> Bool {
  every key: (Text, Text) {
    if before.is_closed(key.0) and @submissions.row(key) is some(now) {
      before.submissions.row(key) is some(was)
        and now.submitted_at == was.submitted_at
        and now.suite.tests.map(t => t.id) == was.suite.tests.map(t => t.id)
    }
  }
}

// A score that was final is the same afterward, and still finished, unless the bugs were revised.
// It may go altogether, with its student or its exercise.
spec fn State.keeps_final_scores_of(self, before: State) -> Bool {
  every key: (Text, Text) {
    if before.exercises.row(key.0) is some(earlier)
        and @exercises.row(key.0) is some(later)
        and later.has_bugs_of(earlier)
        and before.submissions.row(key) is some(was)
        and @submissions.row(key) is some(now)
        and verdicts.is_final(was.suite, earlier.is_closed) {
      verdicts.is_finished(now.suite)
        and now.suite.score() == was.suite.score()
        and now.suite.counted_bugs() == was.suite.counted_bugs()
    }
  }
}

// Nobody jumps the line, or loses their place without getting a run.
spec fn State.keeps_line_of(self, before: State) -> Bool {
  every key: (Text, Text) {
    if @submissions.row(key) is some(now) {
      is_at_back = before.is_all_ahead_of(now.place())
      if before.submissions.row(key) is some(was) {
        now.place() == was.place()
          or (is_at_back and any job: Job {
            was.suite.is_waiting(job) and now.suite.run_of(job) is not none
          })
      } else {
        is_at_back
      }
    }
  }
}
