// Takes runs back from runners that haven't answered in time.
import server/saved_state { Tx }
import ./state { State }
import ./verdicts

// Puts a submission's overdue jobs back in the queue. A runner's silence is never taken as a
// result.
pub fn take_back(edit state: State, edit tx: Tx, key: (Text, Text)) {
  claim state.differs_only_in_suite(old state, key)
  claim identical(state.reached_lines, old state.reached_lines)
  claim (old state).submissions.row(key) is some(was)
    and state.submissions.row(key) is some(now)
    and now.suite.is_released_from(was.suite, tx.now)
  claim state.keeps_finished_suites_of(old state)

  var submission = state.submissions.get(key) else panic("a row that's due is there")
  proof verdicts.finished_suite_has_no_job(submission.suite)
  submission.suite.release_overdue(tx.now)
  state.submissions.put(key, submission)
}
