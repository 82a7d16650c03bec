// Proves that a student's report gives away nothing of a classmate's, and no bug's code. Nothing
// calls this. It trusts each handler to pass the real caller as the student.
import error
import server/saved_state { Tx }
import ./exercise { Exercise }
import ./report { Report }
import ./routes/submissions { report_for }
import ./state { State, Submission }

// A refusal could give a secret away too, so it's compared along with the reports.
type Reply = report(Report) | refusal(error.Error)

// What a student reads, and what they're told if they submit this code.
fn replies(state: State, tx: Tx, exercise_id: Str, code: Map<Text, Text>) -> (Reply, Reply) {
  (on_reading(state, tx, exercise_id), on_submitting(copy state, tx, exercise_id, code))
}

fn on_reading(state: State, tx: Tx, exercise_id: Str) -> Reply {
  :report(report_for(state, exercise_id, tx.user_id) catch e { return :refusal(e) })
}

fn on_submitting(take state: State, tx: Tx, exercise_id: Str, code: Map<Text, Text>) -> Reply {
  // allow(lost-edit): this is a dry run, on a copy.
  state.submit(tx, exercise_id, code) catch e { return :refusal(e) }
  on_reading(state, tx, exercise_id)
}

// It makes no difference what a classmate has submitted, if anything, or what their results are.
pub fn classmates_are_hidden(
  edit state: State,
  tx: Tx,
  exercise_id: Str,
  code: Map<Text, Text>,
  classmate: (Text, Text),
  their_work: (Submission, Map<Text, Text>)?,
) -> ProofOnly<Bool> fails nothing {
  claim result

  if classmate.1 == tx.user_id { return proof_only(true) }
  before = replies(state, tx, exercise_id, code)
  if their_work is some((submission, their_code)) {
    state.submissions.put(classmate, submission)
    state.test_code.put(classmate, their_code)
  } else {
    state.submissions.remove(classmate)
    state.test_code.remove(classmate)
  }

  after = replies(state, tx, exercise_id, code)
  proof_only(identical(before, after))
}

// Given the same results, it makes no difference what an exercise's bugs replace their lines with.
pub fn bug_code_is_hidden(
  edit state: State,
  tx: Tx,
  exercise_id: Str,
  code: Map<Text, Text>,
  changed_id: Str,
  other: Exercise,
) -> ProofOnly<Bool> fails nothing {
  proved require state.exercises.row(changed_id) is some(real)
    and real.differs_only_in_bug_code(other)
  claim result

  before = replies(state, tx, exercise_id, code)
  state.exercises.put(changed_id, other)
  after = replies(state, tx, exercise_id, code)
  proof_only(identical(before, after))
}
