// The stored data. Its parts in state/ have its indexes, its operations and the rules on every
// change.
import bitset { BitSet }
import error
import sha256
import server/saved_state { Tx }
import server/store
import ./access
import ./exercise { Exercise, Line }
import ./priority { Rank }
import ./suite { Job, Running, Suite, Test, TestId }
import ./verdicts

part state/indexes
part state/submitting, state/closing, state/class_wide, state/removals, state/differences
part state/rules, state/proved_rules

// A student's latest tests for an exercise. Older data has no `saved_place`.
pub data Submission { suite: Suite, submitted_at: Moment, saved_place: Int? = none }

// Where it stands in the line of submissions, whose front is the lowest.
pub fn Submission.place(self) -> Int { @saved_place else @submitted_at.micros() }

// The keys of `submissions` and `test_code` are an exercise's id and a student's. The code is kept
// apart, by test name, because each result rewrites its whole submission.
pub type State {
  pub exercises: store.Table<Text, Exercise> = store.Table(),
  pub submissions: store.Table<(Text, Text), Submission, store.InMemory, SubmissionIndexes> =
    store.Table(),
  pub test_code: store.Table<(Text, Text), Map<Text, Text>> = store.Table(),

  // The lines that each valid test's trial reported, to pair it with a bug that's added later. The
  // key is its submission's, and then its name. A test that passed in older data has no row.
  pub reached_lines: store.Table<(Text, Text, Text), BitSet> = store.Table(),

  // A hash of each teacher's password, by their id, so that a start can tell whether it has
  // changed. The library doesn't show its own.
  pub teacher_hashes: store.Table<Text, Text> = store.Table(),
}

pub State is store.Tables

pub const database = saved_state.Database<State>.new()

pub fn State.exercise_of(self, key: (Text, Text)) -> Exercise {
  @exercises.get(key.0) else panic("a submission has its exercise")
}

pub fn State.code_of(self, key: (Text, Text), test_name: Str) -> Text {
  @test_code.read(key, code => copy (code.get(test_name) else panic("a test has its code")))
    else panic("a submission has its code")
}

pub fn State.is_closed(self, exercise_id: Str) -> Bool {
  claim result == (@exercises.row(exercise_id) is some(exercise) and exercise.is_closed)

  @exercises.read(exercise_id, exercise => exercise.is_closed) == true
}

fn tests_of(row: Submission?) -> [Test] {
  if row is some(submission) { submission.suite.tests } else { [] }
}
