// The class's one queue of jobs. It isn't stored: it's an index of the submissions, by the rank of
// each one's next job.
import json { Json }
import server/saved_state { Tx }
import ./exercise { Exercise }
import ./priority
import ./state { State }
import ./suite { Run }

pub type Version = correct | broken

// All that a runner needs for one run. It doesn't say whose test this is.
pub data Assignment is Json {
  id: Text,
  exercise: Text,
  version: Version,
  program: Text,
  test_name: Text,
  test_code: Text,
  expires_at: Moment,
}

const time_for_a_run = 5m

// Gives the first job in the queue to the calling runner.
pub fn hand_out(edit state: State, edit tx: Tx) -> Assignment? {
  [key] = state.submissions.all_by(it => it.queue).limit(1).keys() else return none
  var submission = state.submissions.get(key) else panic("its key is in the queue")
  next = priority.next(submission.suite) else panic("a queued submission has a job")
  run = Run { id: tx.new_id(), runner: tx.user_id, expires_at: tx.now + time_for_a_run }
  submission.suite.start(next.job, run)

  exercise = exercise_of(state, key)
  (at, version, program) = match next.job {
    :trial(at) => (at, Version.correct, exercise.program)
    :pairing(at, bug) => (at, Version.broken, exercise.broken_program(bug))
  }

  test_name = submission.suite.tests[at].id.name
  test_code = state.code_of(key, test_name)
  state.submissions.put(key, submission)
  Assignment {
    id: run.id,
    exercise: key.0,
    version,
    program,
    test_name,
    test_code,
    expires_at: run.expires_at,
  }
}

fn exercise_of(state: State, key: (Text, Text)) -> Exercise {
  state.exercises.get(key.0) else panic("a submission has its exercise")
}
