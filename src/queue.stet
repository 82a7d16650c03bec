// The class's one queue of jobs. Submissions stand in a line and take turns, and jobs that have
// expired come after all the others. A run that's handed out here ends in results.stet, or else
// in overdue.stet.
import json { Json }
import server/saved_state { Tx }
import ./priority
import ./state { State }
import ./suite { Job, Run, Suite }
import ./verdicts

pub type Version = correct | broken

// All that a runner needs for one run. It doesn't say whose test this is.
pub data Assignment is Json {
  id: Text,
  exercise: Text,
  version: Version,
  program: Text,
  test_name: Text,
  test_code: Text,
  expires_at: Moment,
}

const time_for_a_run = 5m

// Gives the first job in the queue to the calling runner, and sends its submission to the back.
pub fn hand_out(edit state: State, edit tx: Tx) -> Assignment? {
  claim if result is none { identical(state, old state) }
  claim identical(state.reached_lines, old state.reached_lines)
  claim if result is none {
    every other: (Text, Text) { turn_of(old state, other) is none }
  }

  claim if result is some(given) {
    any first: (Text, Text) {
      is_first(old state, first)
        and state.differs_only_in_suite_and_place(old state, first)
        and (old state).submissions.row(first) is some(was)
        and state.submissions.row(first) is some(now)
        and (old state).is_all_ahead_of(now.place())
        and priority.next(was.suite) is some(chosen)
        and now.suite.is_started_from(was.suite, chosen.job, Run {
          id: given.id,
          runner: tx.user_id,
          expires_at: given.expires_at,
        })
        and given.describes(state, first, chosen.job)
    }
  }

  // A submission that's passed over was no further forward than the one that's served, and is now
  // ahead of it. Nothing else moves them (`State.keeps_line_of`), so that can't happen twice.
  claim every waiting: (Text, Text) {
    if (old state).submissions.row(waiting) is some(own) and has_unexpired_job(own.suite) {
      result is not none and any served: (Text, Text) {
        state.differs_only_in_suite_and_place(old state, served)
          and (old state).submissions.row(served) is some(was)
          and state.submissions.row(served) is some(now)
          and was.place() <= own.place() < now.place()
      }
    }
  }

  claim if result is some(given) { given.expires_at == tx.now + 5m }
  claim state.keeps_finished_suites_of(old state)

  key = try first_in_queue(state)
  var submission = state.submissions.get(key) else panic("its key is in the queue")
  next = priority.next(submission.suite) else panic("a queued submission has a job")
  run = Run { id: tx.new_id(), runner: tx.user_id, expires_at: tx.now + time_for_a_run }
  proof verdicts.finished_suite_has_no_job(submission.suite)
  submission.suite.start(next.job, run)
  submission.saved_place = state.back_of_line()

  exercise = state.exercise_of(key)
  (at, version, program) = match next.job {
    :trial(at) => (at, Version.correct, exercise.program)
    :pairing(at, bug) => (at, Version.broken, exercise.broken_program(bug))
  }

  test_name = submission.suite.tests[at].id.name
  test_code = state.code_of(key, test_name)
  state.submissions.put(key, submission)
  Assignment {
    id: run.id,
    exercise: key.0,
    version,
    program,
    test_name,
    test_code,
    expires_at: run.expires_at,
  }
}

fn first_in_queue(state: State) -> (Text, Text)? {
  claim if result is some(key) { is_first(state, key) }
  claim if result is none {
    every key: (Text, Text) { turn_of(state, key) is none }
  }

  if state.submissions.all_by(it => it.ready).limit(1).keys() is [key] { return key }
  [key] = state.submissions.all_by(it => it.retries).limit(1).keys() else return none
  key
}

spec fn has_unexpired_job(suite: Suite) -> Bool {
  any job: Job { suite.is_waiting(job) and suite.expiry_of(job) is none }
}

// When a submission is served, if it has a job that's waiting. The lowest goes first.
spec fn turn_of(state: State, key: (Text, Text)) -> (Int, Int, Int, Int)? {
  submission = try state.submissions.row(key)
  rank = (try priority.next(submission.suite)).rank
  if not rank.has_expired() { return (rank.expired_at, submission.place(), 0, 0) }
  (rank.expired_at, rank.miss_chance, rank.lines_reached, submission.submitted_at.micros())
}

spec fn is_first(state: State, key: (Text, Text)) -> Bool {
  turn_of(state, key) is some(turn) and every other: (Text, Text) {
    if turn_of(state, other) is some(later) { turn <= later }
  }
}

// Whether this has the job's own test, and the version of the program that the job is about.
spec fn Assignment.describes(self, state: State, key: (Text, Text), job: Job) -> Bool {
  exercise = state.exercises.row(key.0) else return false
  submission = state.submissions.row(key) else return false
  (at, is_right_program) = match job {
    :trial(at) => (at, @version is :correct and @program == exercise.program)
    :pairing(at, bug) => (at, @version is :broken and @program == exercise.broken_program(bug))
  }

  is_right_program
    and @exercise == key.0
    and submission.suite.tests.get(at)?.id.name == @test_name
    and state.test_code.row(key)?.get(@test_name) == @test_code
}
