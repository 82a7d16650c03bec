// Checks a runner's result, and saves it for the job that the runner was given.
import bitset { BitSet }
import error
import json { Json }
import server/saved_state { Tx }
import ./exercise { Exercise, Line }
import ./state { State, Submission }
import ./suite { Failure, Job, Outcome, Running, Suite }
import ./verdicts

// A run that its runner still has, and the submission that it's for.
pub data Held { key: (Text, Text), submission: Submission, running: Running }

// A run isn't kept once it's over, so this fails in the same way whatever ended it.
pub fn find_run(state: State, runner: Str, run_id: Str, now: Moment) -> Held {
  claim if succeeds { state.submissions.row(result.key) == result.submission }
  claim if succeeds {
    result.submission.suite.run_of(result.running.job) is some(run)
      and run.id == run_id
      and run.runner == runner
      and now < run.expires_at
      and run == result.running.run
  }

  claim if has_live_run(state, runner, run_id, now) { succeeds }

  (key, submission) = state.submissions.find(it => it.run, run_id) else fail not_wanted()
  runs = submission.suite.running()
  running = runs.first_where(found => found.run.id == run_id) else panic("it's in the index")
  if running.run.runner != runner or running.run.expires_at <= now { fail not_wanted() }
  Held { key, submission, running }
}

// Whether there's a run with this id, and any that has it is this runner's, and still in time.
spec fn has_live_run(state: State, runner: Str, run_id: Str, now: Moment) -> Bool {
  (any key: (Text, Text) {
    state.submissions.row(key) is some(row) and row.suite.has_run(run_id)
  })
    and every key: (Text, Text) {
      every job: Job {
        if state.submissions.row(key)?.suite.run_of(job) is some(run) and run.id == run_id {
          run.runner == runner and now < run.expires_at
        }
      }
    }
}

fn not_wanted() -> error.Error {
  error.new(410, "that run has ended, or was never yours", code: "not_wanted")
}

pub type Ending = passed | failed | timed_out
pub data RunResult is Json { outcome: Ending, lines: List<Line>?, output: Text? }

// Saves the calling runner's result, and returns the ids of the runs that it cancels.
pub fn record(edit state: State, tx: Tx, run_id: Str, sent: RunResult) -> List<Text> {
  claim if fails { identical(state, old state) }
  claim if succeeds {
    is_recorded(old state, state, tx, run_id, sent, canceled: result)
  }

  // A live run's result is only refused for its lines.
  claim if fails and has_live_run(old state, tx.user_id, run_id, tx.now) {
    sent.has_bad_lines(old state, run_id)
  }

  claim if (old state).follows_lines() { state.follows_lines() }
  claim state.keeps_finished_suites_of(old state)

  save(edit state, find_run(state, tx.user_id, run_id, tx.now), sent)
}

// This is apart from `record` so that its claims can name the submission and the job. Those of
// `record` only say that there are such, and the prover needs to be shown which.
fn save(edit state: State, take held: Held, sent: RunResult) -> List<Text> {
  spec key = old held.key
  spec job = old held.running.job
  proved require state.submissions.row(held.key) == held.submission
  proved require held.submission.suite.run_of(held.running.job) == held.running.run
  claim succeeds == sent.is_allowed_for(job, old state, key)
  claim if fails { identical(state, old state) }
  claim if succeeds { sent.is_saved_for(job, old state, state, key) }
  claim if succeeds {
    are_canceled(result, old held.running.run.id, old state, state, key)
  }

  claim if (old state).follows_lines() { state.follows_lines() }
  claim state.keeps_finished_suites_of(old state)

  // This suite has a run, so it isn't one of the finished ones, which have to stay as they are.
  proof verdicts.finished_suite_has_no_job(held.submission.suite)
  edit suite = held.submission.suite
  running_before = run_ids(suite)
  match held.running.job {
    :trial(at) => {
      if sent.outcome is :passed {
        lines = checked_lines(sent.lines, state.exercise_of(held.key))
        state.reached_lines.put((held.key.0, held.key.1, suite.tests[at].id.name), lines)
      }

      suite.record_trial(at, sent.to_outcome())
    }
    :pairing(at, bug) => suite.record_pairing(at, bug, sent.to_outcome())
  }

  running_now = Set.of(run_ids(suite))
  state.submissions.put(held.key, held.submission)
  running_before.filter(id => id != held.running.run.id and not running_now.has(id))
}

// The result has gone to the job that this runner was given, and to no other.
spec fn is_recorded(
  before: State,
  after: State,
  tx: Tx,
  run_id: Str,
  sent: RunResult,
  canceled: [Text],
) -> Bool {
  any key: (Text, Text) {
    any job: Job {
      before.submissions.row(key)?.suite.run_of(job) is some(run)
        and run.id == run_id
        and run.runner == tx.user_id
        and tx.now < run.expires_at
        and sent.is_allowed_for(job, before, key)
        and sent.is_saved_for(job, before, after, key)
        and are_canceled(canceled, run_id, before, after, key)
    }
  }
}

// This job has the result, and its lines, and no other submission has changed.
spec fn RunResult.is_saved_for(
  self,
  job: Job,
  before: State,
  after: State,
  key: (Text, Text),
) -> Bool {
  after.differs_only_in_suite(before, key)
    and @has_lines_kept(job, before, after, key)
    and before.submissions.row(key) is some(was)
    and after.submissions.row(key) is some(now)
    and match job {
      :trial(at) => now.suite.is_after_trial(was.suite, at, @to_outcome())
      :pairing(at, bug) => now.suite.is_after_pairing(was.suite, at, bug, @to_outcome())
    }
}

// These are just the submission's runs that have ended, apart from the one that was answered.
spec fn are_canceled(
  ids: [Text],
  answered: Str,
  before: State,
  after: State,
  key: (Text, Text),
) -> Bool {
  before.submissions.row(key) is some(was)
    and after.submissions.row(key) is some(now)
    and every id: Text {
      ids.has(id) == (id != answered and was.suite.has_run(id) and not now.suite.has_run(id))
    }
}

spec fn RunResult.has_bad_lines(self, state: State, run_id: Str) -> Bool {
  any key: (Text, Text) {
    any job: Job {
      state.submissions.row(key)?.suite.run_of(job)?.id == run_id
        and not @is_allowed_for(job, state, key)
    }
  }
}

// A pass on the correct program has to list its lines, and only lines that the program has.
spec fn RunResult.is_allowed_for(self, job: Job, state: State, key: (Text, Text)) -> Bool {
  if job is :trial(_) and @outcome is :passed {
    @lines is some(lines)
      and state.exercises.row(key.0) is some(exercise)
      and every line in lines { line <= exercise.program.lines().size }
  }
}

// The lines of a pass on the correct program are kept under that test's name, and no others change.
spec fn RunResult.has_lines_kept(
  self,
  job: Job,
  before: State,
  after: State,
  key: (Text, Text),
) -> Bool {
  if job is :trial(at) and @outcome is :passed {
    before.submissions.row(key)?.suite.tests.get(at) is some(t)
      and after.reached_lines.differs_only_at(before.reached_lines, (key.0, key.1, t.id.name))
      and after.reached_lines.row((key.0, key.1, t.id.name)) is some(kept)
      and every line: Line { kept.has(line) == (@lines is some(sent) and sent.has(line)) }
  } else {
    identical(after.reached_lines, before.reached_lines)
  }
}

// A runner that forgot the lines, or sent another file's, would make bugs survive unfairly.
fn checked_lines(sent: List<Line>?, exercise: Exercise) -> BitSet {
  claim succeeds
    == (sent is some(listed) and every line in listed { line <= exercise.program.lines().size })
  claim if succeeds {
    every line: Line {
      result.has(line) == (sent is some(listed) and listed.has(line))
    }
  }

  lines = error.check_field("lines", sent, "is needed when a test passes on the correct program")
  line_count = exercise.line_count()
  error.check(
    lines.all(line => line <= line_count),
    "a line is past the program's last",
    code: "no_such_line",
  )

  BitSet.of(lines.map(line => Size(line)))
}

// A test framework usually puts the reason for a failure last.
const output_bytes_kept = 1_000

fn RunResult.to_outcome(self) -> Outcome {
  claim (result is :passed(_)) == (@outcome is :passed)
  claim if result is :passed(kept) {
    every line: Line { kept.has(line) == (@lines is some(sent) and sent.has(line)) }
  }

  claim if result is :failed(failure) {
    failure.timed_out == (@outcome is :timed_out)
      and (@output else "").ends_with(failure.output)
      and failure.output.size <= 1_000
      and ((@output else "").size > 1_000 or failure.output == (@output else ""))
  }

  if @outcome is :passed { return :passed(Set.of(@lines else [])) }
  :failed(Failure {
    timed_out: @outcome is :timed_out,
    output: (@output else "").last_bytes(output_bytes_kept),
  })
}

fn run_ids(suite: Suite) -> List<Text> {
  claim every id: Text { result.has(id) == suite.has_run(id) }

  suite.running().map(running => running.run.id)
}
