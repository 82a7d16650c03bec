// Checks a runner's result, and saves it for the job that the runner was given.
import bitset { BitSet }
import error
import json { Json }
import server/saved_state { Tx }
import ./exercise { Exercise, Line }
import ./state { State, Submission }
import ./suite { Failure, Job, Outcome, Running, Suite }
import ./verdicts

// A run that its runner still has, and the submission that it's for.
pub data Held { key: (Text, Text), submission: Submission, running: Running }

// A run isn't kept once it's over, so this fails in the same way whatever ended it.
pub fn find_run(state: State, runner: Str, run_id: Str, now: Moment) -> Held {
  claim if succeeds { state.submissions.row(result.key) == result.submission }
  claim if succeeds {
    result.submission.suite.run_of(result.running.job) is some(run)
      and run.id == run_id
      and run.runner == runner
      and now < run.expires_at
      and run == result.running.run
  }

  claim if has_live_run(state, runner, run_id, now) { succeeds }

  (key, submission) = state.submissions.find(it => it.run, run_id) else fail not_wanted()
  runs = submission.suite.running()
  running = runs.first_where(found => found.run.id == run_id) else panic("it's in the index")
  if running.run.runner != runner or running.run.expires_at <= now { fail not_wanted() }
  Held { key, submission, running }
}

// Whether there's a run with this id, and any that has it is this runner's, and still in time.
spec fn has_live_run(state: State, runner: Str, run_id: Str, now: Moment) -> Bool {
  (any key: (Text, Text) {
    state.submissions.row(key) is some(row) and row.suite.has_run(run_id)
  })
    and every key: (Text, Text) {
      every job: Job {
        if state.submissions.row(key)?.suite.run_of(job) is some(run) and run.id == run_id {
          run.runner == runner and now < run.expires_at
        }
      }
    }
}

fn not_wanted() -> error.Error {
  error.new(410, "that run has ended, or was never yours", code: "not_wanted")
}

pub type Ending = passed | failed | timed_out
pub data RunResult is Json { outcome: Ending, lines: List<Line>?, output: Text? }

// Saves the calling runner's result, and returns the ids of the runs that it cancels.
pub fn record(edit state: State, tx: Tx, run_id: Str, sent: RunResult) -> List<Text> {
  claim if fails { identical(state, old state) }

  // The result goes to the job that this runner was given, and to no other.
  claim if succeeds {
    any key: (Text, Text) {
      state.differs_only_in_suite(old state, key)
        and (old state).submissions.row(key) is some(was)
        and state.submissions.row(key) is some(now)
        and (every id: Text {
          result.has(id) == (id != run_id and was.suite.has_run(id) and not now.suite.has_run(id))
        })
        and any job: Job {
          was.suite.run_of(job) is some(run)
            and run.id == run_id
            and run.runner == tx.user_id
            and tx.now < run.expires_at
            and sent.is_allowed_for(job, old state, key)
            and match job {
              :trial(at) => now.suite.is_after_trial(was.suite, at, sent.to_outcome())
              :pairing(at, bug) => now.suite.is_after_pairing(was.suite, at, bug, sent.to_outcome())
            }
        }
    }
  }

  claim if succeeds {
    any key: (Text, Text) {
      any job: Job {
        (old state).submissions.row(key)?.suite.run_of(job)?.id == run_id
          and sent.has_lines_kept(job, old state, state, key)
      }
    }
  }

  claim if (old state).follows_lines() { state.follows_lines() }
  claim state.keeps_finished_suites_of(old state)

  // A live run's result is only refused for its lines.
  claim if fails and has_live_run(old state, tx.user_id, run_id, tx.now) {
    any key: (Text, Text) {
      any job: Job {
        (old state).submissions.row(key)?.suite.run_of(job)?.id == run_id
          and not sent.is_allowed_for(job, old state, key)
      }
    }
  }

  var held = find_run(state, tx.user_id, run_id, tx.now)
  proof verdicts.finished_suite_has_no_job(held.submission.suite)
  edit suite = held.submission.suite
  running_before = run_ids(suite)
  match held.running.job {
    :trial(at) => {
      if sent.outcome is :passed {
        lines = checked_lines(sent.lines, state.exercise_of(held.key))
        state.reached_lines.put((held.key.0, held.key.1, suite.tests[at].id.name), lines)
      }

      suite.record_trial(at, sent.to_outcome())
    }
    :pairing(at, bug) => suite.record_pairing(at, bug, sent.to_outcome())
  }

  running_now = Set.of(run_ids(suite))
  spec key = held.key
  spec job = held.running.job
  state.submissions.put(held.key, held.submission)
  prove state.differs_only_in_suite(old state, key)
  prove sent.is_allowed_for(job, old state, key)
  prove sent.has_lines_kept(job, old state, state, key)
  prove (old state).submissions.row(key) is some(was)
    and state.submissions.row(key) is some(now)
    and match job {
      :trial(at) => now.suite.is_after_trial(was.suite, at, sent.to_outcome())
      :pairing(at, bug) => now.suite.is_after_pairing(was.suite, at, bug, sent.to_outcome())
    }

  prove every i: Size {
    if (old state).submissions.row(key) is some(was)
        and state.submissions.row(key) is some(now)
        and i < was.suite.tests.size {
      every lines: BitSet {
        if was.suite.tests[i].is_paired_by(lines, was.suite.bug_lines) {
          now.suite.tests[i].is_paired_by(lines, now.suite.bug_lines)
        }
      }
    }
  }

  prove if job is :trial(at) and sent.outcome is :passed {
    state.submissions.row(key) is some(now)
      and now.suite.tests.get(at) is some(t)
      and state.reached_lines.row((key.0, key.1, t.id.name)) is some(lines)
      and t.is_paired_by(lines, now.suite.bug_lines)
  }

  running_before.filter(id => id != run_id and not running_now.has(id))
}

// A pass on the correct program has to list its lines, and only lines that the program has.
spec fn RunResult.is_allowed_for(self, job: Job, state: State, key: (Text, Text)) -> Bool {
  if job is :trial(_) and @outcome is :passed {
    @lines is some(lines)
      and state.exercises.row(key.0) is some(exercise)
      and every line in lines { line <= exercise.program.lines().size }
  }
}

// The lines of a pass on the correct program are kept under that test's name, and no others change.
spec fn RunResult.has_lines_kept(
  self,
  job: Job,
  before: State,
  after: State,
  key: (Text, Text),
) -> Bool {
  if job is :trial(at) and @outcome is :passed {
    before.submissions.row(key)?.suite.tests.get(at) is some(t)
      and after.reached_lines.differs_only_at(before.reached_lines, (key.0, key.1, t.id.name))
      and after.reached_lines.row((key.0, key.1, t.id.name)) is some(kept)
      and every line: Line { kept.has(line) == (@lines is some(sent) and sent.has(line)) }
  } else {
    identical(after.reached_lines, before.reached_lines)
  }
}

// A runner that forgot the lines, or sent another file's, would make bugs survive unfairly.
fn checked_lines(sent: List<Line>?, exercise: Exercise) -> BitSet {
  claim succeeds
    == (sent is some(listed) and every line in listed { line <= exercise.program.lines().size })
  claim if succeeds {
    every line: Line {
      result.has(line) == (sent is some(listed) and listed.has(line))
    }
  }

  lines = error.check_field("lines", sent, "is needed when a test passes on the correct program")
  line_count = exercise.line_count()
  error.check(
    lines.all(line => line <= line_count),
    "a line is past the program's last",
    code: "no_such_line",
  )

  BitSet.of(lines.map(line => Size(line)))
}

// A test framework usually puts the reason for a failure last.
const output_bytes_kept = 1_000

fn RunResult.to_outcome(self) -> Outcome {
  claim (result is :passed(_)) == (@outcome is :passed)
  claim if result is :passed(kept) {
    every line: Line { kept.has(line) == (@lines is some(sent) and sent.has(line)) }
  }

  claim if result is :failed(failure) {
    failure.timed_out == (@outcome is :timed_out)
      and (@output else "").ends_with(failure.output)
      and failure.output.size <= 1_000
      and ((@output else "").size > 1_000 or failure.output == (@output else ""))
  }

  if @outcome is :passed { return :passed(Set.of(@lines else [])) }
  :failed(Failure {
    timed_out: @outcome is :timed_out,
    output: (@output else "").last_bytes(output_bytes_kept),
  })
}

fn run_ids(suite: Suite) -> List<Text> {
  claim every id: Text { result.has(id) == suite.has_run(id) }

  suite.running().map(running => running.run.id)
}
