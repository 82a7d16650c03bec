// One student's tests for one exercise, and what the runners have found out about them. Only
// results are kept. Verdicts and scores are worked out from those, so they can't go stale.
import bitset { BitSet }
import server/store
import ./exercise { Line }

pub const max_tests = 200

// A test keeps its results for as long as its name and the hash of its code stay the same.
pub data TestId { name: Text, digest: [u8; 32] }

pub spec fn has_distinct_names(ids: [TestId]) -> Bool {
  every i in 0..ids.size {
    every j in 0..i { ids[i].name != ids[j].name }
  }
}

// A trial or a pairing that a runner is working on. It has a `last_expiry` if an earlier run of it
// has expired.
pub data Run { id: Text, runner: Text, expires_at: Moment, last_expiry: Moment? = none }

pub data Failure { timed_out: Bool, output: Text }

// A test's run on the correct program. A test is valid once it has passed this. A trial or a
// pairing that has `expired` is waiting again, since its last run had no result by that time.
pub type Trial =
  | untried
  | running(Run)
  | passed(lines_reached: Size)
  | failed(Failure)
  | expired(Moment)

// A test's run on one bug's copy. It's `unreached` unless the test is valid and reaches that line.
pub type Pairing = unreached | untried | running(Run) | missed | caught | expired(Moment)

pub data Test { id: TestId, trial: Trial, pairings: List<Pairing> }

// A bug is known by its position in the exercise, which is also its position in `bug_lines` and in
// each test's `pairings`. One that's `withdrawn` is paired like any other and keeps its results, so
// that it can be restored, but none of its jobs is wanted.
pub type Suite {
  pub readonly bug_lines: List<Line>,
  pub readonly tests: List<Test> = [],
  pub readonly withdrawn: List<Size> = [],
}
  claim every t in @tests { t.pairings.size == @bug_lines.size }
  claim every bug in @withdrawn { bug < @bug_lines.size }

  // allow(slow-guard): only the store reads a suite, and a submission has at most `max_tests`.
  claim every i in 0..@tests.size {
    every j in 0..i { @tests[i].id.name != @tests[j].id.name }
  }

  // Only a test that has passed on the correct program is paired with a bug, or earns a catch.
  claim every t in @tests {
    t.trial is :passed(_) or every p in t.pairings { p is :unreached }
  }

  // No runner is left working on a bug that has been caught.
  // allow(slow-guard): this looks at each pairing twice at most.
  claim every bug in 0..@bug_lines.size {
    (every t in @tests { t.pairings.get(bug) is not some(:running(_)) })
      or every t in @tests { t.pairings.get(bug) is not some(:caught) }
  }

  // Nor on one that has been withdrawn.
  // allow(slow-guard): this looks at each pairing once at most.
  claim every bug in @withdrawn {
    every t in @tests { t.pairings.get(bug) is not some(:running(_)) }
  }

pub Suite is store.Row

pub fn Suite.new(take bug_lines: List<Line>, take withdrawn: List<Size> = []) -> Suite {
  proved require every bug in withdrawn { bug < bug_lines.size }
  claim result.bug_lines == old bug_lines and result.withdrawn == old withdrawn
  claim result.tests.is_empty()

  Suite { bug_lines, withdrawn }
}

pub fn Suite.counts(self, bug: Size) -> Bool { not @withdrawn.has(bug) }

pub fn Suite.counted_bugs(self) -> List<Size> {
  claim result == range_list(0, @bug_lines.size).filter(bug => not @withdrawn.has(bug))

  var counted = List<Size>()
  for bug in 0..@bug_lines.size {
    if @counts(bug) { counted.push(bug) }
  }

  counted
}

// Replaces the tests with these.
pub fn Suite.submit(edit self, ids: [TestId]) {
  proved require has_distinct_names(ids)

  claim @has_bugs_of(old self) and @tests.size == ids.size
  claim every at, t in @tests { t.id == ids[at] }
  claim @carries_over(old @tests)

  @tests = ids.map(id => @known_or_new(id))
}

// Each test has its own earlier results if there are any, and never another test's.
pub spec fn Suite.carries_over(self, earlier: [Test]) -> Bool {
  every t in @tests {
    if earlier.any(known => known.id == t.id) { earlier.has(t) } else { t.trial is :untried }
  }
}

fn Suite.known_or_new(self, id: TestId) -> Test {
  if @tests.first_where(t => t.id == id) is some(known) { return known }
  @new_test(id)
}

fn Suite.new_test(self, id: TestId) -> Test {
  Test { id, trial: :untried, pairings: List.filled(@bug_lines.size, Pairing.unreached) }
}

// Forgets every result, run and expiry.
pub fn Suite.start_afresh(edit self) {
  claim @is_afresh_from(old self)

  // No point is left, no runner can answer for an earlier run, and every trial is waiting.
  claim @score() == 0
  claim every job: Job { @run_of(job) is none and not @is_stalled(job) }
  claim every at in 0..@tests.size { @is_waiting(:trial(at)) }

  @tests = @tests.map(t => @new_test(t.id))
}

// It has the same tests and bugs, and nothing has been tried.
pub spec fn Suite.is_afresh_from(self, earlier: Suite) -> Bool {
  @has_tests_of(earlier) and every t in @tests { t.trial is :untried }
}

// How a run ended. `passed` has the lines that the test reached, which only a trial needs.
pub type Outcome = passed(Set<Line>) | failed(Failure)

pub fn Suite.record_trial(edit self, at: Size, outcome: Outcome) {
  proved require at < @tests.size and @tests[at].trial.is_open()
  claim @is_after_trial(old self, at, outcome)

  match outcome {
    :failed(failure) => @tests[at].trial = :failed(failure)
    :passed(lines) => {
      @tests[at].trial = :passed(lines.size)
      @tests[at].pairings =
        @bug_lines.map(line => if lines.has(line) { Pairing.untried } else { :unreached })
    }
  }
}

// Only that test changes. If it passed, it's paired with just the bugs whose lines it reached.
pub spec fn Suite.is_after_trial(self, earlier: Suite, at: Size, outcome: Outcome) -> Bool {
  at < @tests.size
    and @has_tests_of(earlier)
    and (every other, t in @tests { other == at or t == earlier.tests[other] })
    and match outcome {
      :failed(failure) => @tests[at].trial == :failed(failure)
      :passed(lines) => @tests[at].trial == :passed(lines.size) and every bug, line in @bug_lines {
        @tests[at].pairings[bug] == if lines.has(line) { :untried } else { :unreached }
      }
    }
}

pub fn Suite.record_pairing(edit self, at: Size, bug: Size, outcome: Outcome) {
  proved require at < @tests.size and bug < @bug_lines.size and @tests[at].pairings[bug].is_open()
  proved require @counts(bug)
  claim @is_after_pairing(old self, at, bug, outcome)

  // A bug counts once, however many tests catch it.
  claim @score() == old @score() + Int(outcome is :failed(_) and not old @has_catch(bug))

  if outcome is :passed(_) {
    @tests[at].pairings[bug] = :missed
    return
  }

  // A canceled pairing is as it was before its run, so it's handed out again if the student drops
  // the catching test.
  @tests[at].pairings[bug] = :caught
  for edit t in @tests {
    if t.pairings[bug] is :running(run) { t.pairings[bug] = run.pairing_before() }
  }

  proof count_differs_at(
    range_list(0, @bug_lines.size),
    bug,
    b => @earns_point(b),
    b => (old self).earns_point(b),
  )
}

fn Run.pairing_before(self) -> Pairing {
  claim result is :untried | :expired(_)
  claim every time: Moment { (result == :expired(time)) == (@last_expiry == time) }

  if @last_expiry is some(time) { :expired(time) } else { :untried }
}

// Only that pairing changes, except that a catch cancels that bug's other runs.
pub spec fn Suite.is_after_pairing(
  self,
  earlier: Suite,
  at: Size,
  bug: Size,
  outcome: Outcome,
) -> Bool {
  at < @tests.size
    and bug < @bug_lines.size
    and @has_tests_of(earlier)
    and @tests[at].pairings[bug] == (if outcome is :passed(_) { :missed } else { :caught })
    and every i, t in earlier.tests {
      @tests[i].trial == t.trial and every j, was in t.pairings {
        is_caught = j == bug and outcome is :failed(_)
        (i == at and j == bug)
          or @tests[i].pairings[j]
            == if is_caught and was is :running(run) { run.pairing_before() } else { was }
      }
    }
}

spec fn Suite.has_bugs_of(self, other: Suite) -> Bool {
  @bug_lines == other.bug_lines and @withdrawn == other.withdrawn
}

spec fn Suite.has_tests_of(self, other: Suite) -> Bool {
  @has_bugs_of(other)
    and @tests.size == other.tests.size
    and every at, t in @tests { t.id == other.tests[at].id }
}

pub fn Trial.is_open(self) -> Bool { self is :untried | :running(_) | :expired(_) }
pub fn Pairing.is_open(self) -> Bool { self is :untried | :running(_) | :expired(_) }

// Whether it has no result yet, and one of its runs has expired.
pub fn Trial.has_expired(self) -> Bool {
  self is :expired(_) or (self is :running(run) and run.last_expiry is not none)
}

pub fn Pairing.has_expired(self) -> Bool {
  self is :expired(_) or (self is :running(run) and run.last_expiry is not none)
}

pub spec fn Suite.has_catch(self, bug: Int) -> Bool {
  any t in @tests {
    t.trial is :passed(_) and t.pairings.get(bug) is some(:caught)
  }
}

pub fn Suite.is_caught(self, bug: Size) -> Bool {
  proved require bug < @bug_lines.size
  claim result == @has_catch(bug)

  @tests.any(t => t.pairings[bug] is :caught)
}

pub spec fn Suite.earns_point(self, bug: Int) -> Bool {
  @has_catch(bug) and not @withdrawn.has(bug)
}

// Whether a run on this bug could still earn a point.
pub fn Suite.is_sought(self, bug: Size) -> Bool {
  proved require bug < @bug_lines.size
  claim result == (not @has_catch(bug) and not @withdrawn.has(bug))

  @counts(bug) and not @is_caught(bug)
}

pub fn Suite.score(self) -> Size {
  claim result == range_list(0, @bug_lines.size).count(bug => @earns_point(bug))
  claim result <= @bug_lines.size

  var caught = 0
  for bug in 0..@bug_lines.size {
    if @counts(bug) and @is_caught(bug) { caught += 1 }
  }

  caught
}

// ## Revisions

// `is_reached` says, for each test, whether its trial reported the bug's line.
pub fn Suite.add_bug(edit self, line: Line, is_reached: [Bool]) {
  proved require is_reached.size == @tests.size
  claim @is_added_to(old self, line, is_reached)

  @bug_lines.push(line)
  for at, edit t in @tests {
    t.pairings.push(if t.trial is :passed(_) and is_reached[at] { :untried } else { :unreached })
  }
}

// Only a valid test is paired with the new bug, and nothing else changes.
pub spec fn Suite.is_added_to(self, earlier: Suite, line: Line, is_reached: [Bool]) -> Bool {
  @bug_lines == earlier.bug_lines + [line]
    and @withdrawn == earlier.withdrawn
    and @tests.size == earlier.tests.size
    and every at, was in earlier.tests {
      is_paired = was.trial is :passed(_) and is_reached.get(at) == true
      @tests[at].id == was.id
        and @tests[at].trial == was.trial
        and @tests[at].pairings
          == was.pairings + [if is_paired { Pairing.untried } else { :unreached }]
    }
}

// Stops the bug counting, and cancels its runs.
pub fn Suite.withdraw(edit self, bug: Size, now: Moment) {
  require bug < @bug_lines.size
  claim @is_withdrawn_from(old self, bug, now)

  for edit t in @tests {
    if t.pairings[bug] is :running(run) { t.pairings[bug] = run.pairing_if_canceled_at(now) }
  }

  @withdrawn.push_unique(bug)
}

// A run that's overdue has expired, even if it hasn't been taken back yet.
fn Run.pairing_if_canceled_at(self, now: Moment) -> Pairing {
  claim result == if @expires_at <= now { :expired(@expires_at) } else { @pairing_before() }

  if @expires_at <= now { :expired(@expires_at) } else { @pairing_before() }
}

// Nothing else changes.
pub spec fn Suite.is_withdrawn_from(self, earlier: Suite, bug: Size, now: Moment) -> Bool {
  @bug_lines == earlier.bug_lines
    and (every b: Size { @withdrawn.has(b) == (b == bug or earlier.withdrawn.has(b)) })
    and @tests.size == earlier.tests.size
    and every i, t in earlier.tests {
      @tests[i].id == t.id and @tests[i].trial == t.trial and every j, was in t.pairings {
        @tests[i].pairings[j]
          == if j == bug and was is :running(run) { run.pairing_if_canceled_at(now) } else { was }
      }
    }
}

pub fn Suite.restore(edit self, bug: Size) {
  claim @is_restored_from(old self, bug)

  @withdrawn.retain(other => other != bug)
}

pub spec fn Suite.is_restored_from(self, earlier: Suite, bug: Size) -> Bool {
  @bug_lines == earlier.bug_lines
    and @tests == earlier.tests
    and every b: Size { @withdrawn.has(b) == (b != bug and earlier.withdrawn.has(b)) }
}

// ## Runs

// Something to run, by the positions of its test and its bug. A new submission may move a test, so
// a job isn't saved.
pub type Job = trial(at: Size) | pairing(at: Size, bug: Size)

pub spec fn Job.position(self) -> (Int, Int) {
  match self {
    :trial(at) => (at, -1)
    :pairing(at, bug) => (at, bug)
  }
}

// Whether the job is worth running, and no runner has it.
pub spec fn Suite.is_waiting(self, job: Job) -> Bool {
  match job {
    :trial(at) => at < @tests.size and @tests[at].trial is :untried | :expired(_)
    :pairing(at, bug) => at < @tests.size
      and @tests[at].pairings.get(bug) is some(:untried | :expired(_))
      and not @has_catch(bug)
      and not @withdrawn.has(bug)
  }
}

pub spec fn Suite.run_of(self, job: Job) -> Run? {
  match job {
    :trial(at) => if at < @tests.size and @tests[at].trial is :running(run) { run } else { none }
    :pairing(at, bug) => if at < @tests.size
        and @tests[at].pairings.get(bug) is some(:running(run)) {
      run
    } else {
      none
    }
  }
}

// When the job's last run expired, if it hasn't been handed out since.
pub spec fn Suite.expiry_of(self, job: Job) -> Moment? {
  match job {
    :trial(at) => if at < @tests.size and @tests[at].trial is :expired(time) { time } else { none }
    :pairing(at, bug) => if at < @tests.size
        and @tests[at].pairings.get(bug) is some(:expired(time)) {
      time
    } else {
      none
    }
  }
}

// Whether the job has expired at least once, and is still wanted.
pub spec fn Suite.is_stalled(self, job: Job) -> Bool {
  (@is_waiting(job) and @expiry_of(job) is not none)
    or (@run_of(job) is some(run) and run.last_expiry is not none)
}

pub spec fn Suite.has_run(self, id: Str) -> Bool {
  any job: Job { @run_of(job) is some(run) and run.id == id }
}

pub data Running { job: Job, run: Run }

pub fn Suite.running(self) -> List<Running> {
  claim every found in result { @run_of(found.job) == found.run }

  // A run that was left out would never expire, and its result would be refused.
  claim every job: Job {
    if @run_of(job) is some(run) { result.has(Running { job, run }) }
  }

  claim every i in 0..result.size {
    every j in 0..i { result[i].job != result[j].job }
  }

  var found = List<Running>()
  for at, t in @tests {
    if t.trial is :running(run) { found.push(Running { job: :trial(at), run }) }
    for bug, pairing in t.pairings {
      invariant every earlier in found { earlier.job.position() < (at, bug) }
      invariant @has_runs_before((at, bug), found)

      if pairing is :running(run) { found.push(Running { job: :pairing(at, bug), run }) }
    }
  }

  found
}

spec fn Suite.has_runs_before(self, position: (Int, Int), found: [Running]) -> Bool {
  every job: Job {
    if job.position() < position and @run_of(job) is some(run) { found.has(Running { job, run }) }
  }
}

pub fn Suite.start(edit self, job: Job, run: Run) {
  proved require @is_waiting(job)
  claim @is_started_from(old self, job, run)

  match job {
    :trial(at) => {
      edit trial = @tests[at].trial
      last_expiry: Moment? = if trial is :expired(time) { time } else { none }
      trial = :running(Run { ..run, last_expiry })
    }
    :pairing(at, bug) => {
      edit pairing = @tests[at].pairings[bug]
      last_expiry: Moment? = if pairing is :expired(time) { time } else { none }
      pairing = :running(Run { ..run, last_expiry })
    }
  }
}

// Whether this is `earlier` with the same results and runs, except that a waiting job has this run.
pub spec fn Suite.is_started_from(self, earlier: Suite, job: Job, run: Run) -> Bool {
  earlier.is_waiting(job)
    and @has_results_of(earlier)
    and @run_of(job) == Run { ..run, last_expiry: earlier.expiry_of(job) }
    and every other: Job { other == job or @keeps_job_of(earlier, other) }
}

spec fn Suite.keeps_job_of(self, earlier: Suite, job: Job) -> Bool {
  @run_of(job) == earlier.run_of(job) and @expiry_of(job) == earlier.expiry_of(job)
}

pub fn Suite.release_overdue(edit self, now: Moment) {
  claim @is_released_from(old self, now) and @keeps_expiries_of(old self)
  claim self == old self or any job: Job { (old self).run_of(job) is not none }

  runs = @running()
  for done, running in runs {
    invariant @has_results_of(old self) and @keeps_expiries_of(old self)
    invariant every i, earlier in runs {
      if i < done and earlier.run.expires_at <= now {
        @expiry_of(earlier.job) == earlier.run.expires_at
      } else {
        @run_of(earlier.job) == earlier.run
      }
    }

    if running.run.expires_at <= now { @release(running.job, running.run.expires_at) }
  }
}

// Whether this is `earlier` with the same results, and with just the runs that aren't yet overdue.
pub spec fn Suite.is_released_from(self, earlier: Suite, now: Moment) -> Bool {
  @has_results_of(earlier) and every job: Job {
    if earlier.run_of(job) is some(run) and run.expires_at <= now {
      @is_waiting(job) and @expiry_of(job) == run.expires_at
    } else {
      @keeps_job_of(earlier, job)
    }
  }
}

// Takes a job back from its runner, without a result.
fn Suite.release(edit self, job: Job, expired_at: Moment) {
  proved require @run_of(job) is not none
  claim @is_waiting(job) and @expiry_of(job) == expired_at and @has_results_of(old self)
  claim @keeps_expiries_of(old self)
  claim every other: Job { other == job or @keeps_job_of(old self, other) }

  match job {
    :trial(at) => @tests[at].trial = :expired(expired_at)
    :pairing(at, bug) => @tests[at].pairings[bug] = :expired(expired_at)
  }
}

// Whether the two differ only in which jobs the runners have, and in bugs that have been added
// since `earlier`, on which this has no result.
pub fn Test.adds_no_result_to(self, earlier: Test) -> Bool {
  @id == earlier.id
    and @pairings.size >= earlier.pairings.size
    and (@trial == earlier.trial or (@trial.is_open() and earlier.trial.is_open()))
    and every bug, pairing in @pairings {
      if earlier.pairings.get(bug) is some(was) {
        pairing == was or (pairing.is_open() and was.is_open())
      } else {
        pairing is :unreached | :untried
      }
    }
}

// Whether the two differ only in which jobs the runners have.
spec fn Test.has_results_of(self, other: Test) -> Bool {
  @id == other.id
    and @pairings.size == other.pairings.size
    and (@trial == other.trial or (@trial.is_open() and other.trial.is_open()))
    and every bug, pairing in @pairings {
      pairing == other.pairings[bug] or (pairing.is_open() and other.pairings[bug].is_open())
    }
}

// Whether it's valid, and is paired with just the bugs that are on these lines.
pub spec fn Test.is_paired_by(self, reached: BitSet, bug_lines: [Line]) -> Bool {
  @trial is :passed(_) and every bug, line in bug_lines {
    (@pairings.get(bug) is some(:unreached)) == not reached.has(line)
  }
}

// Whether this has every result that `earlier` had. Until a test's trial has ended, it has none.
pub spec fn Test.keeps_results_of(self, earlier: Test) -> Bool {
  earlier.trial is :untried | :running(_) | :expired(_)
    or (@trial == earlier.trial and every bug, pairing in earlier.pairings {
      pairing is :untried | :running(_) | :expired(_) or @pairings.get(bug) == pairing
    })
}

// Whether each job that had expired in `earlier` is still known to have, unless it has a result.
pub spec fn Test.keeps_expiries_of(self, earlier: Test) -> Bool {
  (if earlier.trial.has_expired() and @trial.is_open() { @trial.has_expired() })
    and every bug, was in earlier.pairings {
      if was.has_expired() {
        @pairings.get(bug) is some(now) and (now.has_expired() or now is :missed | :caught)
      }
    }
}

spec fn Suite.keeps_expiries_of(self, earlier: Suite) -> Bool {
  @tests.size == earlier.tests.size
    and every at, t in @tests { t.keeps_expiries_of(earlier.tests[at]) }
}

pub spec fn Suite.has_results_of(self, other: Suite) -> Bool {
  @has_bugs_of(other)
    and @tests.size == other.tests.size
    and every at, t in @tests { t.has_results_of(other.tests[at]) }
}
