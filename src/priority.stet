// Which of a suite's jobs should run next.
import ./suite { Job, Pairing, Suite, Test, Trial }
import ./verdicts

// A job's place in its suite, where the lowest goes first. `miss_chance` is in millionths. Of two
// tests with the same chance, the one that reaches fewer lines is more likely aimed at the bug's.
//
// A job whose run has expired may have hung its runner, and may do so again. So it goes behind
// those that haven't, and takes turns with those that have, by `expired_at` in microseconds.
pub data Rank is Ordered { expired_at: Int, miss_chance: Int, lines_reached: Int }

const not_expired = Int.min_value()

pub fn Rank.has_expired(self) -> Bool { @expired_at != not_expired }

// Trials go ahead of pairings, since a test that's still unknown may be the likeliest of all.
fn trial_rank(trial: Trial) -> Rank {
  Rank {
    expired_at: if trial is :expired(time) { time.micros() } else { not_expired },
    miss_chance: 0,
    lines_reached: 0,
  }
}

data TrackRecord { catches: Size, misses: Size, lines_reached: Size }

// Results on a withdrawn bug play no part.
fn record_of(t: Test, counted_bugs: [Size]) -> TrackRecord {
  TrackRecord {
    catches: counted_bugs.count(bug => t.pairings.get(bug) is some(:caught)),
    misses: counted_bugs.count(bug => t.pairings.get(bug) is some(:missed)),
    lines_reached: if t.trial is :passed(lines) { lines } else { 0 },
  }
}

// How many tests have run on the bug without catching it.
fn escapes_of(suite: Suite, bug: Int) -> Size {
  suite.tests.count(t => t.pairings.get(bug) is some(:missed))
}

// The test's own misses count against a pairing, and so do the bug's escapes from other tests.
fn pairing_rank(pairing: Pairing, record: TrackRecord, escapes: Size) -> Rank {
  Rank {
    expired_at: if pairing is :expired(time) { time.micros() } else { not_expired },
    miss_chance: miss_chance(record.catches, record.misses + escapes),
    lines_reached: record.lines_reached,
  }
}

// This is Laplace's rule of succession, so with no results the chance is a half.
fn miss_chance(catches: Size, misses: Size) -> Int {
  claim result == exact_miss_chance(catches, misses)

  (1_000_000 * (misses + 1)).ceil_div(catches + misses + 2)
}

spec fn exact_miss_chance(catches: Int, misses: Int) -> Int {
  opaque

  claim if catches >= 0 and misses >= 0 { result > 0 }

  (1_000_000 * (misses + 1)).ceil_div(max(catches + misses + 2, 1))
}

pub data Choice { job: Job, rank: Rank }

// A job's rank, worked out apart from the code that's checked against it.
spec fn exact_rank(suite: Suite, job: Job) -> (Int, Int, Int) {
  claim (result.1 > 0) == (job is :pairing(_, _))

  expired_at: Int = suite.expiry_of(job)?.micros() else not_expired
  :pairing(at, bug) = job else return (expired_at, 0, 0)
  t = suite.tests.get(at) else return (expired_at, 1, 0)
  counted = range_list(0, suite.bug_lines.size).filter(other => not suite.withdrawn.has(other))
  catches = counted.count(other => t.pairings.get(other) is some(:caught))
  misses = counted.count(other => t.pairings.get(other) is some(:missed))
    + suite.tests.count(other => other.pairings.get(bug) is some(:missed))
  lines_reached: Int = if t.trial is :passed(lines) { lines } else { 0 }
  (expired_at, exact_miss_chance(catches, misses), lines_reached)
}

spec fn Rank.exact(self) -> (Int, Int, Int) { (@expired_at, @miss_chance, @lines_reached) }

// Whether `choice` goes no later than `job`, if that's waiting. A tie goes to the earlier test, and
// then to the earlier bug.
spec fn is_ahead_of(suite: Suite, choice: Choice?, job: Job) -> Bool {
  not suite.is_waiting(job)
    or (choice is some(best)
      and (best.rank.exact(), best.job.position()) <= (exact_rank(suite, job), job.position()))
}

pub fn next(suite: Suite) -> Choice? {
  claim if result is some(best) {
    suite.is_waiting(best.job) and best.rank.exact() == exact_rank(suite, best.job)
  }

  claim every at in 0..suite.tests.size {
    is_ahead_of(suite, result, :trial(at))
      and every bug in 0..suite.bug_lines.size { is_ahead_of(suite, result, :pairing(at, bug)) }
  }

  claim if result is some(best) {
    best.rank.has_expired() == (suite.expiry_of(best.job) is not none)
  }

  // A job is only tried again once every other that's waiting has had a turn since.
  claim if result is some(best) and suite.expiry_of(best.job) is some(time) {
    every other: Job {
      if suite.is_waiting(other) { suite.expiry_of(other) is some(later) and time <= later }
    }
  }

  counted_bugs = suite.counted_bugs()
  is_sought = List.filled_by(suite.bug_lines.size, bug => suite.is_sought(bug))
  escapes = List.filled_by(suite.bug_lines.size, bug => escapes_of(suite, bug))
  var best: Choice? = none
  for at, t in suite.tests {
    invariant if best is some(leader) { leader.job.position() < (at, -1) }

    if t.trial is :untried | :expired(_) {
      best = first_of(best, Choice { job: :trial(at), rank: trial_rank(t.trial) })
    }

    record = record_of(t, counted_bugs)
    for bug, pairing in t.pairings {
      invariant every i in 0..=at { is_ahead_of(suite, best, :trial(i)) }
      invariant every i in 0..at {
        every j in 0..suite.bug_lines.size { is_ahead_of(suite, best, :pairing(i, j)) }
      }

      invariant if best is some(leader) { leader.job.position() < (at, bug) }
      invariant every j in 0..bug { is_ahead_of(suite, best, :pairing(at, j)) }

      if pairing is :untried | :expired(_) and is_sought[bug] {
        rank = pairing_rank(pairing, record, escapes[bug])
        best = first_of(best, Choice { job: :pairing(at, bug), rank })
      }
    }
  }

  best
}

fn first_of(best: Choice?, later: Choice) -> Choice {
  if best is some(leader) and leader.rank <= later.rank { leader } else { later }
}

// While a bug is undecided, there's a job to hand out, or a runner has one that bears on it.
pub proof fn grading_never_stalls(suite: Suite, bug: Size) {
  require bug < suite.bug_lines.size and verdicts.on_bug(suite, bug) is :undecided
  claim next(suite) is not none
    or any t in suite.tests { t.trial is :running(_) or t.pairings[bug] is :running(_) }
}
