// Which of a suite's jobs should run next.
import ./suite { Job, Suite, Test }
import ./verdicts

// A job's place in the queue, where the lowest goes first. `miss_chance` is in millionths. Of two
// tests with the same chance, the one that reaches fewer lines is more likely aimed at the bug's.
pub data Rank is Ordered { miss_chance: Int, lines_reached: Int }

// Trials go ahead of all pairings, since a test that's still unknown may be the likeliest of all.
const trial_rank = Rank { miss_chance: 0, lines_reached: 0 }

data TrackRecord { catches: Size, misses: Size, lines_reached: Size }

fn record_of(t: Test) -> TrackRecord {
  TrackRecord {
    catches: t.pairings.count(pairing => pairing is :caught),
    misses: t.pairings.count(pairing => pairing is :missed),
    lines_reached: if t.trial is :passed(lines) { lines } else { 0 },
  }
}

// How many tests have run on the bug without catching it.
fn escapes_of(suite: Suite, bug: Int) -> Size {
  suite.tests.count(t => t.pairings.get(bug) is some(:missed))
}

// The test's own misses count against a pairing, and so do the bug's escapes from other tests.
fn pairing_rank(record: TrackRecord, escapes: Size) -> Rank {
  Rank {
    miss_chance: miss_chance(record.catches, record.misses + escapes),
    lines_reached: record.lines_reached,
  }
}

// This is Laplace's rule of succession, so with no results the chance is a half.
fn miss_chance(catches: Size, misses: Size) -> Int {
  claim result == exact_miss_chance(catches, misses)

  (1_000_000 * (misses + 1)).ceil_div(catches + misses + 2)
}

spec fn exact_miss_chance(catches: Int, misses: Int) -> Int {
  opaque

  claim if catches >= 0 and misses >= 0 { result > 0 }

  (1_000_000 * (misses + 1)).ceil_div(max(catches + misses + 2, 1))
}

pub data Choice { job: Job, rank: Rank }

// A job's rank, worked out apart from the code that's checked against it.
spec fn exact_rank(suite: Suite, job: Job) -> (Int, Int) {
  claim (result.0 > 0) == (job is :pairing(_, _))

  :pairing(at, bug) = job else return (0, 0)
  t = suite.tests.get(at) else return (1, 0)
  catches = t.pairings.count(pairing => pairing is :caught)
  misses = t.pairings.count(pairing => pairing is :missed)
    + suite.tests.count(other => other.pairings.get(bug) is some(:missed))
  lines_reached: Int = if t.trial is :passed(lines) { lines } else { 0 }
  (exact_miss_chance(catches, misses), lines_reached)
}

spec fn Rank.exact(self) -> (Int, Int) { (@miss_chance, @lines_reached) }

// Whether `choice` goes no later than `job`, if that's waiting. A tie goes to the earlier test, and
// then to the earlier bug.
spec fn is_ahead_of(suite: Suite, choice: Choice?, job: Job) -> Bool {
  not suite.is_waiting(job)
    or (choice is some(best)
      and (best.rank.exact(), best.job.position()) <= (exact_rank(suite, job), job.position()))
}

pub fn next(suite: Suite) -> Choice? {
  claim if result is some(best) {
    suite.is_waiting(best.job) and best.rank.exact() == exact_rank(suite, best.job)
  }

  claim every at in 0..suite.tests.size {
    is_ahead_of(suite, result, :trial(at))
      and every bug in 0..suite.bug_lines.size { is_ahead_of(suite, result, :pairing(at, bug)) }
  }

  if suite.tests.find_where(t => t.trial is :untried) is some(at) {
    return Choice { job: :trial(at), rank: trial_rank }
  }

  is_caught = List.filled_by(suite.bug_lines.size, bug => suite.is_caught(bug))
  escapes = List.filled_by(suite.bug_lines.size, bug => escapes_of(suite, bug))
  var best: Choice? = none
  for at, t in suite.tests {
    invariant if best is some(leader) { leader.job.position() < (at, 0) }

    record = record_of(t)
    for bug, pairing in t.pairings {
      invariant every i in 0..at {
        every j in 0..suite.bug_lines.size { is_ahead_of(suite, best, :pairing(i, j)) }
      }

      invariant if best is some(leader) { leader.job.position() < (at, bug) }
      invariant every j in 0..bug { is_ahead_of(suite, best, :pairing(at, j)) }

      if pairing is not :untried or is_caught[bug] { continue }
      rank = pairing_rank(record, escapes[bug])
      if best is some(leader) and leader.rank <= rank { continue }
      best = Choice { job: :pairing(at, bug), rank }
    }
  }

  best
}

// While a bug is undecided, there's a job to hand out, or a runner has one that bears on it.
pub proof fn grading_never_stalls(suite: Suite, bug: Size) {
  require bug < suite.bug_lines.size and verdicts.on_bug(suite, bug) is :undecided
  claim next(suite) is not none
    or any t in suite.tests { t.trial is :running(_) or t.pairings[bug] is :running(_) }
}
