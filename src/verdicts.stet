// What a suite's results say about each bug and each test.
import bitset { BitSet }
import ./suite { Job, Suite, Test, TestId, has_distinct_names }

pub type Verdict = caught | surviving | undecided | withdrawn

pub fn on_bug(suite: Suite, bug: Size) -> Verdict {
  proved require bug < suite.bug_lines.size
  claim (result is :withdrawn) == suite.withdrawn.has(bug)
  claim (result is :caught) == suite.earns_point(bug)

  // One that counts survives just when every test is invalid, doesn't reach its line, or has run
  // and missed it.
  claim (result is :surviving)
    == (not suite.withdrawn.has(bug) and every t in suite.tests {
      t.trial is :failed(_) or (t.trial is :passed(_) and t.pairings[bug] is :unreached | :missed)
    })

  if not suite.counts(bug) { return :withdrawn }
  if suite.is_caught(bug) { return :caught }

  // Until a test has had its trial, nobody knows which lines it reaches.
  has_hope = suite.tests.any(t => t.trial.is_open() or t.pairings[bug].is_open())
  if has_hope { :undecided } else { :surviving }
}

pub type Standing = useful | redundant | invalid | undecided

pub fn on_test(suite: Suite, at: Size) -> Standing {
  proved require at < suite.tests.size
  claim (result is :invalid) == (suite.tests[at].trial is :failed(_))
  claim (result is :useful) == any bug, pairing in suite.tests[at].pairings {
    pairing is :caught and not suite.withdrawn.has(bug)
  }

  // It's redundant just when it's valid, and of the bugs that count, it has caught none and can't
  // catch one that's left.
  claim (result is :redundant)
    == (suite.tests[at].trial is :passed(_) and every bug, pairing in suite.tests[at].pairings {
      suite.withdrawn.has(bug)
        or pairing is :unreached | :missed
        or (pairing is not :caught and suite.has_catch(bug))
    })

  Test { trial, pairings, .. } = suite.tests[at]
  if trial is :failed(_) { return :invalid }
  if trial.is_open() { return :undecided }
  for bug, pairing in pairings {
    if pairing is :caught and suite.counts(bug) { return :useful }
  }

  for bug, pairing in pairings {
    if pairing.is_open() and suite.is_sought(bug) { return :undecided }
  }

  :redundant
}

pub fn is_stalled(suite: Suite, at: Size) -> Bool {
  proved require at < suite.tests.size
  claim result
    == (suite.is_stalled(:trial(at))
      or any bug in 0..suite.bug_lines.size { suite.is_stalled(:pairing(at, bug)) })

  Test { trial, pairings, .. } = suite.tests[at]
  for bug, pairing in pairings {
    if pairing.has_expired() and suite.is_sought(bug) { return true }
  }

  trial.has_expired()
}

pub fn is_finished(suite: Suite) -> Bool {
  claim result
    == ((every t in suite.tests { t.trial is :passed(_) | :failed(_) })
      and every bug in 0..suite.bug_lines.size { on_bug(suite, bug) is not :undecided })

  if suite.tests.any(t => t.trial.is_open()) { return false }
  for bug in 0..suite.bug_lines.size {
    if on_bug(suite, bug) is :undecided { return false }
  }

  true
}

// So nothing that a runner does can change a finished suite.
pub proof fn finished_suite_has_no_job(suite: Suite) {
  claim every job: Job {
    if is_finished(suite) { not suite.is_waiting(job) and suite.run_of(job) is none }
  } by {
    // A pairing that's still open is on a bug that's caught or withdrawn, and so isn't undecided.
    if job is :pairing(_, bug) and bug < suite.bug_lines.size and is_finished(suite) {
      prove on_bug(suite, bug) is not :undecided
    }
  }
}

// Whether the score can go in the register. Closing isn't enough, since the runs that are left
// could still raise it.
pub fn is_final(suite: Suite, is_closed: Bool) -> Bool { is_closed and is_finished(suite) }

// This is only here to be proved. A student who submits again, and keeps at least the tests that
// are called useful, loses no point.
pub fn useful_tests_keep_the_score(suite: Suite, kept: [TestId]) -> Bool {
  proved require has_distinct_names(kept)
  proved require every at, t in suite.tests {
    if on_test(suite, at) is :useful { kept.has(t.id) }
  }

  claim result

  var trimmed = copy suite
  trimmed.submit(kept)
  trimmed.score() >= suite.score()
}

// Once grading is over, a point depends only on the tests and on that bug, so the other bugs and
// the order of any revisions make no difference. For each test, `reached` has its lines, and
// `notices` says whether it fails on this bug's copy.
pub proof fn revisions_change_no_catch(
  suite: Suite,
  bug: Size,
  reached: [BitSet],
  notices: [Bool],
) {
  require bug < suite.bug_lines.size and not suite.withdrawn.has(bug) and is_finished(suite)
  require reached.size == suite.tests.size and notices.size == suite.tests.size
  require every at, t in suite.tests {
    (t.trial is not :passed(_) or t.is_paired_by(reached[at], suite.bug_lines))
      and t.pairings[bug] != if notices[at] { :missed } else { :caught }
  }

  claim suite.earns_point(bug) == any at, t in suite.tests {
    t.trial is :passed(_) and reached[at].has(suite.bug_lines[bug]) and notices[at]
  }
}
