// What a student is told about their tests.
import json { Json }
import ./exercise { Hint }
import ./suite { Failure, Suite, Test }
import ./verdicts

pub data Catch { bug: Size, by: Text }
pub data InvalidTest { name: Text, timed_out: Bool, output: Text }

// `missed_by` is the valid tests that reached the line and passed anyway.
pub data Survivor { bug: Size, line: Int, missed_by: List<Text>, advice: Text, hint: Text? }

pub data Report is Json {
  finished: Bool,
  final: Bool,
  score: Size,
  out_of: Size,
  catches: List<Catch>,
  survivors: List<Survivor>,
  redundant_tests: List<Text>,
  invalid_tests: List<InvalidTest>,
  stalled_tests: List<Text>,
  withdrawn_bugs: List<Size>,
}

// This isn't given the exercise, so it can't show a bug's code.
pub fn Report.new(hints: [Hint?], suite: Suite, is_closed: Bool) -> Report {
  claim result.score == suite.score() and result.out_of == suite.counted_bugs().size
  claim result.withdrawn_bugs
    == range_list(0, suite.bug_lines.size).filter(bug => suite.withdrawn.has(bug))
  claim result.finished == verdicts.is_finished(suite)
  claim result.final == (is_closed and result.finished)
  claim result.redundant_tests == redundant_tests(suite)
  claim result.invalid_tests == invalid_tests(suite)
  claim result.stalled_tests == stalled_tests(suite)

  // Each caught bug that counts is listed once, for one point, and credited to a valid test that
  // caught it.
  claim result.catches.size == result.score
  claim result.catches.map(listed => Int(listed.bug))
    == range_list(0, suite.bug_lines.size).filter(bug => suite.earns_point(bug))
  claim every listed in result.catches { listed.is_earned(suite) }

  // So nothing gives away a bug's line or its hint while it could still be caught.
  claim every survivor in result.survivors {
    survivor.bug < suite.bug_lines.size
      and verdicts.on_bug(suite, survivor.bug) is :surviving
      and survivor == survivor_of(hints, suite, survivor.bug)
  }

  claim every bug in 0..suite.bug_lines.size {
    if verdicts.on_bug(suite, bug) is :surviving {
      any survivor in result.survivors { survivor.bug == bug }
    }
  }

  claim every i in 0..result.survivors.size {
    every j in 0..i { result.survivors[j].bug < result.survivors[i].bug }
  }

  // A final report accounts for each bug that counts, so the student isn't left without its hint.
  claim every bug in 0..suite.bug_lines.size {
    if result.final and not suite.withdrawn.has(bug) {
      suite.earns_point(bug) or any survivor in result.survivors { survivor.bug == bug }
    }
  }

  // Silence is no result, so nobody is told that grading is over while a test has stalled.
  claim if result.finished { result.stalled_tests.is_empty() } by {
    // A stalled job's trial is still open, or its bug is undecided.
    prove every at in 0..suite.tests.size { not verdicts.is_stalled(suite, at) }
  }

  // No test is told both that it's invalid, or can go, and that it earned a point.
  claim every listed in result.catches {
    not result.redundant_tests.has(listed.by)
      and every invalid in result.invalid_tests { invalid.name != listed.by }
  }

  var catches = List<Catch>(), survivors = List<Survivor>(), withdrawn_bugs = List<Size>()
  for bug in 0..suite.bug_lines.size {
    match verdicts.on_bug(suite, bug) {
      :caught => catches.push(catch_of(suite, bug))
      :surviving => survivors.push(survivor_of(hints, suite, bug))
      :undecided => {}
      :withdrawn => withdrawn_bugs.push(bug)
    }
  }

  Report {
    finished: verdicts.is_finished(suite),
    final: verdicts.is_final(suite, is_closed),
    score: suite.score(),
    out_of: suite.counted_bugs().size,
    catches,
    survivors,
    redundant_tests: redundant_tests(suite),
    invalid_tests: invalid_tests(suite),
    stalled_tests: stalled_tests(suite),
    withdrawn_bugs,
  }
}

spec fn Catch.is_earned(self, suite: Suite) -> Bool {
  any t in suite.tests {
    t.id.name == @by and t.trial is :passed(_) and t.pairings.get(@bug) is some(:caught)
  }
}

fn catch_of(suite: Suite, bug: Size) -> Catch {
  claim result.bug == bug and result.is_earned(suite)

  catcher =
    suite.tests.first_where(t => t.pairings[bug] is :caught) else panic("the bug was caught")
  Catch { bug, by: catcher.id.name }
}

fn survivor_of(hints: [Hint?], suite: Suite, bug: Size) -> Survivor {
  proved require bug < suite.bug_lines.size
  claim result.bug == bug and result.line == suite.bug_lines[bug]
  claim bug < hints.size and result.hint == hints[bug]
  claim result.missed_by
    == suite.tests.filter(t => t.pairings.get(bug) is some(:missed)).map(t => t.id.name)

  line = suite.bug_lines[bug]
  missed_by =
    suite.tests.filter_map(t => if t.pairings[bug] is :missed { some(t.id.name) } else { none })
  advice = if missed_by.is_empty() {
    "No valid test reaches line {line}. Write one that does."
  } else {
    "Line {line} is reached, but no test notices when it's wrong. Try other inputs, or check more of the result."
  }

  Survivor { bug, line, missed_by, advice, hint: hints[bug] }
}

fn redundant_tests(suite: Suite) -> List<Text> {
  claim every at, t in suite.tests {
    result.has(t.id.name) == (verdicts.on_test(suite, at) is :redundant)
  }

  claim every name in result {
    any t in suite.tests { t.id.name == name }
  }

  var names = List<Text>()
  for at, t in suite.tests {
    if verdicts.on_test(suite, at) is :redundant { names.push(t.id.name) }
  }

  names
}

fn stalled_tests(suite: Suite) -> List<Text> {
  // Each is listed once, in the submission's order.
  claim result == range_list(0, suite.tests.size)
    .filter(at => verdicts.is_stalled(suite, at))
    .map(at => suite.tests[at].id.name)

  var names = List<Text>()
  for at, t in suite.tests {
    if verdicts.is_stalled(suite, at) { names.push(t.id.name) }
  }

  names
}

fn invalid_tests(suite: Suite) -> List<InvalidTest> {
  // Each test that failed on the correct program is listed once, with its own failure.
  claim result.size == suite.tests.count(t => t.trial is :failed(_))
  claim every listed: InvalidTest {
    result.has(listed) == any t in suite.tests {
      t.id.name == listed.name
        and t.trial == :failed(Failure { timed_out: listed.timed_out, output: listed.output })
    }
  }

  suite.tests.filter_map(t => as_invalid(t))
}

fn as_invalid(t: Test) -> InvalidTest? {
  :failed(failure) = t.trial else return none
  InvalidTest { name: t.id.name, timed_out: failure.timed_out, output: failure.output }
}
