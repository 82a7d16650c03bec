// What a student is told about their tests.
import json { Json }
import ./exercise { Exercise }
import ./suite { Suite, Test }
import ./verdicts

pub data Catch { bug: Size, by: Text }
pub data InvalidTest { name: Text, timed_out: Bool, output: Text }

// `missed_by` is the valid tests that reached the line and passed anyway.
pub data Survivor { bug: Size, line: Int, missed_by: List<Text>, advice: Text, hint: Text? }

pub data Report is Json {
  finished: Bool,
  score: Size,
  out_of: Size,
  catches: List<Catch>,
  survivors: List<Survivor>,
  redundant_tests: List<Text>,
  invalid_tests: List<InvalidTest>,
}

pub fn Report.new(exercise: Exercise, suite: Suite) -> Report {
  claim result.score == suite.score() and result.out_of == suite.bug_lines.size
  claim result.redundant_tests == redundant_tests(suite)

  // So nothing gives away a bug's line or its hint while it could still be caught.
  claim every survivor in result.survivors {
    survivor.bug < suite.bug_lines.size and verdicts.on_bug(suite, survivor.bug) is :surviving
  }

  claim every bug in 0..suite.bug_lines.size {
    if verdicts.on_bug(suite, bug) is :surviving {
      any survivor in result.survivors { survivor.bug == bug }
    }
  }

  var catches = List<Catch>(), survivors = List<Survivor>()
  for bug in 0..suite.bug_lines.size {
    match verdicts.on_bug(suite, bug) {
      :caught => catches.push(catch_of(suite, bug))
      :surviving => survivors.push(survivor_of(exercise, suite, bug))
      :undecided => {}
    }
  }

  Report {
    finished: verdicts.is_finished(suite),
    score: suite.score(),
    out_of: suite.bug_lines.size,
    catches,
    survivors,
    redundant_tests: redundant_tests(suite),
    invalid_tests: suite.tests.filter_map(t => as_invalid(t)),
  }
}

fn catch_of(suite: Suite, bug: Size) -> Catch {
  catcher =
    suite.tests.first_where(t => t.pairings[bug] is :caught) else panic("the bug was caught")
  Catch { bug, by: catcher.id.name }
}

fn survivor_of(exercise: Exercise, suite: Suite, bug: Size) -> Survivor {
  line = suite.bug_lines[bug]
  missed_by =
    suite.tests.filter_map(t => if t.pairings[bug] is :missed { some(t.id.name) } else { none })
  advice = if missed_by.is_empty() {
    "No valid test reaches line {line}. Write one that does."
  } else {
    "Line {line} is reached, but no test notices when it's wrong. Try other inputs, or check more of the result."
  }

  Survivor { bug, line, missed_by, advice, hint: exercise.hint(bug) }
}

fn redundant_tests(suite: Suite) -> List<Text> {
  claim every at, t in suite.tests {
    result.has(t.id.name) == (verdicts.on_test(suite, at) is :redundant)
  }

  var names = List<Text>()
  for at, t in suite.tests {
    if verdicts.on_test(suite, at) is :redundant { names.push(t.id.name) }
  }

  names
}

fn as_invalid(t: Test) -> InvalidTest? {
  :failed(failure) = t.trial else return none
  InvalidTest { name: t.id.name, timed_out: failure.timed_out, output: failure.output }
}
