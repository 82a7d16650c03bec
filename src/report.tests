import ./exercise { Bug, Exercise }
import ./samples { fails_outright, passes, sample, version }
import ./suite { Failure }

fn report_on(suite: Suite) -> Report {
  bugs = List.filled_by(3, at => Bug {
    line: suite.bug_lines[at],
    replacement: "bug {at}",
    hint: "hint {at}",
  })

  Report(Exercise("Title", "1\n2\n3\n4", bugs).hints(), suite, is_closed: false)
}

test "a finished report has the score, the tests to drop or mend, and advice on each survivor" {
  var suite = sample()
  suite.submit([version("a", 1), version("b", 1), version("c", 1)])
  for at in 0..2 { suite.record_trial(at, passes([4])) }
  suite.record_trial(2, :failed(Failure { timed_out: true, output: "killed" }))
  suite.record_pairing(1, 1, fails_outright)
  for at in 0..2 { suite.record_pairing(at, 2, passes([])) }

  report = report_on(suite)
  expect report.finished and report.score == 1 and report.out_of == 3
  expect report.catches == [Catch { bug: 1, by: "b" }]
  expect report.redundant_tests == ["a"]
  expect report.invalid_tests == [InvalidTest { name: "c", timed_out: true, output: "killed" }]

  [unreached, missed] = report.survivors else panic("two bugs survive")
  expect unreached.line == 2 and unreached.missed_by == [] and unreached.hint == "hint 0"
  expect unreached.advice.starts_with("No valid test reaches line 2.")
  expect missed.line == 4 and missed.missed_by == ["a", "b"] and missed.hint == "hint 2"
  expect missed.advice.starts_with("Line 4 is reached")
}

test "a report isn't finished while a test awaits its trial, even if every bug is caught" {
  var suite = sample()
  suite.record_trial(0, passes([2, 4]))
  for bug in 0..3 { suite.record_pairing(0, bug, fails_outright) }
  expect report_on(suite).score == 3 and not report_on(suite).finished
}

test "a withdrawn bug is only listed as that, whether it was caught, missed or still to be run" {
  var suite = sample()
  suite.record_trial(0, passes([2, 4]))
  suite.record_trial(1, passes([4]))
  suite.record_pairing(1, 1, fails_outright)
  if each(true, false) { suite.record_pairing(0, 0, each(fails_outright, passes([]))) }
  for bug in [2, 0] { suite.withdraw(bug, Moment.epoch()) }

  report = report_on(suite)
  expect report.finished and report.score == 1 and report.out_of == 1
  expect report.catches == [Catch { bug: 1, by: "b" }] and report.survivors == []
  expect report.redundant_tests == ["a"] and report.withdrawn_bugs == [0, 2]
}
