import ./samples { fails_outright, passes, sample, version }

test "a test is paired with the bugs on the lines that it reached, if it passed" {
  var suite = sample()
  suite.record_trial(0, passes([1, 4]))
  suite.record_trial(1, fails_outright)
  expect suite.tests[0].pairings == [:unreached, :untried, :untried]
  expect suite.tests[1].pairings == [:unreached, :unreached, :unreached]
}

test "two bugs on one line count separately" {
  var suite = sample()
  suite.record_trial(0, passes([2, 4]))
  suite.record_pairing(0, 0, passes([]))
  for bug in 1..3 { suite.record_pairing(0, bug, fails_outright) }
  expect suite.score() == 2
}

test "a catch stays with its test when that's moved, and goes when it's edited or dropped" {
  var suite = sample()
  suite.record_trial(0, passes([2]))
  suite.record_pairing(0, 0, fails_outright)
  suite.submit([version("c", 1), version("a", 1)])
  expect suite.score() == 1 and suite.tests[1].pairings[0] is :caught

  suite.submit([each(version("a", 2), version("c", 1))])
  expect suite.score() == 0 and suite.tests[0].trial is :untried
}
