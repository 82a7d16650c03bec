import ./samples { fails_outright, passes, sample, version }

fn on_bugs(suite: Suite) -> List<Verdict> { List.filled_by(3, bug => on_bug(suite, bug)) }

test "no bug survives while a test is waiting for its trial" {
  var suite = sample()
  suite.record_trial(0, passes([2]))
  suite.record_pairing(0, 0, passes([]))
  expect on_bugs(suite) == [:undecided, :undecided, :undecided]

  suite.record_trial(1, fails_outright)
  expect on_bugs(suite) == [:surviving, :surviving, :surviving]
  expect on_test(suite, 0) is :redundant and on_test(suite, 1) is :invalid
}

test "a bug survives when the last test that reaches it misses, until another test comes" {
  var suite = sample()
  for at in 0..2 { suite.record_trial(at, passes([2])) }
  suite.record_pairing(0, 0, passes([]))
  expect on_bugs(suite) == [:undecided, :surviving, :surviving]

  suite.record_pairing(1, 0, passes([]))
  expect on_bug(suite, 0) is :surviving

  suite.submit([version("a", 1), version("b", 1), version("c", 1)])
  expect on_bugs(suite) == [:undecided, :undecided, :undecided]
}

test "a test is redundant once another has caught its bugs, and is needed again if that goes" {
  var suite = sample()
  for at in 0..2 { suite.record_trial(at, passes([2])) }
  expect on_test(suite, 1) is :undecided

  suite.record_pairing(0, 0, fails_outright)
  expect on_test(suite, 0) is :useful and on_test(suite, 1) is :redundant

  suite.submit([version("b", 1)])
  expect on_test(suite, 0) is :undecided and on_bug(suite, 0) is :undecided
}
