import ./samples { fails_outright, passes, run_named, sample }

test "a trial goes before any pairing" {
  var suite = sample()
  suite.record_trial(0, passes([2]))
  expect next(suite)?.job == :trial(1)

  suite.start(:trial(1), run_named("b"))
  expect next(suite)?.job == :pairing(0, 0)
}

test "with no results yet, the test that reaches fewer lines goes first" {
  var suite = sample()
  suite.record_trial(0, passes([1, 2, 3]))
  suite.record_trial(1, passes([1, 2]))
  expect next(suite) == Choice {
    job: :pairing(1, 0),
    rank: Rank { expired_at: not_expired, miss_chance: 500_000, lines_reached: 2 },
  }
}

test "a test that has caught a bug overtakes a narrower one" {
  var suite = sample()
  suite.record_trial(0, passes([4]))
  suite.record_trial(1, passes([2, 4]))
  suite.record_pairing(1, 0, fails_outright)
  expect next(suite)?.job == :pairing(1, 1)
}

test "a miss sets back both the test and the bug" {
  var suite = sample()
  for at in 0..2 { suite.record_trial(at, passes([4])) }
  suite.record_pairing(0, 1, passes([]))
  expect next(suite)?.job == :pairing(1, 2)
}

test "nothing is left to run once each bug is caught or out of reach" {
  var suite = sample()
  for at in 0..2 { suite.record_trial(at, passes([2])) }
  suite.record_pairing(0, 0, fails_outright)
  expect next(suite) is none
}

test "a withdrawn bug has no jobs, and its results neither help a test nor set it back" {
  var suite = sample()
  for at in 0..2 { suite.record_trial(at, passes([2, 4])) }
  if each(true, false) {
    suite.record_pairing(0, 0, passes([]))
  } else {
    suite.record_pairing(1, 0, fails_outright)
  }

  expect next(suite)?.job is some(:pairing(1, _))
  suite.withdraw(0, Moment.epoch())
  expect next(suite)?.job == :pairing(0, 1)
}
