import ./samples { fails_outright, passes, run_named, sample, version }

test "a test is paired with the bugs on the lines that it reached, if it passed" {
  var suite = sample()
  suite.record_trial(0, passes([1, 4]))
  suite.record_trial(1, fails_outright)
  expect suite.tests[0].pairings == [:unreached, :untried, :untried]
  expect suite.tests[1].pairings == [:unreached, :unreached, :unreached]
}

test "two bugs on one line count separately" {
  var suite = sample()
  suite.record_trial(0, passes([2, 4]))
  suite.record_pairing(0, 0, passes([]))
  for bug in 1..3 { suite.record_pairing(0, bug, fails_outright) }
  expect suite.score() == 2
}

test "a catch stays with its test when that's moved, and goes when it's edited or dropped" {
  var suite = sample()
  suite.record_trial(0, passes([2]))
  suite.record_pairing(0, 0, fails_outright)
  suite.submit([version("c", 1), version("a", 1)])
  expect suite.score() == 1 and suite.tests[1].pairings[0] is :caught

  suite.submit([each(version("a", 2), version("c", 1))])
  expect suite.score() == 0 and suite.tests[0].trial is :untried
}

// Both tests are running on bug 1, and the second on bug 2 as well.
fn busy_sample() -> Suite {
  var suite = sample()
  for at in 0..2 { suite.record_trial(at, passes([4])) }
  suite.start(:pairing(0, 1), run_named("a1"))
  suite.start(:pairing(1, 1), run_named("b1"))
  suite.start(:pairing(1, 2), run_named("b2"))
  suite
}

fn run_ids(suite: Suite) -> List<Text> { suite.running().map(found => found.run.id) }

test "a catch cancels the other runs on its bug, and only those" {
  var suite = busy_sample()
  suite.record_pairing(0, 1, fails_outright)
  expect run_ids(suite) == ["b2"]
}

test "a miss cancels nothing" {
  var suite = busy_sample()
  suite.record_pairing(0, 1, passes([]))
  expect run_ids(suite) == ["b1", "b2"]
}

test "editing a test cancels its runs, and the others follow their test" {
  var suite = busy_sample()
  suite.submit([version("b", 2), version("a", 1)])
  expect suite.running() == [Running { job: :pairing(1, 1), run: run_named("a1") }]
}

test "a withdrawal cancels the runs on its bug, and only those" {
  var suite = busy_sample()
  suite.withdraw(1, Moment.epoch() - 1s)
  expect run_ids(suite) == ["b2"] and suite.tests.all(t => t.pairings[1] is :untried)
}

test "a run that's overdue when its bug is withdrawn has expired" {
  var suite = busy_sample()
  suite.withdraw(1, Moment.epoch() + each(0s, 1s))
  expect suite.tests.all(t => t.pairings[1] == :expired(Moment.epoch()))
}

test "a catch earns no point while its bug is withdrawn, however often that was asked for" {
  var suite = sample()
  suite.record_trial(0, passes([2]))
  suite.record_pairing(0, 0, fails_outright)
  before = suite
  for _ in 0..2 { suite.withdraw(0, Moment.epoch()) }
  expect suite.score() == 0 and suite.counted_bugs() == [1, 2]

  suite.restore(0)
  expect suite == before
}
