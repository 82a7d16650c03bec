// One student's tests for one exercise, and what the runners have found out about them. Only
// results are kept. Verdicts and scores are worked out from those, so they can't go stale.
import server/store
import ./exercise { Line }

pub const max_tests = 200

// A test keeps its results for as long as its name and the hash of its code stay the same.
pub data TestId { name: Text, digest: [u8; 32] }

pub spec fn has_distinct_names(ids: [TestId]) -> Bool {
  every i in 0..ids.size {
    every j in 0..i { ids[i].name != ids[j].name }
  }
}

pub data Failure { timed_out: Bool, output: Text }

// A test's run on the correct program. A test is valid once it has passed this.
pub type Trial = untried | passed(lines_reached: Size) | failed(Failure)

// A test's run on one bug's copy. It's `unreached` unless the test is valid and reaches that line.
pub type Pairing = unreached | untried | missed | caught

pub data Test { id: TestId, trial: Trial, pairings: List<Pairing> }

// A bug is known by its position in the exercise, which is also its position in `bug_lines` and in
// each test's `pairings`.
pub type Suite { pub readonly bug_lines: List<Line>, pub readonly tests: List<Test> = [] }
  claim every t in @tests { t.pairings.size == @bug_lines.size }

  // allow(slow-guard): only the store reads a suite, and a submission has at most `max_tests`.
  claim every i in 0..@tests.size {
    every j in 0..i { @tests[i].id.name != @tests[j].id.name }
  }

  // Only a test that has passed on the correct program is paired with a bug, or earns a catch.
  claim every t in @tests {
    t.trial is :passed(_) or every p in t.pairings { p is :unreached }
  }

pub Suite is store.Row

pub fn Suite.new(take bug_lines: List<Line>) -> Suite {
  claim result.bug_lines == old bug_lines and result.tests.is_empty()

  Suite { bug_lines }
}

// Replaces the tests with these.
pub fn Suite.submit(edit self, ids: [TestId]) {
  proved require has_distinct_names(ids)

  claim @bug_lines == old @bug_lines and @tests.size == ids.size

  // A test has its own earlier results if there are any, and never another test's.
  claim every at, t in @tests {
    t.id == ids[at]
      and if (old @tests).any(earlier => earlier.id == t.id) {
        (old @tests).has(t)
      } else {
        t.trial is :untried
      }
  }

  @tests = ids.map(id => @known_or_new(id))
}

fn Suite.known_or_new(self, id: TestId) -> Test {
  if @tests.first_where(t => t.id == id) is some(known) { return known }
  Test { id, trial: :untried, pairings: List.filled(@bug_lines.size, Pairing.unreached) }
}

// How a run ended. `passed` has the lines that the test reached, which only a trial needs.
pub type Outcome = passed(Set<Line>) | failed(Failure)

pub fn Suite.record_trial(edit self, at: Size, outcome: Outcome) {
  proved require at < @tests.size and @tests[at].trial.is_open()
  claim @bug_lines == old @bug_lines and @tests.size == old @tests.size
  claim every other, t in @tests {
    t.id == old @tests[other].id and (other == at or t == old @tests[other])
  }

  claim if outcome is :failed(failure) { @tests[at].trial == :failed(failure) }

  // A test that passes is paired with just the bugs whose lines it reached.
  claim if outcome is :passed(lines) {
    @tests[at].trial is :passed(_) and every bug, line in @bug_lines {
      @tests[at].pairings[bug] == if lines.has(line) { :untried } else { :unreached }
    }
  }

  match outcome {
    :failed(failure) => @tests[at].trial = :failed(failure)
    :passed(lines) => {
      @tests[at].trial = :passed(lines.size)
      @tests[at].pairings =
        @bug_lines.map(line => if lines.has(line) { Pairing.untried } else { :unreached })
    }
  }
}

pub fn Suite.record_pairing(edit self, at: Size, bug: Size, outcome: Outcome) {
  proved require at < @tests.size and bug < @bug_lines.size and @tests[at].pairings[bug].is_open()
  claim @tests[at].pairings[bug] == if outcome is :passed(_) { :missed } else { :caught }

  // A bug counts once, however many tests catch it.
  claim @score() == old @score() + Int(outcome is :failed(_) and not old @has_catch(bug))

  @tests[at].pairings[bug] = if outcome is :passed(_) { :missed } else { :caught }
}

pub fn Trial.is_open(self) -> Bool { self is :untried }
pub fn Pairing.is_open(self) -> Bool { self is :untried }

pub spec fn Suite.has_catch(self, bug: Int) -> Bool {
  any t in @tests {
    t.trial is :passed(_) and t.pairings.get(bug) is some(:caught)
  }
}

pub fn Suite.is_caught(self, bug: Size) -> Bool {
  proved require bug < @bug_lines.size
  claim result == @has_catch(bug)

  @tests.any(t => t.pairings[bug] is :caught)
}

pub fn Suite.score(self) -> Size {
  claim result == range_list(0, @bug_lines.size).count(bug => @has_catch(bug))
  claim result <= @bug_lines.size

  var caught = 0
  for bug in 0..@bug_lines.size {
    if @is_caught(bug) { caught += 1 }
  }

  caught
}
