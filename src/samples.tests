// What the tests of the grading rules share.
import ./exercise { Line }
import ./suite { Failure, Outcome, Run, Suite, TestId }

pub fn version(name: Str, number: u8) -> TestId { TestId { name, digest: [number; 32] } }
pub fn passes(lines: [Line]) -> Outcome { :passed(Set.of(lines)) }
pub const fails_outright: Outcome = :failed(Failure { timed_out: false, output: "" })

// It has the tests "a" and "b", one bug on line 2, and two on line 4.
pub fn sample() -> Suite {
  var suite = Suite([2, 4, 4])
  suite.submit([version("a", 1), version("b", 1)])
  suite
}

pub fn run_named(id: Str) -> Run { Run { id, runner: "runner", expires_at: Moment.epoch() } }
