// A slow, plain version of the service, for lessons.tests. It's written from SPEC.md, README.md and
// NOTES.md, and calls none of the grading code.
import json { Json }

// An exercise as it's published. Its program has four lines.
pub data Draft { bug_lines: BugLines, uses_cr_lf: Bool, ends_with_line_break: Bool }
pub type BugLines = List<Line> where 1 <= it.size <= 4
pub type Line = Int where 1 <= it <= 4

// An exercise as the teacher has revised it, and perhaps closed it.
pub data Plan {
  draft: Draft,
  bug_lines: List<Line>,
  hints: List<Text?>,
  withdrawn: Set<Int> = Set(),
  is_closed: Bool = false,
}

pub fn Plan.new(draft: Draft) -> Plan {
  hints = List.filled_by(draft.bug_lines.size, bug => some("hint {bug}"))
  Plan { draft, bug_lines: draft.bug_lines, hints }
}

pub fn Plan.bugs(self) -> List<Int> { List.filled_by(@bug_lines.size, bug => bug) }
pub fn Plan.counted(self) -> List<Int> { @bugs().filter(bug => not @withdrawn.has(bug)) }

// The correct program, or the copy that has this bug.
pub fn Plan.program(self, with_bug: Int?) -> Text {
  var lines: List<Text> = ["one", "two", "", "four"]
  if with_bug is some(bug) { lines[@bug_lines[bug] - 1] = "bug {bug}" }
  line_break = if @draft.uses_cr_lf { "\r\n" } else { "\n" }
  lines.join(line_break) + if @draft.ends_with_line_break { line_break } else { "" }
}

// A lesson adds no bugs past this many.
pub const most_bugs = 6

// How a test behaves. Its code is this, as JSON.
pub data Behavior is Json {
  is_invalid: Bool,
  skips_line: [Bool; 4],
  notices_bug: [Bool; most_bugs],
}

pub fn Behavior.lines(self) -> List<Int> { [1, 2, 3, 4].filter(line => not @skips_line[line - 1]) }

pub fn Behavior.could_catch(self, plan: Plan, bug: Int) -> Bool {
  not @is_invalid and @lines().has(plan.bug_lines[bug])
}

// `finished` is its runs that have had a result: none for the trial, and otherwise the bug.
// `expired` is its jobs' runs that have expired, each by its number, oldest first.
pub data Test {
  name: Text,
  behavior: Behavior,
  finished: List<Int?> = [],
  expired: List<(Int?, Int)> = [],
}

fn Test.is_tried(self) -> Bool { @finished.has(none) }
fn Test.caught(self, bug: Int) -> Bool { @finished.has(bug) and @behavior.notices_bug[bug] }
fn Test.missed(self, bug: Int) -> Bool { @finished.has(bug) and not @behavior.notices_bug[bug] }

// The number of the job's last run that expired, if one has.
pub fn Test.expired_run(self, with_bug: Int?) -> Int? {
  @expired.last_where(((job, _)) => job == with_bug)?.1
}

pub data Submission { plan: Plan, tests: List<Test> }

// Whether this run is still worth having, whether or not a runner has it.
pub fn Submission.wants(self, t: Test, with_bug: Int?) -> Bool {
  bug = with_bug else return not t.is_tried()
  t.is_tried()
    and not @plan.withdrawn.has(bug)
    and t.behavior.could_catch(@plan, bug)
    and not t.finished.has(bug)
    and not @tests.any(other => other.caught(bug))
}

// Among this submission's jobs, the lowest goes first.
pub fn Submission.rank(self, t: Test, with_bug: Int?) -> (F64, Int) {
  bug = with_bug else return (-1.0, 0)
  catches = @plan.counted().count(other => t.caught(other))
  misses =
    @plan.counted().count(other => t.missed(other)) + @tests.count(other => other.missed(bug))
  (-F64(catches + 1) / F64(catches + misses + 2), t.behavior.lines().size)
}

pub data Catch { bug: Int, by: Text }
pub data Survivor { bug: Int, line: Int, missed_by: List<Text>, hint: Text? }
pub data InvalidTest { name: Text }

pub data Report is Json {
  finished: Bool,
  final: Bool,
  score: Int,
  out_of: Int,
  catches: List<Catch>,
  survivors: List<Survivor>,
  redundant_tests: List<Text>,
  invalid_tests: List<InvalidTest>,
  stalled_tests: List<Text>,
  withdrawn_bugs: List<Int>,
}

pub fn Submission.report(self) -> Report {
  bugs = @plan.counted()
  are_all_tried = @tests.all(t => t.is_tried())
  open_bugs = bugs.filter(bug => @tests.any(t => @wants(t, bug)))

  var catches = List<Catch>(), survivors = List<Survivor>()
  for bug in bugs {
    if @tests.first_where(t => t.caught(bug)) is some(catcher) {
      catches.push(Catch { bug, by: catcher.name })
    } else if are_all_tried and not open_bugs.has(bug) {
      missed_by = @tests.filter(t => t.missed(bug)).map(t => t.name)
      survivors.push(Survivor {
        bug,
        line: @plan.bug_lines[bug],
        missed_by,
        hint: @plan.hints[bug],
      })
    }
  }

  tried = @tests.filter(t => t.is_tried())
  idle = tried.filter(t => not bugs.any(bug => t.caught(bug) or @wants(t, bug)))
  stalled = @tests.filter(t => t.expired.any(((job, _)) => @wants(t, job)))
  finished = are_all_tried and open_bugs.is_empty()
  Report {
    finished,
    final: finished and @plan.is_closed,
    score: catches.size,
    out_of: bugs.size,
    catches,
    survivors,
    redundant_tests: idle.filter(t => not t.behavior.is_invalid).map(t => t.name),
    invalid_tests: tried.filter(t => t.behavior.is_invalid).map(t => InvalidTest { name: t.name }),
    stalled_tests: stalled.map(t => t.name),
    withdrawn_bugs: @plan.withdrawn.keys().sorted(),
  }
}

// A bug as the teacher sees it.
pub data Entry is Json {
  bug: Int,
  line: Int,
  replacement: Text,
  hint: Text?,
  withdrawn: Bool,
  caught: Int,
  missed: Int,
  unreached: Int,
  undecided: Int,
}

// This counts as the teacher would have to without it, by opening each student's report.
pub fn Plan.entry(self, bug: Int, reports: [Report]) -> Entry {
  caught = reports.count(report => report.catches.any(listed => listed.bug == bug))
  survivals = reports.flat_map(report => report.survivors.filter(listed => listed.bug == bug))
  Entry {
    bug,
    line: @bug_lines[bug],
    replacement: "bug {bug}",
    hint: @hints[bug],
    withdrawn: @withdrawn.has(bug),
    caught,
    missed: survivals.count(listed => not listed.missed_by.is_empty()),
    unreached: survivals.count(listed => listed.missed_by.is_empty()),
    undecided: reports.count(report => not report.withdrawn_bugs.has(bug))
      - caught
      - survivals.size,
  }
}
