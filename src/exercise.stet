// An exercise is a correct program, and the bugs that the teacher has planted in copies of it.
import server/store

pub const max_bugs = 100

pub type Title = Text where not it.is_blank() and it.size <= 400, "must be 1 to 400 bytes"
pub type Program = Text where 1 <= it.size <= 200_000
pub type Line = Int where 1 <= it <= 200_000
pub type Replacement = Text where it.size <= 4_000
pub type Hint = Text where it.size <= 2_000

// A bug is the replacement of one line, and not a whole copy of the program. So its copy can't
// differ anywhere else, and a test that doesn't reach that line needn't be run on it.
pub data Bug { line: Line, replacement: Replacement, hint: Hint? = none }
pub type Bugs = List<Bug> where 1 <= it.size <= max_bugs

// The bugs are private, so that a handler can't show their code to a student by mistake.
pub type Exercise { pub readonly title: Title, pub readonly program: Program, bugs: Bugs }
pub Exercise is store.Row

pub type Flaw = no_such_line | changes_nothing | planted_twice
pub data BadBug { position: Int, flaw: Flaw }

pub fn Exercise.new(take title: Title, take program: Program, take bugs: Bugs) -> Exercise {
  lines = program.lines()
  for position, bug in bugs {
    if bug.flaw(lines, earlier: bugs[..position]) is some(flaw) { fail BadBug { position, flaw } }
  }

  Exercise { title, program, bugs }
}

fn Bug.flaw(self, lines: [Str], earlier: [Bug]) -> Flaw? {
  original = lines.get(@line - 1) else return :no_such_line
  if original == @replacement { return :changes_nothing }
  is_repeat = earlier.any(other => other.line == @line and other.replacement == @replacement)
  if is_repeat { :planted_twice } else { none }
}

pub fn Exercise.line_count(self) -> Size { @program.lines().size }
pub fn Exercise.bug_count(self) -> Size { @bugs.size }
pub fn Exercise.bug_lines(self) -> List<Line> { @bugs.map(bug => bug.line) }
pub fn Exercise.hint(self, bug: Size) -> Text? { @bugs[bug].hint }

// The copy of the program that has this bug. package.stet says who may ask for it.
pub fn Exercise.broken_program(self, bug: Size) -> Text {
  Bug { line, replacement, .. } = @bugs[bug]
  start = start_of_line(@program, line)
  end = start + @program.lines()[line - 1].size
  "{@program[..start]}{replacement}{@program[end..]}"
}

const byte_order_mark = "\u{feff}"

fn start_of_line(program: Str, line: Line) -> Size {
  var start = if program.starts_with(byte_order_mark) { byte_order_mark.size } else { 0 }
  for _ in 1..line { start += program.bytes[start..].find_or_end('\n') + 1 }
  start
}
