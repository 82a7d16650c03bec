// An exercise is a correct program, and the bugs that the teacher has planted in copies of it.
import server/store

pub const max_bugs = 100

pub type Title = Text where not it.is_blank() and it.size <= 400, "must be 1 to 400 bytes"
pub type Program = Text where 1 <= it.size <= 200_000
pub type Line = Int where 1 <= it <= 200_000
pub type Replacement = Text where it.size <= 4_000
pub type Hint = Text where it.size <= 2_000

// A bug is the replacement of one line, and not a whole copy of the program. So its copy can't
// differ anywhere else, and a test that doesn't reach that line needn't be run on it.
pub data Bug { line: Line, replacement: Replacement, hint: Hint? = none }
pub type Bugs = List<Bug> where 1 <= it.size <= max_bugs

// The bugs are private, so that a handler can't show their code to a student by mistake.
pub type Exercise {
  pub readonly title: Title,
  pub readonly program: Program,
  bugs: Bugs,
  pub readonly withdrawn: List<Size> = [],
  pub is_closed: Bool = false,
}
  claim every bug in @withdrawn { bug < @bugs.size }

  // At least one bug counts.
  claim any bug in 0..@bugs.size { not @withdrawn.has(bug) }

pub Exercise is store.Row

pub type Flaw = no_such_line | changes_nothing | planted_twice
pub data BadBug { position: Int, flaw: Flaw }

pub fn Exercise.new(take title: Title, take program: Program, take bugs: Bugs) -> Exercise {
  claim if succeeds { result.program == old program and result.bugs == old bugs }
  claim if succeeds { result.withdrawn.is_empty() and not result.is_closed }

  // No point is out of reach because its copy is correct, and no copy is worth two points.
  claim if succeeds {
    every i in 0..result.bugs.size {
      result.broken_program(i).lines() != result.program.lines() and every j in 0..i {
        result.broken_program(i).lines() != result.broken_program(j).lines()
      }
    }
  }

  // It's refused just when a bug is on no line, or its copy has the program's lines or another's.
  claim succeeds == every i, bug in old bugs { bug.is_new(old program, earlier: (old bugs)[..i]) }

  original = Original(program)
  var copies = List<Text>()
  for position, bug in bugs {
    invariant copies.size == position
      and every j in 0..position { copies[j] == with_plain_endings(bugs[j].planted_in(program)) }

    invariant every j in 0..position { bugs[j].is_new(program, earlier: bugs[..j]) }

    copies.push(original.vet(bug, position, is_planted: broken => copies.has(broken)))
  }

  Exercise { title, program, bugs }
}

// Gives the bug the next number.
pub fn Exercise.add_bug(edit self, bug: Bug) {
  proved require @bug_count_with_withdrawn() < max_bugs
  claim if succeeds { @is_added_to(old self, bug) } else { self == old self }

  claim succeeds == (old self).would_take(bug)

  _ = Original(@program).vet(bug, @bugs.size, is_planted: broken => {
    @bugs.any(other => broken == with_plain_endings(other.planted_in(@program)))
  })

  @bugs.push(bug)
}

// The correct program, with what's worked out once to vet any number of bugs.
data Original { program: Str, line_count: Size, plain: Text }

fn Original.new(program: Str) -> Original {
  Original { program, line_count: program.lines().size, plain: with_plain_endings(program) }
}

// Returns the bug's copy with plain endings, unless the bug has a flaw. `is_planted` is given that
// copy, and says whether an earlier bug has the same.
inline fn Original.vet(self, bug: Bug, position: Int, is_planted: fn(Text) -> Bool) -> Text {
  if bug.line > @line_count { fail BadBug { position, flaw: :no_such_line } }
  broken = with_plain_endings(bug.planted_in(@program))
  if broken == @plain { fail BadBug { position, flaw: :changes_nothing } }
  if is_planted(broken) { fail BadBug { position, flaw: :planted_twice } }
  broken
}

// A bug is refused just as it would have been in publishing, even if the one it repeats is
// withdrawn.
pub spec fn Exercise.would_take(self, bug: Bug) -> Bool { bug.is_new(@program, earlier: @bugs) }

pub spec fn Exercise.is_added_to(self, earlier: Exercise, bug: Bug) -> Bool {
  @title == earlier.title
    and @program == earlier.program
    and @is_closed == earlier.is_closed
    and @withdrawn == earlier.withdrawn
    and @bugs == earlier.bugs + [bug]
}

// Drops what isn't part of any line: a byte order mark, the CR of each CR LF, and the last ending.
fn with_plain_endings(program: Str) -> Text {
  claim every other: Str {
    (result == other.lines().join("\n")) == has_same_lines(program, other)
  } by {
    // Each side's lines can be read back from the joined text.
    joining_keeps_lines(program.lines())
    joining_keeps_lines(other.lines())
  }

  program.lines().join("\n")
}

spec fn Bug.is_new(self, program: Str, earlier: [Bug]) -> Bool {
  if @line > program.lines().size { return false }
  broken = @planted_in(program)
  not has_same_lines(broken, program)
    and every other in earlier { not has_same_lines(broken, other.planted_in(program)) }
}

// Every byte of a line counts, even a space. An empty program is taken for one empty line.
spec fn has_same_lines(a: Str, b: Str) -> Bool {
  a.lines() == b.lines() or a.lines() + b.lines() == [""]
}

proof fn joining_keeps_lines(lines: [[u8]]) {
  require every line in lines { not line.has('\n') }
  claim lines.is_empty() or lines.join("\n").parts('\n') == lines
}

pub fn Exercise.line_count(self) -> Size { @program.lines().size }

pub fn Exercise.bug_count_with_withdrawn(self) -> Size { @bugs.size }

pub fn Exercise.bug_count_without_withdrawn(self) -> Size {
  claim result == range_list(0, @bugs.size).count(bug => not @withdrawn.has(bug))

  var count = 0
  for bug in 0..@bugs.size {
    if not @withdrawn.has(bug) { count += 1 }
  }

  count
}

pub fn Exercise.bug_lines(self) -> List<Line> {
  claim @has_bugs_on(result)

  @bugs.map(bug => bug.line)
}

pub spec fn Exercise.has_bugs_on(self, lines: [Line]) -> Bool {
  lines.size == @bugs.size and every at, bug in @bugs { lines[at] == bug.line }
}

pub spec fn Exercise.differs_only_in_bug_code(self, other: Exercise) -> Bool {
  @title == other.title
    and @program == other.program
    and @is_closed == other.is_closed
    and @withdrawn == other.withdrawn
    and @bugs.size == other.bugs.size
    and every at, bug in @bugs {
      bug.line == other.bugs[at].line and bug.hint == other.bugs[at].hint
    }
}

pub fn Exercise.hints(self) -> List<Hint?> {
  claim result.size == @bugs.size and every at, bug in @bugs { result[at] == bug.hint }

  @bugs.map(bug => bug.hint)
}

pub fn Exercise.set_hint(edit self, bug: Size, hint: Hint?) {
  proved require bug < @bug_count_with_withdrawn()
  claim @is_hinted_from(old self, bug, hint)

  @bugs[bug].hint = hint
}

pub spec fn Exercise.is_hinted_from(self, earlier: Exercise, bug: Size, hint: Hint?) -> Bool {
  @title == earlier.title
    and @program == earlier.program
    and @is_closed == earlier.is_closed
    and @withdrawn == earlier.withdrawn
    and @bugs.size == earlier.bugs.size
    and every at, was in earlier.bugs {
      @bugs[at] == if at == bug { Bug { ..was, hint } } else { was }
    }
}

pub fn Exercise.has_another_that_counts(self, bug: Size) -> Bool {
  any other in 0..@bugs.size { other != bug and not @withdrawn.has(other) }
}

pub fn Exercise.set_withdrawn(edit self, bug: Size, is_withdrawn: Bool) {
  proved require bug < @bug_count_with_withdrawn()
    and (not is_withdrawn or @has_another_that_counts(bug))
  claim @is_withdrawn_or_restored_from(old self, bug, is_withdrawn)

  if is_withdrawn { @withdrawn.push_unique(bug) } else { @withdrawn.retain(other => other != bug) }
}

pub spec fn Exercise.is_withdrawn_or_restored_from(
  self,
  earlier: Exercise,
  bug: Size,
  is_withdrawn: Bool,
) -> Bool {
  @title == earlier.title
    and @program == earlier.program
    and @is_closed == earlier.is_closed
    and @bugs == earlier.bugs
    and every b: Size {
      @withdrawn.has(b) == if b == bug { is_withdrawn } else { earlier.withdrawn.has(b) }
    }
}

pub spec fn Exercise.with_closed(self, is_closed: Bool) -> Exercise {
  Exercise { ..self, is_closed }
}

// Whether the two have the same bugs, and the same ones count.
pub spec fn Exercise.has_bugs_of(self, other: Exercise) -> Bool {
  @bugs == other.bugs and @withdrawn == other.withdrawn
}

// Whether this has all the code that `earlier` had, so that results about that still stand.
pub fn Exercise.keeps_code_of(self, earlier: Exercise) -> Bool {
  @title == earlier.title
    and @program == earlier.program
    and @bugs.size >= earlier.bugs.size
    and every at, was in earlier.bugs {
      @bugs[at].line == was.line and @bugs[at].replacement == was.replacement
    }
}

// package.stet says who may ask for these.
pub fn Exercise.bugs_with_code(self) -> List<Bug> { @bugs }

// The copy of the program that has this bug. package.stet says who may ask for it.
pub fn Exercise.broken_program(self, bug: Size) -> Text {
  // It's the program with all of that line's text replaced, and every other byte kept.
  claim bug < @bugs.size and any from: Size {
    is_start_of_line(@program, @bugs[bug].line, from)
      and @program.lines().get(@bugs[bug].line - 1) is some(original)
      and appears_at(@program, original, from)
      and result
        == @program.bytes[..from] + @bugs[bug].replacement + @program.bytes[from + original.size..]
  }

  @bugs[bug].planted_in(@program)
}

fn Bug.planted_in(self, program: Str) -> Text {
  start = start_of_line(program, @line)
  end = start + program.lines()[@line - 1].size
  "{program[..start]}{@replacement}{program[end..]}"
}

const byte_order_mark = "\u{feff}"

spec fn is_start_of_line(program: [u8], line: Int, at: Int) -> Bool {
  if line == 1 {
    return at == if program.starts_with(byte_order_mark) { 3 } else { 0 }
  }

  0 < at <= program.size and program[at - 1] == '\n' and program[..at].count_of('\n') == line - 1
}

fn start_of_line(program: Str, line: Line) -> Size {
  claim if line <= program.lines().size {
    is_start_of_line(program, line, result)
      and appears_at(program, program.lines()[line - 1], result)
  }

  var start = if program.starts_with(byte_order_mark) { byte_order_mark.size } else { 0 }
  for current in 1..line {
    invariant if current <= program.lines().size {
      start <= program.size
        and is_start_of_line(program, current, start)
        and program.bytes[start..].line_list() == program.lines()[current - 1..]
    }

    start += program.bytes[start..].find_or_end('\n') + 1
  }

  start
}
