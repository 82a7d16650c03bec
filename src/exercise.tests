fn planted(program: Program, bugs: [(Line, Replacement)]) -> Exercise {
  Exercise("Title", program, bugs.map(((line, replacement)) => Bug { line, replacement }))
}

test "a bug has to be on one of the program's lines" {
  program: Program = each("a\nb", "a\nb\n", "a\r\nb\r\n")
  expect planted(program, [(2, "x")]).bug_count_with_withdrawn() == 1
  expect planted(program, [(3, "x")]) fails BadBug { position: 0, flaw: :no_such_line }
}

test "a bug has to change its line" {
  program: Program = each("a\nb", "a\r\nb")
  expect planted(program, [(2, "a"), (1, "a")]) fails BadBug { position: 1, flaw: :changes_nothing }
}

test "a line may have several bugs, but not the same one twice" {
  expect planted("a\nb", [(1, "x"), (1, "y"), (2, "x")]).bug_count_with_withdrawn() == 3
  expect planted("a\nb", [(1, "x"), (1, "x")]) fails BadBug { position: 1, flaw: :planted_twice }
}

test "a statement that's added after one line, and before the next, is one bug" {
  expect planted("a\nb", [(1, "a\nx"), (2, "x\nb")]) fails BadBug {
    position: 1,
    flaw: :planted_twice,
  }
}

test "a line ending that's pasted along with its line isn't a change" {
  expect planted("a\nb", [each((1, "a\r"), (2, "b\n"))]) fails BadBug {
    position: 0,
    flaw: :changes_nothing,
  }

  expect planted("a\nb", [(1, "x"), (1, "x\r")]) fails BadBug { position: 1, flaw: :planted_twice }
}

test "wrong indentation is a bug, and each depth is another" {
  expect planted("if x:\n  a()\n  b()\n", [(3, "b()"), (3, " b()")]).bug_count_with_withdrawn() == 2
}

test "one more character anywhere in a line is a change, however blank it looks" {
  (line, at, extra) = (each(1..=2), each(0..=3), each(" ", "\t", "\u{a0}", "\u{200b}"))
  original = "a b"
  changed = original[..at] + extra + original[at..]
  expect planted("a b\na b\n", [(line, changed)]).bug_count_with_withdrawn() == 1
  expect planted("x\nx\n", [(line, original), (line, changed)]).bug_count_with_withdrawn() == 2
}

test "a broken copy differs only on its bug's line, and keeps the line endings" {
  expect planted("a\nb\n", [(1, "x"), (2, "y")]).broken_program(1) == "a\ny\n"
  expect planted("a\r\nb", [(1, "")]).broken_program(0) == "\r\nb"
  expect planted("a\n\nb", [(3, "x\ny")]).broken_program(0) == "a\n\nx\ny"
}

test "a byte order mark isn't part of the first line, and a copy keeps it" {
  expect planted("\u{feff}a\nb", [(1, "x")]).broken_program(0) == "\u{feff}x\nb"
  expect planted("\u{feff}a\nb", [(1, "\u{feff}a")]).broken_program(0) != "\u{feff}a\nb"
}

test "a CR with no LF after it is part of its line" {
  expect planted("a\nb\r", [(2, "b")]).broken_program(0) == "a\nb"
}

const pieces = ["", "a", "ў", "\n", "\r", "\u{feff}"]

test "in every small program, an accepted bug changes its line and no other" {
  line: Line = each(1..=3)
  replacement = each(pieces) + each(pieces)
  for n in 0..pieces.size.pow(3) {
    program = Program.of(pieces[n % 6] + pieces[n / 6 % 6] + pieces[n / 36]) else continue
    exercise = planted(program, [(line, replacement)]) catch refused {
      original = program.lines().get(line - 1)
      expect refused.flaw == if original is none { :no_such_line } else { :changes_nothing }
      if original is some(text) {
        var parts: List<Text> = program.split('\n').map(piece => copy piece)
        edit own = parts[line - 1]
        mark = if line == 1 and own.starts_with("\u{feff}") { 3 } else { 0 }
        own = "{own[..mark]}{replacement}{own[mark + text.size..]}"
        expect parts.join("\n").lines() == program.lines()
      }

      continue
    }

    broken = exercise.broken_program(0)
    (was, now) = (program.split('\n').list(), broken.split('\n').list())
    expect broken.lines() != program.lines() and now.size == was.size + replacement.count("\n")
    expect now.first_items(line - 1) == was.first_items(line - 1)
    expect now.last_items(was.size - line) == was.last_items(was.size - line)
  }
}
