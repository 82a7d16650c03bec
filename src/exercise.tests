fn planted(program: Program, bugs: [(Line, Replacement)]) -> Exercise {
  Exercise("Title", program, bugs.map(((line, replacement)) => Bug { line, replacement }))
}

test "a bug has to be on one of the program's lines" {
  program: Program = each("a\nb", "a\nb\n", "a\r\nb\r\n")
  expect planted(program, [(2, "x")]).bug_count() == 1
  expect planted(program, [(3, "x")]) fails BadBug { position: 0, flaw: :no_such_line }
}

test "a bug has to change its line" {
  program: Program = each("a\nb", "a\r\nb")
  expect planted(program, [(2, "a"), (1, "a")]) fails BadBug { position: 1, flaw: :changes_nothing }
}

test "a line may have several bugs, but not the same one twice" {
  expect planted("a\nb", [(1, "x"), (1, "y"), (2, "x")]).bug_count() == 3
  expect planted("a\nb", [(1, "x"), (1, "x")]) fails BadBug { position: 1, flaw: :planted_twice }
}

test "a broken copy differs only on its bug's line, and keeps the line endings" {
  expect planted("a\nb\n", [(1, "x"), (2, "y")]).broken_program(1) == "a\ny\n"
  expect planted("a\r\nb", [(1, "")]).broken_program(0) == "\r\nb"
  expect planted("a\n\nb", [(3, "x\ny")]).broken_program(0) == "a\n\nx\ny"
}
