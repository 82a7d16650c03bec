import server/scenarios
import ../classroom { Lesson, failed, passed, reached, start_abc_lesson, with_server }

with scenarios

// How many students have caught the bug, missed it, not reached it, and yet to find out.
fn counts(lesson: Lesson, bug: Int) -> List<Int> {
  listed = lesson.teacher.get("{lesson.exercise}/bugs")
  ["caught", "missed", "unreached", "undecided"].map(name => listed.int_at("bugs.{bug}.{name}"))
}

test "the teacher reads the bugs back, by number" {
  with_server(() => {
    lesson = classroom.start_lesson()
    listed = lesson.teacher.get("{lesson.exercise}/bugs")
    nobody = `"withdrawn":false,"caught":0,"missed":0,"unreached":0,"undecided":0}`
    expect listed.int_at("bugs.size") == 3
    expect listed.json_at("bugs.0")
      == `{"bug":0,"line":2,"replacement":"  if n <= 0: return -1","hint":"Try the edge.",` + nobody
    expect listed.json_at("bugs.2") == `{"bug":2,"line":4,"replacement":"  return 2",` + nobody
    expect lesson.teacher.get("/exercises/unknown/bugs").status() == 404
  })
}

test "a bug's counts are of the students who are listed in the scores" {
  with_server(() => {
    aziza = start_abc_lesson()
    aziza.submit(["a"])
    for outcome in [reached([1, 2]), failed, passed] { aziza.run_next(outcome) }
    aziza.joined_by("bobur").submit(["b"])
    for outcome in [reached([1]), passed] { aziza.run_next(outcome) }
    Lesson { ..aziza, student: aziza.teacher }.submit(["t"])
    for outcome in [reached([1, 2]), failed, failed] { aziza.run_next(outcome) }
    aziza.joined_by("charos").submit(["c"])
    expect counts(aziza, 0) == [1, 1, 0, 1] and counts(aziza, 1) == [0, 1, 1, 1]

    charos = aziza.teacher.get("/students").text_at("items.2.id")
    expect aziza.teacher.delete("/students/{charos}").status() == 204
    expect counts(aziza, 0) == [1, 1, 0, 0] and counts(aziza, 1) == [0, 1, 1, 0]
  })
}

test "only the teacher may use these routes" {
  with_server(() => {
    lesson = start_abc_lesson()
    for (client, status) in [(lesson.student, 403), (lesson.runner, 401)] {
      expect client.get("{lesson.exercise}/bugs").status() == status
      expect Lesson { ..lesson, teacher: client }.add_bug(3, "z").status() == status
      expect client.put("{lesson.exercise}/bugs/0/hint", `{"hint":"x"}`).status() == status
      for verb in ["withdraw", "restore"] {
        expect client.post("{lesson.exercise}/bugs/0/{verb}", "").status() == status
      }
    }
  })
}

test "a hint can be set, changed and removed, and shows at once, but only for a survivor" {
  with_server(() => {
    lesson = start_abc_lesson()
    lesson.submit(["a"])
    lesson.run_next(reached([1]))
    for hint in ["old", "new", "h".repeat(2_000)] {
      expect lesson.set_hint(0, `"undecided"`).text_at("hint") == "undecided"
      entry = lesson.set_hint(1, json.quote(hint))
      expect entry.status() == 200 and entry.int_at("unreached") == 1
      expect entry.body == lesson.teacher.get("{lesson.exercise}/bugs").json_at("bugs.1")
      expect lesson.report().text_at("survivors.0.hint") == hint
      expect not lesson.report().body.contains("undecided")
    }

    expect not lesson.set_hint(1, "null").body.contains("hint")
    expect not lesson.report().body.contains("hint")
  })
}

test "a hint that's refused changes nothing" {
  with_server(() => {
    lesson = start_abc_lesson()
    entry = lesson.set_hint(0, `"kept"`).body
    for body in ["\{}", `{"hint":1}`, `{"hint":"` + "h".repeat(2_001) + `"}`] {
      expect lesson.teacher.put("{lesson.exercise}/bugs/0/hint", body).status() == 400
    }

    expect lesson.teacher.get("{lesson.exercise}/bugs").json_at("bugs.0") == entry
  })
}

test "an unknown exercise or bug gets 404" {
  with_server(() => {
    lesson = start_abc_lesson()
    expect Lesson { ..lesson, exercise: "/exercises/unknown" }.add_bug(3, "z").status() == 404
    unknown = ["2", "-1", "x", "9".repeat(30)].map(bug => "{lesson.exercise}/bugs/{bug}")
    for path in unknown + ["/exercises/unknown/bugs/0"] {
      expect lesson.teacher.put("{path}/hint", `{"hint":"x"}`).status() == 404
      for verb in ["withdraw", "restore"] {
        expect lesson.teacher.post("{path}/{verb}", "").status() == 404
      }
    }
  })
}

test "a withdrawn bug counts nobody, and its hint can still be changed" {
  with_server(() => {
    lesson = start_abc_lesson()
    lesson.submit(["a"])
    expect lesson.withdraw(0).body
      == `{"bug":0,"line":1,"replacement":"x","withdrawn":true,`
        + `"caught":0,"missed":0,"unreached":0,"undecided":0}`
    expect lesson.set_hint(0, `"later"`).json_at("withdrawn") == "true"

    for _ in 0..2 {
      entry = lesson.restore(0)
      expect entry.status() == 200 and entry.json_at("withdrawn") == "false"
      expect entry.text_at("hint") == "later" and counts(lesson, 0) == [0, 0, 0, 1]
    }
  })
}

test "a bug is refused as in publishing, or if the exercise is full, and withdrawn ones count" {
  set_time_limit(120s)
  with_server(() => {
    lesson = start_abc_lesson()
    _ = lesson.withdraw(0)
    for (line, replacement, code) in [
      (4, "z", "no_such_line"),
      (3, "c", "changes_nothing"),
      (1, "x", "planted_twice"),
      (3, "c\r", "changes_nothing"),
      (2, "y\r", "planted_twice"),
    ] {
      refused = lesson.add_bug(line, replacement)
      expect refused.status() == 400 and refused.contains(code)
    }

    expect lesson.add_bug(0, "z").status() == 400
    expect lesson.add_bug(3, "z".repeat(4_001)).status() == 400
    expect lesson.withdraw(2).status() == 404

    for bug in 2..100 {
      added = lesson.add_bug(3, "bug {bug}")
      expect added.status() == 201 and added.int_at("bug") == bug
    }

    refused = lesson.add_bug(3, "z")
    expect refused.status() == 409 and refused.contains("too_many_bugs")
    expect lesson.student.get(lesson.exercise).int_at("bugs") == 99
  })
}

test "a full exercise has no room for a bug, whatever else is wrong with it" {
  with_server(() => {
    bugs =
      List.filled_by(100, n => json.object().put("line", 1).put("replacement", "x{n}").finish())
    form = `{"title":"Full","program":"a\nb\nc\n","bugs":[` + bugs.join(",") + "]}"
    lesson = classroom.start_lesson().on_new_exercise(form)
    for (line, replacement) in [(4, "z"), (1, "x0"), (1, "a")] {
      refused = lesson.add_bug(line, replacement)
      expect refused.status() == 409 and refused.text_at("error") == "too_many_bugs"
    }
  })
}

test "a refusal names the first bug that's wrong, by the number that it would have had" {
  with_server(() => {
    lesson = start_abc_lesson()
    form = `{"title":"ABC","program":"a\nb\nc\n","bugs":[{"line":1,"replacement":"x"},`
      + `{"line":1,"replacement":"x"},{"line":4,"replacement":"z"}]}`
    for (refused, message) in [
      (lesson.teacher.post("/exercises", form), "bugs[1] repeats an earlier bug"),
      (lesson.add_bug(1, "x"), "bugs[2] repeats an earlier bug"),
    ] {
      expect refused.status() == 400 and refused.text_at("error") == "planted_twice"
      expect refused.text_at("message") == message
    }
  })
}

test "a repeat with the same idempotency key gets the first reply, even for the longest bug" {
  with_server(() => {
    lesson = start_abc_lesson()
    (replacement, hint) = ("\u{1}".repeat(4_000), "\u{2}".repeat(2_000))
    form = json.object().put("line", 3).put("replacement", replacement).put("hint", hint).finish()
    teacher = lesson.teacher.with_header("idempotency-key", "k".repeat(32))
    for _ in 0..2 {
      added = teacher.post("{lesson.exercise}/bugs", form)
      expect added.status() == 201 and added.int_at("bug") == 2
      expect added.text_at("replacement") == replacement and added.text_at("hint") == hint
    }
  })
}
