// A student replaces their tests.
part of state

// Replaces the caller's tests for an exercise. Those that haven't changed keep their results.
pub fn State.submit(edit self, tx: Tx, exercise_id: Str, code: Map<Text, Text>) {
  spec own = (exercise_id, tx.user_id)
  claim succeeds == (old @exercises.row(exercise_id) is some(exercise) and not exercise.is_closed)
  claim if fails { identical(self, old self) }
  claim identical(@exercises, old @exercises)
  claim every other: (Text, Text) {
    (succeeds and other == own) or @keeps_work_of(old self, other)
  }

  claim if succeeds {
    @test_code.row(own) == code
      and @submissions.row(own) is some(now)
      and now.submitted_at == tx.now
      and is_code_of(now.suite, code)
      and now.suite.carries_over(tests_of(old @submissions.row(own)))
  }

  // A new submission joins the back of the line, and submitting again doesn't move it.
  claim if succeeds and @submissions.row(own) is some(now) {
    if old @submissions.row(own) is some(was) {
      now.place() == was.place()
    } else {
      (old self).is_all_ahead_of(now.place())
    }
  }

  if @is_closed(exercise_id) {
    fail error.conflict("the exercise is closed", code: "closed")
  }

  empty =
    error.found(@exercises.read(exercise_id, found => Suite(found.bug_lines(), found.withdrawn)))
  key: (Text, Text) = (exercise_id, tx.user_id)
  earlier = @submissions.get(key)
  place = earlier?.place() else @back_of_line()
  ids = code.map((name, text) => TestId { name, digest: sha256.sha256(text) })
  @forget_lines(key, tests_of(earlier), kept: ids)
  var suite = earlier?.suite else empty
  suite.submit(ids)
  @submissions.put(key, Submission { suite, submitted_at: tx.now, saved_place: place })
  @test_code.put(key, code)
}

// A test's lines go with its other results, when it's edited or dropped.
fn State.forget_lines(edit self, key: (Text, Text), earlier: [Test], kept: [TestId]) {
  claim identical(self, State { ..old self, reached_lines: @reached_lines })
  claim every row: (Text, Text, Text) {
    if (row.0, row.1) == key and earlier.any(t => t.id.name == row.2 and not kept.has(t.id)) {
      @reached_lines.row(row) is none
    } else {
      identical(@reached_lines.row(row), old @reached_lines.row(row))
    }
  }

  for t in earlier {
    if not kept.has(t.id) { @reached_lines.remove((key.0, key.1, t.id.name)) }
  }
}
