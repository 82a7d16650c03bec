// An exercise or a student goes, along with their work.
part of state

pub fn State.remove_exercise(edit self, id: Str) {
  claim succeeds == (old @exercises.row(id) is not none)
  claim @exercises.row(id) is none and @exercises.differs_only_at(old @exercises, id)

  // Nobody loses their work on another exercise.
  claim every key: (Text, Text) { key.0 == id or @keeps_work_of(old self, key) }

  if not @exercises.has(id) { fail error.not_found() }
  @exercises.remove(id)
  _ = @submissions.remove_range(:under(id))
  _ = @test_code.remove_range(:under(id))
  _ = @reached_lines.remove_range(:under(id))
}

// The library calls this as the student, once their account is gone.
pub fn State.remove_student(edit self, edit tx: Tx, _student_id: Str) {
  claim every key: (Text, Text) {
    if key.1 == tx.user_id and @exercises.row(key.0) is not none {
      @has_no_work_at(key)
    } else {
      @keeps_work_of(old self, key)
    }
  }

  // A new table has to be listed here.
  State { exercises, submissions: _, test_code: _, reached_lines: _, teacher_hashes: _ } = self
  ids = exercises.all().keys()
  for done, exercise_id in ids {
    invariant every key: (Text, Text) {
      if key.1 == tx.user_id and ids[..done].has(key.0) {
        @has_no_work_at(key)
      } else {
        @keeps_work_of(old self, key)
      }
    }

    @submissions.remove((exercise_id, tx.user_id))
    @test_code.remove((exercise_id, tx.user_id))
    _ = @reached_lines.remove_range(:under((exercise_id, tx.user_id)))
  }
}

spec fn State.has_no_work_at(self, key: (Text, Text)) -> Bool {
  @submissions.row(key) is none
    and @test_code.row(key) is none
    and every name: Text { @reached_lines.row((key.0, key.1, name)) is none }
}
