// The teacher closes an exercise, or reopens it.
part of state

// Grading goes on either way, so this touches no submission.
pub fn State.set_closed(edit self, id: Str, is_closed: Bool) {
  claim succeeds == (old @exercises.row(id) is not none)
  claim identical(self, State { ..old self, exercises: @exercises })
  claim @exercises.differs_only_at(old @exercises, id)
  claim @exercises.row(id) == old @exercises.row(id)?.with_closed(is_closed)

  if not @exercises.update(id, exercise => exercise.is_closed = is_closed) {
    fail error.not_found()
  }
}
