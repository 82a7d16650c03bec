// Terms for an operation's claims, to say what it leaves alone.
part of state

spec fn State.keeps_work_of(self, earlier: State, key: (Text, Text)) -> Bool {
  identical(@submissions.row(key), earlier.submissions.row(key))
    and identical(@test_code.row(key), earlier.test_code.row(key))
    and @keeps_lines_of(earlier, key)
}

spec fn State.keeps_lines_of(self, earlier: State, key: (Text, Text)) -> Bool {
  every name: Text {
    identical(
      @reached_lines.row((key.0, key.1, name)),
      earlier.reached_lines.row((key.0, key.1, name)),
    )
  }
}

// Whether the two have the same submissions, except for the suites of those to this exercise.
pub spec fn State.keeps_all_but_suites_of(self, earlier: State, id: Str) -> Bool {
  every key: (Text, Text) {
    (was, now) = (earlier.submissions.row(key), @submissions.row(key))
    (key.0 == id or now == was)
      and now?.place() == was?.place()
      and now?.submitted_at == was?.submitted_at
  }
}

// Whether the two differ only in one submission's suite, apart from `reached_lines`.
pub spec fn State.differs_only_in_suite(self, earlier: State, key: (Text, Text)) -> Bool {
  @differs_only_in_suite_and_place(earlier, key)
    and @submissions.row(key)?.place() == earlier.submissions.row(key)?.place()
}

// The same, except that the submission may have moved in line.
pub spec fn State.differs_only_in_suite_and_place(self, earlier: State, key: (Text, Text)) -> Bool {
  identical(@exercises, earlier.exercises)
    and identical(@test_code, earlier.test_code)
    and identical(@teacher_hashes, earlier.teacher_hashes)
    and @submissions.differs_only_at(earlier.submissions, key)
    and @submissions.row(key)?.submitted_at == earlier.submissions.row(key)?.submitted_at
}

pub spec fn State.keeps_finished_suites_of(self, before: State) -> Bool {
  every key: (Text, Text) {
    if before.submissions.row(key) is some(was) and verdicts.is_finished(was.suite) {
      @submissions.row(key)?.suite == was.suite
    }
  }
}
