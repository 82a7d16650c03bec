// The rules that every change has to follow, whichever route or background task makes it.
part of state

pub State is saved_state.Stored {
  keeps_members = true

  fn rules(before: State, after: State, edit tx: Tx) {
    State { exercises, submissions, test_code, reached_lines, teacher_hashes: _ } = after

    by_teacher = exercises.all_changes(before.exercises, (_, _, _) => access.is_by_teacher(tx))
    kept_by_teacher =
      tx.keeps_rule("only the teacher can add, change or remove an exercise", by_teacher)
    proved require kept_by_teacher

    // Results are about one program and its bugs, so an edit of those would make them wrong.
    keeps_code = exercises.all_changes(before.exercises, (_, was, now) => {
      if was is some(earlier) and now is some(later) { later.keeps_code_of(earlier) } else { true }
    })

    kept_code = tx.keeps_rule("a title, a program and a bug's code never change", keeps_code)
    proved require kept_code

    only_own_code =
      test_code.all_changes(before.test_code, (key, _, _) => after.may_change(tx, key))
    only_own_tests = only_own_code
      and submissions.all_changes(before.submissions, (key, was, now) => {
        after.may_change(tx, key) or tests_of(was).map(t => t.id) == tests_of(now).map(t => t.id)
      })

    kept_only_own_tests = tx.keeps_rule("a student can change only their own tests", only_own_tests)
    proved require kept_only_own_tests

    // Tests may still be removed, with their student or their exercise.
    only_while_open = test_code.all_changes(before.test_code, (key, _, now) => {
      now is none or not before.is_closed(key.0)
    })

    kept_only_while_open = tx.keeps_rule("a closed exercise accepts no tests", only_while_open)
    proved require kept_only_while_open

    only_by_runners = access.is_by_runner(tx)
      or submissions.all_changes(before.submissions, (_, was, now) => {
        tests_of(now).all(
          t => t.trial is :untried or tests_of(was).any(earlier => t.adds_no_result_to(earlier))
        )
      })

    // A proof doesn't know which kind of key a route takes, so this one is only checked.
    tx.guard_rule("only a runner can give a test a result", only_by_runners)

    lines_by_runners = access.is_by_runner(tx)
      or reached_lines.all_changes(before.reached_lines, (_, _, now) => now is none)
    tx.guard_rule("only a runner can say which lines a test reached", lines_by_runners)

    // These are proved and never run, since they'd slow down each result that a runner sends.
    if not tx.skips_proof {
      proved require if before.is_consistent() { after.is_consistent() }
      proved require if before.is_consistent() and before.follows_lines() { after.follows_lines() }
      proved require after.keeps_line_of(before)
      proved require after.keeps_closed_tests_of(before)

      // Only the teacher's regrade of a whole exercise is let off these.
      spec is_regrade = access.is_by_teacher(tx)
        and any id: Text { after.is_regraded_from(before, id) }
      proved require is_regrade or after.keeps_results_of(before)
      proved require if before.is_consistent() {
        is_regrade or after.keeps_lines_with_trials_of(before)
      }

      proved require if before.is_consistent() { is_regrade or after.keeps_final_scores_of(before) }
    }
  }
}

// Tests are their student's to change, except that they go when their exercise does.
fn State.may_change(self, tx: Tx, key: (Text, Text)) -> Bool {
  (exercise_id, student_id) = key
  student_id == tx.user_id or not @exercises.has(exercise_id)
}
