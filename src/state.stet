// The stored data, and the rules that every change has to follow.
import bitset { BitSet }
import error
import sha256
import server/saved_state { Tx }
import server/store
import ./access
import ./exercise { Exercise }
import ./priority { Rank }
import ./suite { Job, Running, Suite, Test, TestId }
import ./verdicts

// A student's latest tests for an exercise. Older data has no `saved_place`.
pub data Submission { suite: Suite, submitted_at: Moment, saved_place: Int? = none }

// Where it stands in the line of submissions, whose front is the lowest.
pub fn Submission.place(self) -> Int { @saved_place else @submitted_at.micros() }

// `line` has every submission. `ready` has those with a waiting job that hasn't expired, and
// `retries` has those whose waiting jobs all have.
pub data SubmissionIndexes {
  line: store.Index<Int>,
  ready: store.Index<Int>,
  retries: store.Index<(Rank, Moment)>,
  run: store.Index<Text>,
  expiry: store.Due,
}

pub SubmissionIndexes is store.Indexes<(Text, Text), Submission> {
  fn add_keys(edit self, _key: (Text, Text), submission: Submission) {
    claim every place: Int {
      @line.has(place) == (old @line.has(place) or submission.place() == place)
    }

    // A submission is queued just when it has a job waiting: by its place, or if that job has
    // expired, by the job's rank.
    claim every place: Int {
      @ready.has(place)
        == (old @ready.has(place)
          or (priority.next(submission.suite)?.rank.has_expired() == false
            and submission.place() == place))
    }

    claim every turn: (Rank, Moment) {
      @retries.has(turn)
        == (old @retries.has(turn)
          or (priority.next(submission.suite)?.rank == turn.0
            and turn.0.has_expired()
            and submission.submitted_at == turn.1))
    }

    // Each run can be found by its id, and no other id leads here.
    claim every id: Text {
      @run.has(id) == (old @run.has(id) or submission.suite.has_run(id))
    }

    // The submission is due by the time that any of its runs expires.
    claim every job: Job {
      if submission.suite.run_of(job) is some(run) {
        any due: Moment { @expiry.index.has(due) and due <= run.expires_at }
      }
    }

    // It's never due when there's nothing to take back.
    claim every due: Moment {
      if @expiry.index.has(due) and not old @expiry.index.has(due) {
        any job: Job { submission.suite.run_of(job)?.expires_at == due }
      }
    }

    @line.add(submission.place())
    if priority.next(submission.suite) is some(next) {
      if next.rank.has_expired() {
        @retries.add((next.rank, submission.submitted_at))
      } else {
        @ready.add(submission.place())
      }
    }

    runs = submission.suite.running()
    add_run_ids(edit @run, runs)
    @expiry.add(runs.map(running => running.run.expires_at).min())
  }
}

// If `add_keys` had this loop itself, a proof wouldn't know which rows the queue has.
fn add_run_ids(edit index: store.Index<Text>, runs: [Running]) {
  claim every id: Text {
    index.has(id) == (old index.has(id) or runs.any(running => running.run.id == id))
  }

  for running in runs { index.add_unique(running.run.id) }
}

// The keys of `submissions` and `test_code` are an exercise's id and a student's. The code is kept
// apart, by test name, because each result rewrites its whole submission.
pub type State {
  pub exercises: store.Table<Text, Exercise> = store.Table(),
  pub submissions: store.Table<(Text, Text), Submission, store.InMemory, SubmissionIndexes> =
    store.Table(),
  pub test_code: store.Table<(Text, Text), Map<Text, Text>> = store.Table(),

  // The lines that each valid test's trial reported, to pair it with a bug that's added later. The
  // key is its submission's, and then its name. A test that passed in older data has no row.
  pub reached_lines: store.Table<(Text, Text, Text), BitSet> = store.Table(),

  // A hash of each teacher's password, by their id, so that a start can tell whether it has
  // changed. The library doesn't show its own.
  pub teacher_hashes: store.Table<Text, Text> = store.Table(),
}

pub State is store.Tables

pub const database = saved_state.Database<State>.new()

// Replaces the caller's tests for an exercise. Those that haven't changed keep their results.
pub fn State.submit(edit self, tx: Tx, exercise_id: Str, code: Map<Text, Text>) {
  spec own = (exercise_id, tx.user_id)
  claim succeeds == (old @exercises.row(exercise_id) is some(exercise) and not exercise.is_closed)
  claim if fails { identical(self, old self) }
  claim identical(@exercises, old @exercises)
  claim every other: (Text, Text) {
    (succeeds and other == own) or @keeps_work_of(old self, other)
  }

  claim if succeeds {
    @test_code.row(own) == code
      and @submissions.row(own) is some(now)
      and now.submitted_at == tx.now
      and is_code_of(now.suite, code)
      and now.suite.carries_over(tests_of(old @submissions.row(own)))
  }

  // A new submission joins the back of the line, and submitting again doesn't move it.
  claim if succeeds and @submissions.row(own) is some(now) {
    if old @submissions.row(own) is some(was) {
      now.place() == was.place()
    } else {
      (old self).is_all_ahead_of(now.place())
    }
  }

  if @is_closed(exercise_id) {
    fail error.conflict("the exercise is closed", code: "closed")
  }

  empty =
    error.found(@exercises.read(exercise_id, found => Suite(found.bug_lines(), found.withdrawn)))
  key: (Text, Text) = (exercise_id, tx.user_id)
  earlier = @submissions.get(key)
  place = earlier?.place() else @back_of_line()
  ids = code.map((name, text) => TestId { name, digest: sha256.sha256(text) })
  @forget_lines(key, tests_of(earlier), kept: ids)
  var suite = earlier?.suite else empty
  suite.submit(ids)
  @submissions.put(key, Submission { suite, submitted_at: tx.now, saved_place: place })
  @test_code.put(key, code)
}

// A test's lines go with its other results, when it's edited or dropped.
fn State.forget_lines(edit self, key: (Text, Text), earlier: [Test], kept: [TestId]) {
  claim identical(self, State { ..old self, reached_lines: @reached_lines })
  claim every row: (Text, Text, Text) {
    if (row.0, row.1) == key and earlier.any(t => t.id.name == row.2 and not kept.has(t.id)) {
      @reached_lines.row(row) is none
    } else {
      identical(@reached_lines.row(row), old @reached_lines.row(row))
    }
  }

  for t in earlier {
    if not kept.has(t.id) { @reached_lines.remove((key.0, key.1, t.id.name)) }
  }
}

pub fn State.back_of_line(self) -> Int {
  claim @is_all_ahead_of(result)

  [last] = @submissions.all_by(it => it.line).reversed().limit(1).values() else return 0
  last.place() + 1
}

pub spec fn State.is_all_ahead_of(self, place: Int) -> Bool {
  every key: (Text, Text) {
    if @submissions.row(key) is some(submission) { submission.place() < place }
  }
}

spec fn State.keeps_work_of(self, earlier: State, key: (Text, Text)) -> Bool {
  identical(@submissions.row(key), earlier.submissions.row(key))
    and identical(@test_code.row(key), earlier.test_code.row(key))
    and @keeps_lines_of(earlier, key)
}

spec fn State.has_no_work_at(self, key: (Text, Text)) -> Bool {
  @submissions.row(key) is none
    and @test_code.row(key) is none
    and every name: Text { @reached_lines.row((key.0, key.1, name)) is none }
}

spec fn State.keeps_lines_of(self, earlier: State, key: (Text, Text)) -> Bool {
  every name: Text {
    identical(
      @reached_lines.row((key.0, key.1, name)),
      earlier.reached_lines.row((key.0, key.1, name)),
    )
  }
}

// Whether the two differ only in one exercise, and in its submissions' suites.
pub spec fn State.is_revised_from(self, earlier: State, id: Str) -> Bool {
  identical(self, State { ..earlier, exercises: @exercises, submissions: @submissions })
    and @exercises.differs_only_at(earlier.exercises, id)
    and every key: (Text, Text) {
      (was, now) = (earlier.submissions.row(key), @submissions.row(key))
      (key.0 == id or now == was)
        and now?.place() == was?.place()
        and now?.submitted_at == was?.submitted_at
    }
}

// Whether the two differ only in one submission's suite, apart from `reached_lines`.
pub spec fn State.differs_only_in_results(self, earlier: State, key: (Text, Text)) -> Bool {
  @differs_only_in_grading(earlier, key)
    and @submissions.row(key)?.place() == earlier.submissions.row(key)?.place()
}

// The same, except that its place in line may differ too.
pub spec fn State.differs_only_in_grading(self, earlier: State, key: (Text, Text)) -> Bool {
  identical(@exercises, earlier.exercises)
    and identical(@test_code, earlier.test_code)
    and identical(@teacher_hashes, earlier.teacher_hashes)
    and @submissions.differs_only_at(earlier.submissions, key)
    and @submissions.row(key)?.submitted_at == earlier.submissions.row(key)?.submitted_at
}

pub fn State.code_of(self, key: (Text, Text), test_name: Str) -> Text {
  @test_code.read(key, code => copy (code.get(test_name) else panic("a test has its code")))
    else panic("a submission has its code")
}

pub fn State.is_closed(self, exercise_id: Str) -> Bool {
  claim result == (@exercises.row(exercise_id) is some(exercise) and exercise.is_closed)

  @exercises.read(exercise_id, exercise => exercise.is_closed) == true
}

// Grading goes on either way, so this touches no submission.
pub fn State.set_closed(edit self, id: Str, is_closed: Bool) {
  claim succeeds == (old @exercises.row(id) is not none)
  claim identical(self, State { ..old self, exercises: @exercises })
  claim @exercises.differs_only_at(old @exercises, id)
  claim @exercises.row(id) == old @exercises.row(id)?.with_closed(is_closed)

  if not @exercises.update(id, exercise => exercise.is_closed = is_closed) {
    fail error.not_found()
  }
}

// Has every test for this exercise start afresh, with its trial.
pub fn State.regrade(edit self, id: Str) {
  claim succeeds == (old @exercises.row(id) is not none)
  claim if succeeds { @is_regraded_from(old self, id) } else { identical(self, old self) }

  if not @exercises.has(id) { fail error.not_found() }
  keys = @submissions.keys_in(:under(id))
  for done, key in keys {
    invariant @is_revised_from(old self, id) and identical(@exercises, old @exercises)
    invariant every i, listed in keys {
      old @submissions.row(listed) is some(was)
        and @submissions.row(listed) is some(later)
        and if i < done { later.suite.is_afresh_from(was.suite) } else { later == was }
    }

    _ = @submissions.update(key, submission => submission.suite.start_afresh())
  }

  _ = @reached_lines.remove_range(:under(id))
}

// Every submission to this exercise has started afresh, with no lines, and nothing else has
// changed.
spec fn State.is_regraded_from(self, earlier: State, id: Str) -> Bool {
  identical(self, State { ..earlier, submissions: @submissions, reached_lines: @reached_lines })
    and (every key: (Text, Text) {
      if key.0 == id and earlier.submissions.row(key) is some(was) {
        @submissions.row(key) is some(now)
          and now.suite.is_afresh_from(was.suite)
          and now.place() == was.place()
          and now.submitted_at == was.submitted_at
      } else {
        @submissions.row(key) == earlier.submissions.row(key)
      }
    })
    and every key: (Text, Text, Text) {
      if key.0 == id {
        @reached_lines.row(key) is none
      } else {
        identical(@reached_lines.row(key), earlier.reached_lines.row(key))
      }
    }
}

pub fn State.remove_exercise(edit self, id: Str) {
  claim succeeds == (old @exercises.row(id) is not none)
  claim @exercises.row(id) is none and @exercises.differs_only_at(old @exercises, id)

  // Nobody loses their work on another exercise.
  claim every key: (Text, Text) { key.0 == id or @keeps_work_of(old self, key) }

  if not @exercises.has(id) { fail error.not_found() }
  @exercises.remove(id)
  _ = @submissions.remove_range(:under(id))
  _ = @test_code.remove_range(:under(id))
  _ = @reached_lines.remove_range(:under(id))
}

// The library calls this as the student, once their account is gone.
pub fn State.remove_student(edit self, edit tx: Tx, _student_id: Str) {
  claim every key: (Text, Text) {
    if key.1 == tx.user_id and @exercises.row(key.0) is not none {
      @has_no_work_at(key)
    } else {
      @keeps_work_of(old self, key)
    }
  }

  // A new table has to be listed here.
  State { exercises, submissions: _, test_code: _, reached_lines: _, teacher_hashes: _ } = self
  ids = exercises.all().keys()
  for done, exercise_id in ids {
    invariant every key: (Text, Text) {
      if key.1 == tx.user_id and ids[..done].has(key.0) {
        @has_no_work_at(key)
      } else {
        @keeps_work_of(old self, key)
      }
    }

    @submissions.remove((exercise_id, tx.user_id))
    @test_code.remove((exercise_id, tx.user_id))
    _ = @reached_lines.remove_range(:under((exercise_id, tx.user_id)))
  }
}

pub State is saved_state.Stored {
  keeps_members = true

  fn rules(before: State, after: State, edit tx: Tx) {
    State { exercises, submissions, test_code, reached_lines, teacher_hashes: _ } = after

    by_teacher = exercises.all_changes(before.exercises, (_, _, _) => access.is_by_teacher(tx))
    kept_by_teacher =
      tx.keeps_rule("only the teacher can add, revise or remove an exercise", by_teacher)
    proved require kept_by_teacher

    // Results are about one program and its bugs, so an edit of those would make them wrong.
    keeps_code = exercises.all_changes(before.exercises, (_, was, now) => {
      if was is some(earlier) and now is some(later) { later.keeps_code_of(earlier) } else { true }
    })

    kept_code = tx.keeps_rule("a title, a program and a bug's code never change", keeps_code)
    proved require kept_code

    only_own_code =
      test_code.all_changes(before.test_code, (key, _, _) => after.may_change(tx, key))
    only_own_tests = only_own_code
      and submissions.all_changes(before.submissions, (key, was, now) => {
        after.may_change(tx, key) or tests_of(was).map(t => t.id) == tests_of(now).map(t => t.id)
      })

    kept_only_own_tests = tx.keeps_rule("a student can change only their own tests", only_own_tests)
    proved require kept_only_own_tests

    // Tests may still be removed, with their student or their exercise.
    only_while_open = test_code.all_changes(before.test_code, (key, _, now) => {
      now is none or not before.is_closed(key.0)
    })

    kept_only_while_open = tx.keeps_rule("a closed exercise accepts no tests", only_while_open)
    proved require kept_only_while_open

    only_by_runners = access.is_by_runner(tx)
      or submissions.all_changes(before.submissions, (_, was, now) => {
        tests_of(now).all(
          t => t.trial is :untried or tests_of(was).any(earlier => t.adds_no_result_to(earlier))
        )
      })

    // A proof doesn't know which kind of key a route takes, so this one is only checked.
    tx.guard_rule("only a runner can give a test a result", only_by_runners)

    lines_by_runners = access.is_by_runner(tx)
      or reached_lines.all_changes(before.reached_lines, (_, _, now) => now is none)
    tx.guard_rule("only a runner can say which lines a test reached", lines_by_runners)

    // These are proved and never run, since they'd slow down each result that a runner sends.
    if not tx.skips_proof {
      proved require if before.is_consistent() { after.is_consistent() }
      proved require if before.is_consistent() and before.follows_lines() { after.follows_lines() }
      proved require after.keeps_line_of(before)
      proved require after.keeps_closed_tests_of(before)

      // Only the teacher's regrade of a whole exercise is let off these.
      spec is_regrade = access.is_by_teacher(tx)
        and any id: Text { after.is_regraded_from(before, id) }
      proved require is_regrade or after.keeps_results_of(before)
      proved require if before.is_consistent() {
        is_regrade or after.keeps_lines_with_trials_of(before)
      }

      proved require if before.is_consistent() { is_regrade or after.keeps_final_scores_of(before) }
    }
  }
}

// Each suite is graded on its exercise's bugs, and its results are about the code that runners are
// sent. No code or result outlasts its exercise.
pub spec fn State.is_consistent(self) -> Bool {
  every key: (Text, Text) {
    if @submissions.row(key) is some(submission) {
      @exercises.row(key.0) is some(exercise)
        and exercise.has_bugs_on(submission.suite.bug_lines)
        and (every bug: Size {
          submission.suite.withdrawn.has(bug) == exercise.withdrawn.has(bug)
        })
        and @test_code.row(key) is some(code)
        and is_code_of(submission.suite, code)
    } else {
      @test_code.row(key) is none
    }
  }
}

// Lines are only kept for a valid test. It's paired with just the bugs on them, whether those were
// published or added, and whether or not they've ever been withdrawn.
pub spec fn State.follows_lines(self) -> Bool {
  every key: (Text, Text, Text) {
    if @reached_lines.row(key) is some(lines) {
      @submissions.row((key.0, key.1)) is some(submission) and any t in submission.suite.tests {
        t.id.name == key.2 and t.is_paired_by(lines, submission.suite.bug_lines)
      }
    }
  }
}

pub proof fn new_state_is_consistent() {
  claim State {}.is_consistent() and State {}.follows_lines()
}

// A test gets its lines as it passes its trial, and they stay as they are for as long as it does.
spec fn State.keeps_lines_with_trials_of(self, before: State) -> Bool {
  every key: (Text, Text) {
    every t in tests_of(@submissions.row(key)) {
      lines = @reached_lines.row((key.0, key.1, t.id.name))
      if tests_of(before.submissions.row(key))
          .any(was => was.id == t.id and was.trial is :passed(_)) {
        identical(lines, before.reached_lines.row((key.0, key.1, t.id.name)))
      } else {
        t.trial is not :passed(_) or lines is not none
      }
    }
  }
}

spec fn is_code_of(suite: Suite, code: Map<Text, Text>) -> Bool {
  suite.tests.size == code.size and every t in suite.tests {
    code.get(t.id.name) is some(text) and sha256.sha256(text) == t.id.digest
  }
}

// A result is final, for as long as its test stays in the submission. So is a job's having expired,
// until it has a result.
spec fn State.keeps_results_of(self, before: State) -> Bool {
  every key: (Text, Text) {
    if before.submissions.row(key) is some(was) and @submissions.row(key) is some(now) {
      every earlier in was.suite.tests {
        every t in now.suite.tests {
          t.id != earlier.id or (t.keeps_results_of(earlier) and t.keeps_expiries_of(earlier))
        }
      }
    }
  }
}

// A closed exercise gains no submission, and those that stay have the same tests, sent at the same
// time.
spec fn State.keeps_closed_tests_of(self, before: State) -> Bool {
  every key: (Text, Text) {
    if before.is_closed(key.0) and @submissions.row(key) is some(now) {
      before.submissions.row(key) is some(was)
        and now.submitted_at == was.submitted_at
        and now.suite.tests.map(t => t.id) == was.suite.tests.map(t => t.id)
    }
  }
}

// A score that was final is the same afterward, and still finished, unless the bugs were revised.
// It may go altogether, with its student or its exercise.
spec fn State.keeps_final_scores_of(self, before: State) -> Bool {
  every key: (Text, Text) {
    if before.exercises.row(key.0) is some(earlier)
        and @exercises.row(key.0) is some(later)
        and later.has_bugs_of(earlier)
        and before.submissions.row(key) is some(was)
        and @submissions.row(key) is some(now)
        and verdicts.is_final(was.suite, earlier.is_closed) {
      verdicts.is_finished(now.suite)
        and now.suite.score() == was.suite.score()
        and now.suite.counted_bugs() == was.suite.counted_bugs()
    }
  }
}

pub spec fn State.keeps_finished_suites_of(self, before: State) -> Bool {
  every key: (Text, Text) {
    if before.submissions.row(key) is some(was) and verdicts.is_finished(was.suite) {
      @submissions.row(key)?.suite == was.suite
    }
  }
}

// Nobody jumps the line, or loses their place without getting a run.
spec fn State.keeps_line_of(self, before: State) -> Bool {
  every key: (Text, Text) {
    if @submissions.row(key) is some(now) {
      is_at_back = before.is_all_ahead_of(now.place())
      if before.submissions.row(key) is some(was) {
        now.place() == was.place()
          or (is_at_back and any job: Job {
            was.suite.is_waiting(job) and now.suite.run_of(job) is not none
          })
      } else {
        is_at_back
      }
    }
  }
}

// Tests are their student's to change, except that they go when their exercise does.
fn State.may_change(self, tx: Tx, key: (Text, Text)) -> Bool {
  (exercise_id, student_id) = key
  student_id == tx.user_id or not @exercises.has(exercise_id)
}

fn tests_of(row: Submission?) -> [Test] {
  if row is some(submission) { submission.suite.tests } else { [] }
}
