// Plays out generated lessons through the API. Each run and each report is compared with the plain
// model's, and the final marks with what running every test on every bug would give.
import json { Json }
import server/scenarios { Reply, TestClient, kill, start, wait }
import ./classroom {
  add_runner, failed, join, log_in, reached, skip_ahead, submit, timed_out, with_server,
}
import ./model { Behavior, Draft, Entry, Plan, Report, Submission, Test }

with scenarios

type Student = aziza | bobur
type Which = Int where 0 <= it <= 1

// Whose submission it is, and for which of the two exercises.
data Owner { student: Student, exercise: Which }

type Behaviors = List<Behavior> where 1 <= it.size <= 4

// The teacher revises the first exercise, and the second has to stay as it is. A u8 picks a bug.
type Revision = add(model.Line) | withdraw(u8) | restore(u8) | set_hint(u8, is_removed: Bool)

type Step =
  | submit(Owner, Behaviors)
  | add_test(Owner, Behavior)
  | drop_test(Owner, u8)
  | take_run
  | finish(u8)
  | run_next
  | runners_stall
  | crash
  | revise(Revision)
  | set_closed(Which, Bool)
  | regrade(Which)

type Steps = List<Step> where it.size <= 24

data Job { owner: Owner, name: Text, behavior: Behavior, bug: Int? }

// A run stays here once it's no longer wanted, so that its result is sent late.
data Taken { id: Text, number: Int, job: Job, is_wanted: Bool = true }

data World {
  teacher: TestClient,
  students: [TestClient; 2],
  runner: TestClient,
  plans: [Plan; 2],
  exercise_ids: [Text; 2],
  submissions: Map<Owner, Submission> = Map(),  // in line, from the front
  taken: List<Taken> = [],
  run_count: Int = 0,
}

data NewBug is Json { line: Int, replacement: Text, hint: Text }
data NewExercise is Json { title: Text, program: Text, bugs: List<NewBug> }

fn publish(teacher: TestClient, plan: Plan) -> Text {
  bugs = plan.bugs()
    .map(bug => NewBug { line: plan.bug_lines[bug], replacement: "bug {bug}", hint: "hint {bug}" })
  exercise = NewExercise { title: "Title", program: plan.program(none), bugs }
  teacher.post("/exercises", json.encode(exercise)).text_at("id")
}

fn World.new(drafts: [Draft; 2]) -> World {
  teacher = log_in("teacher")
  plans = [Plan(drafts[0]), Plan(drafts[1])]
  World {
    teacher,
    students: [join("aziza"), join("bobur")],
    runner: add_runner(teacher, "lab"),
    plans,
    exercise_ids: [publish(teacher, plans[0]), publish(teacher, plans[1])],
  }
}

fn World.path(self, owner: Owner) -> Text { "/exercises/{@exercise_ids[owner.exercise]}" }

fn World.read_report(self, owner: Owner) -> Reply {
  @students[Int(owner.student)].get("{@path(owner)}/report")
}

fn World.tests_of(self, owner: Owner) -> List<Test> { @submissions.get(owner)?.tests else [] }

fn World.send_tests(edit self, owner: Owner, tests: List<Test>) {
  coded = tests.map(t => (t.name, json.encode(t.behavior)))
  sent = submit(
    @students[Int(owner.student)],
    @path(owner),
    coded.map(((name, code)) => (name[..], code[..])),
  )
  is_closed = @plans[owner.exercise].is_closed
  expect sent.status() == if is_closed { 409 } else { 200 }
  if is_closed { return }

  earlier = @tests_of(owner)
  kept = tests.map(t => {
    earlier.first_where(known => known.name == t.name and known.behavior == t.behavior) else t
  })

  @submissions[owner] = Submission { plan: @plans[owner.exercise], tests: kept }
  _ = @cancel_pointless_runs()
}

// Returns their ids.
fn World.cancel_pointless_runs(edit self) -> List<Text> {
  var canceled = List<Text>()
  for edit run in @taken {
    submission = @submissions[run.job.owner]
    has_a_point = submission.tests.any(t => {
      t.name == run.job.name and t.behavior == run.job.behavior and submission.wants(t, run.job.bug)
    })

    if run.is_wanted and not has_a_point {
      run.is_wanted = false
      canceled.push(run.id)
    }
  }

  canceled
}

// Expired jobs go last, and the others by their submission's place in line, and then their rank. A
// tie goes to the job that's listed first.
fn World.next_job(self) -> Job? {
  var waiting = List<((Int, Int, (F64, Int)), Job)>()
  for place, owner in @submissions.keys() {
    submission = @submissions[owner]
    for t in submission.tests {
      for at in -1..submission.plan.bug_lines.size {
        bug: Int? = if at < 0 { none } else { at }
        job = Job { owner, name: t.name, behavior: t.behavior, bug }
        if submission.wants(t, bug) and not @taken.any(run => run.is_wanted and run.job == job) {
          waiting.push(((t.expired_run(bug) else 0, place, submission.rank(t, bug)), job))
        }
      }
    }
  }

  waiting.min_by(((order, _)) => order)?.1
}

fn World.send_to_back(edit self, owner: Owner) {
  submission = @submissions[owner]
  @submissions.retain((other, _) => other != owner)
  @submissions[owner] = submission
}

fn World.test_of(self, job: Job) -> edit Test {
  @submissions[job.owner].tests.first_where(t => t.name == job.name) else panic("the job is wanted")
}

// Returns false if the queue is empty.
fn World.take_run(edit self) -> Bool {
  wait(1ms)  // so that no two runs expire together
  (run, expected) = (@runner.post("/runs", ""), @next_job())
  expect run.status() == if expected is none { 204 } else { 201 }
  job = expected else return false
  expect run.text_at("exercise") == @exercise_ids[job.owner.exercise]
  expect run.text_at("test_name") == job.name
  expect run.text_at("test_code") == json.encode(job.behavior)
  expect run.text_at("version") == if job.bug is none { "correct" } else { "broken" }
  expect run.text_at("program") == @plans[job.owner.exercise].program(job.bug)
  @send_to_back(job.owner)
  @run_count += 1
  @taken.push(Taken { id: run.text_at("id"), number: @run_count, job })
  true
}

fn World.finish(edit self, at: Int) {
  Taken { id, job, is_wanted, .. } = @taken.remove(at)
  does_fail = job.behavior.is_invalid or (job.bug is some(bug) and job.behavior.notices_bug[bug])
  outcome = json.object()
    .put("outcome", if does_fail { "failed" } else { "passed" })
    .put("lines", job.behavior.lines())
    .finish()
  status = if is_wanted { 200 } else { 410 }
  expect @runner.get("/runs/{id}").status() == status
  sent = @runner.post("/runs/{id}/result", outcome)
  expect sent.status() == status
  if not is_wanted { return }

  @test_of(job).finished.push(job.bug)
  canceled = @cancel_pointless_runs()
  expect json.decode<List<Text>>(sent.json_at("canceled")).sorted() == canceled.sorted()
}

fn World.submit(edit self, owner: Owner, behaviors: Behaviors) {
  @send_tests(owner, List.filled_by(behaviors.size, at => Test {
    name: "test {at}",
    behavior: behaviors[at],
  }))
}

fn World.revise(edit self, number: Int, revision: Revision) {
  bugs = "/exercises/{@exercise_ids[0]}/bugs"
  edit plan = @plans[0]
  (bug, reply) = match revision {
    :add(line) => {
      next = plan.bug_lines.size
      if next == model.most_bugs { return }
      plan.bug_lines.push(line)
      plan.hints.push("hint {next}")
      form = json.encode(NewBug { line, replacement: "bug {next}", hint: "hint {next}" })
      (next, @teacher.post(bugs, form))
    }
    :withdraw(choice) => {
      chosen = Int(choice) % plan.bug_lines.size
      sent = @teacher.post("{bugs}/{chosen}/withdraw", "")
      if plan.counted() == [chosen] {
        expect sent.status() == 409
        return
      }

      plan.withdrawn.add(chosen)
      (chosen, sent)
    }
    :restore(choice) => {
      chosen = Int(choice) % plan.bug_lines.size
      _ = plan.withdrawn.swap_remove(chosen)
      (chosen, @teacher.post("{bugs}/{chosen}/restore", ""))
    }
    :set_hint(choice, is_removed) => {
      chosen = Int(choice) % plan.bug_lines.size
      plan.hints[chosen] = if is_removed { none } else { "hint from step {number}" }
      form = `{"hint":` + json.encode(plan.hints[chosen]) + "}"
      (chosen, @teacher.put("{bugs}/{chosen}/hint", form))
    }
  }

  for owner, edit submission in @submissions { submission.plan = @plans[owner.exercise] }
  _ = @cancel_pointless_runs()
  expect json.decode<Entry>(reply.body) == @entries(0)[bug]
}

fn World.set_closed(edit self, exercise: Which, is_closed: Bool) {
  action = if is_closed { "close" } else { "reopen" }
  expect @teacher.post("/exercises/{@exercise_ids[exercise]}/{action}", "").status() == 200
  @plans[exercise].is_closed = is_closed
  for owner, edit submission in @submissions { submission.plan = @plans[owner.exercise] }
}

fn World.regrade(edit self, exercise: Which) {
  expect @teacher.post("/exercises/{@exercise_ids[exercise]}/regrade", "").status() == 200
  for owner, edit submission in @submissions {
    if owner.exercise != exercise { continue }
    submission.tests = submission.tests.map(t => Test { name: t.name, behavior: t.behavior })
  }

  for edit run in @taken {
    if run.job.owner.exercise == exercise { run.is_wanted = false }
  }
}

fn World.play(edit self, number: Int, step: Step) {
  match step {
    :submit(owner, behaviors) => @submit(owner, behaviors)
    :add_test(owner, behavior) =>
      @send_tests(owner, [Test { name: "added {number}", behavior }] + @tests_of(owner))
    :drop_test(owner, choice) => {
      var tests = @tests_of(owner)
      if tests.size < 2 { return }
      _ = tests.remove(Int(choice) % tests.size)
      @send_tests(owner, tests)
    }
    :take_run => _ = @take_run()
    :finish(choice) => if not @taken.is_empty() { @finish(Int(choice) % @taken.size) }
    :run_next => if @take_run() { @finish(@taken.size - 1) }
    :runners_stall => {
      skip_ahead(6m)
      for run in @taken.filter(run => run.is_wanted) {
        @test_of(run.job).expired.push((run.job.bug, run.number))
      }

      for edit run in @taken { run.is_wanted = false }
    }
    :crash => {
      kill()
      start([])
    }
    :revise(revision) => @revise(number, revision)
    :set_closed(exercise, is_closed) => @set_closed(exercise, is_closed)
    :regrade(exercise) => @regrade(exercise)
  }
}

data Named { name: Text }
data Score is Json { student: Named, score: Int, out_of: Int, finished: Bool, final: Bool }

fn World.check_reports(self) {
  for owner, submission in @submissions {
    report = submission.report()
    expect json.decode<Report>(@read_report(owner).body) == report

    scores = json.decode<List<Score>>(@teacher.get("{@path(owner)}/scores").json_at("items"))
    Report { score, out_of, finished, final, .. } = report
    expect scores.has(Score {
      student: Named { name: owner.student.name },
      score,
      out_of,
      finished,
      final,
    })

    expect scores.size == @submissions.count((other, _) => other.exercise == owner.exercise)
  }
}

fn World.entries(self, exercise: Which) -> List<Entry> {
  reports = @submissions.filter_map((owner, submission) => {
    if owner.exercise == exercise { some(submission.report()) } else { none }
  })

  @plans[exercise].bugs().map(bug => @plans[exercise].entry(bug, reports))
}

fn World.check_review(self, exercise: Which) {
  listed = @teacher.get("/exercises/{@exercise_ids[exercise]}/bugs")
  expect json.decode<List<Entry>>(listed.json_at("bugs")) == @entries(exercise)
}

// This many runners take a run before the first of them answers.
fn World.finish_grading(edit self, runners: Int) {
  loop {
    while @taken.size < runners and @take_run() {}
    if @taken.is_empty() { return }
    @finish(0)
    @check_reports()
  }
}

// This works from how the tests behave, and not from the model's record of their runs.
fn World.check_final_marks(edit self, owner: Owner) {
  Submission { plan, tests } = @submissions[owner]
  report = json.decode<Report>(@read_report(owner).body)
  caught = plan.counted().filter(
    bug => tests.any(t => t.behavior.could_catch(plan, bug) and t.behavior.notices_bug[bug])
  )
  expect report.finished and report.final == plan.is_closed and report.score == caught.size
  expect report.catches.map(listed => listed.bug) == caught
  expect report.survivors.map(listed => listed.bug)
    == plan.counted().filter(bug => not caught.has(bug))
  expect report.invalid_tests.size == tests.count(t => t.behavior.is_invalid)

  // Each point needs one test at most, and the rest can go.
  kept = tests.filter(t => not report.redundant_tests.has(t.name))
  expect kept.count(t => not t.behavior.is_invalid) <= caught.size
  if not kept.is_empty() {
    if plan.is_closed { @set_closed(owner.exercise, false) }
    @send_tests(owner, kept)
    expect @read_report(owner).int_at("score") == caught.size
  }
}

type Runners = Int where 1 <= it <= 4

test "the queue goes in the model's order, and gives the marks that running everything would" (
  drafts: [Draft; 2],
  first: Behaviors,
  second: Behaviors,
  steps: Steps,
  runners: Runners,
) {
  set_time_limit(5m)
  with_server(() => {
    var world = World(drafts)

    // The keys of their rows are in the other order, so only its place puts Bobur's first.
    world.submit(Owner { student: :bobur, exercise: 0 }, first)
    world.submit(Owner { student: :aziza, exercise: 0 }, second)
    for number, step in steps {
      world.play(number, step)
      world.check_reports()
      world.check_review(0)
    }

    world.finish_grading(runners)
    for exercise in 0..2 { world.check_review(exercise) }
    for owner in world.submissions.keys() { world.check_final_marks(owner) }
  })
}

type Rounds = List<(Revision, Step, Runners?)> where it.size <= 10

// Here every other step is a revision, and grading often finishes between two of them.
test "however the bugs are revised, the marks are those of publishing just the ones that count" (
  draft: Draft,
  first: Behaviors,
  second: Behaviors,
  rounds: Rounds,
) {
  set_time_limit(5m)
  with_server(() => {
    var world = World([draft, draft])
    world.submit(Owner { student: :bobur, exercise: 0 }, first)
    world.submit(Owner { student: :aziza, exercise: 0 }, second)
    for number, (revision, step, runners) in rounds {
      world.play(number, step)
      if runners is some(count) { world.finish_grading(count) } else { _ = world.take_run() }
      world.revise(number, revision)
      world.check_reports()
    }

    world.finish_grading(runners: 1)
    for exercise in 0..2 { world.check_review(exercise) }
    for owner in world.submissions.keys() { world.check_final_marks(owner) }
  })
}

type Count = Int where 0 <= it <= 12

// The teacher closes the exercise partway through grading, and copies each score once it's final.
// The register is compared with the service's own reports, and not with the model's.
test "a score in the register stays right until its exercise is revised, reopened or regraded" (
  draft: Draft,
  first: Behaviors,
  second: Behaviors,
  runs_before: Count,
  steps: Steps,
) {
  set_time_limit(5m)
  with_server(() => {
    var world = World([draft, draft]), register = Map<Owner, (Int, Int)>()
    owners = [Owner { student: :bobur, exercise: 0 }, Owner { student: :aziza, exercise: 0 }]
    world.submit(owners[0], first)
    world.submit(owners[1], second)
    for _ in 0..runs_before { world.play(0, :run_next) }
    for number, step in [Step.take_run, :set_closed(0, true)] + steps {
      world.play(number, step)
      world.check_reports()
      if step is :revise(_) | :set_closed(0, false) | :regrade(0) { register.clear() }
      for owner in owners {
        Report { final, score, out_of, .. } = json.decode<Report>(world.read_report(owner).body)
        if register.get(owner) is some(copied) { expect final and (score, out_of) == copied }
        if final { register[owner] = (score, out_of) }
      }
    }

    world.finish_grading(runners: 1)
    for owner, (score, _) in register { expect world.read_report(owner).int_at("score") == score }
    for owner in owners { world.check_final_marks(owner) }
  })
}

// What a faulty runner does with a run, whatever the test would have done.
type Fault = says_failed | says_timed_out | says_passed(lines: Lines) | keeps_it | lets_it_expire
type Lines = List<model.Line> where it.size <= 4
type Faults = List<Fault> where it.size <= 12

// Returns the ids of the runs that it took.
fn World.grade_wrongly(self, faults: Faults) -> List<Text> {
  var ids = List<Text>()
  for fault in faults {
    run = @runner.post("/runs", "")
    if run.status() == 204 { break }
    ids.push(run.text_at("id"))
    outcome: Text = match fault {
      :says_failed => failed
      :says_timed_out => timed_out
      :says_passed(lines) => reached(lines)
      :keeps_it => continue
      :lets_it_expire => {
        skip_ahead(6m)
        continue
      }
    }

    expect @runner.post("/runs/{run.text_at("id")}/result", outcome).status() == 200
  }

  ids
}

// The model is told nothing of the faulty runner. With one student, that can't reorder the line.
test "whatever a faulty runner did, after a regrade it's as if it had never run" (
  draft: Draft,
  behaviors: Behaviors,
  faults: Faults,
  revision: Revision,
  steps: Steps,
) {
  set_time_limit(5m)
  with_server(() => {
    var world = World([draft, draft])
    world.submit(Owner { student: :aziza, exercise: 0 }, behaviors)
    earlier_runs = world.grade_wrongly(faults)
    world.regrade(0)
    world.revise(0, revision)
    for number, step in [Step.take_run] + steps {
      world.play(number, step)
      world.check_reports()
    }

    for id in earlier_runs {
      expect world.runner.post("/runs/{id}/result", failed).status() == 410
    }

    world.finish_grading(runners: 1)
    for owner in world.submissions.keys() { world.check_final_marks(owner) }
  })
}

// With several runners, a classmate's jobs can change which of two tests reports its catch first.
test "with one runner, Aziza's report is the same whatever Bobur's tests do" (
  draft: Draft,
  hers: Behaviors,
  his: Behaviors,
  is_he_first: Bool,
) {
  set_time_limit(5m)
  with_server(() => {
    var world = World([draft, draft])
    (alone, in_class) =
      (Owner { student: :aziza, exercise: 0 }, Owner { student: :aziza, exercise: 1 })
    world.submit(alone, hers)
    world.finish_grading(runners: 1)

    bobur = Owner { student: :bobur, exercise: 1 }
    for owner in (if is_he_first { [bobur, in_class] } else { [in_class, bobur] }) {
      world.submit(owner, if owner == bobur { his } else { hers })
    }

    world.finish_grading(runners: 1)
    expect world.read_report(in_class).body == world.read_report(alone).body
  })
}
