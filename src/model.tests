// Plays out generated lessons, and compares each report with what running every test on every bug
// would give. This knows only the API, and calls none of the grading code.
import json { Json }
import server/scenarios { Reply, TestClient, kill, move_clock, start, wait }
import ./classroom { Lesson, join, start_lesson, submit, with_server }

// The line of each of `sign_exercise`'s bugs, and some text that only its copy has.
const bugs = [(2, "n <= 0"), (4, "return n"), (4, "return 2")]

// How a test behaves. Its code is this, as JSON.
data Behavior is Json {
  is_invalid: Bool,
  skips_line_2: Bool,
  skips_line_4: Bool,
  notices: [Bool; 3],
}

fn Behavior.lines(self) -> List<Int> {
  [2, 4].filter(line => not if line == 2 { @skips_line_2 } else { @skips_line_4 })
}

fn Behavior.could_catch(self, bug: Int) -> Bool { not @is_invalid and @lines().has(bugs[bug].0) }
fn Behavior.catches(self, bug: Int) -> Bool { @could_catch(bug) and @notices[bug] }

type Student = aziza | bobur
type Tests = List<Behavior> where 1 <= it.size <= 4
type Step = submit(Student, Tests) | take_run | finish(u8) | run_next | runners_stall | crash
type Steps = List<Step> where it.size <= 24

data World {
  lesson: Lesson,
  students: [TestClient; 2],
  tests: [List<Behavior>; 2],
  taken: List<Reply> = [],
}

fn World.report(self, student: Student) -> Reply {
  @students[Int(student)].get("{@lesson.exercise}/report")
}

fn test_name(student: Student, at: Int) -> Text { "{student.name} {at}" }

fn World.send_tests(self, student: Student, except: [Text] = []) -> Reply {
  tests = @tests[Int(student)]
  named = List.filled_by(tests.size, at => (test_name(student, at), json.encode(tests[at])))
  kept = named.filter(((name, _)) => not except.has(name))
  submit(
    @students[Int(student)],
    @lesson.exercise,
    kept.map(((name, code)) => (name[..], code[..])),
  )
}

fn bug_in(run: Reply) -> Size? {
  bugs.find_where(((_, mark)) => run.text_at("program").contains(mark))
}

fn behavior_in(run: Reply) -> Behavior { json.decode<Behavior>(run.text_at("test_code")) }

fn bugs_listed(report: Reply, list: Str) -> List<Int> {
  List.filled_by(report.int_at("{list}.size"), at => report.int_at("{list}.{at}.bug"))
}

// Returns false if the queue is empty.
fn World.take_run(edit self) -> Bool {
  run = @lesson.take_run()
  if run.status() == 204 { return false }
  if bug_in(run) is some(bug) {
    student = Student.from_name(run.text_at("test_name").cut(' ').0) else panic("see test_name")
    report = @report(student)
    expect behavior_in(run).could_catch(bug)
    expect not bugs_listed(report, "catches").has(bug)
    expect not bugs_listed(report, "survivors").has(bug)
  }

  @taken.push(run)
  true
}

fn World.finish(edit self, at: Int) {
  run = @taken.remove(at)
  behavior = behavior_in(run)
  does_fail = behavior.is_invalid or (bug_in(run) is some(bug) and behavior.notices[bug])
  outcome = json.object()
    .put("outcome", if does_fail { "failed" } else { "passed" })
    .put("lines", behavior.lines())
    .finish()
  wanted = @lesson.runner.get("/runs/{run.text_at("id")}")
  expect @lesson.finish(run, outcome).status() == wanted.status()
}

fn World.play(edit self, step: Step) {
  match step {
    :submit(student, tests) => {
      @tests[Int(student)] = tests
      expect @send_tests(student).status() == 200
    }
    :take_run => _ = @take_run()
    :finish(choice) => if not @taken.is_empty() { @finish(Int(choice) % @taken.size) }
    :run_next => if @take_run() { @finish(@taken.size - 1) }
    :runners_stall => {
      move_clock(6m)
      wait(3s)
    }
    :crash => {
      kill()
      start([])
    }
  }
}

fn World.check_report(self, student: Student) {
  (tests, report) = (@tests[Int(student)], @report(student))
  caught = [0, 1, 2].filter(bug => tests.any(t => t.catches(bug)))
  expect report.json_at("finished") == "true" and report.int_at("score") == caught.size
  expect bugs_listed(report, "catches") == caught
  expect bugs_listed(report, "survivors") == [0, 1, 2].filter(bug => not caught.has(bug))
  expect report.int_at("invalid_tests.size") == tests.count(t => t.is_invalid)

  // Each point needs one test at most, and the rest can go.
  redundant = json.decode<List<Text>>(report.json_at("redundant_tests"))
  expect tests.count(t => not t.is_invalid) - redundant.size <= caught.size
  if redundant.size < tests.size {
    expect @send_tests(student, except: redundant).int_at("score") == caught.size
  }
}

test "the queue gives the marks that running everything would" (
  first: Tests,
  second: Tests,
  steps: Steps,
) with scenarios {
  with_server(() => {
    lesson = start_lesson()
    var world = World { lesson, students: [lesson.student, join("bobur")], tests: [[], []] }
    world.play(:submit(:aziza, first))
    world.play(:submit(:bobur, second))
    for step in steps { world.play(step) }
    while world.take_run() or not world.taken.is_empty() { world.finish(0) }
    for student in Student.all { world.check_report(student) }
  })
}
