// What the scenes share: the server, its people and a small exercise.
import json { Json }
import server/scenarios { Reply, TestClient, anonymous, as_user, move_clock, wait }
import ./main

pub fn with_server(scene: fn()) {
  scenarios.run(
    main.main,
    settings: ["TEACHER_NAME=teacher", "TEACHER_PASSWORD=teacher password", "CLASS_CODE=chorsu"],
    scene,
  )
}

pub fn skip_ahead(time: Duration) {
  move_clock(time)
  wait(3s)  // for the server to notice
}

pub fn try_to_join(name: Str, class_code: Str) -> Reply {
  form = json.object()
    .put("name", name)
    .put("password", "{name} password")
    .put("class_code", class_code)
    .finish()
  anonymous().post("/join", form)
}

pub fn join(name: Str) -> TestClient { as_user(name).with_login(try_to_join(name, "chorsu")) }

pub fn try_to_log_in(name: Str, password: Str) -> Reply {
  anonymous().post("/login", json.object().put("name", name).put("password", password).finish())
}

// This sends a form, where `try_to_log_in` sends JSON, so that both are tested.
pub fn log_in(name: Str) -> TestClient {
  as_user(name)
    .with_login(anonymous().post("/login", "name={name}&password={name}+password", :form))
}

pub fn add_runner(teacher: TestClient, label: Str) -> TestClient {
  form = json.object().put("label", label).put("password", "teacher password").finish()
  as_user(label).with_login(teacher.post("/runners", form), token_at: "key")
}

// It has one bug on line 2, and two on line 4.
pub const sign_exercise = `{"title":"Sign","program":"def sign(n):\n  if n < 0: return -1\n  if n == 0: return 0\n  return 1\n",`
  + `"bugs":[{"line":2,"replacement":"  if n <= 0: return -1","hint":"Try the edge."},`
  + `{"line":4,"replacement":"  return n"},{"line":4,"replacement":"  return 2"}]}`

// Bug 0 puts "x" on line 1, and bug 1 puts "y" on line 2.
pub const abc_exercise = `{"title":"ABC","program":"a\nb\nc\n",`
  + `"bugs":[{"line":1,"replacement":"x"},{"line":2,"replacement":"y"}]}`

// Returns the exercise's path.
pub fn publish(teacher: TestClient, form: Str = sign_exercise) -> Text {
  "/exercises/{teacher.post("/exercises", form).text_at("id")}"
}

// Each test is a name and its code.
pub fn submit(student: TestClient, exercise: Str, tests: [(Str, Str)]) -> Reply {
  listed = tests.map(((name, code)) => json.object().put("name", name).put("code", code).finish())
  student.put("{exercise}/tests", `{"tests":[` + listed.join(",") + "]}")
}

pub data Lesson { teacher: TestClient, student: TestClient, runner: TestClient, exercise: Text }

pub fn start_lesson(student_name: Str = "aziza") -> Lesson {
  teacher = log_in("teacher")
  Lesson {
    teacher,
    student: join(student_name),
    runner: add_runner(teacher, "lab"),
    exercise: publish(teacher),
  }
}

pub fn start_abc_lesson() -> Lesson { start_lesson().on_new_exercise(abc_exercise) }

// The same people, on an exercise that the teacher now publishes.
pub fn Lesson.on_new_exercise(self, form: Str) -> Lesson {
  Lesson { ..self, exercise: publish(@teacher, form) }
}

// The same lesson, as a new student has it.
pub fn Lesson.joined_by(self, name: Str) -> Lesson { Lesson { ..self, student: join(name) } }

// Submits tests whose code is just their name.
pub fn Lesson.submit(self, names: [Str]) {
  expect submit(@student, @exercise, names.map(name => (name, name))).status() == 200
}

pub fn Lesson.take_run(self) -> Reply { @runner.post("/runs", "") }
pub fn Lesson.report(self) -> Reply { @student.get("{@exercise}/report") }
pub fn Lesson.scores(self) -> Reply { @teacher.get("{@exercise}/scores") }

pub fn Lesson.finish(self, run: Reply, outcome: Str) -> Reply {
  @runner.post("/runs/{run.text_at("id")}/result", outcome)
}

// Takes the next run and ends it this way.
pub fn Lesson.run_next(self, outcome: Str) { expect @finish(@take_run(), outcome).status() == 200 }

pub fn Lesson.close(self) -> Reply { @teacher.post("{@exercise}/close", "") }
pub fn Lesson.reopen(self) -> Reply { @teacher.post("{@exercise}/reopen", "") }
pub fn Lesson.regrade(self) -> Reply { @teacher.post("{@exercise}/regrade", "") }

pub fn Lesson.add_bug(self, line: Int, replacement: Str) -> Reply {
  form = json.object().put("line", line).put("replacement", replacement).finish()
  @teacher.post("{@exercise}/bugs", form)
}

pub fn Lesson.withdraw(self, bug: Int) -> Reply {
  @teacher.post("{@exercise}/bugs/{bug}/withdraw", "")
}

pub fn Lesson.restore(self, bug: Int) -> Reply {
  @teacher.post("{@exercise}/bugs/{bug}/restore", "")
}

// `hint` is JSON.
pub fn Lesson.set_hint(self, bug: Int, hint: Str) -> Reply {
  @teacher.put("{@exercise}/bugs/{bug}/hint", `{"hint":` + hint + "}")
}

pub const passed = `{"outcome":"passed"}`
pub const failed = `{"outcome":"failed"}`
pub const timed_out = `{"outcome":"timed_out"}`

pub fn reached(lines: List<Int>) -> Text {
  json.object().put("outcome", "passed").put("lines", lines).finish()
}

data ListedBug is Json { bug: Int, line: Int, replacement: Text }

// Says which job this run is, as in "p's trial" or "p on bug 0". Its program has to be the
// exercise's own, or the copy that has one of its bugs.
pub fn job_of(lesson: Lesson, run: Reply) -> Text {
  (name, program) = (run.text_at("test_name"), run.text_at("program"))
  exercise = "/exercises/{run.text_at("exercise")}"
  correct = lesson.teacher.get(exercise).text_at("program")
  expect run.text_at("version") == if program == correct { "correct" } else { "broken" }
  if program == correct { return "{name}'s trial" }

  bugs = json.decode<List<ListedBug>>(lesson.teacher.get("{exercise}/bugs").json_at("bugs"))
  for ListedBug { bug, line, replacement } in bugs {
    var lines: List<Text> = correct.split('\n').map(text => copy text)
    lines[line - 1] = replacement
    if lines.join("\n") == program { return "{name} on bug {bug}" }
  }

  panic("a broken copy has one of its exercise's bugs")
}

// Takes the next run, leaves it open, and says which job it is.
pub fn take_job(lesson: Lesson) -> Text { job_of(lesson, lesson.take_run()) }

// Takes the next run, which has to be this job, and ends it this way.
pub fn run_job(lesson: Lesson, job: Str, outcome: Str = passed) {
  run = lesson.take_run()
  expect job_of(lesson, run) == job and lesson.finish(run, outcome).status() == 200
}

pub fn is_idle(lesson: Lesson) -> Bool { lesson.take_run().status() == 204 }

// How far a student's grading has got. A score that's `final` has finished too.
pub type Stage = unfinished | finished | final

// The student's stage, their score, and what that's out of. Their report and their row of the
// scores have to agree.
pub fn marks(lesson: Lesson) -> (Stage, Int, Int) {
  (report, scores) = (lesson.report(), lesson.scores())
  names =
    List.filled_by(scores.int_at("items.size"), at => scores.text_at("items.{at}.student.name"))
  row = names.find(lesson.student.name) else panic("the student is in the scores")
  for field in ["finished", "final", "score", "out_of"] {
    expect report.json_at(field) == scores.json_at("items.{row}.{field}")
  }

  stage: Stage = match (report.json_at("finished"), report.json_at("final")) {
    ("false", "false") => :unfinished
    ("true", "false") => :finished
    ("true", "true") => :final
    else => panic("a final report is finished")
  }

  (stage, report.int_at("score"), report.int_at("out_of"))
}
