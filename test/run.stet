// Grades the largest submission on the largest exercise, on real sockets and files, with four
// runners at once, after closing it. Then it kills the server, reads the report again, and
// regrades. Last, it closes, revises, regrades and reopens an exercise in which every student has
// the largest submission.
import exec
import json { Json }
import settings
import tasks
import web

const test_count = 200
const bug_count = 100
const line_count = 5_000
const student_count = 199

// The bugs on this many lines are never caught, so every test is run on them.
const survivor_count = 3

data Bug is Json { line: Int, replacement: Text, hint: Text }
data Exercise is Json { title: Text, program: Text, bugs: List<Bug> }
data Test { name: Text, code: Text }
data Submission is Json { tests: List<Test> }
data Session is Json { token: Text }
data RunnerKey is Json { key: Text }
data Published is Json { id: Text, closed: Bool }
data Run is Json { id: Text, version: Text, program: Text }
data RunResult is Json { outcome: Text, lines: List<Int> }
data Survivor { missed_by: List<Text> }
data Report is Json { finished: Bool, final: Bool, score: Int, survivors: List<Survivor> }
data Entry is Json { bug: Int, withdrawn: Bool, undecided: Int }
data Review is Json { bugs: List<Entry> }

fn largest_exercise() -> Exercise {
  Exercise {
    title: "t".repeat(400),
    program: "{"p".repeat(39)}\n".repeat(line_count),
    bugs: List.filled_by(bug_count, at => Bug {
      line: at + 1,
      replacement: (if at < survivor_count { "subtle" } else { "obvious" }).pad_end(4_000),
      hint: "h".repeat(2_000),
    }),
  }
}

// This is the one that takes longest to check.
fn exercise_with_most_lines() -> Exercise {
  Exercise {
    title: "t",
    program: "\n".repeat(200_000),
    bugs: List.filled_by(bug_count, at => Bug {
      line: 200_000,
      replacement: at.zero_pad(4_000),
      hint: "",
    }),
  }
}

fn largest_submission() -> Submission {
  Submission {
    tests: List.filled_by(test_count, at => Test {
      name: at.zero_pad(200),
      code: "c".repeat(20_000),
    }),
  }
}

// Starts the server, and waits until it says that it's ready.
fn start() -> exec.Child {
  program = settings.program("PROGRAM") else panic("PROGRAM isn't set")
  options = exec.Start {
    output: :pipe,
    error: :inherit,
    settings: [
      exec.EnvVar { name: "CLASS_CODE", value: "chorsu" },
      exec.EnvVar { name: "TEACHER_NAME", value: "teacher" },
      exec.EnvVar { name: "TEACHER_PASSWORD", value: "a long password" },
    ],
    overrides: exec.any_environment(),
  }

  :started(server) = exec.start(program, options) else panic("the server didn't start")
  if Exec.stream(server, :output)?.next() is none { panic("the server didn't start") }
  server
}

fn run_until_idle(runner: web.Client) {
  loop {
    taken = runner.post("/runs", :empty)
    if taken.status == 204 { return }
    run = json.decode<Run>(taken.body)
    lines: List<Int> = if run.version == "correct" {
      List.filled_by(line_count, at => at + 1)
    } else {
      []
    }

    outcome = if run.program.contains("obvious") { "failed" } else { "passed" }

    // A 410 means that another runner's catch has canceled this run.
    body = json.encode(RunResult { outcome, lines })
    sent = runner.send("/runs/{run.id}/result", web.Request { method: "POST", body: :json(body) })
    if sent.status() is not some(200 | 410) { panic("a result was refused") }
  }
}

fn set_closed(teacher: web.Client, id: Str, is_closed: Bool) {
  reply = teacher.post("/exercises/{id}/{if is_closed { "close" } else { "reopen" }}", :empty)
  if json.decode<Published>(reply.body).closed != is_closed { panic("`closed` is wrong") }
}

fn regrade(teacher: web.Client, id: Str, student: web.Client) {
  _ = teacher.post("/exercises/{id}/regrade", :empty)
  report = student.get_json<Report>("/exercises/{id}/report")
  if report.finished or report.score != 0 { panic("a result outlasted the regrade") }
}

fn revise_for_whole_class(teacher: web.Client, class: [web.Client]) {
  var exercise = exercise_with_most_lines()
  last_bug = exercise.bugs.pop() else panic("it has bugs")
  id = teacher.post_json<Published>("/exercises", json.encode(exercise)).id

  // A revision doesn't touch the tests' code, so that's short, to save time.
  var submission = largest_submission()
  for edit t in submission.tests { t.code = "c" }
  request = web.Request { method: "PUT", body: :json(json.encode(submission)) }
  for student in class { _ = student.request("/exercises/{id}/tests", request) }
  set_closed(teacher, id, true)
  if class[0].send("/exercises/{id}/tests", request).status() != 409 {
    panic("a closed exercise took a submission")
  }

  counted = Entry { bug: 99, withdrawn: false, undecided: student_count }
  added = teacher.post_json<Entry>("/exercises/{id}/bugs", json.encode(last_bug))
  withdrawn = json.decode<Entry>(teacher.post("/exercises/{id}/bugs/99/withdraw", :empty).body)
  restored = json.decode<Entry>(teacher.post("/exercises/{id}/bugs/99/restore", :empty).body)
  _ = teacher.request("/exercises/{id}/bugs/99/hint", web.Request {
    method: "PUT",
    body: :json(`{"hint":null}`),
  })

  if added != counted or restored != counted or not withdrawn.withdrawn {
    panic("a revision's entry is wrong")
  }

  if teacher.get_json<Review>("/exercises/{id}/bugs").bugs.last() != counted {
    panic("the review is wrong")
  }

  regrade(teacher, id, class[0])
  set_closed(teacher, id, false)
}

fn main() {
  url = settings.url("URL") else panic("URL isn't set")
  guest = web.Client { site: web.site(url) }
  var server = start()

  login = guest.post_json<Session>("/login", `{"name":"teacher","password":"a long password"}`)
  teacher = web.Client { site: web.site(url), auth: web.bearer_from_secret(copy login.token, url) }
  issued = teacher.post_json<RunnerKey>("/runners", `{"label":"lab","password":"a long password"}`)
  runner = web.Client { site: web.site(url), auth: web.bearer_from_secret(copy issued.key, url) }
  class = tasks.map_index(student_count, max_tasks: 4, n => {
    form = json.object()
      .put("name", "student{n}")
      .put("password", "her own password")
      .put("class_code", "chorsu")
      .finish()
    joined = guest.post_json<Session>("/join", form)
    web.Client { site: web.site(url), auth: web.bearer_from_secret(copy joined.token, url) }
  })

  student = class[0]

  _ = teacher.post_json<Published>("/exercises", json.encode(exercise_with_most_lines()))
  id = teacher.post_json<Published>("/exercises", json.encode(largest_exercise())).id
  tests = json.encode(largest_submission())
  _ = student.request("/exercises/{id}/tests", web.Request { method: "PUT", body: :json(tests) })
  set_closed(teacher, id, true)
  _ = tasks.map_index(4, _ => run_until_idle(runner))

  _ = exec.stop(server, :kill, 0s)
  server = start()
  report = student.get_json<Report>("/exercises/{id}/report")
  if not report.finished or not report.final or report.score != bug_count - survivor_count {
    panic("the score is wrong")
  }

  if report.survivors.count(bug => bug.missed_by.size == test_count) != survivor_count {
    panic("the survivors are wrong")
  }

  regrade(teacher, id, student)
  revise_for_whole_class(teacher, class)
  if exec.stop(server, :term, 10s) is not :exited(0) { panic("the server didn't stop cleanly") }
}
