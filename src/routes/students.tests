import json { Json }
import server/scenarios { TestClient, as_user, becomes_true, start, stored_rows }
import ../classroom {
  failed, join, log_in, reached, start_lesson, submit, try_to_join, try_to_log_in, with_server,
}

with scenarios

test "the teacher sees each student's score and report" {
  with_server(() => {
    lesson = start_lesson()
    lesson.submit(["a"])
    for outcome in [reached([2]), failed] { lesson.run_next(outcome) }
    _ = submit(join("bobur"), lesson.exercise, [("b", "code")])

    scores = lesson.scores()
    for at, (name, score, finished) in [("aziza", 1, "true"), ("bobur", 0, "false")] {
      expect scores.text_at("items.{at}.student.name") == name
      expect scores.int_at("items.{at}.score") == score and scores.int_at("items.{at}.out_of") == 3
      expect scores.json_at("items.{at}.finished") == finished
    }

    report = "{lesson.exercise}/reports/{scores.text_at("items.0.student.id")}"
    expect lesson.teacher.get(report).body == lesson.report().body
    expect lesson.teacher.get("/exercises/unknown/scores").status() == 404
  })
}

test "the list of students has those who haven't submitted, and not the teacher" {
  with_server(() => {
    listed = start_lesson().teacher.get("/students")
    expect listed.int_at("items.size") == 1 and listed.text_at("items.0.name") == "aziza"
  })
}

test "a teacher takes no room on a page of students, and isn't a reason for another" {
  with_server(() => {
    teacher = log_in("teacher")
    expect teacher.get("/students?limit=1").body == `{"items":[]}`
    for name in ["aziza", "bobur"] { _ = join(name) }
    start(["TEACHER_NAME=colleague", "TEACHER_PASSWORD=colleague password"])
    expect log_in("colleague").get("/students").status() == 200

    first = teacher.get("/students?limit=1")
    second = teacher.get("/students?limit=1&from={first.text_at("next")}")
    expect first.int_at("items.size") == 1 and first.text_at("items.0.name") == "aziza"
    expect second.int_at("items.size") == 1 and second.text_at("items.0.name") == "bobur"
    both = teacher.get("/students?limit=2")
    expect both.int_at("items.size") == 2
    for last in [second, both] { expect not last.body.contains("next") }
  })
}

test "a teacher who tries their own exercise gets a report, and isn't among the scores" {
  with_server(() => {
    lesson = start_lesson()
    expect submit(lesson.teacher, lesson.exercise, [("a", "code")]).status() == 200
    expect lesson.scores().int_at("items.size") == 0
  })
}

data Listed { name: Text?, student: Student? }
data Listing is Json { items: List<Listed>, next: Text? }

fn names_by_page(teacher: TestClient, path: Str, limit: Int) -> List<List<Text>> {
  var pages = List<List<Text>>(), from = ""
  loop {
    page = json.decode<Listing>(teacher.get("{path}?limit={limit}&from={from}").body)
    pages.push(page.items.filter_map(item => item.student?.name else item.name))
    from = page.next else return pages
  }
}

// Every page but the last is full, and only an empty list has an empty page.
fn in_pages(names: [Text], limit: Int) -> List<List<Text>> {
  if names.is_empty() { [[]] } else { names.chunks(limit).map(page => copy page) }
}

type Kind = student | removed_student | teacher
data Account { kind: Kind, submits: Bool }
type Accounts = List<Account> where it.size <= 7
type Limit = Int where 1 <= it <= 4

fn check_pages(first_teacher_submits: Bool, accounts: Accounts, limit: Limit) {
  with_server(() => {
    teacher = log_in("teacher")
    exercise = classroom.publish(teacher)
    if first_teacher_submits {
      expect submit(teacher, exercise, [("a", "a")]).status() == 200
    }

    var students = List<Text>(), submitters = List<Text>()
    for number, Account { kind, submits } in accounts {
      name = "member{number}"
      login = if kind is :teacher {
        start(["TEACHER_NAME={name}", "TEACHER_PASSWORD={name} password"])
        try_to_log_in(name, "{name} password")
      } else {
        try_to_join(name, "chorsu")
      }

      if submits {
        expect submit(as_user(name).with_login(login), exercise, [("a", "a")]).status() == 200
      }

      match kind {
        :student => {
          students.push(name)
          if submits { submitters.push(name) }
        }
        :removed_student => expect teacher.delete("/students/{login.text_at("id")}").status() == 204
        :teacher => {}
      }
    }

    expect names_by_page(teacher, "{exercise}/scores", limit) == in_pages(submitters, limit)
    expect names_by_page(teacher, "/students", limit) == in_pages(students, limit)
  })
}

test "whoever has an account, the students and their scores come in full pages, and then stop" (
  first_teacher_submits: Bool,
  accounts: Accounts,
  limit: Limit,
) {
  set_time_limit(120s)
  check_pages(first_teacher_submits, accounts, limit)
}

// A quick run generates too few classes to be sure of one in which two students have submitted.
test "two students and their scores come in full pages, whoever has submitted" {
  students = List.filled_by(2, _ => Account { kind: :student, submits: each(false, true) })
  check_pages(first_teacher_submits: each(false, true), accounts: students, limit: each(1..=3))
}

test "a removed student's tests and runs go, and nobody else's do" {
  with_server(() => {
    lesson = start_lesson()
    lesson.submit(["a", "b"])
    run = lesson.take_run()
    _ = submit(join("bobur"), lesson.exercise, [("kept", "code")])

    id = lesson.teacher.get("/students").text_at("items.0.id")
    expect lesson.teacher.delete("/students/{id}").status() == 204
    expect becomes_true(1m, () => stored_rows("test_code").size == 1)
    expect lesson.report().status() == 401 and lesson.finish(run, failed).status() == 410
    expect lesson.take_run().text_at("test_name") == "kept"
  })
}
