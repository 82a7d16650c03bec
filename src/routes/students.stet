// The teacher sees who is in the class and how they're doing, and can remove someone.
import error
import json { Json }
import server/http { Request, Response, Staff }
import server/members { Member }
import server/verbs { Verbs }
import ../access
import ../state { State, database }
import ../verdicts
import ./paging { Page, Paging }

pub fn add_routes(edit router: http.Router<Text>) {
  router.read("GET /students", list)
  router.read("GET /exercises/:id/scores", scores)
  router.write("DELETE /students/:id", remove)
  members.on_removed(edit router, database, State.remove_student)
}

data Student is Json { id: Text, name: Text }

fn as_student(member: Member) -> Student? {
  if access.is_student(member) { Student { id: member.id, name: member.name } } else { none }
}

// The library's pages count teachers too, so this asks it for one that ends just before the first
// student who doesn't fit.
fn list(_: Staff<Text>, wanted: Paging) -> Page<Student> {
  class = database.members()
  var items = List<Student>()
  for at, member in class.list(wanted.from).items {
    student = as_student(member) else continue
    if items.size == wanted.limit {
      return Page { items, next: class.list(wanted.from, at).next }
    }

    items.push(student)
  }

  Page { items, next: none }
}

data Score is Json {
  student: Student,
  score: Size,
  out_of: Size,
  finished: Bool,
  final: Bool,
  submitted_at: Moment,
}

fn scores(_: Staff<Text>, request: Request, id: Str, wanted: Paging) -> Page<Score> {
  class = database.members()
  database.read(request, state => {
    if not state.exercises.has(id) { fail error.not_found() }
    is_closed = state.is_closed(id)
    rows = state.submissions.all().under(id)
    Page.of(rows.page(wanted.from, wanted.limit, ((_, student_id), submission) => {
      Score {
        student: try as_student(try class.get(student_id)),
        score: submission.suite.score(),
        out_of: submission.suite.counted_bugs().size,
        finished: verdicts.is_finished(submission.suite),
        final: verdicts.is_final(submission.suite, is_closed),
        submitted_at: submission.submitted_at,
      }
    }))
  })
}

fn remove(teacher: Staff<Text>, request: Request, id: Str) -> Response {
  database.write(request, teacher, (_, tx) => {
    members.remove_account(edit tx, id, members.as_staff(teacher), database)
    http.empty(204)
  })
}
