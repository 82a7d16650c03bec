// A student submits tests, and reads how they did.
import error
import json { Json }
import server/http { Request, Response, SignedIn, Staff }
import server/rules
import server/verbs { Verbs }
import ../report { Report }
import ../state { State, database }
import ../suite { max_tests }

pub fn add_routes(edit router: http.Router<Text>) {
  router.read("GET /exercises/:id/report", own_report)
  router.read("GET /exercises/:id/reports/:student", student_report)
  router.with(http.Options { max_body: 5 << 20 }, group => {
    group.write("PUT /exercises/:id/tests", submit)
  })
}

type TestName = Text where not it.is_blank() and it.size <= 200, "must be 1 to 200 bytes"
type TestCode = Text where 1 <= it.size <= 20_000
data NewTest { name: TestName, code: TestCode }
type NewTests = List<NewTest> where 1 <= it.size <= max_tests
data NewSuite is Json { tests: NewTests }

fn submit(student: SignedIn<Text>, request: Request, id: Str, new: NewSuite) -> Response {
  code: Map<Text, Text> = Map.of(new.tests, t => (t.name, t.code))
  error.check(code.size == new.tests.size, "two tests have the same name", code: "same_name")

  // This is safe to repeat, and a report that was kept for each key would let a student fill
  // memory.
  database.write(request, rules.caller(student).ignore_idempotency_key(), (state, tx) => {
    state.submit(tx, id, code)
    http.json_of(200, report_for(state, id, tx.user_id))
  })
}

fn own_report(student: SignedIn<Text>, request: Request, id: Str) -> Report {
  database.read(request, state => report_for(state, id, student.id))
}

fn student_report(_: Staff<Text>, request: Request, id: Str, student: Str) -> Report {
  database.read(request, state => report_for(state, id, student))
}

pub fn report_for(state: State, exercise_id: Str, student_id: Str) -> Report {
  // It's a report on that student's own suite, and there's one whenever they've submitted.
  claim succeeds
    == (state.exercises.has(exercise_id) and state.submissions.has((exercise_id, student_id)))
  claim if succeeds {
    state.exercises.row(exercise_id) is some(exercise)
      and state.submissions.row((exercise_id, student_id)) is some(own)
      and result == Report(exercise.hints(), own.suite, exercise.is_closed)
  }

  hints = error.found(state.exercises.read(exercise_id, found => found.hints()))
  submission = error.found(state.submissions.get((exercise_id, student_id)))
  Report(hints, submission.suite, state.is_closed(exercise_id))
}
