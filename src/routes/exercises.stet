// The teacher publishes, closes and regrades exercises, and the class reads them.
import error
import json { Json }
import server/http { Created, Reply, Request, Response, SignedIn, Staff }
import server/verbs { Verbs }
import ../exercise { BadBug, Bug, Exercise, Hint, Line, Program, Replacement, Title, max_bugs }
import ../state { database }
import ./paging { Page, Paging }

// For a route that rewrites the whole class's submissions in one change.
pub const class_wide = http.Options { memory: 1 << 30, cpu: 5s }

pub fn add_routes(edit router: http.Router<Text>) {
  router.read("GET /exercises", list)
  router.read("GET /exercises/:id", show)
  router.write("DELETE /exercises/:id", remove)
  router.write("POST /exercises/:id/close", close)
  router.write("POST /exercises/:id/reopen", reopen)
  router.with(class_wide, group => group.write("POST /exercises/:id/regrade", regrade))

  // There's room for the largest exercise, even if JSON escapes every byte of it.
  router.with(http.Options { max_body: 5 << 20 }, group => group.write("POST /exercises", publish))
}

pub data NewBug is Json { line: Line, replacement: Replacement, hint: Hint? }
type NewBugs = List<NewBug> where 1 <= it.size <= max_bugs
data NewExercise is Json { title: Title, program: Program, bugs: NewBugs }
data Summary is Json { id: Text, title: Text, bugs: Int, closed: Bool }

pub fn NewBug.to_bug(self) -> Bug { Bug { line: @line, replacement: @replacement, hint: @hint } }

fn summary_of(id: Str, exercise: Exercise) -> Summary {
  Summary {
    id,
    title: exercise.title,
    bugs: exercise.bug_count_without_withdrawn(),
    closed: exercise.is_closed,
  }
}

fn publish(teacher: Staff<Text>, request: Request, new: NewExercise) -> Response {
  bugs = new.bugs.map(bug => bug.to_bug())

  // This makes every bug's copy of the program.
  exercise = request.compute(() => {
    Exercise(new.title, new.program, bugs) catch bad { fail refusal(bad) }
  })

  database.write(request, teacher, (state, tx) => {
    id = tx.new_id()
    state.exercises.insert(id, exercise)
    Created(summary_of(id, exercise)).respond()
  })
}

pub fn refusal(bad: BadBug) -> error.Error {
  match bad.flaw {
    :no_such_line => error.bad_request(
      "bugs[{bad.position}] is past the program's last line",
      code: "no_such_line",
    )
    :changes_nothing =>
      error.bad_request("bugs[{bad.position}] leaves its line as it is", code: "changes_nothing")
    :planted_twice =>
      error.bad_request("bugs[{bad.position}] repeats an earlier bug", code: "planted_twice")
  }
}

fn list(_: SignedIn<Text>, request: Request, wanted: Paging) -> Page<Summary> {
  database.read(request, state => {
    Page.of(
      state.exercises.all()
        .page(wanted.from, wanted.limit, (id, exercise) => summary_of(id, exercise))
    )
  })
}

data Details is Json { id: Text, title: Text, bugs: Int, closed: Bool, program: Text }

fn show(_: SignedIn<Text>, request: Request, id: Str) -> Details {
  exercise = database.read(request, state => error.found(state.exercises.get(id)))
  Details {
    id,
    title: exercise.title,
    bugs: exercise.bug_count_without_withdrawn(),
    closed: exercise.is_closed,
    program: exercise.program,
  }
}

fn close(teacher: Staff<Text>, request: Request, id: Str) -> Response {
  set_closed(teacher, request, id, is_closed: true)
}

fn reopen(teacher: Staff<Text>, request: Request, id: Str) -> Response {
  set_closed(teacher, request, id, is_closed: false)
}

fn set_closed(teacher: Staff<Text>, request: Request, id: Str, is_closed: Bool) -> Response {
  database.write(request, teacher, (state, _) => {
    state.set_closed(id, is_closed)
    http.json_of(200, summary_of(id, state.exercises.get(id) else panic("it was just saved")))
  })
}

fn regrade(teacher: Staff<Text>, request: Request, id: Str) -> Response {
  database.write(request, teacher, (state, _) => {
    state.regrade(id)
    http.json_of(200, summary_of(id, state.exercises.get(id) else panic("it was just regraded")))
  })
}

fn remove(teacher: Staff<Text>, request: Request, id: Str) -> Response {
  database.write(request, teacher, (state, _) => {
    state.remove_exercise(id)
    http.empty(204)
  })
}
