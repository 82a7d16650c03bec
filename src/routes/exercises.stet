// The teacher publishes, closes and regrades exercises, and the class reads them.
import error
import format { Flat }
import json { Json }
import server/http { Created, Reply, Request, Response, SignedIn, Staff }
import server/verbs { Verbs }
import ../exercise { Exercise, Program, Title, max_bugs }
import ../state { State, database }
import ./bugs { NewBug, refusal }
import ./limits { class_wide }
import ./paging { Page, Paging }

pub fn add_routes(edit router: http.Router<Text>) {
  router.read("GET /exercises", list)
  router.read("GET /exercises/:id", show)
  router.write("DELETE /exercises/:id", remove)
  router.write("POST /exercises/:id/close", close)
  router.write("POST /exercises/:id/reopen", reopen)
  router.with(class_wide, group => group.write("POST /exercises/:id/regrade", regrade))

  // There's room for the largest exercise, even if JSON escapes every byte of it.
  router.with(http.Options { max_body: 5 << 20 }, group => group.write("POST /exercises", publish))
}

type NewBugs = List<NewBug> where 1 <= it.size <= max_bugs
data NewExercise is Json { title: Title, program: Program, bugs: NewBugs }
data Summary is Json { id: Text, title: Text, bugs: Int, closed: Bool }

fn summary_of(id: Str, exercise: Exercise) -> Summary {
  Summary {
    id,
    title: exercise.title,
    bugs: exercise.bug_count_without_withdrawn(),
    closed: exercise.is_closed,
  }
}

fn publish(teacher: Staff<Text>, request: Request, new: NewExercise) -> Response {
  planted = new.bugs.map(bug => bug.to_bug())

  // This makes every bug's copy of the program.
  exercise = request.compute(() => {
    Exercise(new.title, new.program, planted) catch bad { fail refusal(bad) }
  })

  database.write(request, teacher, (state, tx) => {
    id = tx.new_id()
    state.exercises.insert(id, exercise)
    Created(summary_of(id, exercise)).respond()
  })
}

fn list(_: SignedIn<Text>, request: Request, wanted: Paging) -> Page<Summary> {
  database.read(request, state => {
    Page.of(
      state.exercises.all()
        .page(wanted.from, wanted.limit, (id, exercise) => summary_of(id, exercise))
    )
  })
}

data Details is Json { summary: Flat<Summary>, program: Text }

fn show(_: SignedIn<Text>, request: Request, id: Str) -> Details {
  exercise = database.read(request, state => error.found(state.exercises.get(id)))
  Details { summary: Flat(summary_of(id, exercise)), program: exercise.program }
}

fn close(teacher: Staff<Text>, request: Request, id: Str) -> Response {
  set_closed(teacher, request, id, is_closed: true)
}

fn reopen(teacher: Staff<Text>, request: Request, id: Str) -> Response {
  set_closed(teacher, request, id, is_closed: false)
}

fn set_closed(teacher: Staff<Text>, request: Request, id: Str, is_closed: Bool) -> Response {
  database.write(request, teacher, (state, _) => {
    state.set_closed(id, is_closed)
    reply_with_summary(state, id)
  })
}

fn regrade(teacher: Staff<Text>, request: Request, id: Str) -> Response {
  database.write(request, teacher, (state, _) => {
    state.regrade(id)
    reply_with_summary(state, id)
  })
}

fn reply_with_summary(state: State, id: Str) -> Response {
  http.json_of(200, summary_of(id, state.exercises.get(id) else panic("it was just changed")))
}

fn remove(teacher: Staff<Text>, request: Request, id: Str) -> Response {
  database.write(request, teacher, (state, _) => {
    state.remove_exercise(id)
    http.empty(204)
  })
}
