// The teacher reviews and revises an exercise's bugs.
import error
import json { Json }
import server/http { Request, Response, Staff }
import server/saved_state { Tx }
import server/verbs { Verbs }
import ../exercise { BadBug, Bug, Hint, Line, Replacement }
import ../review { Entry }
import ../revisions
import ../state { State, database }
import ./limits { class_wide }

pub fn add_routes(edit router: http.Router<Text>) {
  router.read("GET /exercises/:id/bugs", list)
  router.write("PUT /exercises/:id/bugs/:bug/hint", set_hint)
  router.with(class_wide, group => {
    group.write("POST /exercises/:id/bugs", add)
    group.write("POST /exercises/:id/bugs/:bug/withdraw", withdraw)
    group.write("POST /exercises/:id/bugs/:bug/restore", restore)
  })
}

data Entries is Json { bugs: List<Entry> }

fn list(_: Staff<Text>, request: Request, id: Str) -> Entries {
  class = database.members()
  database.read(request, state => Entries { bugs: review.entries(state, class, id) })
}

pub data NewBug is Json { line: Line, replacement: Replacement, hint: Hint? }

pub fn NewBug.to_bug(self) -> Bug { Bug { line: @line, replacement: @replacement, hint: @hint } }

pub fn refusal(bad: BadBug) -> error.Error {
  match bad.flaw {
    :no_such_line => error.bad_request(
      "bugs[{bad.position}] is past the program's last line",
      code: "no_such_line",
    )
    :changes_nothing =>
      error.bad_request("bugs[{bad.position}] leaves its line as it is", code: "changes_nothing")
    :planted_twice =>
      error.bad_request("bugs[{bad.position}] repeats an earlier bug", code: "planted_twice")
  }
}

// Every revision replies with its bug's entry.
fn reply_with_entry(status: http.Success, state: State, tx: Tx, id: Str, bug: Size) -> Response {
  http.json_of(status, review.entries(state, tx.members, id)[bug])
}

fn add(teacher: Staff<Text>, request: Request, id: Str, new: NewBug) -> Response {
  database.write(request, teacher, (state, tx) => {
    bug = revisions.add(edit state, id, new.to_bug()) catch BadBug(bad) { fail refusal(bad) }
    reply_with_entry(201, state, tx, id, bug)
  })
}

fn withdraw(teacher: Staff<Text>, request: Request, id: Str, bug: Size) -> Response {
  database.write(request, teacher, (state, tx) => {
    revisions.withdraw(edit state, id, bug, tx.now)
    reply_with_entry(200, state, tx, id, bug)
  })
}

fn restore(teacher: Staff<Text>, request: Request, id: Str, bug: Size) -> Response {
  database.write(request, teacher, (state, tx) => {
    revisions.restore(edit state, id, bug)
    reply_with_entry(200, state, tx, id, bug)
  })
}

// Only a null removes the hint, and not a body that has left it out.
data NewHint is Json { hint: Hint?? }

fn set_hint(teacher: Staff<Text>, request: Request, id: Str, bug: Size, new: NewHint) -> Response {
  hint = error.check_field("hint", new.hint, "is needed, and may be null")
  database.write(request, teacher, (state, tx) => {
    revisions.set_hint(edit state, id, bug, hint)
    reply_with_entry(200, state, tx, id, bug)
  })
}
