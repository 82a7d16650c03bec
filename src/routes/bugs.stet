// The teacher reviews and revises an exercise's bugs.
import error
import json { Json }
import server/http { Created, Reply, Request, Response, Staff }
import server/verbs { Verbs }
import ../exercise { BadBug, Hint }
import ../review { Entry }
import ../revisions
import ../state { database }
import ./exercises { NewBug, class_wide, refusal }

pub fn add_routes(edit router: http.Router<Text>) {
  router.read("GET /exercises/:id/bugs", list)
  router.write("PUT /exercises/:id/bugs/:bug/hint", set_hint)
  router.with(class_wide, group => {
    group.write("POST /exercises/:id/bugs", add)
    group.write("POST /exercises/:id/bugs/:bug/withdraw", withdraw)
    group.write("POST /exercises/:id/bugs/:bug/restore", restore)
  })
}

data Entries is Json { bugs: List<Entry> }

fn list(_: Staff<Text>, request: Request, id: Str) -> Entries {
  class = database.members()
  database.read(request, state => Entries { bugs: review.entries(state, class, id) })
}

fn add(teacher: Staff<Text>, request: Request, id: Str, new: NewBug) -> Response {
  database.write(request, teacher, (state, tx) => {
    bug = revisions.add(edit state, id, new.to_bug()) catch BadBug(bad) { fail refusal(bad) }
    Created(review.entries(state, tx.members, id)[bug]).respond()
  })
}

fn withdraw(teacher: Staff<Text>, request: Request, id: Str, bug: Size) -> Response {
  database.write(request, teacher, (state, tx) => {
    revisions.withdraw(edit state, id, bug, tx.now)
    http.json_of(200, review.entries(state, tx.members, id)[bug])
  })
}

fn restore(teacher: Staff<Text>, request: Request, id: Str, bug: Size) -> Response {
  database.write(request, teacher, (state, tx) => {
    revisions.restore(edit state, id, bug)
    http.json_of(200, review.entries(state, tx.members, id)[bug])
  })
}

// Only a null removes the hint, and not a body that has left it out.
data NewHint is Json { hint: Hint?? }

fn set_hint(teacher: Staff<Text>, request: Request, id: Str, bug: Size, new: NewHint) -> Response {
  hint = error.check_field("hint", new.hint, "is needed, and may be null")
  database.write(request, teacher, (state, tx) => {
    revisions.set_hint(edit state, id, bug, hint)
    http.json_of(200, review.entries(state, tx.members, id)[bug])
  })
}
