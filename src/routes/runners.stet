// The teacher gives each runner a key, and can take it away.
import json { Json }
import server/account
import server/api_keys
import server/http { Request, Response, Staff }
import server/members
import server/verbs { Verbs }
import ../access { runner_team }
import ../state { database }

pub fn add_routes(edit router: http.Router<Text>) {
  router.read("GET /runners", list)
  router.write("DELETE /runners/:id", revoke)
  router.with(members.slow, group => group.write("POST /runners", add))
}

data NewRunner is Json { label: Text, password: account.Password }

// A key outlasts a session, so making one takes the teacher's password.
fn add(teacher: Staff<Text>, request: Request, new: NewRunner) -> Response {
  api_keys.create(
    request,
    http.caller_of_staff(teacher),
    new.password,
    new.label,
    database,
    password_grace: 0s,
    (_, _, key) => http.json_of(201, key),
    rights: :team(runner_team),
  )
}

data Runners is Json { items: List<api_keys.Key> }

fn list(_: Staff<Text>) -> Runners {
  Runners { items: api_keys.list(database.members(), :team(runner_team)) }
}

fn revoke(teacher: Staff<Text>, request: Request, id: Str) -> Response {
  database.write(request, teacher, (_, tx) => {
    api_keys.revoke(edit tx, :team(runner_team), id)
    http.empty(204)
  })
}
