// Runners take runs from the queue, and say how each one ended.
import server/http { Created, Reply, Request, Response, SignedIn }
import server/verbs { Verbs }
import ../access
import ../queue
import ../state { database }

pub fn add_routes(edit router: http.Router<Text>) {
  router.with(access.runners_only, group => { group.write("POST /runs", take_run) })
}

fn take_run(runner: SignedIn<Text>, request: Request) -> Response {
  database.write(request, runner, (state, tx) => {
    assignment = queue.hand_out(edit state, edit tx) else return http.empty(204)
    Created(assignment).respond()
  })
}
