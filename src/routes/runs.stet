// Runners take runs from the queue, and say how each one ended.
import json { Json }
import server/http { Created, Reply, Request, Response, SignedIn }
import server/jobs
import server/rules
import server/verbs { Verbs }
import ../access
import ../overdue
import ../queue
import ../results { RunResult }
import ../state { database }

pub fn add_routes(edit router: http.Router<Text>) {
  router.with(access.runners_only, group => {
    group.write("POST /runs", take_run)
    group.read("GET /runs/:id", check_run)

    // There's room to list every line of the longest program.
    group.with(http.Options { max_body: 5 << 20 }, large => {
      large.write("POST /runs/:id/result", finish_run)
    })
  })

  router.background(() => {
    jobs.when_due(database, state => state.submissions.times(it => it.expiry), overdue.take_back)
  })
}

fn take_run(runner: SignedIn<Text>, request: Request) -> Response {
  // A run whose reply is lost just expires. Keeping each reply would keep a program for each run.
  database.write(request, rules.caller(runner).ignore_idempotency_key(), (state, tx) => {
    assignment = queue.hand_out(edit state, edit tx) else return http.empty(204)
    Created(assignment).respond()
  })
}

data StillWanted is Json { expires_at: Moment }

// Lets a runner give up early on a run that has been canceled.
fn check_run(runner: SignedIn<Text>, request: Request, id: Str) -> StillWanted {
  now = Clock.now()
  database.read(request, state => {
    StillWanted { expires_at: results.find_run(state, runner.id, id, now).running.run.expires_at }
  })
}

data Recorded is Json { canceled: List<Text> }

fn finish_run(runner: SignedIn<Text>, request: Request, id: Str, sent: RunResult) -> Response {
  database.write(request, runner, (state, tx) => {
    http.json_of(200, Recorded { canceled: results.record(edit state, tx, id, sent) })
  })
}
