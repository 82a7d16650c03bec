// Tries the built server, on real sockets and files.
import exec
import json { Json }
import settings
import web

data Session is Json { token: Text }
data Published is Json { id: Text, bugs: Int }

// Starts the server, and waits until it says that it's ready.
fn start() -> exec.Child {
  program = settings.program("PROGRAM") else panic("PROGRAM isn't set")
  options = exec.Start {
    output: :pipe,
    error: :inherit,
    settings: [
      exec.EnvVar { name: "CLASS_CODE", value: "chorsu" },
      exec.EnvVar { name: "TEACHER_NAME", value: "teacher" },
      exec.EnvVar { name: "TEACHER_PASSWORD", value: "a long password" },
    ],
    overrides: exec.any_environment(),
  }

  :started(server) = exec.start(program, options) else panic("the server didn't start")
  if Exec.stream(server, :output)?.next() is none { panic("the server didn't start") }
  server
}

fn main() {
  url = settings.url("URL") else panic("URL isn't set")
  var api = web.Client { site: web.site(url) }
  server = start()
  token = api.post_json<Session>("/login", `{"name":"teacher","password":"a long password"}`).token
  api.auth = web.bearer_from_secret(copy token, url)
  exercise = `{"title":"One","program":"a","bugs":[{"line":1,"replacement":"b"}]}`
  if api.post_json<Published>("/exercises", exercise).bugs != 1 { panic("the bug is lost") }
  if exec.stop(server, :term, 10s) is not :exited(0) { panic("the server didn't stop cleanly") }
}
