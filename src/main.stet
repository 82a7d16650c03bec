// A queue that hands runners the pairings of a student's tests with a teacher's planted bugs.
// NOTES.md has the rules that must always hold, and README.md says what checks each of them.
import cores
import settings
import system
import server/auth
import server/config
import server/http
import server/members
import server/saved_state
import ./access
import ./privacy
import ./routes/accounts
import ./routes/bugs
import ./routes/exercises
import ./routes/runners
import ./routes/runs
import ./routes/students
import ./routes/submissions
import ./state { database }
import ./teacher

// Removing an exercise removes each student's rows in one change, so the class's size is limited.
const store_options = saved_state.Options { members: members.Options { max_members: 200 } }

fn add_routes(edit router: http.Router<Text>) {
  accounts.add_routes(edit router)
  exercises.add_routes(edit router)
  bugs.add_routes(edit router)
  submissions.add_routes(edit router)
  runners.add_routes(edit router)
  runs.add_routes(edit router)
  students.add_routes(edit router)
  router.health("/healthz", () => true)
}

fn sign_in(request: http.SignInRequest) -> auth.SignIn<Text> {
  members.identify_caller(request, database.members())
}

fn main() {
  system.private_file_modes()  // so that this machine's other users can't read what it saves
  host = settings.host("HOST") else "127.0.0.1"
  port = settings.port("PORT") else 8080
  class_code = accounts.read_class_code()
  http_config = http.Config {
    max_body: 65_536,
    staff_role: access.teacher_role,
    logged_params: ["id"],  // The log shows each write's :id, so it mustn't be a secret.
  }

  // Check the settings first, since opening the data may upgrade it, and that can't be undone.
  http_config.validate(host)
  with saved_state.Store = database.open(store_options),
      settings.Given = settings.give(class_code) {
    teacher.set_up()
    cores.each(config.core_count(port), _ => {
      http.serve(
        host,
        port,
        http_config,
        sign_in,
        http.coded_errors,
        add_routes,
        store: database.upkeep(),
      )
    })
  }
}
