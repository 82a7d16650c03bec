// Joining the class, and logging in and out.
import error
import json { Json }
import settings
import sha256
import server/account
import server/http { Anyone, NoLimit, Request, Response, SignedIn }
import server/members
import server/rate
import server/verbs { Verbs }
import ../names
import ../state { database }

pub fn add_routes(edit router: http.Router<Text>) {
  router.write("POST /logout", log_out)

  // These hash a password, so they get a longer time limit.
  router.with(members.slow, group => {
    group.write("POST /join", join)
    group.write("POST /login", log_in)
  })
}

// Runners run whatever a student submits, so joining takes a code that the teacher gives the class.
pub type ClassCode { digest: [u8; 32] }

pub fn read_class_code() -> ClassCode {
  code = settings.secret("CLASS_CODE") else fail settings.invalid("CLASS_CODE", "it isn't set")
  ClassCode { digest: sha256.sha256(code.expose()) }
}

fn ClassCode.matches(self, given: Str) -> Bool { sha256.sha256(given) == @digest }

// This slows down guesses at the code, and leaves room for a whole class behind one address.
type Joins {}

Joins is http.Limit {
  rate = rate.Rate { name: "joins", n: 600, per: 1h, burst: 600 }
}

data Joining is Json { name: Text, password: account.Password, class_code: Text }

fn join(_: Anyone<Joins>, request: Request, joining: Joining) -> Response {
  // This comes first, or a stranger could learn which names are taken.
  if not settings.Given<ClassCode>.get().matches(joining.class_code) {
    fail error.forbidden("that isn't the class's code", code: "wrong_class_code")
  }

  names.check_alphabet(joining.name)
  login = members.Login(joining.name, joining.password)
  members.sign_up_and_log_in(request, login, database, (draft, student) => {
    // This is in the sign-up's own change, so two who join at once can't both pass it.
    names.check_not_taken(draft.tx.members, student.name, student.id)
    student.to_member().to_response(201)
  }) catch e {
    // A full class is refused before that check, but a student who's in it should hear `taken`.
    if e.status == 507 { names.check_not_taken(database.members(), joining.name) }
    fail e
  }
}

// server/members limits the rate itself.
fn log_in(_: Anyone<NoLimit>, request: Request) -> Response {
  members.log_in_by_name(request, database)
}

fn log_out(caller: SignedIn<Text>, request: Request) -> Response {
  members.log_out(request, caller, database)
}
