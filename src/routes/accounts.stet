// Joining the class, and logging in and out.
import error
import json { Json }
import settings
import sha256
import server/account
import server/http { Anyone, NoLimit, Request, Response, SignedIn }
import server/members
import server/rate
import server/verbs { Verbs }
import ../names
import ../state { database }

pub fn add_routes(edit router: http.Router<Text>) {
  router.write("POST /logout", log_out)

  // These hash a password, so they get a longer time limit.
  router.with(members.slow, group => {
    group.write("POST /join", join)
    group.write("POST /login", log_in)
  })
}

// Runners run whatever a student submits, so joining takes a code that the teacher gives the class.
pub type ClassCode { digest: [u8; 32] }

pub fn read_class_code() -> ClassCode {
  code = settings.secret("CLASS_CODE") else fail settings.invalid("CLASS_CODE", "it isn't set")
  ClassCode { digest: sha256.sha256(code.expose()) }
}

fn ClassCode.matches(self, given: Str) -> Bool { sha256.sha256(given) == @digest }

// This slows down guesses at the code, and leaves room for a whole class behind one address.
type Joins {}

Joins is http.Limit {
  rate = rate.Rate { name: "joins", n: 600, per: 1h, burst: 600 }
}

data Joining is Json { name: Text, password: account.Password, class_code: Text }

fn join(_: Anyone<Joins>, request: Request, joining: Joining) -> Response {
  // This comes first, or a stranger could learn which names are taken.
  if not settings.Given<ClassCode>.get().matches(joining.class_code) {
    fail error.forbidden("that isn't the class's code", code: "wrong_class_code")
  }

  names.check_alphabet(joining.name)
  sign_up(request, joining) catch e { fail taken_before_full(e, joining.name) }
}

// The name is checked in the sign-up's own change, so two who join at once can't both pass. It
// can't be checked any sooner, since the library's limit on tries and its 400s have to come first.
fn sign_up(request: Request, joining: Joining) -> Response {
  login = members.Login(joining.name, joining.password)
  members.sign_up_and_log_in(request, login, database, (draft, student) => {
    if names.is_taken(draft.tx.members, student.name, student.id) { fail names.taken() }
    student.to_member().to_response(201)
  })
}

const no_room_status = 507

// The library refuses a full class before the name is checked, but a student who's already in it
// should hear `taken`.
fn taken_before_full(take refusal: error.Error, name: Str) -> error.Error {
  is_full = refusal.status == no_room_status
  if is_full and names.is_taken(database.members(), name) { names.taken() } else { refusal }
}

// server/members limits the rate itself.
fn log_in(_: Anyone<NoLimit>, request: Request) -> Response {
  members.log_in_by_name(request, database)
}

fn log_out(caller: SignedIn<Text>, request: Request) -> Response {
  members.log_out(request, caller, database)
}
