import io
import tasks
import server/members
import server/rules
import server/saved_state
import server/scenarios { anonymous, kill, main_host, run_command, start }
import ../classroom { try_to_join, try_to_log_in, with_server }
import ../main as service

with scenarios

test "joining takes the class's code" {
  with_server(() => {
    expect try_to_join("aziza", each("", "chors", "Chorsu")).status() == 403
    expect try_to_join("aziza", "chorsu").status() == 201
  })
}

test "only someone who has the code learns that a name is taken" {
  with_server(() => {
    expect try_to_join("teacher", "a guess").status() == 403
    expect try_to_join("teacher", "chorsu").status() == 409
  })
}

test "logging out ends that session, and not the student's other one" {
  with_server(() => {
    (first, second) = (classroom.join("aziza"), classroom.log_in("aziza"))
    expect first.post("/logout", "").status() == 204
    expect first.get("/exercises").status() == 401 and second.get("/exercises").status() == 200
  })
}

// A scene begins with an empty folder called "data", so this is another.
fn has_data_folder() -> Bool { main_host().run_function(() => io.exists("new-data")) }

test "a start without the class's code is refused, and makes no data folder" {
  settings = ["TEACHER_NAME=teacher", "TEACHER_PASSWORD=teacher password", "DATA=new-data"]
  scenarios.run(service.main, autostart: false, settings, () => {
    refused = run_command("")
    expect refused.exit_code == 2 and refused.stderr.contains("CLASS_CODE")
    expect not has_data_folder()

    start(["CLASS_CODE=chorsu"])
    expect has_data_folder()
  })
}

// Returns "joined", or the refusal's status and code.
fn outcome(name: Str) -> Text {
  reply = try_to_join(name, "chorsu")
  if reply.status() == 201 { "joined" } else { "{reply.status()} {reply.text_at("error")}" }
}

test "a name is taken whichever apostrophe it has, until its student is removed" {
  with_server(() => {
    id = try_to_join("G'ayrat Aliyev", "chorsu").text_at("id")
    kill()
    start([])
    for name in ["G\u{2018}ayrat Aliyev", "g\u{2bb}ayrat  aliyev"] {
      expect outcome(name) == "409 taken" and try_to_join(name, "a guess").status() == 403
      expect try_to_log_in(name, "{name} password").status() == 401
      expect try_to_log_in(name, "G'ayrat Aliyev password").status() == 401
    }

    expect outcome("Gayrat Aliyev") == "joined"

    teacher = classroom.log_in("teacher")
    expect teacher.delete("/students/{id}").status() == 204
    expect outcome("G\u{2018}ayrat Aliyev") == "joined"
    expect teacher.get("/students").text_at("items.1.name") == "G\u{2018}ayrat Aliyev"
  })
}

test "a name can be in Latin or in Cyrillic, but not in both" {
  with_server(() => {
    refused = try_to_join("\u{410}ziza", "chorsu")
    expect refused.status() == 400 and refused.text_at("error") == "bad_name"
    expect refused.text_at("message").contains("Cyrillic")
    expect try_to_join("\u{410}ziza", "a guess").status() == 403
    expect outcome("Aziza") == "joined" and outcome("Азиза") == "joined"
  })
}

test "of two matching names that join at the same moment, just one gets in" {
  with_server(() => {
    outcomes =
      simulate(only: [], () => tasks.map_index(2, i => outcome(["O'tkir", "O\u{2019}tkir"][i])))
    expect outcomes.sorted() == ["409 taken", "joined"]
    expect classroom.log_in("teacher").get("/students").int_at("items.size") == 1
  })
}

test "a bad password is refused before a matching name is" {
  with_server(() => {
    expect outcome("O'tkir") == "joined"
    form = `{"name":"O’tkir","password":"short","class_code":"chorsu"}`
    expect anonymous().post("/join", form).text_at("error") == "bad_password"
  })
}

test "a full class still says that a matching name is taken" {
  set_time_limit(120s)
  with_server(() => {
    for number in 0..199 { expect outcome("O'tkir {number}") == "joined" }
    expect outcome("O\u{2019}tkir 0") == "409 taken" and outcome("Aziza") == "507 full"
  })
}

const older_names: List<Text> = ["G'ayrat", "G\u{2018}ayrat", "\u{410}ziza"]

// The service, on data from a release that let those names join.
fn main() -> u8 {
  with saved_state.Store = database.open() {
    for name in older_names {
      hash = members.hash_password("{name} password", database)
      database.change(rules.no_caller(), (_, tx) => {
        _ = members.add_account(edit tx, name, hash, database)
      })
    }
  }

  service.main()
}

test "names in older data still log in to their own accounts, and are taken" {
  scenarios.run(main, settings: ["CLASS_CODE=chorsu"], () => {
    for name in older_names {
      expect try_to_log_in(name, "{name} password").text_at("name") == name
    }

    expect outcome("G\u{2019}ayrat") == "409 taken"
  })
}

// What a reader sees in a name, and the ways to type it, which have a | between them.
table Sign       | alphabet: Alphabet | typed: Str {
  apostrophe     | :other             | "'|`|\u{2bb}|\u{2bc}|\u{2018}|\u{2019}"
  gap            | :other             | " |  |   "
  prime          | :other             | "\u{2032}"
  latin_a        | :ascii             | "a|A"
  latin_z        | :ascii             | "z|Z"
  double_s       | :ascii             | "ss|SS"
  sharp_s        | :other             | "ß|\u{1e9e}"
  sigma          | :other             | "σ|ς|Σ"
  persian_word   | :other             | "\u{645}\u{6cc}\u{62e}|\u{645}\u{6cc}\u{200c}\u{62e}"
  before_range   | :other             | "\u{3ff}"
  first_in_range | :cyrillic          | "\u{400}"
  cyrillic_a     | :cyrillic          | "\u{430}|\u{410}"
  short_i        | :cyrillic          | "\u{439}|\u{419}|\u{438}\u{306}"
  last_in_range  | :cyrillic          | "\u{4ff}"
  after_range    | :other             | "\u{500}"
}

type Alphabet = ascii | cyrillic | other

fn Sign.spellings(self) -> List<Str> { @typed.split('|').list() }

// The digits keep a space from either end.
fn spell(signs: [Sign], choices: [u8]) -> Text {
  var name = "1"
  for at, sign in signs {
    name += sign.spellings()[Int(choices[at]) % sign.spellings().size]
  }

  name + "1"
}

// Adds the name to those in the class, if it should get in.
fn expected_outcome(edit class: List<List<Sign>>, signs: [Sign]) -> Text {
  if signs.any(sign => sign.alphabet is :ascii) and signs.any(sign => sign.alphabet is :cyrillic) {
    return "400 bad_name"
  }

  var seen = List<Sign>()
  for sign in signs {
    if sign is not :gap or seen.last() is not some(:gap) { seen.push(sign) }
  }

  if class.has(seen) { return "409 taken" }
  class.push(seen)
  "joined"
}

test "each sign is one name however it's typed, and no two signs are the same" {
  with_server(() => {
    beside = each(Sign.apostrophe, Sign.latin_a, Sign.cyrillic_a)
    var class = List<List<Sign>>()
    for sign in Sign.all {
      for choice in 0..sign.spellings().size {
        name = spell([beside, sign], [u8(choice), u8(choice)])
        expect (name, outcome(name)) == (name, expected_outcome(edit class, [beside, sign]))
      }
    }
  })
}

type Signs = List<Sign> where it.size <= 5

// Someone types one of two names in their own way.
data Attempt { is_first: Bool, choices: [u8; 5] }
type Attempts = List<Attempt> where it.size <= 8

test "a name gets in just when it has one alphabet, and reads as no account's does" (
  first: Signs,
  second: Signs,
  as_teacher: Attempt?,
  attempts: Attempts,
) {
  set_time_limit(120s)
  with_server(() => {
    var class = List<List<Sign>>(), students = List<Text>()
    teacher = classroom.log_in("teacher")
    if as_teacher is some(Attempt { is_first, choices }) {
      signs = if is_first { first } else { second }
      start(["TEACHER_NAME={spell(signs, choices)}", "TEACHER_PASSWORD=colleague password"])
      _ = expected_outcome(edit class, signs)
    }

    for Attempt { is_first, choices } in attempts {
      signs = if is_first { first } else { second }
      (name, expected) = (spell(signs, choices), expected_outcome(edit class, signs))
      expect outcome(name) == expected
      if expected == "joined" { students.push(name) }
    }

    listed = teacher.get("/students")
    expect listed.int_at("items.size") == students.size
    for at, name in students { expect listed.text_at("items.{at}.name") == name }
  })
}
