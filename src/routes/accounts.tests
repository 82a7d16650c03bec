import json
import settings
import tasks
import server/members
import server/rules
import server/saved_state
import server/scenarios { Reply, anonymous, kill, start }
import ../classroom { try_to_join, with_server }
import ../main as service

with scenarios

test "joining takes the class's code" {
  with_server(() => {
    expect try_to_join("aziza", each("", "chors", "Chorsu")).status() == 403
    expect try_to_join("aziza", "chorsu").status() == 201
  })
}

test "only someone who has the code learns that a name is taken" {
  with_server(() => {
    expect try_to_join("teacher", "a guess").status() == 403
    expect try_to_join("teacher", "chorsu").status() == 409
  })
}

// Returns "joined", or the refusal's status and code.
fn outcome(name: Str) -> Text {
  reply = try_to_join(name, "chorsu")
  if reply.status() == 201 { "joined" } else { "{reply.status()} {reply.text_at("error")}" }
}

fn try_to_log_in(name: Str, password: Str) -> Reply {
  anonymous().post("/login", json.object().put("name", name).put("password", password).finish())
}

test "a name is taken whichever apostrophe it has, until its student is removed" {
  with_server(() => {
    id = try_to_join("G'ayrat Aliyev", "chorsu").text_at("id")
    kill()
    start([])
    for name in ["G\u{2018}ayrat Aliyev", "g\u{2bb}ayrat  aliyev"] {
      expect outcome(name) == "409 taken" and try_to_join(name, "a guess").status() == 403
      expect try_to_log_in(name, "{name} password").status() == 401
      expect try_to_log_in(name, "G'ayrat Aliyev password").status() == 401
    }

    expect outcome("Gayrat Aliyev") == "joined"

    teacher = classroom.log_in("teacher")
    expect teacher.delete("/students/{id}").status() == 204
    expect outcome("G\u{2018}ayrat Aliyev") == "joined"
    expect teacher.get("/students").text_at("items.1.name") == "G\u{2018}ayrat Aliyev"
  })
}

test "a name can be in Latin or in Cyrillic, but not in both" {
  with_server(() => {
    refused = try_to_join("\u{410}ziza", "chorsu")
    expect refused.status() == 400 and refused.text_at("error") == "bad_name"
    expect refused.text_at("message").contains("Cyrillic")
    expect try_to_join("\u{410}ziza", "a guess").status() == 403
    expect outcome("Aziza") == "joined" and outcome("Азиза") == "joined"
  })
}

test "of two matching names that join at the same moment, just one gets in" {
  with_server(() => {
    outcomes =
      simulate(only: [], () => tasks.map_index(2, i => outcome(["O'tkir", "O\u{2019}tkir"][i])))
    expect outcomes.sorted() == ["409 taken", "joined"]
    expect classroom.log_in("teacher").get("/students").int_at("items.size") == 1
  })
}

test "a full class still says that a matching name is taken" {
  set_time_limit(120s)
  with_server(() => {
    for number in 0..199 { expect outcome("O'tkir {number}") == "joined" }
    expect outcome("O\u{2019}tkir 0") == "409 taken" and outcome("Aziza") == "507 full"
  })
}

const older_names: List<Text> = ["G'ayrat", "G\u{2018}ayrat", "\u{410}ziza"]

// The service, on data from a release that let those names join.
fn main() -> u8 {
  with saved_state.Store = database.open() {
    for name in older_names {
      hash = members.hash_password("{name} password", database)
      database.change(rules.no_caller(), (_, tx) => {
        _ = members.add_account(edit tx, name, hash, database)
      })
    }
  }

  service.main()
}

test "names in older data still log in to their own accounts, and are taken" {
  scenarios.run(main, settings: ["CLASS_CODE=chorsu"], () => {
    for name in older_names {
      expect try_to_log_in(name, "{name} password").text_at("name") == name
    }

    expect outcome("G\u{2019}ayrat") == "409 taken"
  })
}
