// The teacher reviews an exercise's bugs.
import json { Json }
import server/http { Request, Staff }
import server/verbs { Verbs }
import ../review { Entry }
import ../state { database }

pub fn add_routes(edit router: http.Router<Text>) { router.read("GET /exercises/:id/bugs", list) }

data Entries is Json { bugs: List<Entry> }

fn list(_: Staff<Text>, request: Request, id: Str) -> Entries {
  class = database.members()
  database.read(request, state => Entries { bugs: review.entries(state, class, id) })
}
