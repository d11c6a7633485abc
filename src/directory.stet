// The route that answers whether a grant works.
import json { Json }
import server/http { Request, SignedIn }
import server/verbs { Verbs }
import ./decision { Status }
import ./grants { Grant, Name }
import ./lookup
import ./state { database }

pub fn add_routes(edit router: http.Router<Text>) {
  router.read("GET /recoveries/:id/access", check_access)
}

data Question is http.Query { department: Name, person: Name, permission: Name }
data Answer is Json { allowed: Bool, status: Status }

fn check_access(_: SignedIn<Text>, request: Request, id: Str, question: Question) -> Answer {
  Question { department, person, permission } = question
  grant = Grant { department, person, permission }
  status = database.read(request, state => lookup.status(state, id, grant))
  Answer { allowed: status.is_allowed, status }
}
