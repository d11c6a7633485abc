// The routes that read the restored directory.
import json { Json }
import server/http { Request, SignedIn }
import server/verbs { Verbs }
import ./decision { Status }
import ./grants { Grant, Name }
import ./lookup
import ./state { database }

pub fn add_routes(edit router: http.Router<Text>) {
  router.read("GET /recoveries/:id/access", check_access)
}

data Question is http.Query { department: Name, person: Name, permission: Name }
data Answer is Json { allowed: Bool, status: Status }

fn check_access(_: SignedIn<Text>, request: Request, id: Str, question: Question) -> Answer {
  Question { department, person, permission } = question
  status = database.read(request, state => {
    recovery = lookup.recovery(state, id)
    trust = lookup.department(state, id, department).trust(recovery.missing())
    decision.decide(
      lookup.facts(state, id, recovery, Grant { department, person, permission }),
      trust,
    )
  })

  Answer { allowed: status.is_allowed, status }
}
