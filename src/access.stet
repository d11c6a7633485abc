// The route that answers whether a grant works.
import json { Json }
import server/http { Request, SignedIn }
import server/verbs { Verbs }
import ./decision { Status }
import ./grants { Grant, Name, Position }
import ./lookup
import ./merge
import ./state { database, State }
import ./stored

pub fn add_routes(edit router: http.Router<Text>) {
  router.read("GET /recoveries/:id/access", check_access)
}

data Question is http.Query { department: Name, person: Name, permission: Name }
data Answer is Json { allowed: Bool, status: Status }

fn check_access(_: SignedIn<Text>, request: Request, id: Str, question: Question) -> Answer {
  // The reply is `answer`'s, for the recovery and the grant that were asked about.
  claim if succeeds {
    any answer(_, asked_id, grant) returned given {
      given == result
        and asked_id == id
        and (grant.department, grant.person, grant.permission)
          == (question.department, question.person, question.permission)
    }
  }

  Question { department, person, permission } = question
  grant = Grant { department, person, permission }
  database.read(request, state => answer(state, id, grant))
}

// The claims are NOTES.md's rules, for whatever the tables hold.
fn answer(state: State, id: Str, grant: Grant) -> Answer {
  spec facts = stored.facts(state, id, grant)
  spec granted_at = facts.standing.granted_at
  spec withdrawn_at = facts.standing.withdrawn_at
  spec known = stored.recovery(state, id).coverage
  spec main = stored.at_main(state, id, grant)
  spec is_cleared = facts.is_essential or not stored.is_limited(state, id, grant.department)

  claim succeeds == state.recoveries.has(id)
  claim if succeeds and result.allowed { stored.is_open(state, id) }

  // Rule 11: it's the status that the pages show.
  claim if succeeds {
    result.status == lookup.agreed_status(state, id, grant)
      and result.allowed == result.status.is_allowed
  }

  // Rule 9: nothing of a barred person's works, before the return or after it.
  claim if succeeds and stored.is_barred(state, id, grant.person) { not result.allowed }

  // Rule 1: a withdrawal is undone only by a newer grant, or by a supervisor who overrode it.
  claim if succeeds and result.allowed and withdrawn_at > 0 {
    facts.is_granted_again() or facts.is_overridden()
  }

  // Rule 8: a disputed entry undoes no withdrawal, and nor does the snapshot if every entry between
  // the two is there.
  claim if succeeds and result.allowed and withdrawn_at > 0 and not facts.is_overridden() {
    has_gap = any number: Position {
      withdrawn_at < number <= facts.snapshot_at and known.unseen.has(number)
    }

    (granted_at > withdrawn_at and known.undisputed.has(granted_at))
      or (facts.is_in_snapshot and has_gap)
  }

  // Rule 3: until the return, these grants work, and no others do.
  claim if succeeds and stored.is_ongoing(state, id) {
    result.allowed
        == (not facts.is_barred
          and (facts.is_given()
            or (facts.outlasts_withdrawals()
              and facts.emergency.withdrawal is none
              and is_cleared)))
      and (result.status is :barred) == facts.is_barred
  }

  // After it, what the main site has or a supervisor kept works, unless it's in conflict.
  claim if succeeds and stored.is_open(state, id) and stored.has_returned(state, id) {
    result.allowed
        == ((main.has_grant or merge.is_kept_in_force(facts))
          and not merge.is_in_conflict(facts, main))
      and (result.status is :conflict) == merge.is_in_conflict(facts, main)
  }

  // Rules 4 and 5: after the return, what nobody kept works only if neither site withdrew it.
  claim if succeeds and result.allowed and stored.has_returned(state, id) {
    merge.is_marked_kept(facts)
      or (main.has_grant and facts.emergency.withdrawal is none and not facts.stays_withdrawn())
  }

  // And what a supervisor kept never just ends: it works, or people are asked to settle it.
  claim if succeeds and stored.is_open(state, id) and stored.has_returned(state, id) {
    if merge.is_marked_kept(facts) { result.allowed or result.status is :conflict }
  }

  status = lookup.status(state, id, grant)
  Answer { allowed: status.is_allowed, status }
}
