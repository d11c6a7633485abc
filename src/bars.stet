// The routes by which a supervisor stops all of a person's grants, and lets them work again.
import error
import json { Json }
import server/http { Request, Response }
import server/verbs { Verbs }
import ./bar { Bar }
import ./callers { Signature, Supervisor }
import ./grants { Grant, person_in_path, Name }
import ./holdings
import ./lookup
import ./reasons { Reason, SignedReason }
import ./state { database, State }
import ./stored

pub fn add_routes(edit router: http.Router<Text>) {
  router.with(http.Options { cpu: 10s, memory: 1 << 30 }, group => {
    group.write("POST /recoveries/:id/people/:name/bar", add_bar)
  })

  router.write("POST /recoveries/:id/people/:name/lift", add_lifting)
}

data Grounds is Json { reason: Reason }

// Someone who isn't known can be barred, since a missing entry may have them. Saying how many of
// their grants worked lets the supervisor notice a mistyped name.
data Barred is Json { stopped: Int }

fn add_bar(
  supervisor: Supervisor,
  request: Request,
  id: Str,
  name: Str,
  grounds: Grounds,
) -> Response {
  person = person_in_path(name)
  database.write(request, supervisor.caller, (state, tx) => {
    stopped = holdings.of_person(state, id, person).count(holding => holding.allowed)
    bar_person(edit state, id, person, grounds.reason, callers.signature(tx))
    tx.allow_when_full()
    tx.log_after_commit("{tx.user_id} barred {person}")
    http.json_of(200, Barred { stopped })
  })
}

pub fn bar_person(edit state: State, id: Str, person: Name, reason: Reason, signed: Signature) {
  claim succeeds
    == (stored.is_ongoing(old state, id) and not stored.is_barred(old state, id, person))
  claim if succeeds {
    state.bars.row((id, person)) == Bar { signed, reason, lifted: none }
  }

  claim changes_only(old state, state, id, person)
  claim spares_others(old state, state, id, person)

  _ = lookup.ongoing_recovery(state, id)
  if lookup.is_barred(state, id, person) {
    fail error.conflict("they're already barred", code: "already_barred")
  }

  state.bars.put((id, person), Bar { signed, reason })
}

fn add_lifting(
  supervisor: Supervisor,
  request: Request,
  id: Str,
  name: Str,
  grounds: Grounds,
) -> Response {
  person = person_in_path(name)
  database.write(request, supervisor.caller, (state, tx) => {
    lift_bar(edit state, id, person, grounds.reason, callers.signature(tx))
    tx.log_after_commit("{tx.user_id} lifted the bar on {person}")
    http.empty(204)
  })
}

pub fn lift_bar(edit state: State, id: Str, person: Name, reason: Reason, signed: Signature) {
  claim succeeds == (stored.is_ongoing(old state, id) and stored.is_barred(old state, id, person))
  claim if succeeds {
    (old state).bars.row((id, person)) is some(was)
      and state.bars.row((id, person)) == Bar { ..was, lifted: SignedReason { signed, reason } }
  }

  claim changes_only(old state, state, id, person)
  claim spares_others(old state, state, id, person)

  // It undoes no withdrawal. Only an emergency grant that was already in force outweighs one.
  claim every grant: Grant {
    was = stored.facts(old state, id, grant)
    if succeeds and (was.stays_withdrawn() or was.emergency.withdrawal is not none) {
      was.is_given() or not lookup.agreed_status(state, id, grant).is_allowed
    }
  }

  _ = lookup.ongoing_recovery(state, id)
  if not lookup.is_barred(state, id, person) {
    fail error.conflict("they aren't barred", code: "not_barred")
  }

  _ = state.bars.update((id, person), standing => {
    standing.lifted = SignedReason { signed, reason }
  })
}

// Whether nothing has changed, apart from this person's bar.
spec fn changes_only(before: State, after: State, id: Str, person: Str) -> Bool {
  identical(after, State { ..before, bars: after.bars })
    and after.bars.differs_only_at(before.bars, (id, person))
}

// Whether everyone else's grants have the statuses that they had.
spec fn spares_others(before: State, after: State, id: Str, person: Str) -> Bool {
  every grant: Grant {
    grant.person == person
      or lookup.agreed_status(after, id, grant) == lookup.agreed_status(before, id, grant)
  }
}
