// The routes by which supervisors grant and withdraw access during a recovery.
import error
import json { Json }
import server/http { Request, Response, SignedIn }
import server/saved_state { Tx }
import server/verbs { Verbs }
import ./callers { Signature, Supervisor }
import ./decision { Facts, Status }
import ./emergency { CancelledGrant, Emergency, EmergencyGrant }
import ./grants { Grant, Name, Position }
import ./lookup
import ./paging { WantedPage }
import ./reasons { Reason, SignedReason }
import ./state { database, key_of, State }
import ./stored

pub fn add_routes(edit router: http.Router<Text>) {
  router.write("POST /recoveries/:id/emergency/grant", add_grant)
  router.write("POST /recoveries/:id/emergency/withdraw", add_withdrawal)

  // allow(mass-assignment): a Grant is just three names, all of which the supervisor supplies.
  router.write("POST /recoveries/:id/emergency/keep", add_keep)
  router.write("POST /recoveries/:id/emergency/cancel", add_cancellation)
  router.read("GET /recoveries/:id/emergency", list)
}

// This and `Ending` spell out the grant's fields. With a `format.Flat<Grant>`, a 400 would no
// longer name the first bad field that was sent.
data NewGrant is Json {
  department: Name,
  person: Name,
  permission: Name,
  reason: Reason,
  overrides_withdrawal: Bool = false,
}

fn NewGrant.target(self) -> Grant {
  Grant { department: @department, person: @person, permission: @permission }
}

fn add_grant(supervisor: Supervisor, request: Request, id: Str, new: NewGrant) -> Response {
  target = new.target()
  database.write(request, supervisor.caller, (state, tx) => {
    signed = callers.signature(tx)
    grant_access(edit state, id, target, new.reason, new.overrides_withdrawal, signed)
    log(edit tx, "granted", target, "to")
    http.empty(204)
  })
}

pub fn grant_access(
  edit state: State,
  id: Str,
  target: Grant,
  reason: Reason,
  overrides_withdrawal: Bool,
  signed: Signature,
) {
  spec was = stored.facts(old state, id, target)

  // What was withdrawn is only granted on purpose.
  claim succeeds
    == (stored.is_ongoing(old state, id)
      and not was.is_barred
      and not was.is_given()
      and (overrides_withdrawal
        or not (was.stays_withdrawn() or was.emergency.withdrawal is not none)))

  // It's in force, isn't kept, and overrides no withdrawal that has yet to turn up.
  claim if succeeds {
    now = stored.facts(state, id, target)
    now.is_given()
      and now.emergency.withdrawal == was.emergency.withdrawal
      and now.emergency.grant is some(given)
      and (given.signed, given.reason) == (signed, reason)
      and given.kept is none
      and given.overrides <= if overrides_withdrawal { was.standing.withdrawn_at } else { 0 }
  }

  claim changes_only(old state, state, id, target)

  facts = unbarred_facts(state, id, target)
  if facts.has_emergency_grant() {
    fail error.conflict("it already has an emergency grant", code: "already_granted")
  }

  if (facts.is_withdrawn() or facts.emergency.withdrawal is not none) and not overrides_withdrawal {
    fail error.conflict("it was withdrawn, so this needs overrides_withdrawal", code: "withdrawn")
  }

  overrides = if facts.is_withdrawn() { facts.standing.withdrawn_at } else { 0 }
  given = EmergencyGrant { signed, reason, overrides }
  save(edit state, id, target, Emergency { ..facts.emergency, grant: given, cancelled: none })
}

// What a supervisor sends to withdraw a grant, or to cancel an emergency one.
data Ending is Json { department: Name, person: Name, permission: Name, reason: Reason }

fn Ending.target(self) -> Grant {
  Grant { department: @department, person: @person, permission: @permission }
}

// A grant that isn't known can be withdrawn, since a missing entry may have it. Saying what was
// there lets the supervisor notice a mistyped name.
data Withdrawn is Json { was: Status }

fn add_withdrawal(supervisor: Supervisor, request: Request, id: Str, new: Ending) -> Response {
  target = new.target()
  database.write(request, supervisor.caller, (state, tx) => {
    was = lookup.status(state, id, target)
    withdraw_access(edit state, id, target, new.reason, callers.signature(tx))
    tx.allow_when_full()
    log(edit tx, "withdrew", target, "from")
    http.json_of(200, Withdrawn { was })
  })
}

pub fn withdraw_access(
  edit state: State,
  id: Str,
  target: Grant,
  reason: Reason,
  signed: Signature,
) {
  claim succeeds == stored.is_ongoing(old state, id)

  // It ends any emergency grant, even one that was kept.
  claim if succeeds {
    stored.emergency(state, id, target)
        is Emergency { withdrawal: some(made), grant: none, cancelled: none }
      and (made.signed, made.reason) == (signed, reason)
  }

  claim changes_only(old state, state, id, target)

  _ = lookup.ongoing_recovery(state, id)
  save(edit state, id, target, Emergency { withdrawal: SignedReason { signed, reason } })
}

fn add_keep(supervisor: Supervisor, request: Request, id: Str, target: Grant) -> Response {
  database.write(request, supervisor.caller, (state, tx) => {
    keep_grant(edit state, id, target, callers.signature(tx))
    log(edit tx, "kept", target, "for")
    http.empty(204)
  })
}

pub fn keep_grant(edit state: State, id: Str, target: Grant, signed: Signature) {
  spec was = stored.facts(old state, id, target)

  claim succeeds == (stored.is_ongoing(old state, id) and not was.is_barred and was.is_given())
  claim if succeeds {
    was.emergency.grant is some(before)
      and stored.emergency(state, id, target)
        == Emergency { ..was.emergency, grant: EmergencyGrant { ..before, kept: signed } }
  }

  claim changes_only(old state, state, id, target)

  facts = unbarred_facts(state, id, target)
  if facts.emergency.grant is some(given) and facts.has_emergency_grant() {
    kept = EmergencyGrant { ..given, kept: signed }
    return save(edit state, id, target, Emergency { ..facts.emergency, grant: kept })
  }

  fail error.conflict("it has no emergency grant in force", code: "no_emergency_grant")
}

fn add_cancellation(supervisor: Supervisor, request: Request, id: Str, new: Ending) -> Response {
  target = new.target()
  database.write(request, supervisor.caller, (state, tx) => {
    cancel_grant(edit state, id, target, new.reason, callers.signature(tx))
    tx.allow_when_full()
    log(edit tx, "cancelled", target, "for")
    http.empty(204)
  })
}

pub fn cancel_grant(edit state: State, id: Str, target: Grant, reason: Reason, signed: Signature) {
  spec was = stored.facts(old state, id, target)

  claim succeeds == (stored.is_ongoing(old state, id) and was.emergency.grant is not none)

  // Any earlier withdrawal stays, and none is made.
  claim if succeeds {
    stored.emergency(state, id, target)
        is Emergency { withdrawal, grant: none, cancelled: some(made) }
      and withdrawal == was.emergency.withdrawal
      and was.emergency.grant == made.grant
      and made.cancellation == SignedReason { signed, reason }
  }

  claim changes_only(old state, state, id, target)

  // Rule 14: it gives nobody access, since it only changes a status that was allowed.
  claim every grant: Grant {
    before = lookup.agreed_status(old state, id, grant)
    lookup.agreed_status(state, id, grant) == before or (grant == target and before is :emergency)
  }

  // And the holder still has what's theirs in their own right.
  claim if succeeds
      and was.outlasts_withdrawals()
      and was.emergency.withdrawal is none
      and not was.is_barred {
    is_cleared = was.is_essential or not stored.is_limited(old state, id, target.department)
    lookup.agreed_status(state, id, target) == if is_cleared { :held } else { :limited }
  }

  facts = lookup.facts(state, id, lookup.ongoing_recovery(state, id), target)
  given = facts.emergency.grant
    else fail error.conflict("it has no emergency grant to cancel", code: "no_emergency_grant")
  cancelled = CancelledGrant { grant: given, cancellation: SignedReason { signed, reason } }
  save(edit state, id, target, Emergency { ..facts.emergency, grant: none, cancelled })
}

// Logs a change once it's saved, as in "sam granted order in icu to ann".
fn log(edit tx: Tx, verb: Literal, target: Grant, preposition: Literal) {
  Grant { department, person, permission } = target
  tx.log_after_commit("{tx.user_id} {verb} {permission} in {department} {preposition} {person}")
}

// The facts of a grant that a supervisor wants to make or keep.
fn unbarred_facts(state: State, id: Str, target: Grant) -> Facts {
  facts = lookup.facts(state, id, lookup.ongoing_recovery(state, id), target)
  if facts.is_barred { fail error.conflict("its holder is barred", code: "barred") }
  facts
}

// Whether nothing that decides access has changed, apart from this grant's emergency changes.
spec fn changes_only(before: State, after: State, id: Str, target: Grant) -> Bool {
  identical(after, State {
    ..before,
    emergencies: after.emergencies,
    departments: after.departments,
  })
    and after.emergencies.differs_only_at(
      before.emergencies,
      (id, target.department, target.person, target.permission),
    )
    and stored.has_same_departments(before, after)
}

fn save(edit state: State, id: Str, target: Grant, take emergency: Emergency) {
  state.emergencies.put(key_of(id, target), emergency)
  state.list_department(id, target.department)
}

data GrantView is Json {
  signed: Signature,
  reason: Reason,
  overrides: Position,
  kept: Signature?,
  cancelled: SignedReason?,
}

fn grant_view(made: Emergency) -> GrantView? {
  EmergencyGrant { signed, reason, overrides, kept } = try (made.grant else made.cancelled?.grant)
  GrantView { signed, reason, overrides, kept, cancelled: made.cancelled?.cancellation }
}

data ChangeView {
  department: Text,
  person: Text,
  permission: Text,
  withdrawal: SignedReason?,
  grant: GrantView?,
}

data Changes { changes: List<ChangeView>, next: Text? }
Changes is Json { writes_null = true }

fn list(_: SignedIn<Text>, request: Request, id: Str, wanted: WantedPage) -> Changes {
  database.read(request, state => {
    _ = lookup.recovery(state, id)
    rows = state.emergencies.all().under(id)
    page = rows.page(wanted.from, wanted.limit, ((_, department, person, permission), made) => {
      some(ChangeView {
        department,
        person,
        permission,
        withdrawal: made.withdrawal,
        grant: grant_view(made),
      })
    })

    Changes { changes: page.items, next: page.next }
  })
}
