// The routes by which supervisors grant and withdraw access during a recovery.
import error
import json { Json }
import server/http { Request, Response, SignedIn }
import server/verbs { Verbs }
import ./callers { Signature, Supervisor }
import ./decision { Facts, Status }
import ./emergency { CancelledGrant, Emergency, EmergencyGrant }
import ./grants { Grant, Name, Position }
import ./lookup
import ./paging { WantedPage }
import ./reasons { Reason, SignedReason }
import ./state { database, key_of, State }
import ./stored

pub fn add_routes(edit router: http.Router<Text>) {
  router.write("POST /recoveries/:id/emergency/grant", add_grant)
  router.write("POST /recoveries/:id/emergency/withdraw", add_withdrawal)
  router.write("POST /recoveries/:id/emergency/keep", add_keep)
  router.write("POST /recoveries/:id/emergency/cancel", add_cancellation)
  router.read("GET /recoveries/:id/emergency", list)
}

data NewGrant is Json {
  department: Name,
  person: Name,
  permission: Name,
  reason: Reason,
  overrides_withdrawal: Bool = false,
}

fn add_grant(supervisor: Supervisor, request: Request, id: Str, new: NewGrant) -> Response {
  NewGrant { department, person, permission, reason, overrides_withdrawal } = new
  target = Grant { department, person, permission }
  database.write(request, supervisor.caller, (state, tx) => {
    grant_access(edit state, id, target, reason, overrides_withdrawal, callers.signature(tx))
    tx.log_after_commit("{tx.user_id} granted {permission} in {department} to {person}")
    http.empty(204)
  })
}

pub fn grant_access(
  edit state: State,
  id: Str,
  target: Grant,
  reason: Reason,
  overrides_withdrawal: Bool,
  signed: Signature,
) {
  spec was = stored.facts(old state, id, target)

  // What was withdrawn is only granted on purpose.
  claim succeeds
    == (stored.is_ongoing(old state, id)
      and not was.is_barred
      and not was.is_given()
      and (overrides_withdrawal
        or not (was.stays_withdrawn() or was.emergency.withdrawal is not none)))

  // It's in force, isn't kept, and overrides no withdrawal that has yet to turn up.
  claim if succeeds {
    now = stored.facts(state, id, target)
    now.is_given()
      and now.emergency.withdrawal == was.emergency.withdrawal
      and now.emergency.grant is some(given)
      and (given.signed, given.reason) == (signed, reason)
      and given.kept is none
      and given.overrides <= if overrides_withdrawal { was.standing.withdrawn_at } else { 0 }
  }

  claim changes_only(old state, state, id, target)

  facts = unbarred_facts(state, id, target)
  if facts.has_emergency_grant() {
    fail error.conflict("it already has an emergency grant", code: "already_granted")
  }

  if (facts.is_withdrawn() or facts.emergency.withdrawal is not none) and not overrides_withdrawal {
    fail error.conflict("it was withdrawn, so this needs overrides_withdrawal", code: "withdrawn")
  }

  overrides = if facts.is_withdrawn() { facts.standing.withdrawn_at } else { 0 }
  given = EmergencyGrant { signed, reason, overrides }
  save(edit state, id, target, Emergency { ..facts.emergency, grant: given, cancelled: none })
}

data NewWithdrawal is Json { department: Name, person: Name, permission: Name, reason: Reason }

// A grant that isn't known can be withdrawn, since a missing entry may have it. Saying what was
// there lets the supervisor notice a mistyped name.
data Withdrawn is Json { was: Status }

fn add_withdrawal(
  supervisor: Supervisor,
  request: Request,
  id: Str,
  new: NewWithdrawal,
) -> Response {
  NewWithdrawal { department, person, permission, reason } = new
  target = Grant { department, person, permission }
  database.write(request, supervisor.caller, (state, tx) => {
    was = lookup.status(state, id, target)
    withdraw_access(edit state, id, target, reason, callers.signature(tx))
    tx.allow_when_full()
    tx.log_after_commit("{tx.user_id} withdrew {permission} in {department} from {person}")
    http.json_of(200, Withdrawn { was })
  })
}

pub fn withdraw_access(
  edit state: State,
  id: Str,
  target: Grant,
  reason: Reason,
  signed: Signature,
) {
  claim succeeds == stored.is_ongoing(old state, id)

  // It ends any emergency grant, even one that was kept.
  claim if succeeds {
    stored.emergency(state, id, target)
        is Emergency { withdrawal: some(made), grant: none, cancelled: none }
      and (made.signed, made.reason) == (signed, reason)
  }

  claim changes_only(old state, state, id, target)

  _ = lookup.ongoing_recovery(state, id)
  save(edit state, id, target, Emergency { withdrawal: SignedReason { signed, reason } })
}

data Keep is Json { department: Name, person: Name, permission: Name }

fn add_keep(supervisor: Supervisor, request: Request, id: Str, keep: Keep) -> Response {
  Keep { department, person, permission } = keep
  database.write(request, supervisor.caller, (state, tx) => {
    keep_grant(edit state, id, Grant { department, person, permission }, callers.signature(tx))
    tx.log_after_commit("{tx.user_id} kept {permission} in {department} for {person}")
    http.empty(204)
  })
}

pub fn keep_grant(edit state: State, id: Str, target: Grant, signed: Signature) {
  spec was = stored.facts(old state, id, target)

  claim succeeds == (stored.is_ongoing(old state, id) and not was.is_barred and was.is_given())
  claim if succeeds {
    was.emergency.grant is some(before)
      and stored.emergency(state, id, target)
        == Emergency { ..was.emergency, grant: EmergencyGrant { ..before, kept: signed } }
  }

  claim changes_only(old state, state, id, target)

  facts = unbarred_facts(state, id, target)
  if facts.emergency.grant is some(given) and facts.has_emergency_grant() {
    kept = EmergencyGrant { ..given, kept: signed }
    return save(edit state, id, target, Emergency { ..facts.emergency, grant: kept })
  }

  fail error.conflict("it has no emergency grant in force", code: "no_emergency_grant")
}

data NewCancellation is Json { department: Name, person: Name, permission: Name, reason: Reason }

fn add_cancellation(
  supervisor: Supervisor,
  request: Request,
  id: Str,
  new: NewCancellation,
) -> Response {
  NewCancellation { department, person, permission, reason } = new
  target = Grant { department, person, permission }
  database.write(request, supervisor.caller, (state, tx) => {
    cancel_grant(edit state, id, target, reason, callers.signature(tx))
    tx.allow_when_full()
    tx.log_after_commit("{tx.user_id} cancelled {permission} in {department} for {person}")
    http.empty(204)
  })
}

pub fn cancel_grant(edit state: State, id: Str, target: Grant, reason: Reason, signed: Signature) {
  spec was = stored.facts(old state, id, target)

  claim succeeds == (stored.is_ongoing(old state, id) and was.emergency.grant is not none)

  // Any earlier withdrawal stays, and none is made.
  claim if succeeds {
    stored.emergency(state, id, target)
        is Emergency { withdrawal, grant: none, cancelled: some(made) }
      and withdrawal == was.emergency.withdrawal
      and was.emergency.grant == made.grant
      and made.cancellation == SignedReason { signed, reason }
  }

  claim changes_only(old state, state, id, target)

  // Rule 14: it gives nobody access, since it only changes a status that was allowed.
  claim every grant: Grant {
    before = lookup.agreed_status(old state, id, grant)
    lookup.agreed_status(state, id, grant) == before or (grant == target and before is :emergency)
  }

  // And the holder still has what's theirs in their own right.
  claim if succeeds
      and was.outlasts_withdrawals()
      and was.emergency.withdrawal is none
      and not was.is_barred {
    is_cleared = was.is_essential or not stored.is_limited(old state, id, target.department)
    lookup.agreed_status(state, id, target) == if is_cleared { :held } else { :limited }
  }

  facts = lookup.facts(state, id, lookup.ongoing_recovery(state, id), target)
  given = facts.emergency.grant
    else fail error.conflict("it has no emergency grant to cancel", code: "no_emergency_grant")
  cancelled = CancelledGrant { grant: given, cancellation: SignedReason { signed, reason } }
  save(edit state, id, target, Emergency { ..facts.emergency, grant: none, cancelled })
}

// The facts of a grant that a supervisor wants to make or keep.
fn unbarred_facts(state: State, id: Str, target: Grant) -> Facts {
  facts = lookup.facts(state, id, lookup.ongoing_recovery(state, id), target)
  if facts.is_barred { fail error.conflict("its holder is barred", code: "barred") }
  facts
}

// Whether nothing that decides access has changed, apart from this grant's emergency changes.
spec fn changes_only(before: State, after: State, id: Str, target: Grant) -> Bool {
  identical(after, State {
    ..before,
    emergencies: after.emergencies,
    departments: after.departments,
  })
    and after.emergencies.differs_only_at(
      before.emergencies,
      (id, target.department, target.person, target.permission),
    )
    and stored.has_same_departments(before, after)
}

fn save(edit state: State, id: Str, target: Grant, take emergency: Emergency) {
  state.emergencies.put(key_of(id, target), emergency)
  state.list_department(id, target.department)
}

data GrantView is Json {
  signed: Signature,
  reason: Reason,
  overrides: Position,
  kept: Signature?,
  cancelled: SignedReason?,
}

fn grant_view(made: Emergency) -> GrantView? {
  EmergencyGrant { signed, reason, overrides, kept } = try (made.grant else made.cancelled?.grant)
  GrantView { signed, reason, overrides, kept, cancelled: made.cancelled?.cancellation }
}

data ChangeView {
  department: Text,
  person: Text,
  permission: Text,
  withdrawal: SignedReason?,
  grant: GrantView?,
}

data Changes { changes: List<ChangeView>, next: Text? }
Changes is Json { writes_null = true }

fn list(_: SignedIn<Text>, request: Request, id: Str, wanted: WantedPage) -> Changes {
  database.read(request, state => {
    _ = lookup.recovery(state, id)
    rows = state.emergencies.all().under(id)
    page = rows.page(wanted.from, wanted.limit, ((_, department, person, permission), made) => {
      some(ChangeView {
        department,
        person,
        permission,
        withdrawal: made.withdrawal,
        grant: grant_view(made),
      })
    })

    Changes { changes: page.items, next: page.next }
  })
}
