// The routes that open a recovery, show how it stands and close it.
import error
import json { Json }
import server/http { Created, Reply, Request, Response, SignedIn }
import server/verbs { Verbs }
import ./callers { Operator, Signature }
import ./coverage { Coverage }
import ./grants { Grant, Grants, Name, Position, Roster }
import ./lookup
import ./state { database, save_rosters, Correction, Recovery, Return, State }
import ./stored
import ./stretches { StretchView }

// Room for a whole directory, with every name at its longest.
pub const whole_directory = http.Options { max_body: 64 << 20, memory: 1 << 30, cpu: 10s }

pub fn add_routes(edit router: http.Router<Text>) {
  // allow(mass-assignment): a Grant is just three names, all of which the operator supplies.
  router.with(whole_directory, group => group.write("POST /recoveries", open))
  router.read("GET /recoveries/:id", show)
  router.write("POST /recoveries/:id/close", close)
}

// An id is a segment of each of the recovery's paths.
type Id = Name where it != "." and it != "..", "can't be . or .."

type Essential = List<Name> where it.size <= 1_000

data NewRecovery is Json { id: Id, snapshot_at: Position, essential: Essential, grants: Grants }

data RecoveryView {
  id: Text,
  snapshot_at: Int,
  essential: List<Name>,
  journal_end: Position?,
  correction: Correction?,
  missing: List<StretchView>,
  disputed: List<StretchView>,
  returned: Return?,
  closed: Signature?,
}

RecoveryView is Json { writes_null = true }

fn view(id: Str, recovery: Recovery) -> RecoveryView {
  RecoveryView {
    id,
    snapshot_at: recovery.snapshot_at,
    essential: recovery.essential.keys().sorted(),
    journal_end: recovery.coverage.end(),
    correction: recovery.correction,
    missing: recovery.missing().view(),
    disputed: recovery.coverage.disputed().view(),
    returned: recovery.returned,
    closed: recovery.closed,
  }
}

fn show(_: SignedIn<Text>, request: Request, id: Str) -> RecoveryView {
  database.read(request, state => view(id, lookup.recovery(state, id)))
}

fn open(operator: Operator, request: Request, new: NewRecovery) -> Response {
  rosters = grants.rosters(new.grants)
  database.write(request, operator.caller, (state, _) => {
    open_recovery(edit state, new.id, new.snapshot_at, new.essential, rosters)
    Created(view(new.id, lookup.recovery(state, new.id))).respond()
  })
}

pub fn open_recovery(
  edit state: State,
  id: Str,
  snapshot_at: Position,
  essential: [Name],
  rosters: Map<Name, Roster>,
) {
  claim succeeds == not (old state).recoveries.has(id)
  claim if succeeds {
    opened = stored.recovery(state, id)
    stored.is_ongoing(state, id)
      and opened.snapshot_at == snapshot_at
      and opened.coverage.highest == snapshot_at
      and every permission: Name {
        opened.essential.has(permission) == essential.has(permission)
      }
  }

  // All that comes after the snapshot starts out missing.
  claim every number: Position {
    if succeeds and number > snapshot_at {
      stored.recovery(state, id).coverage.is_missing(snapshot_at, number)
    }
  }

  // The store's rules let no snapshot be saved before its recovery opens.
  claim every grant: Grant {
    if succeeds and not stored.lists((old state).snapshots, id, grant) {
      stored.lists(state.snapshots, id, grant) == grants.is_among(rosters, grant)
    }
  }

  if state.recoveries.has(id) { fail error.conflict(code: "id_taken") }
  coverage = Coverage { highest: snapshot_at }
  state.recoveries.insert(id, Recovery { snapshot_at, essential: Set.of(essential), coverage })
  save_rosters(edit state.snapshots, id, rosters)
  for department, _ in rosters { state.list_department(id, department) }
}

// A recovery hears nothing of later withdrawals, so a system that was left pointing at an old one
// has to be refused.
fn close(operator: Operator, request: Request, id: Str) -> Response {
  database.write(request, operator.caller, (state, tx) => {
    var recovery = lookup.recovery(state, id)
    if recovery.closed is not none { fail error.conflict(code: "already_closed") }
    recovery.closed = callers.signature(tx)
    state.recoveries.put(id, recovery)
    tx.allow_when_full()
    http.empty(204)
  })
}
