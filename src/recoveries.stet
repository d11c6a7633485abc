// The routes that open a recovery, show how it stands and close it.
import error
import json { Json }
import server/http { Created, Reply, Request, Response, SignedIn }
import server/verbs { Verbs }
import ./callers { Operator, Signature }
import ./coverage { Coverage }
import ./grants { Grants, Name, Position }
import ./lookup
import ./state { database, Recovery, Return }
import ./stretches { StretchView }

// Room for a whole directory, with every name at its longest.
pub const whole_directory = http.Options { max_body: 64 << 20, memory: 1 << 30, cpu: 10s }

pub fn add_routes(edit router: http.Router<Text>) {
  // allow(mass-assignment): a Grant is just three names, all of which the operator supplies.
  router.with(whole_directory, group => group.write("POST /recoveries", open))
  router.read("GET /recoveries/:id", show)
  router.write("POST /recoveries/:id/close", close)
}

type Essential = List<Name> where it.size <= 1_000

data NewRecovery is Json { id: Name, snapshot_at: Position, essential: Essential, grants: Grants }

data RecoveryView {
  id: Text,
  snapshot_at: Int,
  essential: List<Name>,
  journal_end: Position?,
  missing: List<StretchView>,
  disputed: List<StretchView>,
  returned: Return?,
  closed: Signature?,
}

RecoveryView is Json { writes_null = true }

fn view(id: Str, recovery: Recovery) -> RecoveryView {
  RecoveryView {
    id,
    snapshot_at: recovery.snapshot_at,
    essential: recovery.essential.keys().sorted(),
    journal_end: recovery.coverage.end(),
    missing: recovery.missing().view(),
    disputed: recovery.coverage.disputed().view(),
    returned: recovery.returned,
    closed: recovery.closed,
  }
}

fn show(_: SignedIn<Text>, request: Request, id: Str) -> RecoveryView {
  database.read(request, state => view(id, lookup.recovery(state, id)))
}

fn open(operator: Operator, request: Request, new: NewRecovery) -> Response {
  rosters = grants.rosters(new.grants)
  database.write(request, operator.caller, (state, _) => {
    if state.recoveries.has(new.id) { fail error.conflict(code: "id_taken") }
    recovery = Recovery {
      snapshot_at: new.snapshot_at,
      essential: Set.of(new.essential),
      coverage: Coverage { highest: new.snapshot_at },
    }

    state.recoveries.insert(new.id, recovery)
    for department, roster in rosters {
      state.snapshots.insert((new.id, department), Frozen.of(roster))
      state.list_department(new.id, department)
    }

    Created(view(new.id, recovery)).respond()
  })
}

// A recovery hears nothing of later withdrawals, so a system that was left pointing at an old one
// has to be refused.
fn close(operator: Operator, request: Request, id: Str) -> Response {
  database.write(request, operator.caller, (state, tx) => {
    var recovery = lookup.recovery(state, id)
    if recovery.closed is not none { fail error.conflict(code: "already_closed") }
    recovery.closed = callers.signature(tx)
    state.recoveries.put(id, recovery)
    tx.allow_when_full()
    http.empty(204)
  })
}
