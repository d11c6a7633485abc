// The routes that open a recovery and show how it stands.
import error
import json { Json }
import server/http { Created, Reply, Request, Response, SignedIn }
import server/verbs { Verbs }
import ./callers { Operator }
import ./coverage { Coverage }
import ./grants { Grants, Name, Position }
import ./lookup
import ./state { database, Recovery, Return }
import ./stretches { StretchView }

// Room for a whole directory, with every name at its longest.
pub const whole_directory = http.Options { max_body: 64 << 20, memory: 1 << 30, cpu: 10s }

pub fn add_routes(edit router: http.Router<Text>) {
  // allow(mass-assignment): a Grant is just three names, all of which the operator supplies.
  router.with(whole_directory, group => group.write("POST /recoveries", open))
  router.read("GET /recoveries/:id", show)
}

type Essential = List<Name> where it.size <= 1_000

data NewRecovery is Json { id: Name, snapshot_at: Position, essential: Essential, grants: Grants }

data RecoveryView {
  id: Text,
  snapshot_at: Int,
  essential: List<Name>,
  journal_end: Position?,
  missing: List<StretchView>,
  disputed: List<StretchView>,
  returned: Return?,
}

RecoveryView is Json { writes_null = true }

fn view(id: Str, recovery: Recovery) -> RecoveryView {
  RecoveryView {
    id,
    snapshot_at: recovery.snapshot_at,
    essential: recovery.essential.keys().sorted(),
    journal_end: recovery.coverage.end(),
    missing: recovery.missing().view(),
    disputed: recovery.coverage.disputed().view(),
    returned: recovery.returned,
  }
}

fn show(_: SignedIn<Text>, request: Request, id: Str) -> RecoveryView {
  database.read(request, state => view(id, lookup.recovery(state, id)))
}

fn open(operator: Operator, request: Request, new: NewRecovery) -> Response {
  rosters = grants.rosters(new.grants)
  database.write(request, operator.caller, (state, _) => {
    if state.recoveries.has(new.id) { fail error.conflict(code: "id_taken") }
    recovery = Recovery {
      snapshot_at: new.snapshot_at,
      essential: Set.of(new.essential),
      coverage: Coverage { highest: new.snapshot_at },
    }

    state.recoveries.insert(new.id, recovery)
    for department, roster in rosters {
      state.snapshots.insert((new.id, department), Frozen.of(roster))
      state.list_department(new.id, department)
    }

    Created(view(new.id, recovery)).respond()
  })
}
