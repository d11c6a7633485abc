// The routes that open a recovery and show how it stands.
import error
import json { Json }
import server/http { Created, Reply, Request, Response }
import server/verbs { Verbs }
import ./callers { Operator }
import ./grants { Name, Position }
import ./state { database, Recovery }

pub fn add_routes(edit router: http.Router<Text>) { router.write("POST /recoveries", open) }

type Essential = List<Name> where it.size <= 1_000

data NewRecovery is Json { id: Name, snapshot_at: Position, essential: Essential }
data RecoveryView is Json { id: Text, snapshot_at: Int, essential: List<Name> }

fn view(id: Str, recovery: Recovery) -> RecoveryView {
  RecoveryView {
    id,
    snapshot_at: recovery.snapshot_at,
    essential: recovery.essential.keys().sorted(),
  }
}

fn open(operator: Operator, request: Request, new: NewRecovery) -> Response {
  database.write(request, operator.caller, (state, _) => {
    if state.recoveries.has(new.id) { fail error.conflict(code: "id_taken") }
    recovery = Recovery { snapshot_at: new.snapshot_at, essential: Set.of(new.essential) }
    state.recoveries.insert(new.id, recovery)
    Created(view(new.id, recovery)).respond()
  })
}
