// Gathers the facts that decisions need from the tables.
import error
import ./decision { Facts }
import ./grants { Grant }
import ./state { Recovery, State }

pub fn recovery(state: State, id: Str) -> Recovery { error.found(state.recoveries.get(id)) }

pub fn facts(state: State, id: Str, grant: Grant) -> Facts {
  roster = state.snapshots.get((id, grant.department))
  Facts { is_in_snapshot: roster is some(listed) and listed.has((grant.person, grant.permission)) }
}
