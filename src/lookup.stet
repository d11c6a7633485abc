// Gathers the facts that decisions need from the tables.
import error
import ./decision { Facts }
import ./doubts { Department }
import ./grants { Grant }
import ./replay
import ./state { Recovery, State }

pub fn recovery(state: State, id: Str) -> Recovery { error.found(state.recoveries.get(id)) }

pub fn department(state: State, id: Str, name: Str) -> Department {
  state.departments.get((id, name)) else Department {}
}

pub fn facts(state: State, id: Str, recovery: Recovery, grant: Grant) -> Facts {
  roster = state.snapshots.get((id, grant.department))
  Facts {
    snapshot_at: recovery.snapshot_at,
    is_in_snapshot: roster is some(listed) and listed.has((grant.person, grant.permission)),
    standing: replay.standing(state.standings, id, grant),
    is_essential: recovery.essential.has(grant.permission),
  }
}
