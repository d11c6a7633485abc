// Gathers the facts that decisions need from the tables.
import error
import ./decision { Facts, Status }
import ./doubts { Department }
import ./emergency { Emergency }
import ./grants { Grant, Name }
import ./replay
import ./state { key_of, Recovery, State }

pub fn recovery(state: State, id: Str) -> Recovery { error.found(state.recoveries.get(id)) }

pub fn department(state: State, id: Str, name: Str) -> Department {
  state.departments.get((id, name)) else Department {}
}

pub fn facts(state: State, id: Str, recovery: Recovery, grant: Grant) -> Facts {
  roster = state.snapshots.get((id, grant.department))
  Facts {
    snapshot_at: recovery.snapshot_at,
    is_in_snapshot: roster is some(listed) and listed.has((grant.person, grant.permission)),
    standing: replay.standing(state.standings, id, grant),
    is_essential: recovery.essential.has(grant.permission),
    emergency: state.emergencies.get(key_of(id, grant)) else Emergency {},
  }
}

pub fn status(state: State, id: Str, grant: Grant) -> Status {
  found = recovery(state, id)
  trust = department(state, id, grant.department).trust(found.missing())
  decision.decide(facts(state, id, found, grant), trust)
}

// Every grant in the department that anything has mentioned, by person and then permission.
pub fn grants_of(state: State, id: Str, name: Str) -> List<Grant> {
  var found = Set<(Name, Name)>()
  if state.snapshots.get((id, name)) is some(roster) { found.add_all(roster) }
  changed = state.standings.all().under((id, name)).keys()
    + state.emergencies.all().under((id, name)).keys()
  for (_, _, person, permission) in changed { found.add((person, permission)) }

  found.keys()
    .sorted()
    .map(((person, permission)) => Grant { department: name, person, permission })
}
