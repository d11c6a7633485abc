// One person's grants, across all of a recovery's departments.
import ./decision { Status }
import ./grants { Grant, Name }
import ./lookup
import ./state { Rosters, State }

pub data Holding { department: Name, permission: Name, allowed: Bool, status: Status }

// Every grant of theirs that anything has mentioned, by department and then permission. An index by
// person would save the search, but nearly doubles the time that the largest snapshot takes to
// load.
pub fn of_person(state: State, id: Str, person: Name) -> List<Holding> {
  claim if succeeds {
    every holding in result { holding.is_agreed(state, id, person) }
  }

  recovery = lookup.recovery(state, id)
  missing = recovery.missing()
  var found = List<Holding>()
  for (_, department) in state.departments.all().under(id).keys() {
    permissions = permissions_in(state, id, department, person)
    if permissions.is_empty() { continue }
    trust = lookup.department(state, id, department).trust(missing)
    prove lookup.is_current(state, id, recovery, department, trust)
    for permission in permissions {
      grant = Grant { department, person, permission }
      status = lookup.status_in(state, id, recovery, trust, grant)
      found.push(Holding { department, permission, allowed: status.is_allowed, status })
    }
  }

  found
}

spec fn Holding.is_agreed(self, state: State, id: Str, person: Name) -> Bool {
  grant = Grant { department: @department, person, permission: @permission }
  @status == lookup.agreed_status(state, id, grant) and @allowed == @status.is_allowed
}

fn permissions_in(state: State, id: Str, department: Name, person: Name) -> List<Text> {
  changed = state.standings.all().under((id, department, person)).keys()
    + state.emergencies.all().under((id, department, person)).keys()
  var found = listed_permissions(state.snapshots, id, department, person)
    + listed_permissions(state.main_directories, id, department, person)
    + changed.map(((_, _, _, permission)) => permission)
  found.sort()
  found.dedup()
  found
}

fn listed_permissions(rosters: Rosters, id: Str, department: Name, person: Name) -> List<Text> {
  roster = rosters.get((id, department)) else return []
  var found = List<Text>()
  for (holder, permission) in roster {
    if holder == person { found.push(permission) }
  }

  found
}
