// Gathers the facts that decisions need from the tables.
import error
import ./decision { Facts, Status }
import ./doubts { Department, Trust }
import ./emergency { Emergency }
import ./grants { Grant, Name }
import ./holder_left
import ./merge { AtMain }
import ./replay
import ./state { key_of, Recovery, Rosters, State }
import ./stored

pub fn recovery(state: State, id: Str) -> Recovery { error.found(state.recoveries.get(id)) }

// A recovery that can still be changed.
pub fn ongoing_recovery(state: State, id: Str) -> Recovery {
  claim succeeds == stored.is_ongoing(state, id)
  claim if succeeds { identical(result, stored.recovery(state, id)) }

  found = recovery(state, id)
  if not found.is_ongoing() {
    fail error.conflict("the recovery is over", code: "recovery_is_over")
  }

  found
}

pub fn is_listed(rosters: Rosters, id: Str, grant: Grant) -> Bool {
  rosters.get((id, grant.department)) is some(roster)
    and roster.has((grant.person, grant.permission))
}

pub fn department(state: State, id: Str, name: Str) -> Department {
  state.departments.get((id, name)) else Department {}
}

pub fn is_barred(state: State, id: Str, person: Str) -> Bool {
  state.bars.read((id, person), bar => bar.lifted is none) == true
}

pub fn facts(state: State, id: Str, recovery: Recovery, grant: Grant) -> Facts {
  claim if identical(recovery, stored.recovery(state, id)) {
    result == stored.facts(state, id, grant)
  }

  Recovery { coverage, snapshot_at, .. } = recovery
  standing = replay.standing(state.standings, id, grant)
  Facts {
    snapshot_at,
    is_in_snapshot: is_listed(state.snapshots, id, grant),
    standing,
    is_grant_undisputed: coverage.undisputed.contains(standing.granted_at),
    has_gap_to_snapshot: coverage.unseen.has_any_between(standing.withdrawn_at, snapshot_at),
    is_essential: recovery.essential.has(grant.permission),
    emergency: state.emergencies.get(key_of(id, grant)) else Emergency {},
    is_barred: is_barred(state, id, grant.person),
  }
}

fn trust_of(state: State, id: Str, recovery: Recovery, name: Str) -> Trust {
  claim if identical(recovery, stored.recovery(state, id)) and recovery.returned is none {
    (result is :limited) == stored.is_limited(state, id, name)
  }

  department(state, id, name).trust(recovery.missing())
}

// The one status that the tables give a grant. Each page claims to show it, so they all agree.
pub spec fn agreed_status(state: State, id: Str, grant: Grant) -> Status {
  if stored.recovery(state, id).closed is not none { return :closed }
  known = stored.facts(state, id, grant)
  if stored.has_returned(state, id) { return merge.merged(known, stored.at_main(state, id, grant)) }
  decision.decide(
    known,
    if stored.is_limited(state, id, grant.department) { :limited } else { :complete },
  )
}

// Whether these are the saved recovery, and as much of the department's trust as decides a status.
pub spec fn is_current(state: State, id: Str, recovery: Recovery, name: Str, trust: Trust) -> Bool {
  identical(recovery, stored.recovery(state, id))
    and (recovery.returned is not none or (trust is :limited) == stored.is_limited(state, id, name))
}

pub fn status(state: State, id: Str, grant: Grant) -> Status {
  found = recovery(state, id)
  status_in(state, id, found, trust_of(state, id, found, grant.department), grant)
}

// The same, for a caller that asks about many grants in one department.
pub fn status_in(state: State, id: Str, recovery: Recovery, trust: Trust, grant: Grant) -> Status {
  claim if is_current(state, id, recovery, grant.department, trust) {
    result == agreed_status(state, id, grant)
  }

  if recovery.closed is not none { return :closed }
  known = facts(state, id, recovery, grant)
  if recovery.returned is none { return decision.decide(known, trust) }
  merge.merged(known, at_main(state, id, grant, known))
}

pub fn at_main(state: State, id: Str, grant: Grant, known: Facts) -> AtMain {
  claim if known == stored.facts(state, id, grant) { result == stored.at_main(state, id, grant) }

  AtMain {
    has_grant: is_listed(state.main_directories, id, grant),
    has_holder_left: known.emergency.grant?.kept is not none
      and holder_left.applies_to(state, id, grant),
  }
}

// Every grant in the department that anything has mentioned, by person and then permission.
pub fn grants_of(state: State, id: Str, name: Str) -> List<Grant> {
  claim every grant in result { grant.department == name }

  var found = Set<(Name, Name)>()
  if state.snapshots.get((id, name)) is some(roster) { found.add_all(roster) }
  if state.main_directories.get((id, name)) is some(roster) { found.add_all(roster) }
  changed = state.standings.all().under((id, name)).keys()
    + state.emergencies.all().under((id, name)).keys()
  for (_, _, person, permission) in changed { found.add((person, permission)) }

  found.keys()
    .sorted()
    .map(((person, permission)) => Grant { department: name, person, permission })
}
