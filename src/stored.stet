// What the tables hold, in terms for claims. These read the rows themselves, and call none of the
// code that they check.
import ./coverage { Coverage }
import ./decision { Facts }
import ./doubts { Department }
import ./emergency { Emergency }
import ./grants { Grant, Name, Position }
import ./journal { Standing }
import ./merge { AtMain }
import ./state { GrantKey, Recovery, Rosters, State }

pub spec fn is_open(state: State, id: Str) -> Bool {
  state.recoveries.row(id) is some(found) and found.closed is none
}

pub spec fn has_returned(state: State, id: Str) -> Bool {
  state.recoveries.row(id) is some(found) and found.returned is not none
}

pub spec fn is_ongoing(state: State, id: Str) -> Bool {
  is_open(state, id) and not has_returned(state, id)
}

// This is only meaningful for a recovery that exists.
pub spec fn recovery(state: State, id: Str) -> Recovery {
  state.recoveries.row(id) else Recovery { snapshot_at: 0, essential: Set(), coverage: Coverage {} }
}

pub spec fn department(state: State, id: Str, name: Str) -> Department {
  state.departments.row((id, name)) else Department {}
}

// Listing a department doesn't count as a change, since one with no row has the same defaults.
pub spec fn has_same_departments(before: State, after: State) -> Bool {
  every id: Text {
    every name: Text { department(after, id, name) == department(before, id, name) }
  }
}

pub spec fn standing(state: State, id: Str, grant: Grant) -> Standing {
  state.standings.row((id, grant.department, grant.person, grant.permission)) else Standing {}
}

pub spec fn emergency(state: State, id: Str, grant: Grant) -> Emergency {
  state.emergencies.row((id, grant.department, grant.person, grant.permission)) else Emergency {}
}

pub spec fn is_barred(state: State, id: Str, person: Str) -> Bool {
  state.bars.row((id, person)) is some(bar) and bar.lifted is none
}

pub spec fn lists(rosters: Rosters, id: Str, grant: Grant) -> Bool {
  rosters.row((id, grant.department)) is some(roster)
    and roster.has((grant.person, grant.permission))
}

pub spec fn is_at_main(state: State, id: Str, grant: Grant) -> Bool {
  lists(state.main_directories, id, grant)
}

pub spec fn is_marked_kept(state: State, id: Str, grant: Grant) -> Bool {
  emergency(state, id, grant).grant is some(given) and given.kept is not none
}

pub spec fn is_in_snapshot(state: State, id: Str, person: Name) -> Bool {
  any department: Text {
    state.snapshots.row((id, department)) is some(roster) and grants.has_holder(roster, person)
  }
}

pub spec fn is_in_journal(state: State, id: Str, person: Name) -> Bool {
  any key: GrantKey { key.0 == id and key.2 == person and state.standings.has(key) }
}

// Whether the main directory has this grant, and no journal withdrawal of it stands, unless a
// supervisor overrode that and kept the grant.
pub spec fn counts_at_main(state: State, id: Str, grant: Grant) -> Bool {
  known = facts(state, id, grant)
  is_at_main(state, id, grant)
    and (not known.stays_withdrawn()
      or (known.is_overridden() and is_marked_kept(state, id, grant)))
}

pub spec fn is_still_at_main(state: State, id: Str, person: Name) -> Bool {
  any grant: Grant { grant.person == person and counts_at_main(state, id, grant) }
}

// Whether the snapshot or an entry names them, and no grant of theirs counts at the main site.
pub spec fn has_left(state: State, id: Str, person: Name) -> Bool {
  (is_in_snapshot(state, id, person) or is_in_journal(state, id, person))
    and not is_still_at_main(state, id, person)
}

// The same, but taking the cache's word for it if there is one.
pub spec fn counts_as_left(state: State, id: Str, person: Name) -> Bool {
  cached = state.leavers.row(id) else return has_left(state, id, person)
  cached.has(person)
}

pub spec fn at_main(state: State, id: Str, grant: Grant) -> AtMain {
  AtMain {
    has_grant: is_at_main(state, id, grant),
    has_holder_left: is_marked_kept(state, id, grant) and counts_as_left(state, id, grant.person),
  }
}

pub spec fn facts(state: State, id: Str, grant: Grant) -> Facts {
  Recovery { coverage, snapshot_at, .. } = recovery(state, id)
  Facts {
    snapshot_at,
    is_in_snapshot: lists(state.snapshots, id, grant),
    standing: standing(state, id, grant),
    is_grant_undisputed: coverage.undisputed.has(standing(state, id, grant).granted_at),
    has_gap_to_snapshot: any number: Position {
      standing(state, id, grant).withdrawn_at < number <= snapshot_at
        and coverage.unseen.has(number)
    },
    is_essential: recovery(state, id).essential.has(grant.permission),
    emergency: emergency(state, id, grant),
    is_barred: is_barred(state, id, grant.person),
  }
}

// Whether this entry is missing, and could have been the department's.
pub spec fn is_in_doubt(state: State, id: Str, name: Str, number: Position) -> Bool {
  Recovery { coverage, snapshot_at, .. } = recovery(state, id)
  coverage.is_missing(snapshot_at, number)
    and not doubts.is_ruled_out(department(state, id, name).sightings, number)
}

// Whether this entry is missing, and an entry, a link or a checkpoint gives it as the department's.
pub spec fn is_lost(state: State, id: Str, name: Str, number: Position) -> Bool {
  Recovery { coverage, snapshot_at, .. } = recovery(state, id)
  coverage.is_missing(snapshot_at, number)
    and doubts.has_change_at(department(state, id, name).sightings, number)
}

// Whether the department's confirmation covers this entry.
pub spec fn is_confirmed(state: State, id: Str, name: Str, number: Position) -> Bool {
  department(state, id, name).confirmation is some(given) and given.covered.has(number)
}

// Whether the department's confirmation allows for this entry as a lost change.
pub spec fn is_confirmed_lost(state: State, id: Str, name: Str, number: Position) -> Bool {
  department(state, id, name).confirmation is some(given) and given.lost.has(number)
}

pub spec fn is_limited(state: State, id: Str, name: Str) -> Bool {
  any number: Position {
    (is_in_doubt(state, id, name, number) and not is_confirmed(state, id, name, number))
      or (is_lost(state, id, name, number) and not is_confirmed_lost(state, id, name, number))
  }
}
