// The stored data. Every change to it has to pass the rules in state_rules.stet.
part state_rules

import json { Json }
import server/saved_state { Tx }
import server/store
import ./bar { Bar }
import ./callers { Signature }
import ./coverage { Account, Coverage }
import ./doubts { Department }
import ./emergency { Emergency, EmergencyGrant }
import ./grants { Grant, Name, Position, Roster }
import ./journal { Standing }
import ./reasons { Reason }
import ./stored
import ./stretches { Stretches }

pub data Return is Json { signed: Signature, directory_at: Position }

// An operator's word that the journal's end was typed as `wrong`, and should have been `right`.
pub data Correction is Json { wrong: Position, right: Position, reason: Reason, signed: Signature }

// One failover, from loading the snapshot to returning to the main site.
pub data Recovery {
  snapshot_at: Position,  // The snapshot includes every entry up to this one.
  essential: Set<Name>,   // The permissions that still work in a limited department.
  coverage: Coverage,
  revision: Int = 0,               // How many fragments have been loaded, and corrections made.
  correction: Correction? = none,  // the latest
  returned: Return? = none,
  closed: Signature? = none,
}

pub fn Recovery.is_ongoing(self) -> Bool { @returned is none and @closed is none }

// After the return nothing is missing, since the main directory includes it.
pub fn Recovery.missing(self) -> Stretches {
  if @returned is none { @coverage.missing(@snapshot_at) } else { Stretches() }
}

// A recovery's id, and then a department, a person and a permission.
pub type GrantKey = (Text, Text, Text, Text)

pub fn key_of(id: Str, grant: Grant) -> GrantKey {
  (id, grant.department, grant.person, grant.permission)
}

pub type Standings = store.Table<GrantKey, Standing>

// A copy of the main directory, by department. A row for each grant would be too many for the one
// change that loads them.
pub type Rosters = store.Table<(Text, Text), Frozen<Roster>>

pub fn save_rosters(edit saved: Rosters, id: Str, rosters: Map<Name, Roster>) {
  claim every grant: Grant {
    stored.lists(saved, id, grant)
      == (stored.lists(old saved, id, grant) or grants.is_among(rosters, grant))
  }

  for department, roster in rosters {
    invariant every grant: Grant {
      stored.lists(saved, id, grant)
        == (stored.lists(old saved, id, grant)
          or (grants.is_among(rosters, grant) and not _rest.has(grant.department)))
    }

    saved.insert((id, department), Frozen.of(roster))
  }
}

// Every key begins with a recovery's id.
pub type State {
  pub recoveries: store.Table<Text, Recovery> = store.Table(),
  pub snapshots: Rosters = store.Table(),
  pub main_directories: Rosters = store.Table(),  // as they were on the return
  pub standings: Standings = store.Table(),
  pub accounts: store.Table<(Text, Int), Account> = store.Table(),  // by the entry's number
  pub departments: store.Table<(Text, Text), Department> = store.Table(),
  pub emergencies: store.Table<GrantKey, Emergency> = store.Table(),
  pub bars: store.Table<(Text, Text), Bar> = store.Table(),  // each person's latest
  // A cache of the people that holder_left.stet finds. saved/ records the table under this name.
  pub leavers: store.Table<Text, Frozen<Set<Text>>, store.Unsaved> = store.Table(),
}

pub State is store.Tables

pub const database = saved_state.Database<State>.new()

fn State.is_ongoing(self, id: Str) -> Bool {
  // The rules ask this for every changed row, and `get` would copy all of the gaps each time.
  @recoveries.read(id, recovery => recovery.is_ongoing()) == true
}

pub fn State.has_returned(self, id: Str) -> Bool {
  @recoveries.read(id, recovery => recovery.returned is not none) == true
}

// Adds a department to the recovery's list, unless it's there already.
pub fn State.list_department(edit self, id: Str, name: Str) {
  if not @departments.has((id, name)) { @departments.insert((id, name), Department {}) }
}
