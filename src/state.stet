// The stored data, and the rules that every change to it has to pass.
import json { Json }
import server/saved_state { Tx }
import server/store
import ./callers { Signature }
import ./coverage { Account, Coverage }
import ./doubts { Department }
import ./emergency { Emergency }
import ./grants { Grant, Name, Position, Roster }
import ./journal { Standing }
import ./stored
import ./stretches { Stretches }

pub data Return is Json { signed: Signature, directory_at: Position }

// One failover, from loading the snapshot to returning to the main site.
pub data Recovery {
  snapshot_at: Position,  // The snapshot includes every entry up to this one.
  essential: Set<Name>,   // The permissions that still work in a limited department.
  coverage: Coverage,
  revision: Int = 0,  // How many fragments have been loaded.
  returned: Return? = none,
  closed: Signature? = none,
}

pub fn Recovery.is_ongoing(self) -> Bool { @returned is none and @closed is none }

// After the return nothing is missing, since the main directory includes it.
pub fn Recovery.missing(self) -> Stretches {
  if @returned is none { @coverage.missing(@snapshot_at) } else { Stretches() }
}

// A recovery's id, and then a department, a person and a permission.
pub type GrantKey = (Text, Text, Text, Text)

pub fn key_of(id: Str, grant: Grant) -> GrantKey {
  (id, grant.department, grant.person, grant.permission)
}

pub type Standings = store.Table<GrantKey, Standing>

// A copy of the main directory, by department. A row for each grant would be too many for the one
// change that loads them.
pub type Rosters = store.Table<(Text, Text), Frozen<Roster>>

pub fn save_rosters(edit saved: Rosters, id: Str, rosters: Map<Name, Roster>) {
  claim every grant: Grant {
    stored.lists(saved, id, grant)
      == (stored.lists(old saved, id, grant) or grants.is_among(rosters, grant))
  }

  for department, roster in rosters {
    invariant every grant: Grant {
      stored.lists(saved, id, grant)
        == (stored.lists(old saved, id, grant)
          or (grants.is_among(rosters, grant) and not _rest.has(grant.department)))
    }

    saved.insert((id, department), Frozen.of(roster))
  }
}

// Every key begins with a recovery's id.
pub type State {
  pub recoveries: store.Table<Text, Recovery> = store.Table(),
  pub snapshots: Rosters = store.Table(),
  pub main_directories: Rosters = store.Table(),  // as they were on the return
  pub standings: Standings = store.Table(),
  pub accounts: store.Table<(Text, Int), Account> = store.Table(),  // by the entry's number
  pub departments: store.Table<(Text, Text), Department> = store.Table(),
  pub emergencies: store.Table<GrantKey, Emergency> = store.Table(),
}

pub State is store.Tables

pub const database = saved_state.Database<State>.new()

fn State.is_ongoing(self, id: Str) -> Bool {
  // The rules ask this for every changed row, and `get` would copy all of the gaps each time.
  @recoveries.read(id, recovery => recovery.is_ongoing()) == true
}

// Adds a department to the recovery's list, unless it's there already.
pub fn State.list_department(edit self, id: Str, name: Str) {
  if not @departments.has((id, name)) { @departments.insert((id, name), Department {}) }
}

pub State is saved_state.Stored {
  fn rules(before: State, after: State, edit tx: Tx) {
    // A new table won't compile until it's listed here.
    State {
      recoveries,
      snapshots,
      main_directories,
      standings,
      accounts: _,
      departments,
      emergencies,
    } = after

    terms_are_fixed = recoveries.all_changes(before.recoveries, (_, was, now) => {
      earlier = was else return tx.role == callers.operator_role
      now is some(later)
        and later.snapshot_at == earlier.snapshot_at
        and later.essential == earlier.essential
    })

    tx.guard_rule("an operator opens a recovery, and its terms never change", terms_are_fixed)

    snapshot_is_fixed =
      snapshots.all_changes(before.snapshots, ((id, _), _, _) => not before.recoveries.has(id))

    tx.guard_rule("a snapshot is only loaded as its recovery opens", snapshot_is_fixed)

    withdrawals_are_kept = standings.all_changes(before.standings, (_, was, now) => {
      (now?.withdrawn_at else 0) >= (was?.withdrawn_at else 0)
    })

    tx.guard_rule("a withdrawal that was found is never forgotten", withdrawals_are_kept)

    is_supervisor = tx.role == callers.supervisor_role
    supervisors_confirm = departments.all_changes(before.departments, (_, was, now) => {
      is_supervisor or now?.confirmation is none or now?.confirmation == was?.confirmation
    })

    tx.guard_rule("only a supervisor confirms a department", supervisors_confirm)

    supervisors_change = emergencies.all_changes(before.emergencies, (_, _, _) => is_supervisor)
    tx.guard_rule("only a supervisor makes an emergency change", supervisors_change)

    only_closes = recoveries.all_changes(before.recoveries, (_, was, now) => {
      earlier = was else return true
      earlier.is_ongoing()
        or (earlier.closed is none and now == Recovery { ..earlier, closed: now?.closed })
    })

    merge_is_final = only_closes
      and main_directories.all_changes(
        before.main_directories,
        ((id, _), _, _) => before.is_ongoing(id),
      )
      and standings.all_changes(before.standings, ((id, _, _, _), _, _) => before.is_ongoing(id))
      and emergencies.all_changes(
        before.emergencies,
        ((id, _, _, _), _, _) => before.is_ongoing(id),
      )

    tx.guard_rule("a recovery that's over can only be closed", merge_is_final)
  }
}
