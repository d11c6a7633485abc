// The stored data, and the rules that every change to it has to pass.
import json { Json }
import server/saved_state { Tx }
import server/store
import ./bar { Bar }
import ./callers { Signature }
import ./coverage { Account, Coverage }
import ./doubts { Department }
import ./emergency { Emergency, EmergencyGrant }
import ./grants { Grant, Name, Position, Roster }
import ./journal { Standing }
import ./reasons { Reason }
import ./stored
import ./stretches { Stretches }

pub data Return is Json { signed: Signature, directory_at: Position }

// An operator's word that the journal's end was typed as `wrong`, and should have been `right`.
pub data Correction is Json { wrong: Position, right: Position, reason: Reason, signed: Signature }

// One failover, from loading the snapshot to returning to the main site.
pub data Recovery {
  snapshot_at: Position,  // The snapshot includes every entry up to this one.
  essential: Set<Name>,   // The permissions that still work in a limited department.
  coverage: Coverage,
  revision: Int = 0,               // How many fragments have been loaded, and corrections made.
  correction: Correction? = none,  // the latest
  returned: Return? = none,
  closed: Signature? = none,
}

pub fn Recovery.is_ongoing(self) -> Bool { @returned is none and @closed is none }

// After the return nothing is missing, since the main directory includes it.
pub fn Recovery.missing(self) -> Stretches {
  if @returned is none { @coverage.missing(@snapshot_at) } else { Stretches() }
}

// A recovery's id, and then a department, a person and a permission.
pub type GrantKey = (Text, Text, Text, Text)

pub fn key_of(id: Str, grant: Grant) -> GrantKey {
  (id, grant.department, grant.person, grant.permission)
}

pub type Standings = store.Table<GrantKey, Standing>

// A copy of the main directory, by department. A row for each grant would be too many for the one
// change that loads them.
pub type Rosters = store.Table<(Text, Text), Frozen<Roster>>

pub fn save_rosters(edit saved: Rosters, id: Str, rosters: Map<Name, Roster>) {
  claim every grant: Grant {
    stored.lists(saved, id, grant)
      == (stored.lists(old saved, id, grant) or grants.is_among(rosters, grant))
  }

  for department, roster in rosters {
    invariant every grant: Grant {
      stored.lists(saved, id, grant)
        == (stored.lists(old saved, id, grant)
          or (grants.is_among(rosters, grant) and not _rest.has(grant.department)))
    }

    saved.insert((id, department), Frozen.of(roster))
  }
}

// Every key begins with a recovery's id.
pub type State {
  pub recoveries: store.Table<Text, Recovery> = store.Table(),
  pub snapshots: Rosters = store.Table(),
  pub main_directories: Rosters = store.Table(),  // as they were on the return
  pub standings: Standings = store.Table(),
  pub accounts: store.Table<(Text, Int), Account> = store.Table(),  // by the entry's number
  pub departments: store.Table<(Text, Text), Department> = store.Table(),
  pub emergencies: store.Table<GrantKey, Emergency> = store.Table(),
  pub bars: store.Table<(Text, Text), Bar> = store.Table(),  // each person's latest
  // A cache of the people that holder_left.stet finds.
  pub leavers: store.Table<Text, Frozen<Set<Text>>, store.Unsaved> = store.Table(),
}

pub State is store.Tables

pub const database = saved_state.Database<State>.new()

fn State.is_ongoing(self, id: Str) -> Bool {
  // The rules ask this for every changed row, and `get` would copy all of the gaps each time.
  @recoveries.read(id, recovery => recovery.is_ongoing()) == true
}

pub fn State.has_returned(self, id: Str) -> Bool {
  @recoveries.read(id, recovery => recovery.returned is not none) == true
}

// Adds a department to the recovery's list, unless it's there already.
pub fn State.list_department(edit self, id: Str, name: Str) {
  if not @departments.has((id, name)) { @departments.insert((id, name), Department {}) }
}

pub State is saved_state.Stored {
  fn rules(before: State, after: State, edit tx: Tx) {
    // A new table won't compile until it's listed here.
    State {
      recoveries,
      snapshots,
      main_directories,
      standings,
      accounts,
      departments,
      emergencies,
      bars,
      leavers,
    } = after

    // ## Who may make a change, which is checked as each one is made

    // A supervisor may list a department, which has no sightings until a fragment gives it some.
    operators_load = tx.role == callers.operator_role
      or (recoveries.all_changes(before.recoveries, (_, _, _) => false)
        and snapshots.all_changes(before.snapshots, (_, _, _) => false)
        and main_directories.all_changes(before.main_directories, (_, _, _) => false)
        and standings.all_changes(before.standings, (_, _, _) => false)
        and accounts.all_changes(before.accounts, (_, _, _) => false)
        and departments.all_changes(before.departments, (_, was, now) => {
          (now?.sightings else []) == (was?.sightings else [])
        }))

    tx.guard_rule("only an operator opens, loads, corrects, returns or closes", operators_load)

    is_supervisor = tx.role == callers.supervisor_role
    supervisors_confirm = departments.all_changes(before.departments, (_, was, now) => {
      is_supervisor or now?.confirmation is none or now?.confirmation == was?.confirmation
    })

    tx.guard_rule("only a supervisor confirms a department", supervisors_confirm)

    supervisors_change = emergencies.all_changes(before.emergencies, (_, _, _) => is_supervisor)
    tx.guard_rule("only a supervisor makes an emergency change", supervisors_change)

    supervisors_bar = bars.all_changes(before.bars, (_, _, _) => is_supervisor)
    tx.guard_rule("only a supervisor bars someone or lifts a bar", supervisors_bar)

    // ## What a change may do, which is also proved for every route

    terms_are_fixed = recoveries.all_changes(before.recoveries, (_, was, now) => {
      earlier = was else return true
      now is some(later)
        and later.snapshot_at == earlier.snapshot_at
        and later.essential == earlier.essential
    })

    kept_terms_are_fixed = tx.keeps_rule("a recovery's terms never change", terms_are_fixed)
    proved require kept_terms_are_fixed

    snapshot_is_fixed = snapshots.all_changes(before.snapshots, ((id, _), _, _) => {
      not before.recoveries.has(id) and recoveries.has(id)
    })

    kept_snapshot_is_fixed =
      tx.keeps_rule("a snapshot is only loaded as its recovery opens", snapshot_is_fixed)
    proved require kept_snapshot_is_fixed

    main_is_fixed = main_directories.all_changes(before.main_directories, ((id, _), _, _) => {
      before.is_ongoing(id) and after.has_returned(id)
    })

    kept_main_is_fixed =
      tx.keeps_rule("a main directory is only loaded on the return", main_is_fixed)
    proved require kept_main_is_fixed

    // By then, nothing that they're found from can change.
    leavers_are_final = leavers.all_changes(before.leavers, (id, _, _) => after.has_returned(id))
    kept_leavers_are_final =
      tx.keeps_rule("no leavers are recorded before the return", leavers_are_final)
    proved require kept_leavers_are_final

    withdrawals_are_kept = standings.all_changes(before.standings, (_, was, now) => {
      (now?.withdrawn_at else 0) >= (was?.withdrawn_at else 0)
    })

    kept_withdrawals_are_kept =
      tx.keeps_rule("a withdrawal that was found is never forgotten", withdrawals_are_kept)
    proved require kept_withdrawals_are_kept

    accounts_stay_disputed = accounts.all_changes(before.accounts, (_, was, now) => {
      was is not some(:disputed) or now is some(:disputed)
    })

    numbers_stay_disputed = recoveries.all_changes(before.recoveries, (_, was, now) => {
      earlier = was else return true
      now is some(later) and later.coverage.undisputed.minus(earlier.coverage.undisputed).is_empty()
    })

    disputes_are_kept = accounts_stay_disputed and numbers_stay_disputed
    kept_disputes_are_kept = tx.keeps_rule("a disputed number stays disputed", disputes_are_kept)
    proved require kept_disputes_are_kept

    sightings_are_kept = departments.all_changes(before.departments, (_, was, now) => {
      earlier = was else return true
      now is some(later) and doubts.includes_all(later.sightings, earlier.sightings)
    })

    kept_sightings_are_kept =
      tx.keeps_rule("a sighting of a department is never forgotten", sightings_are_kept)
    proved require kept_sightings_are_kept

    emergency_withdrawals_are_kept = emergencies.all_changes(before.emergencies, (_, was, now) => {
      was?.withdrawal is none or now?.withdrawal is not none
    })

    kept_emergency_withdrawals_are_kept =
      tx.keeps_rule("an emergency withdrawal is never forgotten", emergency_withdrawals_are_kept)
    proved require kept_emergency_withdrawals_are_kept

    // So a grant that's beside a withdrawal is the later of the two, whatever the clock said.
    withdrawals_end_grants = emergencies.all_changes(before.emergencies, (_, was, now) => {
      now?.withdrawal == was?.withdrawal or now?.grant is none
    })

    kept_withdrawals_end_grants =
      tx.keeps_rule("an emergency withdrawal ends the grant before it", withdrawals_end_grants)
    proved require kept_withdrawals_end_grants

    keeping_is_explicit = emergencies.all_changes(before.emergencies, (_, was, now) => {
      given = now?.grant else return true
      given.kept is none
        or (was?.grant is some(earlier) and given == EmergencyGrant { ..earlier, kept: given.kept })
    })

    kept_keeping_is_explicit =
      tx.keeps_rule("an emergency grant is only kept by a change of its own", keeping_is_explicit)
    proved require kept_keeping_is_explicit

    bars_stand = bars.all_changes(before.bars, (_, was, now) => {
      later = now else return false
      earlier = was else return true
      earlier.lifted is not none or later == Bar { ..earlier, lifted: later.lifted }
    })

    kept_bars_stand = tx.keeps_rule("a bar stands until it's lifted", bars_stand)
    proved require kept_bars_stand

    only_closes = recoveries.all_changes(before.recoveries, (_, was, now) => {
      earlier = was else return true
      earlier.is_ongoing()
        or (earlier.closed is none and now == Recovery { ..earlier, closed: now?.closed })
    })

    merge_is_final = only_closes
      and standings.all_changes(before.standings, ((id, _, _, _), _, _) => before.is_ongoing(id))
      and accounts.all_changes(before.accounts, ((id, _), _, _) => before.is_ongoing(id))
      and departments.all_changes(
        before.departments,
        ((id, _), _, _) => before.is_ongoing(id) or not before.recoveries.has(id),
      )
      and emergencies.all_changes(
        before.emergencies,
        ((id, _, _, _), _, _) => before.is_ongoing(id),
      )
      and bars.all_changes(before.bars, ((id, _), _, _) => before.is_ongoing(id))

    kept_merge_is_final = tx.keeps_rule("a recovery that's over can only be closed", merge_is_final)
    proved require kept_merge_is_final
  }
}
