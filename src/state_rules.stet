// The rules that every change to the stored data has to pass, table by table.
//
// Each table's function checks its rules as a change is made. It begins with who may make the
// change, which is only checked. It returns whether its other rules hold, and those are also proved
// for every route.
part of state

pub State is saved_state.Stored {
  fn rules(before: State, after: State, edit tx: Tx) {
    // A new table won't compile until it's listed here. Give it a function below.
    State {
      recoveries: _,
      snapshots: _,
      main_directories: _,
      standings: _,
      accounts: _,
      departments: _,
      emergencies: _,
      bars: _,
      leavers: _,
    } = after

    recoveries_pass = guard_recoveries(before, after, edit tx)
    snapshots_pass = guard_snapshots(before, after, edit tx)
    main_directories_pass = guard_main_directories(before, after, edit tx)
    standings_pass = guard_standings(before, after, edit tx)
    accounts_pass = guard_accounts(before, after, edit tx)
    departments_pass = guard_departments(before, after, edit tx)
    emergencies_pass = guard_emergencies(before, after, edit tx)
    bars_pass = guard_bars(before, after, edit tx)
    leavers_pass = guard_leavers(before, after, edit tx)

    // These have to be here and not in the functions, for the prover to ask them of each route. As
    // one condition, they're too much for it.
    if not tx.skips_proof {
      proved require recoveries_pass
      proved require snapshots_pass
      proved require main_directories_pass
      proved require standings_pass
      proved require accounts_pass
      proved require departments_pass
      proved require emergencies_pass
      proved require bars_pass
      proved require leavers_pass
    }
  }
}

// Refuses the change unless the rule holds, and returns whether it does. `Tx.keeps_rule` won't do,
// since it needs a `proved require` on the very next line.
inline fn enforce(edit tx: Tx, rule: Literal, holds: Bool) -> Bool {
  tx.guard_rule(rule, holds)
  holds
}

fn guard_recoveries(before: State, after: State, edit tx: Tx) -> Bool {
  by_operator =
    is_operator(tx) or after.recoveries.all_changes(before.recoveries, (_, _, _) => false)
  tx.guard_rule("only an operator opens, loads, corrects, returns or closes", by_operator)

  terms_are_fixed = after.recoveries.all_changes(before.recoveries, (_, was, now) => {
    earlier = was else return true
    now is some(later)
      and later.snapshot_at == earlier.snapshot_at
      and later.essential == earlier.essential
  })

  disputes_stay = after.recoveries.all_changes(before.recoveries, (_, was, now) => {
    earlier = was else return true
    now is some(later) and later.coverage.undisputed.minus(earlier.coverage.undisputed).is_empty()
  })

  only_closes = after.recoveries.all_changes(before.recoveries, (_, was, now) => {
    earlier = was else return true
    earlier.is_ongoing()
      or (earlier.closed is none and now == Recovery { ..earlier, closed: now?.closed })
  })

  enforce(edit tx, "a recovery's terms never change", terms_are_fixed)
    and enforce(edit tx, "a disputed number stays disputed", disputes_stay)
    and enforce(edit tx, "a recovery that's over can only be closed", only_closes)
}

fn guard_snapshots(before: State, after: State, edit tx: Tx) -> Bool {
  by_operator = is_operator(tx) or after.snapshots.all_changes(before.snapshots, (_, _, _) => false)
  tx.guard_rule("only an operator loads a snapshot", by_operator)

  on_opening = after.snapshots.all_changes(before.snapshots, ((id, _), _, _) => {
    not before.recoveries.has(id) and after.recoveries.has(id)
  })

  enforce(edit tx, "a snapshot is only loaded as its recovery opens", on_opening)
}

fn guard_main_directories(before: State, after: State, edit tx: Tx) -> Bool {
  by_operator = is_operator(tx)
    or after.main_directories.all_changes(before.main_directories, (_, _, _) => false)
  tx.guard_rule("only an operator loads a main directory", by_operator)

  on_return = after.main_directories.all_changes(before.main_directories, ((id, _), _, _) => {
    before.is_ongoing(id) and after.has_returned(id)
  })

  enforce(edit tx, "a main directory is only loaded on the return", on_return)
}

fn guard_standings(before: State, after: State, edit tx: Tx) -> Bool {
  by_operator = is_operator(tx) or after.standings.all_changes(before.standings, (_, _, _) => false)
  tx.guard_rule("only an operator replays an entry", by_operator)

  withdrawals_stay = after.standings.all_changes(before.standings, (_, was, now) => {
    (now?.withdrawn_at else 0) >= (was?.withdrawn_at else 0)
  })

  is_ongoing =
    after.standings.all_changes(before.standings, ((id, _, _, _), _, _) => before.is_ongoing(id))

  enforce(edit tx, "a withdrawal that was found is never forgotten", withdrawals_stay)
    and enforce(edit tx, "no entry is replayed once a recovery is over", is_ongoing)
}

fn guard_accounts(before: State, after: State, edit tx: Tx) -> Bool {
  by_operator = is_operator(tx) or after.accounts.all_changes(before.accounts, (_, _, _) => false)
  tx.guard_rule("only an operator gives an account of a number", by_operator)

  disputes_stay = after.accounts.all_changes(before.accounts, (_, was, now) => {
    was is not some(:disputed) or now is some(:disputed)
  })

  is_ongoing = after.accounts.all_changes(before.accounts, ((id, _), _, _) => before.is_ongoing(id))

  enforce(edit tx, "a disputed account stays disputed", disputes_stay)
    and enforce(edit tx, "no account changes once a recovery is over", is_ongoing)
}

fn guard_departments(before: State, after: State, edit tx: Tx) -> Bool {
  // A supervisor may list a department, which has no sightings until a fragment gives it some.
  by_operator = is_operator(tx)
    or after.departments.all_changes(before.departments, (_, was, now) => {
      (now?.sightings else []) == (was?.sightings else [])
    })

  tx.guard_rule("only an operator adds a sighting of a department", by_operator)

  by_supervisor = after.departments.all_changes(before.departments, (_, was, now) => {
    is_supervisor(tx) or now?.confirmation is none or now?.confirmation == was?.confirmation
  })

  tx.guard_rule("only a supervisor confirms a department", by_supervisor)

  sightings_stay = after.departments.all_changes(before.departments, (_, was, now) => {
    earlier = was else return true
    now is some(later) and doubts.includes_all(later.sightings, earlier.sightings)
  })

  is_opening_or_ongoing = after.departments.all_changes(before.departments, ((id, _), _, _) => {
    before.is_ongoing(id) or not before.recoveries.has(id)
  })

  enforce(edit tx, "a sighting of a department is never forgotten", sightings_stay)
    and enforce(edit tx, "no department changes once a recovery is over", is_opening_or_ongoing)
}

fn guard_emergencies(before: State, after: State, edit tx: Tx) -> Bool {
  by_supervisor = after.emergencies.all_changes(before.emergencies, (_, _, _) => is_supervisor(tx))
  tx.guard_rule("only a supervisor makes an emergency change", by_supervisor)

  withdrawals_stay = after.emergencies.all_changes(before.emergencies, (_, was, now) => {
    was?.withdrawal is none or now?.withdrawal is not none
  })

  // So a grant that's beside a withdrawal is the later of the two, whatever the clock said.
  grants_end = after.emergencies.all_changes(before.emergencies, (_, was, now) => {
    now?.withdrawal == was?.withdrawal or now?.grant is none
  })

  is_explicit = after.emergencies.all_changes(before.emergencies, (_, was, now) => {
    given = now?.grant else return true
    given.kept is none
      or (was?.grant is some(earlier) and given == EmergencyGrant { ..earlier, kept: given.kept })
  })

  is_ongoing = after.emergencies.all_changes(before.emergencies, ((id, _, _, _), _, _) => {
    before.is_ongoing(id)
  })

  enforce(edit tx, "an emergency withdrawal is never forgotten", withdrawals_stay)
    and enforce(edit tx, "an emergency withdrawal ends the grant before it", grants_end)
    and enforce(edit tx, "an emergency grant is only kept by a change of its own", is_explicit)
    and enforce(edit tx, "no emergency change is made once a recovery is over", is_ongoing)
}

fn guard_bars(before: State, after: State, edit tx: Tx) -> Bool {
  by_supervisor = after.bars.all_changes(before.bars, (_, _, _) => is_supervisor(tx))
  tx.guard_rule("only a supervisor bars someone or lifts a bar", by_supervisor)

  bars_stand = after.bars.all_changes(before.bars, (_, was, now) => {
    later = now else return false
    earlier = was else return true
    earlier.lifted is not none or later == Bar { ..earlier, lifted: later.lifted }
  })

  is_ongoing = after.bars.all_changes(before.bars, ((id, _), _, _) => before.is_ongoing(id))

  enforce(edit tx, "a bar stands until it's lifted", bars_stand)
    and enforce(edit tx, "no bar is made or lifted once a recovery is over", is_ongoing)
}

// This cache needs no role, since it's also filled at each start.
fn guard_leavers(before: State, after: State, edit tx: Tx) -> Bool {
  // By then, nothing that they're found from can change.
  has_returned = after.leavers.all_changes(before.leavers, (id, _, _) => after.has_returned(id))
  enforce(edit tx, "no leavers are recorded before the return", has_returned)
}

fn is_operator(tx: Tx) -> Bool { tx.role == callers.operator_role }
fn is_supervisor(tx: Tx) -> Bool { tx.role == callers.supervisor_role }
