// These break each rule in `State.rules` on purpose. The routes never do, so nothing else would
// notice if a rule were weakened.
import ./callers { operator_role, supervisor_role }
import ./doubts { Confirmation }

const signed = Signature { by: "sam", at: Moment.epoch() }
const fresh = Recovery { snapshot_at: 10, essential: Set(), coverage: Coverage {} }
const returned = Recovery { ..fresh, returned: Return { signed, directory_at: 20 } }

// Whether the rules let someone make this edit, in a State with the ongoing recovery "r" and the
// returned one "old".
fn is_allowed(role: Int, make_edit: fn(edit State)) -> Bool {
  var before = State {}
  before.recoveries.put("r", fresh)
  before.recoveries.put("old", returned)
  before.standings.put(("r", "icu", "ann", "chart"), Standing { withdrawn_at: 12 })
  var after = copy before, tx = saved_state.fake_tx("someone", Moment.epoch(), role)
  make_edit(edit after)
  saved_state.run_rules(before, after, edit tx)
  tx.broken_rule is none
}

test "an operator opens a recovery, and its terms and snapshot never change" {
  expect is_allowed(operator_role, state => state.recoveries.put("new", fresh))
  expect not is_allowed(supervisor_role, state => state.recoveries.put("new", fresh))
  changed =
    each(Recovery { ..fresh, snapshot_at: 11 }, Recovery { ..fresh, essential: Set.of(["order"]) })
  expect not is_allowed(operator_role, state => state.recoveries.put("r", changed))
  expect not is_allowed(operator_role, state => state.snapshots.put(("r", "icu"), Frozen.of(Set())))
}

test "a withdrawal that was found is never forgotten" {
  key: GrantKey = ("r", "icu", "ann", "chart")
  expect is_allowed(operator_role, state => state.standings.put(key, Standing { withdrawn_at: 13 }))
  expect not is_allowed(operator_role, state => state.standings.put(key, Standing {
    withdrawn_at: 11,
  }))

  expect not is_allowed(operator_role, state => state.standings.remove(key))
}

test "only a supervisor confirms, or makes an emergency change" {
  role = each(0, operator_role, supervisor_role)
  confirmed = Department { confirmation: Confirmation { signed, doubts: Stretches() } }
  expect is_allowed(role, state => state.departments.put(("r", "icu"), confirmed))
    == (role == supervisor_role)
  expect is_allowed(role, state => state.emergencies.put(("r", "icu", "bo", "chart"), Emergency {}))
    == (role == supervisor_role)
}

test "a recovery that's over can only be closed" {
  key: GrantKey = ("old", "icu", "bo", "chart")
  expect is_allowed(operator_role, state => state.recoveries.put("old", Recovery {
    ..returned,
    closed: signed,
  }))

  expect not is_allowed(operator_role, state => state.recoveries.put("old", fresh))
  expect not is_allowed(operator_role, state => state.standings.put(key, Standing {}))
  expect not is_allowed(supervisor_role, state => state.emergencies.put(key, Emergency {}))
  expect not is_allowed(
    operator_role,
    state => state.main_directories.put(("old", "icu"), Frozen.of(Set())),
  )
}
