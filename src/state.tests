// These break each rule in `State.rules` on purpose. The routes never do, so nothing else would
// notice if a rule were weakened.
import ./callers { operator_role, supervisor_role }
import ./coverage { Findings }
import ./doubts { Confirmation, Sighting }
import ./reasons { SignedReason }

const signed = Signature { by: "sam", at: Moment.epoch() }
const fresh = Recovery { snapshot_at: 10, essential: Set(), coverage: Coverage {} }
const returned = Recovery { ..fresh, returned: Return { signed, directory_at: 20 } }
const given = EmergencyGrant { signed, reason: "a locum", overrides: 0 }
const withdrawal = SignedReason { signed, reason: "a lost badge" }
const given_key: GrantKey = ("r", "icu", "cy", "chart")
const withdrawn_key: GrantKey = ("r", "icu", "dee", "chart")
const barred = Bar { signed, reason: "has left" }
const correction = Correction { wrong: 200, right: 20, reason: "a typo", signed }

fn with_disputes(disputed: List<Position>) -> Recovery {
  var recovery = fresh
  recovery.coverage.add(Findings { seen: disputed, disputed, highest: 20, declared_end: none })
  recovery
}

// Each pair is when the department changed, and up to when it didn't change again.
fn sighted(pairs: [(Position, Position)]) -> Department {
  Department {
    sightings: pairs.map(((changed_at, quiet_through)) => Sighting { changed_at, quiet_through }),
  }
}

// Whether the rules let someone make this edit, in a State with the ongoing recoveries "r" and
// "disputed", the returned one "old", and the closed one "shut".
fn is_allowed(role: Int, make_edit: fn(edit State)) -> Bool {
  var before = State {}
  before.recoveries.put("r", fresh)
  before.recoveries.put("old", returned)
  before.recoveries.put("shut", Recovery { ..fresh, closed: signed })
  before.standings.put(("r", "icu", "ann", "chart"), Standing { withdrawn_at: 12 })
  before.departments.put(("r", "lab"), sighted([(3, 12), (15, 15)]))
  before.emergencies.put(given_key, Emergency { grant: given })
  before.emergencies.put(withdrawn_key, Emergency { withdrawal })
  before.bars.put(("r", "eve"), barred)
  before.recoveries.put("disputed", with_disputes([11]))
  before.accounts.put(("disputed", 11), :disputed)
  var after = copy before, tx = saved_state.fake_tx("someone", Moment.epoch(), role)
  make_edit(edit after)
  saved_state.run_rules(before, after, edit tx)
  tx.broken_rule is none
}

test "an operator opens a recovery, and its terms and snapshot never change" {
  expect is_allowed(operator_role, state => state.recoveries.put("new", fresh))
  expect not is_allowed(supervisor_role, state => state.recoveries.put("new", fresh))
  changed =
    each(Recovery { ..fresh, snapshot_at: 11 }, Recovery { ..fresh, essential: Set.of(["order"]) })
  expect not is_allowed(operator_role, state => state.recoveries.put("r", changed))
  expect not is_allowed(operator_role, state => state.snapshots.put(("r", "icu"), Frozen.of(Set())))
  expect not is_allowed(
    operator_role,
    state => state.snapshots.put(("new", "icu"), Frozen.of(Set())),
  )
  expect not is_allowed(operator_role, state => state.recoveries.remove("r"))
}

type OperatorsEdit = count_fragment | replay | account | sighting | correct | return_to_main | close

test "only an operator loads a fragment, corrects, returns or closes" {
  role = each(0, operator_role, supervisor_role)
  kind = each(OperatorsEdit.all)
  is_made = is_allowed(role, state => match kind {
    :count_fragment => state.recoveries.put("r", Recovery { ..fresh, revision: 1 })
    :replay => state.standings.put(given_key, Standing { granted_at: 13 })
    :account => state.accounts.put(("r", 13), :mentioned("icu"))
    :sighting => state.departments.put(("r", "icu"), sighted([(0, 20)]))
    :correct => state.recoveries.put("r", Recovery { ..fresh, correction })
    :return_to_main => state.recoveries.put("r", returned)
    :close => state.recoveries.put("r", Recovery { ..fresh, closed: signed })
  })

  expect is_made == (role == operator_role)
}

test "a main directory is only loaded on the return" {
  does_return = each(true, false)
  is_made = is_allowed(operator_role, state => {
    state.main_directories.put(("r", "icu"), Frozen.of(Set()))
    if does_return { state.recoveries.put("r", returned) }
  })

  expect is_made == does_return
}

test "no leavers are recorded before the return" {
  id = each("r", "old")
  expect is_allowed(0, state => state.leavers.put(id, Frozen.of(Set()))) == (id == "old")
}

test "a disputed number stays disputed" {
  expect is_allowed(operator_role, state => state.recoveries.put("disputed", with_disputes([
    11, 12,
  ])))
  expect not is_allowed(operator_role, state => state.recoveries.put("disputed", with_disputes([
    12,
  ])))
  expect not is_allowed(
    operator_role,
    state => state.accounts.put(("disputed", 11), :mentioned("icu")),
  )
  expect not is_allowed(operator_role, state => state.accounts.remove(("disputed", 11)))
}

test "a sighting of a department is never forgotten" {
  more = sighted([(0, 2), (3, 14), (13, 13), (15, 20)])
  expect is_allowed(operator_role, state => state.departments.put(("r", "lab"), more))
  less = each(sighted([(3, 12)]), sighted([(15, 15)]), sighted([(3, 11), (15, 15)]))
  expect not is_allowed(operator_role, state => state.departments.put(("r", "lab"), less))
  expect not is_allowed(operator_role, state => state.departments.remove(("r", "lab")))
}

fn may_save(key: GrantKey, emergency: Emergency) -> Bool {
  is_allowed(supervisor_role, state => state.emergencies.put(key, emergency))
}

test "an emergency withdrawal is never forgotten" {
  expect may_save(withdrawn_key, Emergency { withdrawal, grant: given })
  expect not may_save(withdrawn_key, each(Emergency {}, Emergency { grant: given }))
  expect not is_allowed(supervisor_role, state => state.emergencies.remove(withdrawn_key))
}

test "an emergency withdrawal ends the grant before it" {
  expect may_save(given_key, Emergency { withdrawal })
  expect not may_save(given_key, Emergency { withdrawal, grant: given })
}

test "an emergency grant is only kept by a change of its own" {
  kept = EmergencyGrant { ..given, kept: signed }
  expect may_save(given_key, Emergency { grant: kept })
  expect not may_save(given_key, Emergency { grant: EmergencyGrant { ..kept, overrides: 12 } })
  expect not may_save(withdrawn_key, Emergency { withdrawal, grant: kept })
}

test "a withdrawal that was found is never forgotten" {
  key: GrantKey = ("r", "icu", "ann", "chart")
  expect is_allowed(operator_role, state => state.standings.put(key, Standing { withdrawn_at: 13 }))
  expect not is_allowed(operator_role, state => state.standings.put(key, Standing {
    withdrawn_at: 11,
  }))

  expect not is_allowed(operator_role, state => state.standings.remove(key))
}

test "only a supervisor confirms, or makes an emergency change" {
  role = each(0, operator_role, supervisor_role)
  confirmed = Department { confirmation: Confirmation { signed, covered: Stretches() } }
  expect is_allowed(role, state => state.departments.put(("r", "icu"), confirmed))
    == (role == supervisor_role)
  expect is_allowed(role, state => state.emergencies.put(("r", "icu", "bo", "chart"), Emergency {}))
    == (role == supervisor_role)
}

test "only a supervisor bars someone or lifts a bar, and nothing else ends one" {
  role = each(0, operator_role, supervisor_role)
  lifted = Bar { ..barred, lifted: SignedReason { signed, reason: "a mistake" } }
  expect is_allowed(role, state => state.bars.put(("r", "bo"), barred)) == (role == supervisor_role)
  expect is_allowed(role, state => state.bars.put(("r", "eve"), lifted))
    == (role == supervisor_role)
  expect not is_allowed(role, state => state.bars.put(("r", "eve"), Bar {
    signed,
    reason: "other",
  }))

  expect not is_allowed(role, state => state.bars.remove(("r", "eve")))
}

test "a recovery that's over can only be closed" {
  key: GrantKey = ("old", "icu", "bo", "chart")
  expect is_allowed(operator_role, state => state.recoveries.put("old", Recovery {
    ..returned,
    closed: signed,
  }))

  expect not is_allowed(operator_role, state => state.recoveries.put("old", fresh))
  expect not is_allowed(operator_role, state => state.standings.put(key, Standing {}))
  expect not is_allowed(operator_role, state => state.accounts.put(("old", 11), :disputed))
  expect not is_allowed(operator_role, state => state.list_department("old", "icu"))
  expect not is_allowed(supervisor_role, state => state.emergencies.put(key, Emergency {}))
  expect not is_allowed(supervisor_role, state => state.bars.put(("old", "bo"), barred))
  expect not is_allowed(
    operator_role,
    state => state.main_directories.put(("old", "icu"), Frozen.of(Set())),
  )
}

test "nothing changes in a recovery that was closed without returning" {
  key: GrantKey = ("shut", "icu", "bo", "chart")
  changed = each(fresh, Recovery { ..returned, closed: signed })
  expect not is_allowed(operator_role, state => state.recoveries.put("shut", changed))
  expect not is_allowed(operator_role, state => state.standings.put(key, Standing {}))
  expect not is_allowed(operator_role, state => state.accounts.put(("shut", 11), :disputed))
  expect not is_allowed(operator_role, state => state.list_department("shut", "icu"))
  expect not is_allowed(supervisor_role, state => state.emergencies.put(key, Emergency {}))
  expect not is_allowed(supervisor_role, state => state.bars.put(("shut", "bo"), barred))
}
