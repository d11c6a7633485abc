// Which people a supervisor should look at. A flag is a hint, and changes no access.
import json { Json }
import ./decision { Facts, Status }
import ./grants { Grant, Name, Position }
import ./holdings { Holding }
import ./journal { Standing }
import ./lookup
import ./state { Recovery, State }
import ./stretches { Stretches }

pub type Flag = barred | maybe_left
pub Flag is Json

// Whether the grant works, or would if its department were confirmed.
fn remains(status: Status) -> Bool { status is :held | :limited | :emergency }

// A leaver's withdrawals come together, so a gap next to one may hide more of them.
fn is_beside_gap(standing: Standing, missing: Stretches) -> Bool {
  at = standing.withdrawn_at
  at > 0
    and (missing.contains(at - 1) or (Position.of(at + 1) is some(next) and missing.contains(next)))
}

// What a person's grants show, taken together. Adding a grant twice does no harm.
data Signs {
  has_withdrawal: Bool = false,  // A journal withdrawal of theirs stands.
  has_withdrawal_beside_gap: Bool = false,
  has_remaining_grant: Bool = false,
  has_emergency_grant: Bool = false,
  has_restored_grant: Bool = false,  // The snapshot and journal alone leave them one.
}

// Their withdrawals may have been cut short, or only an emergency grant has outlasted them.
fn Signs.may_have_left(self) -> Bool {
  (@has_withdrawal_beside_gap and @has_remaining_grant)
    or (@has_withdrawal and @has_emergency_grant and not @has_restored_grant)
}

// This is only for an ongoing recovery. Once it's over, nobody is `maybe_left`.
fn Signs.add(edit self, facts: Facts, missing: Stretches) {
  // Any trust will do, since it only chooses between `held` and `limited`, which both remain.
  status = decision.decide(facts, :limited)
  if remains(status) { @has_remaining_grant = true }
  if status is :emergency { @has_emergency_grant = true }
  if facts.is_restored() { @has_restored_grant = true }
  if facts.is_withdrawn() {
    @has_withdrawal = true
    if is_beside_gap(facts.standing, missing) { @has_withdrawal_beside_gap = true }
  }
}

pub fn of_person(state: State, id: Str, person: Name, holdings: [Holding]) -> Flag? {
  if lookup.is_barred(state, id, person) { return :barred }

  // For speed, this looks up no more facts than it takes to settle the answer.
  if not holdings.any(holding => remains(holding.status)) { return none }
  recovery = lookup.recovery(state, id)
  if not recovery.is_ongoing() { return none }
  missing = recovery.missing()
  var signs = Signs { has_remaining_grant: true }
  for Holding { department, permission, .. } in holdings {
    signs.add(lookup.facts(state, id, recovery, Grant { department, person, permission }), missing)
    if signs.has_withdrawal_beside_gap { break }
  }

  if signs.may_have_left() { :maybe_left } else { none }
}

// Everyone who has a flag. Asking `of_person` would search the snapshot once for each person.
pub fn of_everyone(state: State, id: Str) -> Map<Text, Flag> {
  recovery = lookup.recovery(state, id)
  var flagged = Map<Text, Flag>()
  for (_, person) in state.bars.all().under(id).keys() {
    if lookup.is_barred(state, id, person) { flagged[person] = :barred }
  }

  if not recovery.is_ongoing() { return flagged }
  for person, signs in signs_of_suspects(state, id, recovery) {
    if signs.may_have_left() { flagged[person] = :maybe_left }
  }

  flagged
}

// A suspect isn't barred, and has a withdrawal that stands, either beside a gap or along with an
// emergency grant. Looking up facts is slow, so this skips any grant that could add no sign.
fn signs_of_suspects(state: State, id: Str, recovery: Recovery) -> Map<Text, Signs> {
  missing = recovery.missing()
  var found = Map<Text, Signs>()
  for (_, department, person, permission) in state.emergencies.all().under(id).keys() {
    facts = lookup.facts(state, id, recovery, Grant { department, person, permission })
    if facts.has_emergency_grant() { found.get_or_insert(person, Signs {}).add(facts, missing) }
  }

  for row in state.standings.all().under(id) {
    standing = row.value()
    if standing.withdrawn_at == 0 { continue }
    (_, department, person, permission) = row.key()
    var signs = found.get(person) else Signs {}
    may_add_sign = (signs.has_emergency_grant and not signs.has_withdrawal)
      or (not signs.has_withdrawal_beside_gap and is_beside_gap(standing, missing))
    if not may_add_sign { continue }
    grant = Grant { department, person, permission }
    signs.add(lookup.facts(state, id, recovery, grant), missing)
    found[grant.person] = signs
  }

  found.retain((person, signs) => signs.has_withdrawal and not lookup.is_barred(state, id, person))
  if found.is_empty() { return found }
  visit_granted(state, id, (department, person, permission) => {
    edit signs = found.get(person) else return
    if signs.has_remaining_grant and signs.has_restored_grant { return }
    signs.add(lookup.facts(state, id, recovery, Grant { department, person, permission }), missing)
  })

  found
}

// Visits all that the snapshot or an entry has granted, some of it twice.
fn visit_granted(state: State, id: Str, visit: fn(Str, Str, Str)) {
  for ((_, department), roster) in state.snapshots.all().under(id).to_list() {
    for (person, permission) in roster { visit(department, person, permission) }
  }

  for row in state.standings.all().under(id) {
    if row.value().granted_at == 0 { continue }
    (_, department, person, permission) = row.key()
    visit(department, person, permission)
  }
}
