// Which people a supervisor should look at. A flag is a hint, and changes no access.
import json { Json }
import ./decision { Status }
import ./grants { Grant, Name, Position }
import ./holdings { Holding }
import ./journal { Standing }
import ./lookup
import ./state { Recovery, State }
import ./stretches { Stretches }

pub type Flag = barred | maybe_left
pub Flag is Json

// Whether the grant works, or would if its department were confirmed.
fn remains(status: Status) -> Bool { status is :held | :limited | :emergency }

// A leaver's withdrawals come together, so a gap next to one may hide more of them.
fn is_beside_gap(standing: Standing, missing: Stretches) -> Bool {
  at = standing.withdrawn_at
  at > 0
    and (missing.contains(at - 1) or (Position.of(at + 1) is some(next) and missing.contains(next)))
}

pub fn of_person(state: State, id: Str, person: Name, holdings: [Holding]) -> Flag? {
  if lookup.is_barred(state, id, person) { return :barred }
  if not holdings.any(holding => remains(holding.status)) { return none }
  recovery = lookup.recovery(state, id)
  missing = recovery.missing()
  var has_withdrawn = false, has_restored = false
  for Holding { department, permission, .. } in holdings {
    facts = lookup.facts(state, id, recovery, Grant { department, person, permission })
    if facts.is_restored() { has_restored = true }
    if facts.is_withdrawn() {
      if is_beside_gap(facts.standing, missing) { return :maybe_left }
      has_withdrawn = true
    }
  }

  has_emergency = holdings.any(holding => holding.status is :emergency)
  if has_emergency and has_withdrawn and not has_restored { :maybe_left } else { none }
}

// Everyone who has a flag, as `of_person` would give it. Asking that of each person would search
// the snapshot once for each.
pub fn of_everyone(state: State, id: Str) -> Map<Text, Flag> {
  recovery = lookup.recovery(state, id)
  var flagged = Map<Text, Flag>()
  for (_, person) in state.bars.all().under(id).keys() {
    if lookup.is_barred(state, id, person) { flagged[person] = :barred }
  }

  for person in left_with_emergency_grants(state, id, recovery) { flagged[person] = :maybe_left }

  missing = recovery.missing()
  suspects = withdrawn_from(state, id, recovery, (_, standing) => is_beside_gap(standing, missing))
  if suspects.is_empty() { return flagged }
  visit_granted(state, id, (department, person, permission) => {
    if not suspects.has(person) or flagged.has(person) { return }

    // Whether a grant remains doesn't depend on its department's trust.
    grant = Grant { department, person, permission }
    if remains(lookup.status_in(state, id, recovery, :limited, grant)) {
      flagged[person] = :maybe_left
    }
  })

  flagged
}

// Everyone who has an emergency grant that works, and whom the journal's withdrawals leave no
// other.
fn left_with_emergency_grants(state: State, id: Str, recovery: Recovery) -> Set<Text> {
  var holders = Set<Text>()
  for (_, department, person, permission) in state.emergencies.all().under(id).keys() {
    grant = Grant { department, person, permission }
    if lookup.status_in(state, id, recovery, :limited, grant) is :emergency { holders.add(person) }
  }

  if holders.is_empty() { return holders }
  var found = withdrawn_from(state, id, recovery, (person, _) => holders.has(person))
  if found.is_empty() { return found }
  visit_granted(state, id, (department, person, permission) => {
    if not found.has(person) { return }
    grant = Grant { department, person, permission }
    if lookup.facts(state, id, recovery, grant).is_restored() { found.swap_remove(person) }
  })

  found
}

// Everyone who has a withdrawal that stands, among those that `is_wanted` picks by their holder and
// their numbers.
fn withdrawn_from(
  state: State,
  id: Str,
  recovery: Recovery,
  is_wanted: fn(Str, Standing) -> Bool,
) -> Set<Text> {
  var found = Set<Text>()
  for row in state.standings.all().under(id) {
    standing = row.value()
    if standing.withdrawn_at == 0 { continue }
    (_, department, person, permission) = row.key()
    if not is_wanted(person, standing) or found.has(person) { continue }
    grant = Grant { department, person, permission }
    if lookup.facts(state, id, recovery, grant).is_withdrawn() { found.add(grant.person) }
  }

  found
}

// Visits all that the snapshot, an entry or a supervisor has granted, some of it more than once.
fn visit_granted(state: State, id: Str, visit: fn(Str, Str, Str)) {
  for ((_, department), roster) in state.snapshots.all().under(id).to_list() {
    for (person, permission) in roster { visit(department, person, permission) }
  }

  for row in state.standings.all().under(id) {
    if row.value().granted_at == 0 { continue }
    (_, department, person, permission) = row.key()
    visit(department, person, permission)
  }

  for (_, department, person, permission) in state.emergencies.all().under(id).keys() {
    visit(department, person, permission)
  }
}
