// Which people a supervisor should look at. A flag is a hint, and changes no access.
import json { Json }
import ./decision { Status }
import ./grants { Grant, Name, Position }
import ./holdings { Holding }
import ./journal { Standing }
import ./lookup
import ./replay
import ./state { Recovery, State }
import ./stretches { Stretches }

pub type Flag = barred | maybe_left
pub Flag is Json

// Whether the grant works, or would if its department were confirmed.
fn remains(status: Status) -> Bool { status is :held | :limited | :emergency }

// A leaver's withdrawals come together, so a gap next to one may hide more of them.
fn is_beside_gap(standing: Standing, missing: Stretches) -> Bool {
  at = standing.withdrawn_at
  at > 0
    and (missing.contains(at - 1) or (Position.of(at + 1) is some(next) and missing.contains(next)))
}

pub fn of_person(state: State, id: Str, person: Name, holdings: [Holding]) -> Flag? {
  if lookup.is_barred(state, id, person) { return :barred }
  if not holdings.any(holding => remains(holding.status)) { return none }
  recovery = lookup.recovery(state, id)
  missing = recovery.missing()
  for Holding { department, permission, .. } in holdings {
    grant = Grant { department, person, permission }
    if is_beside_gap(replay.standing(state.standings, id, grant), missing)
        and lookup.facts(state, id, recovery, grant).is_withdrawn() {
      return :maybe_left
    }
  }

  none
}

// Everyone who has a flag, as `of_person` would give it. Asking that of each person would search
// the snapshot once for each.
pub fn of_everyone(state: State, id: Str) -> Map<Text, Flag> {
  recovery = lookup.recovery(state, id)
  var flagged = Map<Text, Flag>()
  for (_, person) in state.bars.all().under(id).keys() {
    if lookup.is_barred(state, id, person) { flagged[person] = :barred }
  }

  suspects = withdrawn_beside_gaps(state, id, recovery)
  if suspects.is_empty() { return flagged }
  visit_granted(state, id, (department, person, permission) => {
    if not suspects.has(person) or flagged.has(person) { return }

    // Whether a grant remains doesn't depend on its department's trust.
    grant = Grant { department, person, permission }
    if remains(lookup.status_in(state, id, recovery, :limited, grant)) {
      flagged[person] = :maybe_left
    }
  })

  flagged
}

// Everyone who has a withdrawal that stands next to a missing number.
fn withdrawn_beside_gaps(state: State, id: Str, recovery: Recovery) -> Set<Text> {
  missing = recovery.missing()
  var found = Set<Text>()
  for row in state.standings.all().under(id) {
    if not is_beside_gap(row.value(), missing) { continue }
    (_, department, person, permission) = row.key()
    if found.has(person) { continue }
    grant = Grant { department, person, permission }
    if lookup.facts(state, id, recovery, grant).is_withdrawn() { found.add(grant.person) }
  }

  found
}

// Visits all that the snapshot, an entry or a supervisor has granted, some of it more than once.
fn visit_granted(state: State, id: Str, visit: fn(Str, Str, Str)) {
  for ((_, department), roster) in state.snapshots.all().under(id).to_list() {
    for (person, permission) in roster { visit(department, person, permission) }
  }

  for row in state.standings.all().under(id) {
    if row.value().granted_at == 0 { continue }
    (_, department, person, permission) = row.key()
    visit(department, person, permission)
  }

  for (_, department, person, permission) in state.emergencies.all().under(id).keys() {
    visit(department, person, permission)
  }
}
