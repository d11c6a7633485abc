// Which people a supervisor should look at. A flag is a hint, and changes no access.
import json { Json }
import ./decision { Status }
import ./grants { Grant, Name, Position }
import ./holdings { Holding }
import ./journal { Standing }
import ./lookup
import ./replay
import ./state { Recovery, State }
import ./stretches { Stretches }

pub type Flag = barred | maybe_left
pub Flag is Json

// Whether the grant works, or would if its department were confirmed.
fn remains(status: Status) -> Bool { status is :held | :limited | :emergency }

// A leaver's withdrawals come together, so a gap next to one may hide more of them.
fn is_beside_gap(standing: Standing, missing: Stretches) -> Bool {
  at = standing.withdrawn_at
  at > 0
    and (missing.contains(at - 1) or (Position.of(at + 1) is some(next) and missing.contains(next)))
}

pub fn of_person(state: State, id: Str, person: Name, holdings: [Holding]) -> Flag? {
  if lookup.is_barred(state, id, person) { return :barred }
  if not holdings.any(holding => remains(holding.status)) { return none }
  recovery = lookup.recovery(state, id)
  missing = recovery.missing()
  for Holding { department, permission, .. } in holdings {
    grant = Grant { department, person, permission }
    if is_beside_gap(replay.standing(state.standings, id, grant), missing)
        and lookup.facts(state, id, recovery, grant).is_withdrawn() {
      return :maybe_left
    }
  }

  none
}
