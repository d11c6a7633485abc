// Drives the service's own functions on a State in memory, with no server, for drawn tests.
import error
import ./bars
import ./callers { Signature }
import ./confirmations
import ./corrections
import ./decision { Status }
import ./emergencies
import ./flags { Flag }
import ./fragments
import ./grants { Grant, Name, Position, Roster }
import ./holdings
import ./journal { Checkpoint, Entry, Fragment }
import ./lookup
import ./recoveries
import ./returning
import ./state { Correction, State }
import ./steps { past_everything, snapshot_at, Line, Person, Piece, Slip, Step, Target, Ward }

const signed = Signature { by: "sam", at: Moment.epoch() }

pub fn entry_of(line: Line) -> Entry {
  Grant { department, person, permission } = line.target.grant()
  previous = line.previous.map(number => Position(number))
  Entry { number: line.number, action: line.action, department, person, permission, previous }
}

pub fn fragment_of(piece: Piece) -> Fragment {
  entries = piece.lines().map(line => entry_of(line))
  var fragment = Fragment { entries, journal_end: piece.end.map(end => Position(end)) }
  if piece.checkpoint is some((ward, a, b)) {
    var latest = Map<Name, Position>()
    latest[ward.name] = min(a, b)
    fragment.checkpoint = Checkpoint { at: max(a, b), latest }
  }

  fragment
}

fn rosters(directory: [Target]) -> Map<Name, Roster> {
  grants.rosters(directory.map(target => target.grant()))
}

// Its only essential permission is "chart".
pub fn open(edit state: State, id: Str, snapshot: [Target], at: Position = snapshot_at) {
  recoveries.open_recovery(edit state, id, at, ["chart"], rosters(snapshot))
}

// The recovery "r", which the functions below act on, with each ward listed so that it can be
// confirmed.
pub fn opened(snapshot: [Target]) -> State {
  var state = State {}
  open(edit state, "r", snapshot)
  for ward in Ward.all { state.list_department("r", ward.name) }
  state
}

pub fn return_with(edit state: State, main: [Target]) {
  returning.return_to_main(edit state, "r", past_everything, rosters(main), signed)
}

pub fn status_of(state: State, target: Target) -> Status {
  lookup.status(state, "r", target.grant())
}

pub fn doubts_in(state: State, ward: Ward) -> List<Int> {
  missing = lookup.recovery(state, "r").missing()
  var numbers = List<Int>()
  for run in lookup.department(state, "r", ward.name).doubts(missing).runs {
    for number in run.first..=min(run.last, past_everything) { numbers.push(number) }
  }

  numbers
}

pub fn lost_in(state: State, ward: Ward) -> List<Int> {
  missing = lookup.recovery(state, "r").missing()
  lookup.department(state, "r", ward.name).lost(missing).map(number => Int(number))
}

// Takes the step in the service, and returns whether it was accepted.
pub fn accepts(edit state: State, step: Step) -> Bool {
  revision = lookup.recovery(state, "r").revision
  {
    match step {
      :load(piece) => fragments.apply(edit state, "r", fragment_of(piece))
      :correct(Slip { wrong, right }) =>
        corrections.correct_end(edit state, "r", Correction { wrong, right, reason: "why", signed })
      :confirm(ward) =>
        confirmations.confirm_department(edit state, "r", ward.name, revision, signed)
      :give(target, overrides) =>
        emergencies.grant_access(edit state, "r", target.grant(), "why", overrides, signed)
      :take_away(target) =>
        emergencies.withdraw_access(edit state, "r", target.grant(), "why", signed)
      :keep(target) => emergencies.keep_grant(edit state, "r", target.grant(), signed)
      :cancel(target) => emergencies.cancel_grant(edit state, "r", target.grant(), "why", signed)
      :bar(person) => bars.bar_person(edit state, "r", person.name, "why", signed)
      :lift(person) => bars.lift_bar(edit state, "r", person.name, "why", signed)
    }
  } catch error.Error { status: 409, .. } {
    return false
  }

  true
}

pub fn expect_person(state: State, person: Person, flag: Flag?) {
  held = holdings.of_person(state, "r", person.name)
  expect flags.of_person(state, "r", person.name, held) == flag
  expect flags.of_everyone(state, "r").get(person.name) == flag

  // These are what the departments' pages list, with the answers of `GET /access`.
  listed = Ward.all
    .flat_map(ward => lookup.grants_of(state, "r", ward.name))
    .filter(grant => grant.person == person.name)
  expect held.map(holding => "{holding.department} {holding.permission} {holding.status}")
    == listed.map(
      grant => "{grant.department} {grant.permission} {lookup.status(state, "r", grant)}"
    )
}
