// Drawn tests that don't use the slow model, so they'd catch a mistake that it shares with the
// service. Each compares two runs of the service, or one run with what really happened.
import error
import random
import ./driver {
  accepts, doubts_in, entry_of, expect_person, fragment_of, open, opened, return_with, status_of,
}
import ./flags
import ./fragments
import ./grants { Name, Position }
import ./holdings
import ./journal { Action, Checkpoint, Fragment }
import ./lookup
import ./report
import ./state { State }
import ./steps { load_entry, snapshot_at, targets, Line, Person, Piece, Step, Target, Ward }

test "fragments in any order, and loaded twice, give the same directory" (
  snapshot: List<Target>,
  earlier: List<Step>,
  pieces: List<Piece>,
  seed: u32,
) {
  var shuffled = pieces + pieces.first_items(1), rng = random.new(seed)
  rng.shuffle(edit shuffled)
  var one = opened(snapshot)
  for step in earlier { _ = accepts(edit one, step) }
  var other = copy one
  for piece in pieces {
    expect accepts(edit one, :load(piece)) == not piece.ends_too_soon()
  }

  for piece in shuffled {
    expect accepts(edit other, :load(piece)) == not piece.ends_too_soon()
  }

  expect lookup.recovery(one, "r").coverage == lookup.recovery(other, "r").coverage
  for ward in Ward.all { expect doubts_in(one, ward) == doubts_in(other, ward) }
  for target in targets { expect status_of(one, target) == status_of(other, target) }
}

// All that callers can learn of a recovery that hasn't returned.
fn picture(state: State, id: Str) -> Text {
  recovery = lookup.recovery(state, id)
  statuses = targets.map(target => lookup.status(state, id, target.grant()))
  doubts =
    Ward.all.map(ward => lookup.department(state, id, ward.name).doubts(recovery.missing()).runs)
  people = (flags.of_everyone(state, id), holdings.of_person(state, id, "ann"))
  "{recovery.revision} {recovery.coverage.disputed().runs} {doubts} {statuses} {people}"
}

test "what happens in one recovery changes nothing in another" (
  snapshot: List<Target>,
  steps: List<Step>,
  piece: Piece,
) {
  var alone = State {}, beside = opened([])
  open(edit alone, "r2", snapshot)
  open(edit beside, "r2", snapshot)
  for step in steps { _ = accepts(edit beside, step) }
  return_with(edit beside, snapshot)
  fragments.apply(edit alone, "r2", fragment_of(piece)) catch _ { expect piece.ends_too_soon() }
  fragments.apply(edit beside, "r2", fragment_of(piece)) catch _ { expect piece.ends_too_soon() }
  expect picture(beside, "r2") == picture(alone, "r2")
}

// All that a recovery decides, before the return or after it.
fn outcome(state: State) -> Text {
  statuses = targets.map(target => status_of(state, target))
  flagged = flags.of_everyone(state, "r")
  for person in Person.all { expect_person(state, person, flagged.get(person.name)) }
  merge = if state.has_returned("r") { report.merge_report(state, "r") } else { report.Report {} }
  "{statuses} {flagged.map((name, flag) => "{name} {flag}").sorted()} {merge}"
}

test "once an emergency grant is cancelled, all goes on as if it had never been made" (
  snapshot: List<Target>,
  cover: Target,
  is_kept: Bool,
  before: [Step; 4],
  during: [Step; 4],
  after: List<Step>,
  main: List<Target>,
) {
  var steps = before[..] + [:give(cover, true)]
  if is_kept { steps.push(:keep(cover)) }
  steps.extend(during)
  steps.push(:cancel(cover))

  var made = opened(snapshot), unmade = opened(snapshot)
  for step in steps {
    _ = accepts(edit made, step)
    if step is :give(target, _) | :keep(target) | :cancel(target) and target == cover { continue }
    _ = accepts(edit unmade, step)
  }

  expect outcome(made) == outcome(unmade)
  for step in after {
    expect accepts(edit made, step) == accepts(edit unmade, step)
    expect outcome(made) == outcome(unmade)
  }

  return_with(edit made, main)
  return_with(edit unmade, main)
  expect outcome(made) == outcome(unmade)
}

data Event { action: Action, target: Target, survives: Bool, is_linked: Bool, has_checkpoint: Bool }

// This writes an honest journal, loses some of it, and compares the result with what the main site
// really had.
test "nothing that the main site withdrew works, unless it's essential and in a limited department" (
  events: List<Event>,
  is_end_known: Bool,
) {
  if events.size < snapshot_at { return }
  var truth = Set<Target>(), latest = Map<Name, Position>(), state = opened([])
  var survivors = List<Fragment>()
  for ward in Ward.all { latest[ward.name] = 0 }
  for index, event in events {
    number = index + 1
    if event.action is :grant {
      truth.add(event.target)
    } else {
      _ = truth.swap_remove(event.target)
    }

    if number == snapshot_at { state = opened(truth.keys()) }
    department = event.target.grant().department
    previous = if event.is_linked { latest.get(department) } else { none }
    entry = entry_of(Line { number, action: event.action, target: event.target, previous })
    latest[department] = number
    if event.survives { survivors.push(Fragment { entries: [entry] }) }
    if event.has_checkpoint {
      survivors.push(Fragment { entries: [], checkpoint: Checkpoint { at: number, latest } })
    }
  }

  if is_end_known {
    survivors.push(Fragment { entries: [], journal_end: events.size })
  }

  for fragment in reverse survivors { fragments.apply(edit state, "r", fragment) }
  missing = lookup.recovery(state, "r").missing()
  if is_end_known and events.all(event => event.survives) { expect missing.is_empty() }
  for target in targets {
    is_allowed = status_of(state, target).is_allowed
    if lookup.department(state, "r", target.ward.name).trust(missing) is :complete {
      expect is_allowed == truth.has(target)
    } else {
      expect target.permission is :chart or not is_allowed
    }
  }
}

// Expects each grant to be withdrawn if that's the last thing that the journal did to it.
fn expect_withdrawals_count(state: State, last_actions: Map<Target, Action>) {
  for target, action in last_actions {
    if action is :withdraw { expect status_of(state, target) is :withdrawn }
  }
}

// The snapshot may have read its rows at any time, so it may hold anything.
test "whatever the snapshot has, nothing works that a whole journal leaves withdrawn" (
  snapshot: List<Target>,
  events: List<(Action, Target)>,
) {
  if events.size < snapshot_at { return }
  var state = opened(snapshot), last_actions = Map<Target, Action>()
  for index, (action, target) in events {
    entry = entry_of(Line { number: index + 1, action, target })
    fragments.apply(edit state, "r", Fragment { entries: [entry], journal_end: events.size })
    last_actions[target] = action
  }

  expect_withdrawals_count(state, last_actions)
}

// The journal is whole from the snapshot's true number on, but any may have been typed.
test "whatever number the snapshot is given, a journal is refused or its withdrawals all count" (
  typed: Position,
  events: List<(Action, Target)>,
) {
  var state = State {}, last_actions = Map<Target, Action>()
  open(edit state, "r", targets, at: typed)
  journal_end = snapshot_at + events.size
  for index, (action, target) in events {
    entry = entry_of(Line { number: snapshot_at + index + 1, action, target })
    before = picture(state, "r")
    fragment = Fragment { entries: [entry], journal_end }
    fragments.apply(edit state, "r", fragment) catch error.Error { status: 409, .. } {
      expect typed > journal_end and picture(state, "r") == before
      continue
    }

    last_actions[target] = action
  }

  expect_withdrawals_count(state, last_actions)
}

// Ann is given one grant in an emergency, and the journal withdraws all of her others.
test "a leaver is flagged, and keeps nothing, whatever the main directory failed to remove" (
  snapshot: List<Target>,
  main: List<Target>,
  seed: u32,
) {
  var own = Person.ann.targets(), rng = random.new(seed)
  rng.shuffle(edit own)
  cover = own.pop() else panic("Ann has three")
  var state = opened(snapshot.filter(target => target != cover))
  var steps: List<Step> = [:give(cover, false)]
  for index, target in own {
    number = snapshot_at + index + 1
    steps.push(load_entry(number, :withdraw, target, end: number))
  }

  rng.shuffle(edit steps)
  for step in steps + [:keep(cover)] { expect accepts(edit state, step) }
  expect_person(state, :ann, :maybe_left)
  return_with(edit state, main.filter(target => target != cover))
  expect holdings.of_person(state, "r", "ann").all(holding => not holding.allowed)
  expect report.merge_report(state, "r").kept.is_empty()
}
