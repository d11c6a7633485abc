// Compares the service's logic with a slow model that keeps every fragment as it came, and goes
// through the journal number by number. The model calls none of the service's functions.
import error
import random
import ./bars
import ./callers { Signature }
import ./confirmations
import ./corrections
import ./emergencies
import ./flags { Flag }
import ./fragments
import ./grants { Grant, Name, Position }
import ./holdings
import ./journal { Action, Checkpoint, Entry, Fragment }
import ./lookup
import ./recoveries
import ./report
import ./returning
import ./state { Correction, State }

// Few values of each, so that steps often meet.
type Ward = icu | lab
type Person = ann | bo
type Permission = chart | order
data Target { ward: Ward, permission: Permission }
type Small = Int where 0 <= it <= 8

const snapshot_at = 3
const past_everything = 10
const signed = Signature { by: "sam", at: Moment.epoch() }

const targets =
  Ward.all.flat_map(ward => Permission.all.map(permission => Target { ward, permission }))

// Ann has three of the four, and Bo has the other.
fn Target.person(self) -> Person {
  if @ward is :lab and @permission is :order { :bo } else { :ann }
}

fn Person.targets(self) -> List<Target> { targets.filter(target => target.person() == self) }

fn Target.grant(self) -> Grant {
  Grant { department: @ward.name, person: @person().name, permission: @permission.name }
}

data Line { number: Int, action: Action, target: Target, previous: Int? }
data DrawnLine { before: Small, action: Action, target: Target, back: Small? }
type DrawnLines = List<DrawnLine> where it.size <= 3
data Piece { drawn: DrawnLines, checkpoint: (Ward, Small, Small)?, end: Small? }

fn Piece.ends_too_soon(self) -> Bool { @end is some(end) and end < snapshot_at }

fn Piece.lines(self) -> List<Line> {
  @drawn.map(line => Line {
    number: line.before + 1,
    action: line.action,
    target: line.target,
    previous: line.back.map(back => max(line.before - back, 0)),
  })
}

// Each is a ward, when it changed, and up to when it didn't change again.
fn Piece.vouchers(self) -> List<(Ward, Int, Int)> {
  var found = List<(Ward, Int, Int)>()
  for line in @lines() {
    found.push((line.target.ward, line.number, line.number))
    if line.previous is some(previous) { found.push((line.target.ward, previous, line.number - 1)) }
  }

  if @checkpoint is some((ward, a, b)) { found.push((ward, min(a, b), max(a, b))) }
  found
}

fn Piece.fragment(self) -> Fragment {
  entries = @lines().map(line => {
    Grant { department, person, permission } = line.target.grant()
    previous = line.previous.map(number => Position(number))
    Entry { number: line.number, action: line.action, department, person, permission, previous }
  })

  var fragment = Fragment { entries, journal_end: @end.map(end => Position(end)) }
  if @checkpoint is some((ward, a, b)) {
    var latest = Map<Name, Position>()
    latest[ward.name] = min(a, b)
    fragment.checkpoint = Checkpoint { at: max(a, b), latest }
  }

  fragment
}

// How a ward stood when it was confirmed.
data Review { doubts: List<Int>, possible: List<Int>, lost: List<Int> }

data Model {
  snapshot: List<Target>,
  pieces: List<Piece> = [],
  confirmed: Map<Ward, Review> = Map(),
  given: Map<Target, List<Int>> = Map(),  // with the withdrawals that were overridden
  kept: Set<Target> = Set(),
  taken: Set<Target> = Set(),
  barred: Set<Person> = Set(),
}

fn Model.lines(self) -> List<Line> { @pieces.flat_map(piece => piece.lines()) }

fn Model.withdrawals(self, target: Target) -> List<Int> {
  @lines()
    .filter(line => line.target == target and line.action is :withdraw)
    .map(line => line.number)
}

fn Model.holds(self, target: Target) -> Bool {
  is_in_snapshot = @snapshot.has(target)
  var by_snapshot = is_in_snapshot, by_entry = false
  for number in 1..past_everything {
    all = @lines().filter(line => line.number == number)
    here = all.filter(line => line.target == target)
    if all.is_empty() and number <= snapshot_at { by_snapshot = is_in_snapshot }
    if here.any(line => line.action is :grant) {
      by_entry = (is_in_snapshot or number > snapshot_at)
        and (@withdrawals(target).is_empty() or not @is_disputed(number))
    }

    if here.any(line => line.action is :withdraw) {
      by_snapshot = false
      by_entry = false
    }
  }

  by_snapshot or by_entry
}

fn Model.is_withdrawn(self, target: Target) -> Bool {
  not @holds(target) and not @withdrawals(target).is_empty()
}

fn Model.vouchers(self) -> List<(Ward, Int, Int)> { @pieces.flat_map(piece => piece.vouchers()) }

fn Model.highest(self) -> Int {
  max(snapshot_at, @vouchers().map(voucher => voucher.2).max() else 0)
}

fn Model.end(self) -> Int {
  declared = @pieces.filter_map(piece => piece.end).max()
  if declared is some(number) and number >= @highest() { number } else { past_everything }
}

// The numbers after the snapshot that no link or checkpoint rules out for the ward.
fn Model.possible(self, ward: Ward) -> List<Int> {
  own = @vouchers().filter(voucher => voucher.0 == ward)
  believed = own.filter(((_, from, _)) => {
    own.all(((_, start, to)) => start != from or own.all(other => not (from < other.1 <= to)))
  })

  var possible = List<Int>()
  for number in snapshot_at + 1..=@end() {
    if not believed.any(((_, from, to)) => from < number <= to) { possible.push(number) }
  }

  possible
}

fn Model.is_disputed(self, number: Int) -> Bool {
  here = @lines().filter(line => line.number == number).map(line => (line.target, line.action))
  wards = @vouchers().filter(voucher => voucher.1 == number).map(voucher => voucher.0)
  Set.of(here).size > 1 or Set.of(wards).size > 1
}

fn Model.is_missing(self, number: Int) -> Bool {
  number > snapshot_at and (@is_disputed(number) or @lines().all(line => line.number != number))
}

fn Model.doubts(self, ward: Ward) -> List<Int> {
  @possible(ward).filter(number => @is_missing(number))
}

fn Model.lost(self, ward: Ward) -> List<Int> {
  changes = @vouchers().filter(voucher => voucher.0 == ward).map(voucher => voucher.1)
  Set.of(changes).keys().sorted().filter(number => @is_missing(number))
}

fn Model.is_limited(self, ward: Ward) -> Bool {
  review = @confirmed.get(ward) else return not @doubts(ward).is_empty()
  @doubts(ward).any(number => not review.doubts.has(number))
    or @lost(ward).any(number => not review.lost.has(number))
}

fn Model.is_given(self, target: Target) -> Bool {
  overridden = @given.get(target) else return false
  @holds(target) or @withdrawals(target).all(number => overridden.any(known => known >= number))
}

fn Model.allows(self, target: Target) -> Bool {
  if @barred.has(target.person()) { return false }
  @is_given(target)
    or (@holds(target)
      and not @taken.has(target)
      and (target.permission is :chart or not @is_limited(target.ward)))
}

fn Model.flag(self, person: Person) -> Flag? {
  if @barred.has(person) { return :barred }
  is_cut = person.targets().any(target => {
    newest = @withdrawals(target).max() else return false
    @is_withdrawn(target)
      and [newest - 1, newest + 1].any(number => number <= @end() and @is_missing(number))
  })

  has_more =
    person.targets().any(target => @is_given(target) or (@holds(target) and not @taken.has(target)))
  has_only_cover = person.targets().any(target => @is_given(target))
    and person.targets().any(target => @is_withdrawn(target))
    and not person.targets().any(target => @holds(target))
  if (is_cut and has_more) or has_only_cover { :maybe_left } else { none }
}

fn Model.has_left(self, person: Person, main: [Target]) -> Bool {
  named = @snapshot + @lines().map(line => line.target)
  counted =
    main.filter(target => not @is_withdrawn(target) or (@is_given(target) and @kept.has(target)))
  named.any(target => target.person() == person)
    and counted.all(target => target.person() != person)
}

fn opened(snapshot: [Target]) -> State {
  var state = State {}
  rosters = grants.rosters(snapshot.map(target => target.grant()))
  recoveries.open_recovery(edit state, "r", snapshot_at, ["chart"], rosters)
  for ward in Ward.all { state.list_department("r", ward.name) }
  state
}

fn doubts_in(state: State, ward: Ward) -> List<Int> {
  missing = lookup.recovery(state, "r").missing()
  var numbers = List<Int>()
  for run in lookup.department(state, "r", ward.name).doubts(missing).runs {
    for number in run.first..=min(run.last, past_everything) { numbers.push(number) }
  }

  numbers
}

fn lost_in(state: State, ward: Ward) -> List<Int> {
  missing = lookup.recovery(state, "r").missing()
  lookup.department(state, "r", ward.name).lost(missing).map(number => Int(number))
}

data Slip { wrong: Small, right: Small } where right < wrong

type Step =
  | load(Piece)
  | correct(Slip)
  | confirm(Ward)
  | give(Target, Bool)
  | take_away(Target)
  | keep(Target)
  | cancel(Target)
  | bar(Person)
  | lift(Person)

// Takes the step in the service, and returns whether it was accepted.
fn accepts(edit state: State, step: Step) -> Bool {
  revision = lookup.recovery(state, "r").revision
  {
    match step {
      :load(piece) => fragments.apply(edit state, "r", piece.fragment())
      :correct(Slip { wrong, right }) =>
        corrections.correct_end(edit state, "r", Correction { wrong, right, reason: "why", signed })
      :confirm(ward) =>
        confirmations.confirm_department(edit state, "r", ward.name, revision, signed)
      :give(target, overrides) =>
        emergencies.grant_access(edit state, "r", target.grant(), "why", overrides, signed)
      :take_away(target) =>
        emergencies.withdraw_access(edit state, "r", target.grant(), "why", signed)
      :keep(target) => emergencies.keep_grant(edit state, "r", target.grant(), signed)
      :cancel(target) => emergencies.cancel_grant(edit state, "r", target.grant(), "why", signed)
      :bar(person) => bars.bar_person(edit state, "r", person.name, "why", signed)
      :lift(person) => bars.lift_bar(edit state, "r", person.name, "why", signed)
    }
  } catch error.Error { status: 409, .. } {
    return false
  }

  true
}

fn Model.accepts(edit self, step: Step) -> Bool {
  match step {
    :load(piece) => {
      if piece.ends_too_soon() { return false }
      known = @lines().filter(line => line.action is :grant)
      for line in piece.lines() {
        is_new = line.number > snapshot_at
          and known.all(other => other.target != line.target or other.number < line.number)
        if line.action is :grant and is_new { _ = @confirmed.swap_remove(line.target.ward) }
      }

      before = copy self
      @pieces.push(piece)
      for ward, review in before.confirmed {
        if review.possible.any(number => @is_disputed(number) and not before.is_disputed(number)) {
          _ = @confirmed.swap_remove(ward)
        }
      }
    }
    :correct(Slip { wrong, right }) => {
      if @end() != wrong or @highest() > right { return false }
      for edit piece in @pieces {
        if piece.end == wrong { piece.end = right }
      }
    }
    :confirm(ward) => {
      if not @is_limited(ward) { return false }
      @confirmed[ward] = Review {
        doubts: @doubts(ward),
        possible: @possible(ward),
        lost: @lost(ward),
      }
    }
    :give(target, overrides) => {
      if @barred.has(target.person()) or @is_given(target) { return false }
      if (@is_withdrawn(target) or @taken.has(target)) and not overrides { return false }
      @given[target] = if @is_withdrawn(target) { @withdrawals(target) } else { [] }
      _ = @kept.swap_remove(target)
    }
    :take_away(target) => {
      @taken.add(target)
      _ = @given.swap_remove(target)
      _ = @kept.swap_remove(target)
    }
    :keep(target) => {
      if @barred.has(target.person()) or not @is_given(target) { return false }
      @kept.add(target)
    }
    :cancel(target) => {
      if @given.swap_remove(target) is none { return false }
      _ = @kept.swap_remove(target)
    }
    :bar(person) => {
      if @barred.has(person) { return false }
      @barred.add(person)
    }
    :lift(person) => {
      if not @barred.has(person) { return false }
      _ = @barred.swap_remove(person)
    }
  }

  true
}

fn expect_person(state: State, person: Person, flag: Flag?) {
  held = holdings.of_person(state, "r", person.name)
  expect flags.of_person(state, "r", person.name, held) == flag
  expect flags.of_everyone(state, "r").get(person.name) == flag

  // These are what the departments' pages list, with the answers of `GET /access`.
  listed = Ward.all
    .flat_map(ward => lookup.grants_of(state, "r", ward.name))
    .filter(grant => grant.person == person.name)
  expect held.map(holding => "{holding.department} {holding.permission} {holding.status}")
    == listed.map(
      grant => "{grant.department} {grant.permission} {lookup.status(state, "r", grant)}"
    )
}

fn expect_agreement(snapshot: List<Target>, steps: [Step], main: [Target]) {
  var state = opened(snapshot), model = Model { snapshot }
  for step in steps {
    expect accepts(edit state, step) == model.accepts(step)
    expect (lookup.recovery(state, "r").coverage.end() else past_everything) == model.end()
    for ward in Ward.all {
      expect doubts_in(state, ward) == model.doubts(ward)
      expect lost_in(state, ward) == model.lost(ward)
    }

    for target in targets {
      expect lookup.status(state, "r", target.grant()).is_allowed == model.allows(target)
    }

    for person in Person.all { expect_person(state, person, model.flag(person)) }
  }

  rosters = grants.rosters(main.map(target => target.grant()))
  returning.return_to_main(edit state, "r", past_everything, rosters, signed)
  merge = report.merge_report(state, "r")
  for person in Person.all {
    expect_person(state, person, if model.barred.has(person) { :barred } else { none })
  }

  for target in targets {
    is_kept = model.is_given(target) and model.kept.has(target)
    is_withdrawn = if is_kept {
      model.holds(target) and not main.has(target)
    } else if main.has(target) {
      model.taken.has(target) or model.is_withdrawn(target)
    } else {
      model.kept.has(target)
    }

    is_conflict = is_withdrawn
      or (model.barred.has(target.person()) and (main.has(target) or model.kept.has(target)))
      or (model.kept.has(target) and model.has_left(target.person(), main))

    grant = target.grant()
    expect lookup.status(state, "r", grant).is_allowed
      == ((is_kept or main.has(target)) and not is_conflict)
    expect merge.conflicts.any(
      listed => listed.department == grant.department and listed.permission == grant.permission
    ) == is_conflict
    expect merge.kept.has(grant) == (is_kept and not main.has(target) and not is_conflict)
    expect merge.ended.has(grant)
      == (model.given.has(target) and not model.kept.has(target) and not main.has(target))
  }
}

test "a whole recovery agrees with the model" (
  snapshot: List<Target>,
  steps: List<Step>,
  main: List<Target>,
) {
  expect_agreement(snapshot, steps, main)
}

// Drawn pieces seldom fill a stretch, so this mixes the steps with an entry for each number.
test "a recovery whose gaps fill one by one agrees with the model" (
  snapshot: List<Target>,
  changes: [(Action, Target); 6],
  others: [Step; 12],
  main: List<Target>,
  seed: u32,
) {
  var steps = copy others[..], rng = random.new(seed)
  for before, (action, target) in changes {
    line = DrawnLine { before, action, target, back: none }
    steps.push(:load(Piece { drawn: [line], checkpoint: none, end: none }))
  }

  rng.shuffle(edit steps)
  expect_agreement(snapshot, steps, main)
}

// A drawn correction seldom names the end, so this tries each number in turn, from the top.
test "a recovery whose ends are corrected agrees with the model" (
  snapshot: List<Target>,
  ends: [Small; 4],
  rounds: [(Small, Step); 8],
  main: List<Target>,
) {
  var steps = ends.map(end => Step.load(Piece { drawn: [], checkpoint: none, end }))
  for below, (right, other) in reverse rounds {
    steps.push(:correct(Slip { wrong: below + 1, right: min(right, below) }))
    steps.push(other)
  }

  expect_agreement(snapshot, steps, main)
}

// Drawn steps seldom keep a grant or close every gap, so this does both around a whole journal.
test "a recovery with kept grants and no gaps agrees with the model" (
  snapshot: List<Target>,
  rounds: [(Action, Target, Target, Bool); 5],
  others: [Step; 3],
  main: List<Target>,
) {
  var steps = List<Step>()
  for index, (action, changed, given, is_kept) in rounds {
    line = DrawnLine { before: snapshot_at + index, action, target: changed, back: none }
    steps.push(:load(Piece { drawn: [line], checkpoint: none, end: line.before + 1 }))
    steps.push(:give(given, true))
    if is_kept { steps.push(:keep(given)) }
  }

  steps.extend(others)
  expect_agreement(snapshot, steps, main)
}

test "fragments in any order, and loaded twice, give the same directory" (
  snapshot: List<Target>,
  earlier: List<Step>,
  pieces: List<Piece>,
  seed: u32,
) {
  var shuffled = pieces + pieces.first_items(1), rng = random.new(seed)
  rng.shuffle(edit shuffled)
  var one = opened(snapshot)
  for step in earlier { _ = accepts(edit one, step) }
  var other = copy one
  for piece in pieces {
    expect accepts(edit one, :load(piece)) == not piece.ends_too_soon()
  }

  for piece in shuffled {
    expect accepts(edit other, :load(piece)) == not piece.ends_too_soon()
  }

  expect lookup.recovery(one, "r").coverage == lookup.recovery(other, "r").coverage
  for ward in Ward.all { expect doubts_in(one, ward) == doubts_in(other, ward) }
  for target in targets {
    expect lookup.status(one, "r", target.grant()) == lookup.status(other, "r", target.grant())
  }
}

test "only the snapshot and the fragments use up the room for fragments" (
  snapshot: List<Target>,
  steps: List<Step>,
) {
  var state = State {}, model = Model { snapshot }
  rosters = grants.rosters(snapshot.map(target => target.grant()))
  recoveries.open_recovery(edit state, "r", snapshot_at, ["chart"], rosters)
  for step in steps {
    _ = model.accepts(step)

    // A ward that nothing has named yet can't be confirmed.
    _ = accepts(edit state, step) catch error.Error { status: 404, .. } { false }
    wards = snapshot.map(target => target.ward) + model.vouchers().map(voucher => voucher.0)

    // A change is an entry's number, and a ward that it's given to.
    changes = model.vouchers()
      .filter_map(((ward, at, _)) => journal.Number.of(at).map(number => (ward, number)))
    expect fragments.usage(state, "r") == fragments.Usage {
      grants: Set.of(model.lines().map(line => line.target)).size,
      departments: Set.of(wards).size,
      changes: Set.of(changes).size,
    }
  }
}

// All that callers can learn of a recovery that hasn't returned.
fn picture(state: State, id: Str) -> Text {
  recovery = lookup.recovery(state, id)
  statuses = targets.map(target => lookup.status(state, id, target.grant()))
  doubts =
    Ward.all.map(ward => lookup.department(state, id, ward.name).doubts(recovery.missing()).runs)
  people = (flags.of_everyone(state, id), holdings.of_person(state, id, "ann"))
  "{recovery.revision} {recovery.coverage.disputed().runs} {doubts} {statuses} {people}"
}

test "what happens in one recovery changes nothing in another" (
  snapshot: List<Target>,
  steps: List<Step>,
  piece: Piece,
) {
  var alone = State {}, beside = opened([])
  rosters = grants.rosters(snapshot.map(target => target.grant()))
  recoveries.open_recovery(edit alone, "r2", snapshot_at, ["chart"], rosters)
  recoveries.open_recovery(edit beside, "r2", snapshot_at, ["chart"], rosters)
  for step in steps { _ = accepts(edit beside, step) }
  returning.return_to_main(edit beside, "r", past_everything, rosters, signed)
  fragments.apply(edit alone, "r2", piece.fragment()) catch _ { expect piece.ends_too_soon() }
  fragments.apply(edit beside, "r2", piece.fragment()) catch _ { expect piece.ends_too_soon() }
  expect picture(beside, "r2") == picture(alone, "r2")
}

// All that a recovery decides, before the return or after it.
fn outcome(state: State) -> Text {
  statuses = targets.map(target => lookup.status(state, "r", target.grant()))
  flagged = flags.of_everyone(state, "r")
  for person in Person.all { expect_person(state, person, flagged.get(person.name)) }
  merge = if state.has_returned("r") { report.merge_report(state, "r") } else { report.Report {} }
  "{statuses} {flagged.map((name, flag) => "{name} {flag}").sorted()} {merge}"
}

test "once an emergency grant is cancelled, all goes on as if it had never been made" (
  snapshot: List<Target>,
  cover: Target,
  is_kept: Bool,
  before: [Step; 4],
  during: [Step; 4],
  after: List<Step>,
  main: List<Target>,
) {
  var steps = before[..] + [:give(cover, true)]
  if is_kept { steps.push(:keep(cover)) }
  steps.extend(during)
  steps.push(:cancel(cover))

  var made = opened(snapshot), unmade = opened(snapshot)
  for step in steps {
    _ = accepts(edit made, step)
    if step is :give(target, _) | :keep(target) | :cancel(target) and target == cover { continue }
    _ = accepts(edit unmade, step)
  }

  expect outcome(made) == outcome(unmade)
  for step in after {
    expect accepts(edit made, step) == accepts(edit unmade, step)
    expect outcome(made) == outcome(unmade)
  }

  rosters = grants.rosters(main.map(target => target.grant()))
  returning.return_to_main(edit made, "r", past_everything, rosters, signed)
  returning.return_to_main(edit unmade, "r", past_everything, rosters, signed)
  expect outcome(made) == outcome(unmade)
}

data Event { action: Action, target: Target, survives: Bool, is_linked: Bool, has_checkpoint: Bool }

// This doesn't use the model's rules. It writes an honest journal, loses some of it, and compares
// the result with what the main site really had.
test "nothing that the main site withdrew works, unless it's essential and in a limited department" (
  events: List<Event>,
  is_end_known: Bool,
) {
  if events.size < snapshot_at { return }
  var truth = Set<Target>(), latest = Map<Name, Position>(), state = opened([])
  var survivors = List<Fragment>()
  for ward in Ward.all { latest[ward.name] = 0 }
  for index, event in events {
    number = index + 1
    if event.action is :grant {
      truth.add(event.target)
    } else {
      _ = truth.swap_remove(event.target)
    }

    if number == snapshot_at { state = opened(truth.keys()) }
    Grant { department, person, permission } = event.target.grant()
    previous = if event.is_linked { latest.get(department) } else { none }
    entry = Entry { number, action: event.action, department, person, permission, previous }
    latest[department] = number
    if event.survives { survivors.push(Fragment { entries: [entry] }) }
    if event.has_checkpoint {
      survivors.push(Fragment { entries: [], checkpoint: Checkpoint { at: number, latest } })
    }
  }

  if is_end_known {
    survivors.push(Fragment { entries: [], journal_end: events.size })
  }

  for fragment in reverse survivors { fragments.apply(edit state, "r", fragment) }
  missing = lookup.recovery(state, "r").missing()
  if is_end_known and events.all(event => event.survives) { expect missing.is_empty() }
  for target in targets {
    is_allowed = lookup.status(state, "r", target.grant()).is_allowed
    if lookup.department(state, "r", target.ward.name).trust(missing) is :complete {
      expect is_allowed == truth.has(target)
    } else {
      expect target.permission is :chart or not is_allowed
    }
  }
}

// Nor does this. The snapshot may have read its rows at any time, so it may hold anything.
test "whatever the snapshot has, nothing works that a whole journal leaves withdrawn" (
  snapshot: List<Target>,
  events: List<(Action, Target)>,
) {
  if events.size < snapshot_at { return }
  var state = opened(snapshot), last_actions = Map<Target, Action>()
  for index, (action, target) in events {
    Grant { department, person, permission } = target.grant()
    entry = Entry { number: index + 1, action, department, person, permission }
    fragments.apply(edit state, "r", Fragment { entries: [entry], journal_end: events.size })
    last_actions[target] = action
  }

  for target, action in last_actions {
    if action is :withdraw {
      expect lookup.status(state, "r", target.grant()) is :withdrawn
    }
  }
}

// Nor this. The journal is whole from the snapshot's true number on, but any may have been typed.
test "whatever number the snapshot is given, a journal is refused or its withdrawals all count" (
  typed: Position,
  events: List<(Action, Target)>,
) {
  var state = State {}, last_actions = Map<Target, Action>()
  rosters = grants.rosters(targets.map(target => target.grant()))
  recoveries.open_recovery(edit state, "r", typed, ["chart"], rosters)
  journal_end = snapshot_at + events.size
  for index, (action, target) in events {
    Grant { department, person, permission } = target.grant()
    entry = Entry { number: snapshot_at + index + 1, action, department, person, permission }
    before = picture(state, "r")
    fragments.apply(edit state, "r", Fragment {
      entries: [entry],
      journal_end,
    }) catch error.Error { status: 409, .. } {
      expect typed > journal_end and picture(state, "r") == before
      continue
    }

    last_actions[target] = action
  }

  for target, action in last_actions {
    if action is :withdraw {
      expect lookup.status(state, "r", target.grant()) is :withdrawn
    }
  }
}

// Nor this. Ann is given one grant in an emergency, and the journal withdraws all of her others.
test "a leaver is flagged, and keeps nothing, whatever the main directory failed to remove" (
  snapshot: List<Target>,
  main: List<Target>,
  seed: u32,
) {
  var own = Person.ann.targets(), rng = random.new(seed)
  rng.shuffle(edit own)
  cover = own.pop() else panic("Ann has three")
  var state = opened(snapshot.filter(target => target != cover))
  var steps: List<Step> = [:give(cover, false)]
  for index, target in own {
    line = DrawnLine { before: snapshot_at + index, action: :withdraw, target, back: none }
    steps.push(:load(Piece { drawn: [line], checkpoint: none, end: line.before + 1 }))
  }

  rng.shuffle(edit steps)
  for step in steps + [:keep(cover)] { expect accepts(edit state, step) }
  expect_person(state, :ann, :maybe_left)
  stale = main.filter(target => target != cover).map(target => target.grant())
  returning.return_to_main(edit state, "r", past_everything, grants.rosters(stale), signed)
  expect holdings.of_person(state, "r", "ann").all(holding => not holding.allowed)
  expect report.merge_report(state, "r").kept.is_empty()
}
