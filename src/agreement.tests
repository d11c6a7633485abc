// Takes drawn steps in both the service and the slow model, and expects the two to agree.
import error
import random
import ./driver { accepts, doubts_in, expect_person, lost_in, open, opened, return_with, status_of }
import ./fragments
import ./journal { Action }
import ./lookup
import ./model { Model }
import ./report
import ./state { State }
import ./steps {
  load_entry, past_everything, snapshot_at, targets, Person, Piece, Slip, Small, Step, Target, Ward,
}

fn expect_agreement(snapshot: List<Target>, steps: [Step], main: [Target]) {
  var state = opened(snapshot), model = Model { snapshot }
  for step in steps {
    expect accepts(edit state, step) == model.accepts(step)
    expect (lookup.recovery(state, "r").coverage.end() else past_everything) == model.end()
    for ward in Ward.all {
      expect doubts_in(state, ward) == model.doubts(ward)
      expect lost_in(state, ward) == model.lost(ward)
    }

    for target in targets {
      expect status_of(state, target).is_allowed == model.allows(target)
    }

    for person in Person.all { expect_person(state, person, model.flag(person)) }
  }

  return_with(edit state, main)
  merge = report.merge_report(state, "r")
  for person in Person.all {
    expect_person(state, person, if model.barred.has(person) { :barred } else { none })
  }

  for target in targets {
    (is_kept, is_conflict) = (model.is_kept(target), model.is_in_conflict(target, main))
    grant = target.grant()
    expect status_of(state, target).is_allowed
      == ((is_kept or main.has(target)) and not is_conflict)
    expect merge.conflicts.any(
      listed => listed.department == grant.department and listed.permission == grant.permission
    ) == is_conflict
    expect merge.kept.has(grant) == (is_kept and not main.has(target) and not is_conflict)
    expect merge.ended.has(grant)
      == (model.given.has(target) and not model.kept.has(target) and not main.has(target))
  }
}

test "a whole recovery agrees with the model" (
  snapshot: List<Target>,
  steps: List<Step>,
  main: List<Target>,
) {
  expect_agreement(snapshot, steps, main)
}

// Drawn pieces seldom fill a stretch, so this mixes the steps with an entry for each number.
test "a recovery whose gaps fill one by one agrees with the model" (
  snapshot: List<Target>,
  changes: [(Action, Target); 6],
  others: [Step; 12],
  main: List<Target>,
  seed: u32,
) {
  var steps = copy others[..], rng = random.new(seed)
  for before, (action, target) in changes { steps.push(load_entry(before + 1, action, target)) }

  rng.shuffle(edit steps)
  expect_agreement(snapshot, steps, main)
}

// A drawn correction seldom names the end, so this tries each number in turn, from the top.
test "a recovery whose ends are corrected agrees with the model" (
  snapshot: List<Target>,
  ends: [Small; 4],
  rounds: [(Small, Step); 8],
  main: List<Target>,
) {
  var steps = ends.map(end => Step.load(Piece { drawn: [], checkpoint: none, end }))
  for below, (right, other) in reverse rounds {
    steps.push(:correct(Slip { wrong: below + 1, right: min(right, below) }))
    steps.push(other)
  }

  expect_agreement(snapshot, steps, main)
}

// Drawn steps seldom keep a grant or close every gap, so this does both around a whole journal.
test "a recovery with kept grants and no gaps agrees with the model" (
  snapshot: List<Target>,
  rounds: [(Action, Target, Target, Bool); 5],
  others: [Step; 3],
  main: List<Target>,
) {
  var steps = List<Step>()
  for index, (action, changed, given, is_kept) in rounds {
    number = snapshot_at + index + 1
    steps.push(load_entry(number, action, changed, end: number))
    steps.push(:give(given, true))
    if is_kept { steps.push(:keep(given)) }
  }

  steps.extend(others)
  expect_agreement(snapshot, steps, main)
}

test "only the snapshot and the fragments use up the room for fragments" (
  snapshot: List<Target>,
  steps: List<Step>,
) {
  var state = State {}, model = Model { snapshot }
  open(edit state, "r", snapshot)
  for step in steps {
    _ = model.accepts(step)

    // A ward that nothing has named yet can't be confirmed.
    _ = accepts(edit state, step) catch error.Error { status: 404, .. } { false }
    wards = snapshot.map(target => target.ward) + model.vouchers().map(voucher => voucher.0)

    // A change is an entry's number, and a ward that it's given to.
    changes = model.vouchers()
      .filter_map(((ward, at, _)) => journal.Number.of(at).map(number => (ward, number)))
    expect fragments.usage(state, "r") == fragments.Usage {
      grants: Set.of(model.lines().map(line => line.target)).size,
      departments: Set.of(wards).size,
      changes: Set.of(changes).size,
    }
  }
}
