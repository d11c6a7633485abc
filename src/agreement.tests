// Takes drawn steps in both the service and the slow model, and expects the two to agree.
import error
import random
import ./driver { accepts, doubts_in, expect_person, lost_in, opened, signed }
import ./fragments
import ./grants
import ./journal { Action }
import ./lookup
import ./model { Model }
import ./recoveries
import ./report
import ./returning
import ./state { State }
import ./steps {
  past_everything, snapshot_at, targets, DrawnLine, Person, Piece, Slip, Small, Step, Target, Ward,
}

fn expect_agreement(snapshot: List<Target>, steps: [Step], main: [Target]) {
  var state = opened(snapshot), model = Model { snapshot }
  for step in steps {
    expect accepts(edit state, step) == model.accepts(step)
    expect (lookup.recovery(state, "r").coverage.end() else past_everything) == model.end()
    for ward in Ward.all {
      expect doubts_in(state, ward) == model.doubts(ward)
      expect lost_in(state, ward) == model.lost(ward)
    }

    for target in targets {
      expect lookup.status(state, "r", target.grant()).is_allowed == model.allows(target)
    }

    for person in Person.all { expect_person(state, person, model.flag(person)) }
  }

  rosters = grants.rosters(main.map(target => target.grant()))
  returning.return_to_main(edit state, "r", past_everything, rosters, signed)
  merge = report.merge_report(state, "r")
  for person in Person.all {
    expect_person(state, person, if model.barred.has(person) { :barred } else { none })
  }

  for target in targets {
    is_kept = model.is_given(target) and model.kept.has(target)
    is_withdrawn = if is_kept {
      model.holds(target) and not main.has(target)
    } else if main.has(target) {
      model.taken.has(target) or model.is_withdrawn(target)
    } else {
      model.kept.has(target)
    }

    is_conflict = is_withdrawn
      or (model.barred.has(target.person()) and (main.has(target) or model.kept.has(target)))
      or (model.kept.has(target) and model.has_left(target.person(), main))

    grant = target.grant()
    expect lookup.status(state, "r", grant).is_allowed
      == ((is_kept or main.has(target)) and not is_conflict)
    expect merge.conflicts.any(
      listed => listed.department == grant.department and listed.permission == grant.permission
    ) == is_conflict
    expect merge.kept.has(grant) == (is_kept and not main.has(target) and not is_conflict)
    expect merge.ended.has(grant)
      == (model.given.has(target) and not model.kept.has(target) and not main.has(target))
  }
}

test "a whole recovery agrees with the model" (
  snapshot: List<Target>,
  steps: List<Step>,
  main: List<Target>,
) {
  expect_agreement(snapshot, steps, main)
}

// Drawn pieces seldom fill a stretch, so this mixes the steps with an entry for each number.
test "a recovery whose gaps fill one by one agrees with the model" (
  snapshot: List<Target>,
  changes: [(Action, Target); 6],
  others: [Step; 12],
  main: List<Target>,
  seed: u32,
) {
  var steps = copy others[..], rng = random.new(seed)
  for before, (action, target) in changes {
    line = DrawnLine { before, action, target, back: none }
    steps.push(:load(Piece { drawn: [line], checkpoint: none, end: none }))
  }

  rng.shuffle(edit steps)
  expect_agreement(snapshot, steps, main)
}

// A drawn correction seldom names the end, so this tries each number in turn, from the top.
test "a recovery whose ends are corrected agrees with the model" (
  snapshot: List<Target>,
  ends: [Small; 4],
  rounds: [(Small, Step); 8],
  main: List<Target>,
) {
  var steps = ends.map(end => Step.load(Piece { drawn: [], checkpoint: none, end }))
  for below, (right, other) in reverse rounds {
    steps.push(:correct(Slip { wrong: below + 1, right: min(right, below) }))
    steps.push(other)
  }

  expect_agreement(snapshot, steps, main)
}

// Drawn steps seldom keep a grant or close every gap, so this does both around a whole journal.
test "a recovery with kept grants and no gaps agrees with the model" (
  snapshot: List<Target>,
  rounds: [(Action, Target, Target, Bool); 5],
  others: [Step; 3],
  main: List<Target>,
) {
  var steps = List<Step>()
  for index, (action, changed, given, is_kept) in rounds {
    line = DrawnLine { before: snapshot_at + index, action, target: changed, back: none }
    steps.push(:load(Piece { drawn: [line], checkpoint: none, end: line.before + 1 }))
    steps.push(:give(given, true))
    if is_kept { steps.push(:keep(given)) }
  }

  steps.extend(others)
  expect_agreement(snapshot, steps, main)
}

test "only the snapshot and the fragments use up the room for fragments" (
  snapshot: List<Target>,
  steps: List<Step>,
) {
  var state = State {}, model = Model { snapshot }
  rosters = grants.rosters(snapshot.map(target => target.grant()))
  recoveries.open_recovery(edit state, "r", snapshot_at, ["chart"], rosters)
  for step in steps {
    _ = model.accepts(step)

    // A ward that nothing has named yet can't be confirmed.
    _ = accepts(edit state, step) catch error.Error { status: 404, .. } { false }
    wards = snapshot.map(target => target.ward) + model.vouchers().map(voucher => voucher.0)

    // A change is an entry's number, and a ward that it's given to.
    changes = model.vouchers()
      .filter_map(((ward, at, _)) => journal.Number.of(at).map(number => (ward, number)))
    expect fragments.usage(state, "r") == fragments.Usage {
      grants: Set.of(model.lines().map(line => line.target)).size,
      departments: Set.of(wards).size,
      changes: Set.of(changes).size,
    }
  }
}
