import server/scenarios
import ./scenes { entry, load, load_json, open, recovery, try_load, with_server }

with scenarios

test "all that follows the last fragment is missing, until the journal's end is declared" {
  with_server(() => {
    open([])
    expect recovery("missing") == `[{"first":11,"last":null}]`
    load([entry(3, "+icu/ann/chart"), entry(11, "+icu/ann/chart"), entry(14, "+icu/bo/chart")])
    expect recovery("missing") == `[{"first":12,"last":13},{"first":15,"last":null}]`
    load_json(`{"entries":[],"journal_end":15}`)
    expect recovery("missing") == `[{"first":12,"last":13},{"first":15,"last":15}]`
  })
}

test "a declared end isn't believed if the snapshot or an entry is past it" {
  with_server(() => {
    open([])
    expect try_load([], journal_end: 9).text_at("error") == "end_before_snapshot"
    expect recovery("journal_end") == "null"
    load_json(`{"entries":[],"journal_end":10}`)
    expect recovery("missing") == "[]"
    load([entry(11, "+icu/ann/chart")])
    expect recovery("missing") == `[{"first":12,"last":null}]`
  })
}

test "fragments may overlap, but a number that they disagree on counts as missing" {
  with_server(() => {
    open([])
    for _ in 0..2 {
      load([entry(11, "+icu/ann/chart"), entry(12, "+icu/bo/chart")])
    }

    expect recovery("disputed") == "[]"
    load([entry(11, "-icu/ann/chart")])
    load([entry(11, "+icu/ann/chart")])
    expect recovery("disputed") == `[{"first":11,"last":11}]`
    expect recovery("missing") == `[{"first":11,"last":11},{"first":13,"last":null}]`
  })
}

test "each declared end is kept once, until something is past it" {
  var coverage = Coverage {}
  for declared_end in [12, 30, 11, 20, 30] {
    coverage.add(Findings { seen: [], disputed: [], highest: 0, declared_end })
  }

  expect coverage.ends.keys().sorted() == [11, 12, 20, 30] and coverage.end() == 30
  coverage.add(Findings { seen: [20], disputed: [], highest: 20, declared_end: none })
  expect coverage.ends.keys().sorted() == [20, 30] and coverage.end() == 30
}

test "a recovery from before the upgrade has the same end, gaps and disputes" {
  (declared_end, end): (Position?, Position?) = each((none, none), (11, none), (12, 12), (90, 90))
  unseen = every_number.minus(stretches.of_numbers([11, 12]))
  undisputed = every_number.minus(stretches.of_numbers([11]))
  coverage = Coverage.upgrade(CoverageV1 { unseen, undisputed, highest: 12, declared_end })
  expect coverage.end() == end and coverage.highest == 12
  expect coverage.unseen == unseen and coverage.undisputed == undisputed
}
