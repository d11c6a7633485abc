import server/scenarios
import ./scenes {
  access, ann_and_bo, ann_and_cy, conflicts, entry, give, linked, load, load_json, lost, open,
  reader, return_with, trust, with_server,
}

with scenarios

fn expect_conflict_on_return() {
  expect return_with(110, ["icu/ann/chart"]).status() == 204
  expect access("icu/ann/chart") == "no conflict"
  expect reader().get("/recoveries/r/merge").json_at("conflicts")
    == `[{"department":"icu","person":"ann","permission":"chart","kind":"withdrawn_in_journal"}]`
}

test "the snapshot outweighs a withdrawal only while an entry between the two is unseen" {
  with_server(() => {
    open(ann_and_bo, at: 100)
    load([entry(98, "-icu/ann/chart"), entry(99, "+lab/cy/order")], journal_end: 100)
    expect access("icu/ann/chart") == "yes held"
    load([entry(100, "-lab/cy/order")])
    expect access("icu/ann/chart") == "no withdrawn"
    expect access("icu/ann/prescribe") == "yes held" and trust("icu") == "complete"
    expect_conflict_on_return()
  })
}

test "a disputed entry fills a gap before the snapshot, and a link or a checkpoint doesn't" {
  with_server(() => {
    open(ann_and_bo, at: 100)
    load([entry(98, "-icu/ann/chart"), linked(100, "-lab/cy/order", 99)])
    load_json(`{"entries":[],"checkpoint":{"at":99,"latest":{"icu":98,"lab":99}}}`)
    expect access("icu/ann/chart") == "yes held"
    load_json(`{"entries":[],"checkpoint":{"at":99,"latest":{"xray":99}}}`)
    expect access("icu/ann/chart") == "yes held"
    load([entry(99, "+lab/cy/order")])
    expect access("icu/ann/chart") == "no withdrawn"
  })
}

test "a withdrawal that the snapshot no longer outweighs stops an emergency grant" {
  with_server(() => {
    open(ann_and_bo, at: 100)
    load([entry(99, "-icu/ann/chart")])

    // No withdrawal stands yet, so there's none to override.
    expect give("icu/ann/chart", overrides: each(false, true)).status() == 204
    load([entry(100, "-lab/cy/order")])
    expect access("icu/ann/chart") == "no withdrawn"
    expect give("icu/ann/chart").text_at("error") == "withdrawn"
    expect give("icu/ann/chart", overrides: true).status() == 204
    expect access("icu/ann/chart") == "yes emergency"
  })
}

test "a grant before the snapshot undoes a withdrawal, until its number is disputed" {
  with_server(() => {
    open(ann_and_bo, at: 100)
    load(
      [entry(98, "-icu/ann/chart"), entry(99, "+icu/ann/chart"), entry(100, "-lab/cy/order")],
      journal_end: 100,
    )
    expect access("icu/ann/chart") == "yes held"
    load([entry(99, "+lab/cy/order")])
    expect access("icu/ann/chart") == "no withdrawn"
    expect trust("icu") == "complete" and lost("icu") == "[]"
  })
}

fn withdraw_and_grant_again() {
  load([entry(101, "-icu/ann/chart"), entry(102, "+icu/ann/chart")], journal_end: 102)
}

test "a disputed grant undoes no withdrawal, and a newer one that's undisputed does" {
  with_server(() => {
    open(ann_and_bo, at: 100)
    withdraw_and_grant_again()
    expect access("icu/ann/chart") == "yes held"
    load([entry(102, "+lab/cy/order")])
    expect access("icu/ann/chart") == "no withdrawn"
    expect trust("icu") == "limited" and lost("icu") == "[102]"
    load([entry(103, "+icu/ann/chart")], journal_end: 103)
    expect access("icu/ann/chart") == "yes held"
  })
}

test "a withdrawal that a disputed grant leaves standing is like any other" {
  with_server(() => {
    open(ann_and_bo, at: 100)
    load([entry(102, "+lab/cy/order")])
    withdraw_and_grant_again()
    expect access("icu/ann/chart") == "no withdrawn"
    expect give("icu/ann/chart").text_at("error") == "withdrawn"
    expect give("icu/ann/chart", overrides: true).status() == 204
    expect access("icu/ann/chart") == "yes emergency"
    expect_conflict_on_return()
  })
}

test "only the newest grant counts, and a link can dispute it" {
  with_server(() => {
    open(ann_and_bo, at: 100)
    withdraw_and_grant_again()
    load([entry(103, "+icu/ann/chart"), linked(104, "+lab/cy/order", 103)])
    expect access("icu/ann/chart") == "no withdrawn"
  })
}

test "a disputed withdrawal counts, and so does a disputed grant that nothing withdraws" {
  with_server(() => {
    open(ann_and_bo, at: 100)
    load([entry(101, "-icu/ann/chart"), entry(101, "+icu/dee/chart")])
    expect access("icu/ann/chart") == "no withdrawn" and access("icu/dee/chart") == "yes held"
  })
}

test "a disputed grant doesn't stop the snapshot from outweighing a withdrawal" {
  with_server(() => {
    open(ann_and_bo, at: 100)
    number = each(99, 102)
    load([
      entry(98, "-icu/ann/chart"),
      entry(number, "+icu/ann/chart"),
      entry(number, "+lab/cy/order"),
    ])
    expect access("icu/ann/chart") == "yes held"
  })
}

test "a grant that the backup missed stays missing until the return, even with the whole journal" {
  with_server(() => {
    open(ann_and_cy, at: 102)
    load([entry(102, "+icu/bo/chart")], journal_end: 102)
    expect trust("icu") == "complete" and access("icu/bo/chart") == "no no_grant"
    expect return_with(102, ann_and_cy[..] + ["icu/bo/chart"]).status() == 204
    expect access("icu/bo/chart") == "yes held"
    expect reader().get("/recoveries/r/merge").body == `{"conflicts":[],"kept":[],"ended":[]}`
  })
}

test "a grant that the backup missed doesn't undo the withdrawal before it" {
  with_server(() => {
    open(ann_and_cy, at: 102)
    load([entry(102, "+icu/bo/chart")], journal_end: 102)
    load([entry(101, "-icu/bo/chart")])
    expect access("icu/bo/chart") == "no withdrawn"
    expect return_with(102, ann_and_cy[..] + ["icu/bo/chart"]).status() == 204
    expect conflicts() == ["icu/bo/chart withdrawn_in_journal"]
  })
}

test "only entries show the snapshot to be older than a withdrawal, and a link to it doesn't" {
  with_server(() => {
    open(ann_and_cy, at: 102)
    load([entry(100, "-icu/ann/prescribe"), linked(102, "+icu/bo/chart", 100)], journal_end: 102)
    expect access("icu/ann/prescribe") == "yes held"
    load([entry(101, "+lab/cy/order")])
    expect access("icu/ann/prescribe") == "no withdrawn"
  })
}
