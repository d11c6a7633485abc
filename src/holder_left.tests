import server/scenarios { kill, start }
import ./scenes {
  access, ann_and_bo, ann_and_cy, ann_leaves, bar, conflicts, entry, flag, flagged, give, keep,
  load, open, reader, return_with, take_away, with_server,
}

with scenarios

fn give_and_keep(path: Str, overrides: Bool = false) {
  expect give(path, overrides).status() == 204 and keep(path).status() == 204
}

test "a kept grant is a conflict if its holder has left, and a locum's isn't" {
  with_server(() => {
    open(ann_and_bo, at: 100)
    for person in ["ann", "bo", "dee"] { give_and_keep("er/{person}/order") }
    expect return_with(110, ["icu/bo/chart"]).status() == 204
    if each(false, true) {
      kill()
      start([])
    }

    expect conflicts() == ["er/ann/order holder_left"] and access("er/ann/order") == "no conflict"
    expect access("er/bo/order") == "yes kept" and access("er/dee/order") == "yes kept"
    expect reader().get("/recoveries/r/merge").int_at("kept.size") == 2
  })
}

test "any entry names a holder, and an emergency change doesn't" {
  with_server(() => {
    open(ann_and_bo, at: 100)
    number = each(99, 101)
    load([entry(number, each("+lab/cy/order", "-lab/cy/order"))])
    if each(false, true) { load([entry(number, "+xray/eve/order")]) }
    _ = take_away("lab/dee/order")
    for person in ["cy", "dee"] { give_and_keep("er/{person}/order") }
    _ = return_with(110, [])
    expect conflicts() == ["er/cy/order holder_left"]
  })
}

test "holder_left is the last kind of conflict, and is only for what was kept" {
  with_server(() => {
    open(ann_and_bo, at: 100)
    for path in ["icu/ann/chart", "er/bo/order"] { give_and_keep(path) }
    _ = (give("er/ann/order"), bar("bo"), return_with(110, []))
    expect conflicts() == ["er/bo/order holder_barred", "icu/ann/chart withdrawn_at_main"]
    expect access("er/ann/order") == "no ended"
  })
}

test "a leaver's emergency grant is flagged, and a withdrawn grant at the main site doesn't save it" {
  with_server(() => {
    open(ann_and_cy, at: 102)
    for person in ["ann", "dee"] { give_and_keep("er/{person}/order") }
    load([entry(103, "-icu/ann/chart")], journal_end: 103)
    expect flag("ann") is none and flagged() == []
    load(ann_leaves(), journal_end: 104)
    expect flag("ann") == :maybe_left and flagged() == ["ann maybe_left"]
    expect access("er/ann/order") == "yes emergency"
    expect return_with(104, ["icu/ann/chart", "lab/cy/order"]).status() == 204
    if each(false, true) {
      kill()
      start([])
    }

    expect conflicts() == ["er/ann/order holder_left", "icu/ann/chart withdrawn_in_journal"]
    expect access("er/ann/order") == "no conflict" and access("er/dee/order") == "yes kept"
    expect flag("ann") is none and flagged() == []
  })
}

test "an override that's kept shows that its holder stays, and an emergency withdrawal makes no leaver" {
  with_server(() => {
    open(ann_and_cy, at: 102)
    load(ann_leaves(), journal_end: 104)
    give_and_keep("er/ann/order")
    give_and_keep("icu/ann/chart", overrides: true)
    _ = take_away("lab/cy/order")
    give_and_keep("er/cy/order")
    expect flag("ann") == :maybe_left and flagged() == ["ann maybe_left"]
    expect return_with(104, ["icu/ann/chart", "lab/cy/order"]).status() == 204
    expect conflicts() == ["lab/cy/order withdrawn_in_emergency"]
    expect access("icu/ann/chart") == "yes held"
    expect access("er/ann/order") == "yes kept" and access("er/cy/order") == "yes kept"
  })
}

test "an override that isn't kept, or that a newer withdrawal has stopped, doesn't hide a leaver" {
  with_server(() => {
    open(ann_and_cy, at: 102)
    load(ann_leaves(), journal_end: 104)
    give_and_keep("er/ann/order")
    expect give("icu/ann/chart", overrides: true).status() == 204
    if each(false, true) {
      expect keep("icu/ann/chart").status() == 204
      load([entry(105, "-icu/ann/chart")])
    }

    expect return_with(110, ["icu/ann/chart"]).status() == 204
    expect conflicts() == ["er/ann/order holder_left", "icu/ann/chart withdrawn_in_journal"]
  })
}
