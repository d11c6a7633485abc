import json
import server/scenarios { kill, start }
import ./journal { Checkpoint }
import ./recoveries
import ./scenes {
  access, ann_and_cy, ann_leaves, entry, load, load_json, open, operator, reader, return_with,
  revision, supervisor, take_away, try_load, with_server,
}

with scenarios

test "a withdrawal outlasts an older grant, whichever is loaded first" {
  with_server(() => {
    open([])
    var fragments = [entry(11, "+icu/ann/chart"), entry(12, "-icu/ann/chart")]
    if each(false, true) { fragments.reverse() }
    for one in fragments { load([one]) }
    kill()
    start([])
    expect access("icu/ann/chart") == "no withdrawn"
  })
}

test "a withdrawal ends a grant in the snapshot, and a newer grant gives it back" {
  with_server(() => {
    open(["icu/ann/chart"])
    load([entry(11, "-icu/ann/chart")])
    expect access("icu/ann/chart") == "no withdrawn"
    load([entry(12, "+icu/ann/chart")])
    expect access("icu/ann/chart") == "yes held"
  })
}

test "the snapshot has the last word on what came before it, across a gap" {
  with_server(() => {
    open(["icu/bo/chart"])
    load([entry(8, "+icu/ann/chart"), entry(9, "-icu/bo/chart")])
    expect access("icu/ann/chart") == "no no_grant"
    expect access("icu/bo/chart") == "yes held"
  })
}

test "a withdrawal wins a tie with an entry or with the snapshot" {
  with_server(() => {
    open(["icu/bo/chart"])
    load([entry(10, "-icu/bo/chart"), entry(11, "-icu/ann/chart"), entry(11, "+icu/ann/chart")])
    expect access("icu/ann/chart") == "no withdrawn"
    expect access("icu/bo/chart") == "no withdrawn"
  })
}

test "a newer grant whose number is disputed gives back nothing, essential or not" {
  with_server(() => {
    open([])
    load([entry(11, "-icu/ann/chart"), entry(12, "-icu/ann/order")])
    load([entry(13, "+icu/ann/chart"), entry(13, "+icu/ann/order")])
    load_json(`{"entries":[],"journal_end":13}`)
    expect access("icu/ann/chart") == "no withdrawn" and access("icu/ann/order") == "no withdrawn"
  })
}

test "only an operator loads a fragment, and only into a recovery that exists" {
  with_server(() => {
    expect operator().post("/recoveries/r/fragments", `{"entries":[]}`).status() == 404
    open([])
    for other in [reader(), supervisor()] {
      expect other.post("/recoveries/r/fragments", `{"entries":[]}`).status() == 403
    }
  })
}

// A fragment whose checkpoint names as many new departments as one may.
fn naming_departments(prefix: Str) -> Fragment {
  var latest = Map<Name, Position>()
  for index in 0..grants.max_departments { latest["{prefix}{index}"] = 0 }
  Fragment { entries: [], checkpoint: Checkpoint { at: 20, latest } }
}

test "a fragment that would make too many departments is refused whole" {
  with_server(() => {
    open([])
    for prefix in ["a", "b"] { load_json(json.encode(naming_departments(prefix))) }
    load([entry(11, "+a0/ann/chart")])
    too_many = Fragment { entries: [entry(12, "+a0/bo/chart"), entry(13, "+icu/cy/chart")] }
    expect operator().post("/recoveries/r/fragments", json.encode(too_many)).text_at("error")
      == "journal_too_large"
    expect access("a0/ann/chart") == "yes held" and access("a0/bo/chart") == "no no_grant"
  })
}

test "a department that only a supervisor named leaves a withdrawal room to load" {
  with_server(() => {
    open(["a0/ann/chart"])
    for prefix in ["a", "b"] { load_json(json.encode(naming_departments(prefix))) }
    expect take_away("mistyped/bo/chart").status() == 200
    load([entry(11, "-a0/ann/chart")])
    expect access("a0/ann/chart") == "no withdrawn"
  })
}

test "a journal's end reveals a snapshot's number that was typed too high" {
  with_server(() => {
    open(ann_and_cy, at: 10200)
    before = reader().get("/recoveries/r").body
    reply = try_load(ann_leaves(), journal_end: 104)
    expect reply.status() == 409 and reply.text_at("error") == "end_before_snapshot"
    expect reply.text_at("message") == "journal_end 104 is below snapshot_at 10200"
    expect revision() == 0 and reader().get("/recoveries/r").body == before
  })
}

test "a fragment that ends before the snapshot is refused whole, and loads without its end" {
  with_server(() => {
    open(ann_and_cy, at: 102)
    entries = [entry(102, "-icu/ann/chart")]
    expect try_load(entries, journal_end: each(0, 101)).text_at("error") == "end_before_snapshot"
    expect access("icu/ann/chart") == "yes held"
    load(entries)
    expect access("icu/ann/chart") == "no withdrawn"
    load(entries, journal_end: 102)
  })
}

test "end_before_snapshot comes after recovery_is_over, and before journal_too_large" {
  with_server(() => {
    open([])
    for prefix in ["a", "b"] { load_json(json.encode(naming_departments(prefix))) }
    too_many = [entry(11, "+icu/cy/chart")]
    expect try_load(too_many, journal_end: 10).text_at("error") == "journal_too_large"
    expect try_load(too_many, journal_end: 9).text_at("error") == "end_before_snapshot"
    expect return_with(20, []).status() == 204
    expect try_load(too_many, journal_end: 9).text_at("error") == "recovery_is_over"
  })
}

test "a 0 counts as a department but no change, and a number in two departments as two changes" {
  var state = State {}
  recoveries.open_recovery(edit state, "r", 0, [], Map())
  checkpoint = Checkpoint { at: 5, latest: Map.of_pairs([("icu", 5), ("lab", 5), ("xray", 0)]) }
  apply(edit state, "r", Fragment { entries: [scenes.linked(5, "+icu/ann/chart", 0)], checkpoint })
  expect usage(state, "r") == Usage { grants: 1, departments: 3, changes: 2 }
}
