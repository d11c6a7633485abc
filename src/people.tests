import server/scenarios { anonymous, kill, start }
import ./scenes {
  ann_and_bo, ann_and_cy, bar, close, confirm, entry, flag, flagged, flagged_pages, give, lift,
  load, open, reader, return_with, take_away, with_server,
}

with scenarios

// A person's flag, and then their grants, as in "icu/chart held".
fn page(name: Str) -> (Flag?, List<Text>) {
  body = reader().get("/recoveries/r/people/{name}").body
  view = json.decode<PersonView>(body) catch e { panic("{e}") }
  (flag(name), view.grants.map(held => "{held.department}/{held.permission} {held.status.name}"))
}

// The whole list, which has to be just what Ann's and Bo's pages show.
fn agreed_flags() -> List<Text> {
  listed = flagged()
  expect listed == ["ann", "bo"].filter_map(name => flag(name).map(kind => "{name} {kind.name}"))
  listed
}

test "someone may have left while a gap cuts through their withdrawals" {
  with_server(() => {
    open(ann_and_bo, at: 100)
    load([entry(101, "-icu/ann/chart")], journal_end: 103)
    expect page("ann")
      == (:maybe_left, ["icu/chart withdrawn", "icu/prescribe limited", "lab/chart held"])
    expect reader().get("/recoveries/r/people/ann").json_at("bar") == "null"
    expect agreed_flags() == ["ann maybe_left"]
    load([entry(102, "-icu/ann/prescribe"), entry(103, "-lab/ann/chart")])
    expect agreed_flags() == []
      and reader().get("/recoveries/r/people").body == `{"people":[],"next":null}`
    expect reader().get("/recoveries/r/people/bo").body
      == `{"name":"bo","flag":null,"grants":[{"department":"icu","permission":"chart","allowed":true,"status":"held"}],"bar":null}`
  })
}

test "a barred person's page has their later grants too, and outlasts a restart" {
  with_server(() => {
    open(ann_and_bo, at: 100)
    load([entry(101, "-icu/ann/chart")], journal_end: 103)
    _ = bar("ann")
    expect page("ann")
      == (:barred, ["icu/chart barred", "icu/prescribe barred", "lab/chart barred"])
    load([entry(104, "+er/ann/chart")], journal_end: 104)
    _ = confirm("icu")
    if each(false, true) {
      kill()
      start([])
    }

    expect page("ann")
      == (
        :barred,
        ["er/chart barred", "icu/chart barred", "icu/prescribe barred", "lab/chart barred"],
      )
  })
}

test "someone with no grants has a page once they've been barred, which shows the latest bar" {
  with_server(() => {
    path = "/recoveries/r/people/cy"
    expect reader().get(path).status() == 404
    open(ann_and_bo, at: 100)
    expect reader().get(path).text_at("error") == "not_found"
    _ = bar("cy")
    expect page("cy") == (:barred, []) and anonymous().get(path).status() == 401
    _ = lift("cy")
    lifted = reader().get("/recoveries/r/people/~cy")
    expect lifted.text_at("name") == "cy" and lifted.json_at("flag") == "null"
    expect lifted.text_at("bar.reason") == "has left" and lifted.text_at("bar.signed.by") == "sam"
    expect lifted.text_at("bar.lifted.reason") == "only moved wards"
    expect lifted.text_at("bar.lifted.signed.by") == "sam"
    _ = bar("cy")
    expect reader().get(path).json_at("bar.lifted") == "null"
  })
}

test "after the return or the close, a bar's flag stays, and nobody may have left" {
  with_server(() => {
    open(["icu/ann/chart", "icu/bo/chart"])
    load([entry(12, "-lab/bo/order")])
    _ = (give("er/ann/order"), bar("ann"))
    expect agreed_flags() == ["ann barred", "bo maybe_left"]
    if each(false, true) {
      _ = return_with(20, ["icu/bo/chart", "xray/ann/chart"])
      expect page("ann")
        == (:barred, ["er/order ended", "icu/chart withdrawn", "xray/chart conflict"])
      expect page("bo") == (none, ["icu/chart held", "lab/order withdrawn"])
      expect agreed_flags() == ["ann barred"]
    }

    _ = close()
    expect agreed_flags() == ["ann barred"]
    expect page("bo") == (none, ["icu/chart closed", "lab/order closed"])
  })
}

test "someone who has nothing left isn't listed, and nor is anyone once their gap is filled" {
  with_server(() => {
    open(ann_and_bo, at: 100)
    load([entry(102, "-icu/ann/prescribe"), entry(103, "-icu/bo/chart")], journal_end: 104)
    expect agreed_flags() == ["ann maybe_left"]
    load([entry(101, "+lab/cy/order")])
    expect agreed_flags() == []
  })
}

test "only a grant's newest withdrawal counts, and only while it stands" {
  with_server(() => {
    open(ann_and_bo, at: 100)
    load([entry(102, "-icu/ann/chart")], journal_end: 103)
    expect agreed_flags() == ["ann maybe_left"]
    load([entry(103, each("-icu/ann/chart", "+icu/ann/chart"))])
    expect agreed_flags() == []
  })
}

test "a disputed number or an unknown end is a gap, and nothing up to the snapshot is" {
  with_server(() => {
    open(ann_and_bo, at: 100)
    load([entry(98, "-er/bo/order"), entry(100, "-icu/ann/chart")])
    expect agreed_flags() == ["ann maybe_left"]
    load([entry(101, "+lab/cy/order")])
    expect agreed_flags() == []
    load([entry(101, "+lab/dee/order")])
    expect agreed_flags() == ["ann maybe_left"]
  })
}

test "nothing is missing after the largest number" {
  with_server(() => {
    open(ann_and_bo, at: 100)
    load([
      entry(grants.max_number - 1, "+lab/cy/order"),
      entry(grants.max_number, "-icu/ann/chart"),
    ])
    expect agreed_flags() == []
  })
}

test "what's left may be the journal's grant or an emergency one, even over the withdrawal" {
  with_server(() => {
    open(ann_and_bo, at: 100)
    load([entry(102, "-icu/bo/chart")])
    expect agreed_flags() == []
    _ = give("icu/bo/chart", overrides: true)
    expect agreed_flags() == ["bo maybe_left"]
    _ = take_away("icu/bo/chart")
    expect agreed_flags() == []
    load([entry(103, "+lab/bo/order")])
    expect agreed_flags() == ["bo maybe_left"]
    _ = (bar("bo"), lift("bo"))
    expect agreed_flags() == ["bo maybe_left"]
  })
}

test "the pages list each flagged person once, by name" {
  with_server(() => {
    expect reader().get("/recoveries/r/people").status() == 404
    open(ann_and_bo, at: 100)
    _ = bar("cy")
    load([entry(101, "+icu/cy/chart")], journal_end: 101)
    _ = bar("bo")
    expect flagged_pages(1) == [["bo barred"], ["cy barred"]]
    load([entry(103, "-icu/ann/chart")])
    _ = (bar("~.."), bar("b@:_-"))
    all: List<Text> = [".. barred", "ann maybe_left", "b@:_- barred", "bo barred", "cy barred"]
    for limit in 1..=6 { expect flagged_pages(limit).join([]) == all }
    for route in ["people", "departments"] {
      path = "/recoveries/r/{route}"
      expect reader().get("{path}?from=nonsense").body == reader().get(path).body
      for limit in [0, 201] { expect reader().get("{path}?limit={limit}").status() == 400 }
    }
  })
}

test "someone with an emergency grant may have left just while the journal leaves them no other" {
  with_server(() => {
    open(ann_and_cy, at: 102)
    load([entry(103, "-icu/ann/chart")], journal_end: 103)
    expect take_away("icu/ann/prescribe").status() == 200 and give("er/ann/order").status() == 204
    expect flag("ann") is none and flagged() == []
    load([entry(104, "-icu/ann/prescribe")], journal_end: 104)
    expect flag("ann") == :maybe_left and flagged() == ["ann maybe_left"]
    load([entry(105, "+lab/ann/chart")], journal_end: 105)
    expect flag("ann") is none and flagged() == []
  })
}
