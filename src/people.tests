import server/scenarios { anonymous, kill, start }
import ./scenes {
  bar, confirm, entry, give, keep, lift, load, open, open_with_ann_and_bo, operator, reader,
  return_with, take_away, with_server,
}

with scenarios

// A person's flag, and then their grants, as in "icu/chart held".
fn page(name: Str) -> (Flag?, List<Text>) {
  body = reader().get("/recoveries/r/people/{name}").body
  view = json.decode<PersonView>(body) catch e { panic("{e}") }
  (view.flag, view.grants.map(held => "{held.department}/{held.permission} {held.status.name}"))
}

test "someone may have left while a gap cuts through their withdrawals" {
  with_server(() => {
    open_with_ann_and_bo()
    load([entry(101, "-icu/ann/chart")], journal_end: 103)
    expect page("ann")
      == (:maybe_left, ["icu/chart withdrawn", "icu/prescribe limited", "lab/chart held"])
    expect reader().get("/recoveries/r/people/ann").json_at("bar") == "null"
    load([entry(102, "-icu/ann/prescribe"), entry(103, "-lab/ann/chart")])
    expect page("ann").0 is none
    expect reader().get("/recoveries/r/people/bo").body
      == `{"name":"bo","flag":null,"grants":[{"department":"icu","permission":"chart","allowed":true,"status":"held"}],"bar":null}`
  })
}

test "a barred person's page has their later grants too, and outlasts a restart" {
  with_server(() => {
    open_with_ann_and_bo()
    load([entry(101, "-icu/ann/chart")], journal_end: 103)
    _ = bar("ann")
    expect page("ann")
      == (:barred, ["icu/chart barred", "icu/prescribe barred", "lab/chart barred"])
    load([entry(104, "+er/ann/chart")], journal_end: 104)
    _ = confirm("icu")
    if each(false, true) {
      kill()
      start([])
    }

    expect page("ann")
      == (
        :barred,
        ["er/chart barred", "icu/chart barred", "icu/prescribe barred", "lab/chart barred"],
      )
  })
}

test "someone with no grants has a page once they've been barred, which shows the latest bar" {
  with_server(() => {
    path = "/recoveries/r/people/cy"
    expect reader().get(path).status() == 404
    open_with_ann_and_bo()
    expect reader().get(path).text_at("error") == "not_found"
    _ = bar("cy")
    expect page("cy") == (:barred, []) and anonymous().get(path).status() == 401
    _ = lift("cy")
    lifted = reader().get("/recoveries/r/people/~cy")
    expect lifted.text_at("name") == "cy" and lifted.json_at("flag") == "null"
    expect lifted.text_at("bar.reason") == "has left" and lifted.text_at("bar.signed.by") == "sam"
    expect lifted.text_at("bar.lifted.reason") == "only moved wards"
    expect lifted.text_at("bar.lifted.signed.by") == "sam"
    _ = bar("cy")
    expect reader().get(path).json_at("bar.lifted") == "null"
  })
}

test "after the return or the close, a bar's flag stays, and nobody may have left" {
  with_server(() => {
    open(["icu/ann/chart", "icu/bo/chart"])
    load([entry(12, "-lab/bo/order")])
    _ = (give("er/ann/order"), bar("ann"))
    expect page("bo").0 == :maybe_left
    if each(false, true) {
      _ = return_with(20, ["icu/bo/chart", "xray/ann/chart"])
      expect page("ann")
        == (:barred, ["er/order ended", "icu/chart withdrawn", "xray/chart conflict"])
      expect page("bo") == (none, ["icu/chart held", "lab/order withdrawn"])
    }

    _ = operator().post("/recoveries/r/close", "")
    expect page("ann").0 == :barred
    expect page("bo") == (none, ["icu/chart closed", "lab/order closed"])
  })
}
