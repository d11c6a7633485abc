// Helpers for tests that run the real server on a simulated network, disk and clock.
import json
import server/scenarios { Reply, TestClient, as_user }
import ./flags { Flag }
import ./grants { Grant, Position }
import ./journal { Entry, Fragment }
import ./main
import ./report { Report }

const tokens = """
  door 0 token-of-door-0123456789
  olga 1 token-of-olga-0123456789
  sam 2 token-of-sam-0123456789

  """

pub fn with_server(scene: fn()) {
  scenarios.run(main.main, settings: ["TOKENS=tokens"], files: [("tokens", tokens)], scene)
}

fn client(name: Str) -> TestClient {
  as_user(name).with_header("authorization", "Bearer token-of-{name}-0123456789")
}

pub fn reader() -> TestClient { client("door") }
pub fn operator() -> TestClient { client("olga") }
pub fn supervisor() -> TestClient { client("sam") }

// Reads a grant that's written as "icu/ann/chart".
pub fn grant(path: Str) -> Grant {
  [department, person, permission] = path.split('/').list() else panic("a grant has three parts")
  Grant { department, person, permission }
}

// Opens the recovery "r" from a snapshot. Its only essential permission is "chart".
pub fn open(paths: [Str], at: Position = 10) {
  body = json.object()
    .put("id", "r")
    .put("snapshot_at", at)
    .put("essential", ["chart"])
    .put("grants", paths.map(path => grant(path)))

  expect operator().post("/recoveries", body.finish()).status() == 201
}

// The snapshots that several files share.
pub const ann_and_bo = ["icu/ann/chart", "icu/ann/prescribe", "lab/ann/chart", "icu/bo/chart"]
pub const ann_and_cy = ["icu/ann/chart", "icu/ann/prescribe", "lab/cy/order"]

pub const three_wards = [
  "icu/ann/chart", "icu/ann/order", "icu/cy/order", "lab/bo/order", "xray/cy/order",
]

// The entries that withdraw all that Ann has in `ann_and_cy`, if that's the snapshot at 102.
pub fn ann_leaves() -> List<Entry> {
  [entry(103, "-icu/ann/chart"), entry(104, "-icu/ann/prescribe")]
}

// Asks whether a grant works, and returns the answer as in "yes held" or "no withdrawn".
pub fn access(path: Str) -> Text {
  Grant { department, person, permission } = grant(path)
  query = "department={department}&person={person}&permission={permission}"
  reply = reader().get("/recoveries/r/access?{query}")
  answer = if reply.json_at("allowed") == "true" { "yes" } else { "no" }
  "{answer} {reply.text_at("status")}"
}

// Reads a change that's written as "+icu/ann/chart" to grant, or "-icu/ann/chart" to withdraw.
pub fn entry(number: Int, change: Str) -> Entry {
  Grant { department, person, permission } = grant(change[1..])
  action: journal.Action = if change.starts_with("+") { :grant } else { :withdraw }
  Entry { number, action, department, person, permission }
}

// An entry that gives the number of its department's previous one.
pub fn linked(number: Int, change: Str, previous: Position) -> Entry {
  Entry { ..entry(number, change), previous }
}

pub fn load_json(fragment: Str) {
  expect operator().post("/recoveries/r/fragments", fragment).status() == 204
}

pub fn try_load(entries: [Entry], journal_end: Position? = none) -> Reply {
  fragment = Fragment { entries: copy entries, journal_end }
  operator().post("/recoveries/r/fragments", json.encode(fragment))
}

pub fn load(entries: [Entry], journal_end: Position? = none) {
  expect try_load(entries, journal_end).status() == 204
}

pub fn correct(wrong: Int, right: Int) -> Reply {
  body = json.object().put("wrong", wrong).put("right", right).put("reason", "a typo")
  operator().post("/recoveries/r/correct", body.finish())
}

// One field of the recovery, as JSON.
pub fn recovery(field: Str) -> Text { reader().get("/recoveries/r").json_at(field) }

pub fn revision() -> Int {
  reader().get("/recoveries/r/departments/lab").int_at("revision")
}

pub fn trust(department: Str) -> Text {
  reader().get("/recoveries/r/departments/{department}").text_at("trust")
}

// A department's lost changes, as JSON.
pub fn lost(department: Str) -> Text {
  reader().get("/recoveries/r/departments/{department}").json_at("lost")
}

// Reviews a department as it is now, and confirms it.
pub fn confirm(department: Str) -> Reply {
  escape = if department == "." or department == ".." { "~" } else { "" }
  path = "/recoveries/r/departments/{escape}{department}"
  revision = supervisor().get(path).int_at("revision")
  supervisor().post("{path}/confirm", json.object().put("revision", revision).finish())
}

pub fn emergency_body(path: Str) -> json.Writer {
  Grant { department, person, permission } = grant(path)
  json.object().put("department", department).put("person", person).put("permission", permission)
}

pub fn give(path: Str, overrides: Bool = false) -> Reply {
  body =
    emergency_body(path).put("reason", "covering a shift").put("overrides_withdrawal", overrides)
  supervisor().post("/recoveries/r/emergency/grant", body.finish())
}

pub fn take_away(path: Str) -> Reply {
  body = emergency_body(path).put("reason", "lost their badge")
  supervisor().post("/recoveries/r/emergency/withdraw", body.finish())
}

pub fn keep(path: Str) -> Reply {
  supervisor().post("/recoveries/r/emergency/keep", emergency_body(path).finish())
}

pub fn cancel(path: Str) -> Reply {
  body = emergency_body(path).put("reason", "the shift is over")
  supervisor().post("/recoveries/r/emergency/cancel", body.finish())
}

pub fn bar(person: Str) -> Reply {
  supervisor().post("/recoveries/r/people/{person}/bar", `{"reason":"has left"}`)
}

pub fn lift(person: Str) -> Reply {
  supervisor().post("/recoveries/r/people/{person}/lift", `{"reason":"only moved wards"}`)
}

pub fn return_with(directory_at: Int, paths: [Str]) -> Reply {
  body =
    json.object().put("directory_at", directory_at).put("grants", paths.map(path => grant(path)))
  operator().post("/recoveries/r/return", body.finish())
}

pub fn close(id: Str = "r") -> Reply { operator().post("/recoveries/{id}/close", "") }

// The flag on a person's page, which the list of flagged people has to agree with.
pub fn flag(person: Str) -> Flag? {
  shown = reader().get("/recoveries/r/people/{person}").json_at("flag")
  found = json.decode<Flag?>(shown) catch e { panic("{e}") }
  listed = flagged().first_where(line => line.starts_with("{person} "))
  expect listed == found.map(kind => "{person} {kind.name}")
  found
}

// Everyone who has a flag, as in "ann barred".
pub fn flagged() -> List<Text> { flagged_pages(200).join([]) }

// The same, page by page, following `next` to the end.
pub fn flagged_pages(limit: Int) -> List<List<Text>> {
  var found = List<List<Text>>(), from = ""
  loop {
    page = reader().get("/recoveries/r/people?limit={limit}&from={from}")
    found.push(List.filled_by(page.int_at("people.size"), at => {
      "{page.text_at("people.{at}.name")} {page.text_at("people.{at}.flag")}"
    }))

    if page.json_at("next") == "null" { return found }
    from = page.text_at("next")
  }
}

pub fn fetch_report() -> Report {
  json.decode<Report>(reader().get("/recoveries/r/merge").body) catch e { panic("{e}") }
}

// The merge's conflicts, as in "icu/ann/chart holder_barred".
pub fn conflicts() -> List<Text> {
  fetch_report().conflicts.map(found => {
    "{found.department}/{found.person}/{found.permission} {found.kind.name}"
  })
}
