import json
import tasks
import server/scenarios
import ./scenes {
  access, confirm, emergency_body, entry, give, load, open, operator, reader, supervisor, take_away,
  with_server,
}

with scenarios

test "an emergency grant works in a limited department, and is listed with who made it" {
  with_server(() => {
    open([])
    expect give("icu/ann/order").status() == 204
    expect access("icu/ann/order") == "yes emergency"
    expect reader().get("/recoveries/r/departments/icu").text_at("grants.0.status") == "emergency"
    expect reader().get("/recoveries/r/emergency").text_at("changes.0.grant.signed.by") == "sam"
    expect take_away("icu/ann/order").text_at("was") == "emergency"
    expect access("icu/ann/order") == "no withdrawn"
  })
}

test "an emergency withdrawal outlasts a confirmation and any grant in the journal" {
  with_server(() => {
    open(["icu/ann/chart"])
    expect take_away("icu/ann/chart").text_at("was") == "held"
    load([entry(99, "+icu/ann/chart")])
    expect confirm("icu").status() == 204
    expect access("icu/ann/chart") == "no withdrawn"
  })
}

test "what was withdrawn is only granted again on purpose" {
  with_server(() => {
    open([])
    if each(true, false) {
      load([entry(12, "-icu/ann/order")])
    } else {
      _ = take_away("icu/ann/order")
    }

    expect give("icu/ann/order").text_at("error") == "withdrawn"
    expect give("icu/ann/order", overrides: true).status() == 204
    expect access("icu/ann/order") == "yes emergency"
  })
}

test "an emergency grant stops when a newer withdrawal turns up than its supervisor knew of" {
  with_server(() => {
    open([])
    load([entry(12, "-icu/ann/order")])
    expect give("icu/ann/order", overrides: true).status() == 204
    load([entry(11, "-icu/ann/order")])
    expect access("icu/ann/order") == "yes emergency"
    load([entry(14, "-icu/ann/order")])
    expect access("icu/ann/order") == "no withdrawn"

    // It's as if these two had been loaded the other way round.
    load([entry(15, "+icu/ann/order")])
    expect access("icu/ann/order") == "yes emergency"
  })
}

test "only a supervisor makes an emergency change" {
  with_server(() => {
    open([])
    path = "/recoveries/r/emergency/{each("grant", "withdraw")}"
    body = emergency_body("icu/ann/order").put("reason", "why not").finish()
    for other in [reader(), operator()] { expect other.post(path, body).status() == 403 }
  })
}

test "of two grants at once, one is made" {
  with_server(() => {
    open([])
    statuses = simulate(only: [], () => tasks.map_index(2, _ => give("icu/ann/order").status()))
    expect statuses.has(204) and statuses.has(409)
  })
}

// Opens the recovery `id`, and makes one emergency withdrawal in it.
fn withdraw_in_another(id: Str) {
  opening = json.object()
    .put("id", id)
    .put("snapshot_at", 0)
    .put("essential", ["chart"])
    .put("grants", [scenes.grant("icu/zed/order")])
  expect operator().post("/recoveries", opening.finish()).status() == 201
  body = emergency_body("icu/zed/order").put("reason", "a drill").finish()
  expect supervisor().post("/recoveries/{id}/emergency/withdraw", body).status() == 200
}

// Follows `next` to the end, and returns each page's changes, as in "+icu/ann/order".
fn pages(limit: Int) -> List<List<Text>> {
  var found = List<List<Text>>(), from = ""
  loop {
    reply = reader().get("/recoveries/r/emergency?limit={limit}&from={from}")
    page = json.decode<Changes>(reply.body) catch e { panic("{e}") }
    found.push(page.changes.map(change => {
      withdrawn = if change.withdrawal is none { "" } else { "-" }
      granted = if change.grant is none { "" } else { "+" }
      "{withdrawn}{granted}{change.department}/{change.person}/{change.permission}"
    }))

    from = page.next else return found
  }
}

test "the pages list each of a recovery's changes once, in order, and none of another's" {
  with_server(() => {
    open([])
    for id in ["q", "r2"] { withdraw_in_another(id) }
    longest = "z.@:-".pad_end(64, '_')
    long_path = "icu/{longest}/{longest}"
    for path in ["lab/ann/order", "icu/bo/chart"] { expect take_away(path).status() == 200 }
    for path in [long_path, "icu/bo/order", "icu/bo/chart", "icu/ann/order"] {
      expect give(path, overrides: true).status() == 204
    }

    all = ["+icu/ann/order", "-+icu/bo/chart", "+icu/bo/order", "+{long_path}", "-lab/ann/order"]
    expect pages(200).join([]) == all
    expect pages(2).map(page => page.size) == [2, 2, 1]
    for limit in 1..=5 { expect pages(limit).join([]) == all }
  })
}
