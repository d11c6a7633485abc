import json
import tasks
import server/scenarios { anonymous, power_loss, start }
import ./scenes {
  access, ann_and_cy, ann_leaves, bar, cancel, close, confirm, conflicts, emergency_body, entry,
  flagged, give, keep, lift, load, open, operator, reader, return_with, supervisor, take_away,
  with_server,
}

with scenarios

test "an emergency grant works in a limited department, and is listed with who made it" {
  with_server(() => {
    open([])
    expect give("icu/ann/order").status() == 204
    expect access("icu/ann/order") == "yes emergency"
    expect reader().get("/recoveries/r/departments/icu").text_at("grants.0.status") == "emergency"
    expect reader().get("/recoveries/r/emergency").text_at("changes.0.grant.signed.by") == "sam"
    expect take_away("icu/ann/order").text_at("was") == "emergency"
    expect access("icu/ann/order") == "no withdrawn"
  })
}

test "an emergency withdrawal outlasts a confirmation and any grant in the journal" {
  with_server(() => {
    open(["icu/ann/chart"])
    expect take_away("icu/ann/chart").text_at("was") == "held"
    load([entry(99, "+icu/ann/chart")])
    expect confirm("icu").status() == 204
    expect access("icu/ann/chart") == "no withdrawn"
  })
}

test "what was withdrawn is only granted again on purpose" {
  with_server(() => {
    open([])
    if each(true, false) {
      load([entry(12, "-icu/ann/order")])
    } else {
      _ = take_away("icu/ann/order")
    }

    expect give("icu/ann/order").text_at("error") == "withdrawn"
    expect give("icu/ann/order", overrides: true).status() == 204
    expect access("icu/ann/order") == "yes emergency"
  })
}

test "an emergency grant stops when a newer withdrawal turns up than its supervisor knew of" {
  with_server(() => {
    open([])
    load([entry(12, "-icu/ann/order")])
    expect give("icu/ann/order", overrides: true).status() == 204
    load([entry(11, "-icu/ann/order")])
    expect access("icu/ann/order") == "yes emergency"
    load([entry(14, "-icu/ann/order")])
    expect access("icu/ann/order") == "no withdrawn"

    // It's as if these two had been loaded the other way round.
    load([entry(15, "+icu/ann/order")])
    expect access("icu/ann/order") == "yes emergency"
  })
}

test "only a supervisor makes an emergency change" {
  with_server(() => {
    open([])
    path = "/recoveries/r/emergency/{each("grant", "withdraw")}"
    body = emergency_body("icu/ann/order").put("reason", "why not").finish()
    for other in [reader(), operator()] { expect other.post(path, body).status() == 403 }
  })
}

test "of two grants at once, one is made" {
  with_server(() => {
    open([])
    statuses = simulate(only: [], () => tasks.map_index(2, _ => give("icu/ann/order").status()))
    expect statuses.has(204) and statuses.has(409)
  })
}

// Opens the recovery `id`, and makes one emergency withdrawal in it.
fn withdraw_in_another(id: Str) {
  opening = json.object()
    .put("id", id)
    .put("snapshot_at", 0)
    .put("essential", ["chart"])
    .put("grants", [scenes.grant("icu/zed/order")])
  expect operator().post("/recoveries", opening.finish()).status() == 201
  body = emergency_body("icu/zed/order").put("reason", "a drill").finish()
  expect supervisor().post("/recoveries/{id}/emergency/withdraw", body).status() == 200
}

// Follows `next` to the end, and returns each page's changes, as in "+icu/ann/order".
fn pages(limit: Int) -> List<List<Text>> {
  var found = List<List<Text>>(), from = ""
  loop {
    reply = reader().get("/recoveries/r/emergency?limit={limit}&from={from}")
    page = json.decode<Changes>(reply.body) catch e { panic("{e}") }
    found.push(page.changes.map(change => {
      withdrawn = if change.withdrawal is none { "" } else { "-" }
      granted = if change.grant is none { "" } else { "+" }
      "{withdrawn}{granted}{change.department}/{change.person}/{change.permission}"
    }))

    from = page.next else return found
  }
}

test "the pages list each of a recovery's changes once, in order, and none of another's" {
  with_server(() => {
    open([])
    for id in ["q", "r2"] { withdraw_in_another(id) }
    longest = "z.@:-".pad_end(64, '_')
    long_path = "icu/{longest}/{longest}"
    for path in ["lab/ann/order", "icu/bo/chart"] { expect take_away(path).status() == 200 }
    for path in [long_path, "icu/bo/order", "icu/bo/chart", "icu/ann/order"] {
      expect give(path, overrides: true).status() == 204
    }

    all = ["+icu/ann/order", "-+icu/bo/chart", "+icu/bo/order", "+{long_path}", "-lab/ann/order"]
    expect pages(200).join([]) == all
    expect pages(2).map(page => page.size) == [2, 2, 1]
    for limit in 1..=5 { expect pages(limit).join([]) == all }
  })
}

test "cancelling an emergency grant leaves the person's own, and shows both reasons" {
  with_server(() => {
    open(ann_and_cy, at: 102)
    path = "lab/cy/order"
    expect give(path).status() == 204 and keep(path).status() == 204
    expect cancel(path).status() == 204 and access(path) == "no limited"
    load([], journal_end: 102)
    if each(false, true) {
      power_loss()
      start([])
    }

    expect access(path) == "yes held"
    for refused in [keep(path), cancel(path)] {
      expect refused.status() == 409 and refused.text_at("error") == "no_emergency_grant"
    }

    listed = reader().get("/recoveries/r/emergency")
    expect listed.text_at("changes.0.grant.reason") == "covering a shift"
    expect listed.text_at("changes.0.grant.kept.by") == "sam"
    expect listed.text_at("changes.0.grant.cancelled.reason") == "the shift is over"
    expect listed.text_at("changes.0.grant.cancelled.signed.by") == "sam"
    expect return_with(102, ann_and_cy).status() == 204 and access(path) == "yes held"
    expect reader().get("/recoveries/r/merge").body == `{"conflicts":[],"kept":[],"ended":[]}`
    expect cancel(path).text_at("error") == "recovery_is_over"
  })
}

test "a barred or stopped emergency grant can be cancelled, and a withdrawal then applies again" {
  with_server(() => {
    open(ann_and_cy, at: 102)
    (anns, dees) = ("icu/ann/prescribe", "er/dee/order")
    _ = (take_away(anns), give(anns, overrides: true), bar("ann"))
    expect cancel(anns).status() == 204 and cancel(anns).text_at("error") == "no_emergency_grant"
    expect lift("ann").status() == 204 and access(anns) == "no withdrawn"

    expect give(dees).status() == 204 and cancel(dees).status() == 204
    expect access(dees) == "no no_grant"
    for page in ["departments/er", "people/dee"] {
      expect reader().get("/recoveries/r/{page}").text_at("grants.0.status") == "no_grant"
    }

    expect give(dees).status() == 204 and access(dees) == "yes emergency"
    expect keep(dees).status() == 204
    load([entry(103, "-{dees}")])
    expect cancel(dees).status() == 204
    expect return_with(110, ann_and_cy).status() == 204 and access(dees) == "no withdrawn"
    expect conflicts() == ["{anns} withdrawn_in_emergency"]
    expect reader().get("/recoveries/r/merge").body.ends_with(`"kept":[],"ended":[]}`)
  })
}

test "a cancellation is shown until a later change replaces it" {
  with_server(() => {
    open([])
    path = "er/dee/order"
    _ = (give(path), cancel(path))
    expect reader().get("/recoveries/r/emergency").contains("the shift is over")
    is_given_again = each(true, false)
    _ = if is_given_again { give(path) } else { take_away(path) }
    expect not reader().get("/recoveries/r/emergency").contains("the shift is over")
    expect pages(200) == [[if is_given_again { "+{path}" } else { "-{path}" }]]
  })
}

test "a cancelled grant neither flags a leaver nor hides one" {
  with_server(() => {
    open(ann_and_cy, at: 102)
    load(ann_leaves(), journal_end: 104)
    _ = (give("icu/ann/chart", overrides: true), keep("icu/ann/chart"), cancel("icu/ann/chart"))
    expect flagged() == []
    expect give("icu/ann/chart").text_at("error") == "withdrawn"
    _ = (give("er/ann/order"), keep("er/ann/order"), return_with(104, ["icu/ann/chart"]))
    expect conflicts() == ["er/ann/order holder_left", "icu/ann/chart withdrawn_in_journal"]
  })
}

test "only a supervisor cancels, with a reason, and only an emergency grant" {
  with_server(() => {
    (route, path) = ("/recoveries/r/emergency/cancel", "er/dee/order")
    expect cancel(path).status() == 404
    open(ann_and_cy, at: 102)
    _ = (give(path), take_away("lab/cy/order"))
    body = emergency_body(path).put("reason", "why not").finish()
    expect anonymous().post(route, body).status() == 401
    for other in [reader(), operator()] { expect other.post(route, body).status() == 403 }
    for bad in [emergency_body(path).finish(), body.replace("why not", " ")] {
      expect supervisor().post(route, bad).status() == 400
    }

    for other in ["icu/ann/chart", "lab/cy/order", "xray/eve/order"] {
      expect cancel(other).text_at("error") == "no_emergency_grant"
    }

    expect access(path) == "yes emergency" and pages(200) == [["+{path}", "-lab/cy/order"]]
    expect close().status() == 204
    expect cancel(path).text_at("error") == "recovery_is_over"
  })
}

test "when two cancellations race with keeping, one is made, and the grant doesn't last" {
  with_server(() => {
    open([])
    path = "er/dee/order"
    _ = give(path)
    (statuses, _) = simulate(only: [], () => {
      tasks.all(() => tasks.map_index(2, _ => cancel(path).status()), () => keep(path))
    })

    expect statuses.sorted() == [204, 409]
    expect return_with(20, []).status() == 204 and access(path) == "no no_grant"
  })
}

test "each kind of emergency change refuses the fields of the others" {
  with_server(() => {
    open(ann_and_cy, at: 102)
    path = "er/dee/order"
    expect give(path).status() == 204
    with_reason = emergency_body(path).put("reason", "why").finish()
    overriding =
      emergency_body(path).put("reason", "why").put("overrides_withdrawal", true).finish()
    for action in ["keep", "withdraw", "cancel"] {
      body = if action == "keep" { with_reason } else { overriding }
      reply = supervisor().post("/recoveries/r/emergency/{action}", body)
      expect reply.status() == 400 and reply.text_at("error") == "unknown_name"
    }

    expect access(path) == "yes emergency"
  })
}

test "of several bad fields in an emergency change, the first that was sent is named" {
  with_server(() => {
    open([])
    body = `{"department":"ICU","person":"ann","permission":"order","reason":" "}`
    for action in ["grant", "withdraw", "keep", "cancel"] {
      reply = supervisor().post("/recoveries/r/emergency/{action}", body)
      expect reply.status() == 400 and reply.text_at("field") == "department"
    }
  })
}

test "the list leaves out what wasn't done, bounds its limit, and starts over at an unknown cursor" {
  with_server(() => {
    open(ann_and_cy, at: 102)
    expect give("er/dee/order").status() == 204
    route = "/recoveries/r/emergency"
    listed = reader().get(route)
    signed = json.object().put("by", "sam").put("at", listed.text_at("changes.0.grant.signed.at"))
    given =
      json.object().object("signed", signed).put("reason", "covering a shift").put("overrides", 0)
    expect listed.json_at("changes.0")
      == emergency_body("er/dee/order").object("grant", given).finish()
    for limit in [0, 201] { expect reader().get("{route}?limit={limit}").status() == 400 }
    expect reader().get("{route}?from=nonsense").body == listed.body
  })
}
