import tasks
import server/scenarios
import ./scenes {
  access, confirm, emergency_body, entry, give, load, open, operator, reader, take_away,
  with_server,
}

with scenarios

test "an emergency grant works in a limited department, and is listed with who made it" {
  with_server(() => {
    open([])
    expect give("icu/ann/order").status() == 204
    expect access("icu/ann/order") == "yes emergency"
    expect reader().get("/recoveries/r/departments/icu").text_at("grants.0.status") == "emergency"
    expect reader().get("/recoveries/r/emergency").text_at("changes.0.grant.signed.by") == "sam"
    expect take_away("icu/ann/order").text_at("was") == "emergency"
    expect access("icu/ann/order") == "no withdrawn"
  })
}

test "an emergency withdrawal outlasts a confirmation and any grant in the journal" {
  with_server(() => {
    open(["icu/ann/chart"])
    expect take_away("icu/ann/chart").text_at("was") == "held"
    load([entry(99, "+icu/ann/chart")])
    expect confirm("icu").status() == 204
    expect access("icu/ann/chart") == "no withdrawn"
  })
}

test "what was withdrawn is only granted again on purpose" {
  with_server(() => {
    open([])
    if each(true, false) {
      load([entry(12, "-icu/ann/order")])
    } else {
      _ = take_away("icu/ann/order")
    }

    expect give("icu/ann/order").text_at("error") == "withdrawn"
    expect give("icu/ann/order", overrides: true).status() == 204
    expect access("icu/ann/order") == "yes emergency"
  })
}

test "an emergency grant stops when a newer withdrawal turns up than its supervisor knew of" {
  with_server(() => {
    open([])
    load([entry(12, "-icu/ann/order")])
    expect give("icu/ann/order", overrides: true).status() == 204
    load([entry(11, "-icu/ann/order")])
    expect access("icu/ann/order") == "yes emergency"
    load([entry(14, "-icu/ann/order")])
    expect access("icu/ann/order") == "no withdrawn"
  })
}

test "only a supervisor makes an emergency change" {
  with_server(() => {
    open([])
    path = "/recoveries/r/emergency/{each("grant", "withdraw")}"
    body = emergency_body("icu/ann/order").put("reason", "why not").finish()
    for other in [reader(), operator()] { expect other.post(path, body).status() == 403 }
  })
}

test "of two grants at once, one is made" {
  with_server(() => {
    open([])
    statuses = simulate(only: [], () => tasks.map_index(2, _ => give("icu/ann/order").status()))
    expect statuses.has(204) and statuses.has(409)
  })
}
