import tasks
import server/scenarios
import ./scenes {
  access, ann_and_cy, confirm, emergency_body, entry, give, keep, load, load_json, open, operator,
  recovery, return_with, supervisor, take_away, with_server,
}

with scenarios

test "an emergency grant ends on the return, unless it's kept" {
  with_server(() => {
    open([])
    for path in ["icu/ann/order", "icu/bo/order"] { expect give(path).status() == 204 }
    expect keep("icu/bo/order").status() == 204
    expect return_with(20, []).status() == 204
    expect access("icu/ann/order") == "no ended" and access("icu/bo/order") == "yes kept"
    expect recovery("returned.directory_at") == "20"
  })
}

test "the main directory settles what was missing" {
  with_server(() => {
    open(["icu/ann/order", "icu/bo/chart"])
    expect return_with(20, ["icu/ann/order", "lab/cy/order"]).status() == 204
    expect access("icu/ann/order") == "yes held" and access("lab/cy/order") == "yes held"
    expect access("icu/bo/chart") == "no withdrawn"
    expect recovery("missing") == "[]"
  })
}

test "a withdrawal applies again when the grant that overrode it ends" {
  with_server(() => {
    open(["icu/ann/order"])
    if each(true, false) {
      load([entry(12, "-icu/ann/order")])
    } else {
      _ = take_away("icu/ann/order")
    }

    expect give("icu/ann/order", overrides: true).status() == 204
    expect return_with(20, ["icu/ann/order"]).status() == 204
    expect access("icu/ann/order") == "no conflict"
  })
}

test "keeping applies to one grant, and not to a later one in its place" {
  with_server(() => {
    open([])
    expect keep("icu/ann/order").text_at("error") == "no_emergency_grant"
    _ = give("icu/ann/order")
    body = emergency_body("icu/ann/order").finish()
    expect operator().post("/recoveries/r/emergency/keep", body).status() == 403
    expect keep("icu/ann/order").status() == 204
    _ = take_away("icu/ann/order")
    expect give("icu/ann/order", overrides: true).status() == 204
    _ = return_with(20, [])
    expect access("icu/ann/order") == "no ended"
  })
}

test "a main directory that's behind the snapshot or the journal is refused" {
  with_server(() => {
    open([])
    expect return_with(9, []).text_at("error") == "main_is_behind"
    load([entry(12, "-icu/ann/order")])
    expect return_with(11, []).text_at("error") == "main_is_behind"
    load_json(`{"entries":[],"journal_end":15}`)
    expect return_with(14, []).text_at("error") == "main_is_behind"
    expect return_with(15, []).status() == 204
  })
}

test "only an operator returns, and nothing changes afterward" {
  with_server(() => {
    open(["icu/bo/chart"])
    _ = give("icu/ann/order")
    body = `{"directory_at":20,"grants":[]}`
    expect supervisor().post("/recoveries/r/return", body).status() == 403
    expect return_with(20, []).status() == 204
    replies = [
      return_with(21, ["icu/ann/order"]),
      keep("icu/ann/order"),
      give("icu/cy/order"),
      take_away("icu/bo/chart"),
      confirm("icu"),
      operator().post("/recoveries/r/fragments", `{"entries":[]}`),
    ]

    for reply in replies { expect reply.text_at("error") == "recovery_is_over" }
  })
}

test "when keeping races with the return, the grant lasts only if keeping succeeded" {
  with_server(() => {
    open([])
    _ = give("icu/ann/order")
    (kept, returned) =
      simulate(only: [], () => tasks.all(() => keep("icu/ann/order"), () => return_with(20, [])))
    expect returned.status() == 204
    outcome = (kept.status(), access("icu/ann/order"))
    expect outcome == (204, "yes kept") or outcome == (409, "no ended")
  })
}

test "the snapshot only passes as the main directory once the journal is known to end there" {
  with_server(() => {
    open(ann_and_cy, at: 102)

    // Neither of these says that nothing followed.
    if each(false, true) {
      load([entry(102, "+lab/cy/order")])
      load_json(`{"entries":[],"checkpoint":{"at":102,"latest":{"lab":102}}}`)
    }

    expect return_with(101, ann_and_cy).text_at("error") == "main_is_behind"
    refused = return_with(102, ann_and_cy)
    expect refused.status() == 409 and refused.text_at("error") == "end_not_known"
    expect access("lab/cy/order") == "no limited" and recovery("returned") == "null"
    load([], journal_end: 102)
    expect return_with(102, ann_and_cy).status() == 204 and access("lab/cy/order") == "yes held"
  })
}

test "a later directory needs no end, and the other refusals come before end_not_known" {
  with_server(() => {
    open(ann_and_cy, at: 102)
    if each(false, true) {
      load([entry(103, "-icu/ann/chart")])
      expect return_with(102, ann_and_cy).text_at("error") == "main_is_behind"
    }

    expect return_with(each(103, 110), ann_and_cy).status() == 204
    expect return_with(102, ann_and_cy).text_at("error") == "recovery_is_over"
  })
}
