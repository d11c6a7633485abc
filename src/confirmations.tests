import tasks
import server/scenarios { kill, start }
import ./scenes {
  access, ann_and_bo, confirm, entry, linked, load, load_json, lost, open, operator, reader,
  supervisor, three_wards, trust, with_server,
}

with scenarios

const confirm_icu = "/recoveries/r/departments/icu/confirm"

test "a confirmation lifts one department's limit, and revives nothing" {
  with_server(() => {
    open(three_wards)
    load([entry(12, "-icu/cy/order")])
    expect confirm("icu").status() == 204
    expect access("icu/ann/order") == "yes held"
    expect access("icu/cy/order") == "no withdrawn"
    expect access("lab/bo/order") == "no limited"
    expect reader().get("/recoveries/r/departments/icu").text_at("confirmed.by") == "sam"
    expect confirm("icu").text_at("error") == "not_limited"
  })
}

test "only a supervisor confirms, and only what they've seen" {
  with_server(() => {
    open(three_wards)
    expect each(reader(), operator()).post(confirm_icu, `{"revision":0}`).status() == 403
    load([entry(12, "+icu/dee/order")])
    expect supervisor().post(confirm_icu, `{"revision":0}`).text_at("error") == "stale_review"
    expect access("icu/ann/order") == "no limited"
  })
}

test "a confirmation outlasts a late withdrawal, but not a late grant" {
  with_server(() => {
    open(three_wards)
    expect confirm("icu").status() == 204
    load([entry(12, "-icu/cy/order"), entry(13, "+lab/dee/order")])
    load([entry(16, "-icu/dee/order")])
    expect access("icu/cy/order") == "no withdrawn" and access("icu/ann/order") == "yes held"

    // What withdrew this one may still be missing, and the supervisor never saw it.
    load([entry(18, "+icu/eve/order")])
    expect access("icu/eve/order") == "no limited"
  })
}

test "a confirmation outlasts a grant that was known, or that's older than what was" {
  with_server(() => {
    open(three_wards)
    load([entry(15, "+icu/dee/order")])
    expect confirm("icu").status() == 204
    load([entry(15, "+icu/dee/order"), entry(13, "+icu/dee/order"), entry(10, "+icu/eve/order")])
    expect access("icu/dee/order") == "yes held"
  })
}

test "whether a confirmation lapses doesn't depend on the order of later fragments" {
  with_server(() => {
    open(three_wards)
    expect confirm("icu").status() == 204
    var late = each(
      [entry(15, "+icu/dee/order"), entry(16, "-icu/dee/order")],
      [entry(15, "-icu/cy/order"), entry(16, "+icu/cy/order")],
    )

    if each(false, true) { late.reverse() }
    for part in late.chunks(each(1, 2)) { load(part) }
    expect access("icu/ann/order") == "no limited"
  })
}

test "a confirmation doesn't cover a gap that's found later" {
  with_server(() => {
    open(three_wards)
    load_json(`{"entries":[],"journal_end":12}`)
    expect confirm("icu").status() == 204
    load([entry(20, "+lab/dee/order")])
    expect access("icu/ann/order") == "no limited"
  })
}

test "a new dispute ends a confirmation, unless its number was ruled out for the department" {
  with_server(() => {
    open(three_wards)
    load([entry(11, "-xray/dee/order"), entry(13, "-xray/eve/order"), entry(13, "-xray/fay/order")])
    load_json(`{"entries":[],"checkpoint":{"at":12,"latest":{"lab":3}}}`)
    for name in ["icu", "lab"] { expect confirm(name).status() == 204 }
    load([entry(13, "-xray/gil/order")])
    expect access("icu/ann/order") == "yes held"

    number = each(11, 12)
    load([entry(number, "-xray/eve/order"), entry(number, "-xray/fay/order")])
    expect access("icu/ann/order") == "no limited" and access("lab/bo/order") == "yes held"
    expect confirm("icu").status() == 204 and access("icu/ann/order") == "yes held"
  })
}

test "a confirmation that races with a fragment never covers its grant" {
  with_server(() => {
    open(three_wards)
    (reply, _) = simulate(
      only: [],
      () => tasks.all(
        () => supervisor().post(confirm_icu, `{"revision":0}`),
        () => load([entry(12, "+icu/dee/order")]),
      ),
    )

    expect reply.status() == 204 or reply.text_at("error") == "stale_review"
    expect access("icu/dee/order") == "no limited"
  })
}

test "a department whose name is just dots can be confirmed" {
  with_server(() => {
    name = each(".", "..")
    open(["{name}/ann/order"])
    expect confirm(name).status() == 204
    expect access("{name}/ann/order") == "yes held"
  })
}

const icu_changed_at_102 =
  `{"entries":[],"checkpoint":{"at":103,"latest":{"icu":102}},"journal_end":103}`

fn open_and_confirm_icu() {
  open(ann_and_bo, at: 100)
  expect supervisor().post(confirm_icu, `{"revision":0}`).status() == 204
}

test "news of a lost change limits a department until it's confirmed again" {
  with_server(() => {
    open_and_confirm_icu()
    restarts = each(false, true)
    load_json(icu_changed_at_102)
    if restarts {
      kill()
      start([])
    }

    expect access("icu/ann/prescribe") == "no limited" and access("icu/ann/chart") == "yes held"
    expect trust("icu") == "limited" and lost("icu") == "[102]"

    expect supervisor().post(confirm_icu, `{"revision":1}`).status() == 204
    load_json(icu_changed_at_102)
    if restarts {
      kill()
      start([])
    }

    expect trust("icu") == "confirmed" and lost("icu") == "[102]"
    expect access("icu/ann/prescribe") == "yes held"
  })
}

test "a confirmation counts again once the lost change turns up" {
  with_server(() => {
    open_and_confirm_icu()
    is_news_first = each(true, false)
    if is_news_first { load_json(icu_changed_at_102) }
    load([entry(102, "-icu/bo/chart")])
    if not is_news_first { load_json(icu_changed_at_102) }
    expect trust("icu") == "confirmed" and lost("icu") == "[]"
    expect access("icu/ann/prescribe") == "yes held" and access("icu/bo/chart") == "no withdrawn"
  })
}

test "a confirmation has ended if the lost change turns up as a grant, or as the lab's" {
  with_server(() => {
    open_and_confirm_icu()
    load_json(icu_changed_at_102)
    load([entry(102, each("+icu/dee/chart", "-lab/cy/order"))])
    expect access("icu/ann/prescribe") == "no limited"
  })
}

test "a gap leaves a confirmation standing, until a link shows a change in it" {
  with_server(() => {
    open_and_confirm_icu()
    load([entry(105, "+lab/cy/order")], journal_end: 105)
    expect trust("icu") == "confirmed"
    load([linked(104, "-icu/bo/chart", 101)])
    expect trust("icu") == "limited" and lost("icu") == "[101]"
  })
}

test "news of a lost change limits a department that was confirmed with the journal's end known" {
  with_server(() => {
    open(ann_and_bo, at: 100)
    load_json(icu_changed_at_102)
    expect confirm("icu").status() == 204

    // This finds one lost change, and shows another.
    load([linked(102, "-icu/bo/chart", 101)])
    expect access("icu/ann/prescribe") == "no limited"
  })
}

test "a confirmation that races with a fragment never covers its lost change" {
  with_server(() => {
    open(ann_and_bo, at: 100)
    (reply, _) = simulate(
      only: [],
      () => tasks.all(
        () => supervisor().post(confirm_icu, `{"revision":0}`),
        () => load_json(icu_changed_at_102),
      ),
    )

    expect reply.status() == 204 or reply.text_at("error") == "stale_review"
    expect access("icu/ann/prescribe") == "no limited"
  })
}
