import tasks
import server/scenarios { power_loss, start }
import ./scenes {
  access, ann_and_bo, ann_and_cy, bar, close, confirm, entry, give, keep, lift, load, open,
  operator, reader, return_with, supervisor, take_away, with_server,
}

with scenarios

test "a bar stops every grant, known or not, whatever is loaded or confirmed" {
  with_server(() => {
    open(ann_and_bo, at: 100)
    load([entry(101, "-icu/ann/chart")], journal_end: 103)
    expect bar("ann").body == `{"stopped":1}`
    paths = ["icu/ann/chart", "icu/ann/prescribe", "lab/ann/chart", "er/ann/order", "er/ann/chart"]
    for path in paths { expect access(path) == "no barred" }
    load([entry(104, "+er/ann/chart")], journal_end: 104)
    confirmed = supervisor().post("/recoveries/r/departments/icu/confirm", `{"revision":2}`)
    expect confirmed.status() == 204
    if each(false, true) {
      power_loss()
      start([])
    }

    for path in paths { expect access(path) == "no barred" }
    expect access("icu/bo/chart") == "yes held"
    again = bar("ann")
    expect again.status() == 409 and again.text_at("error") == "already_barred"
  })
}

test "lifting a bar leaves each grant to the other rules" {
  with_server(() => {
    open(ann_and_bo, at: 100)
    load([], journal_end: 100)
    _ = (give("er/ann/order"), keep("er/ann/order"))
    expect bar("ann").int_at("stopped") == 4
    expect keep("er/ann/order").text_at("error") == "barred"
    expect give("er/ann/order", overrides: true).text_at("error") == "barred"
    expect take_away("icu/ann/prescribe").text_at("was") == "barred"
    expect lift("ann").status() == 204
    expect access("er/ann/order") == "yes emergency"
    expect access("icu/ann/chart") == "yes held" and access("lab/ann/chart") == "yes held"
    expect access("icu/ann/prescribe") == "no withdrawn"
    again = lift("ann")
    expect again.status() == 409 and again.text_at("error") == "not_barred"
    expect return_with(100, ann_and_bo).status() == 204
    expect access("er/ann/order") == "yes kept"
  })
}

test "a withdrawal that's loaded during a bar stands once it's lifted" {
  with_server(() => {
    open(ann_and_bo, at: 100)
    _ = (give("er/ann/order"), bar("ann"))
    load([entry(101, "-lab/ann/chart"), entry(102, "-er/ann/order")])
    for refused in [give("lab/ann/chart"), keep("lab/ann/chart"), give("xray/ann/order")] {
      expect refused.status() == 409 and refused.text_at("error") == "barred"
    }

    expect lift("ann").status() == 204
    expect access("lab/ann/chart") == "no withdrawn" and access("er/ann/order") == "no withdrawn"
    expect bar("ann").int_at("stopped") == 1
  })
}

test "only a supervisor bars or lifts, with a reason and a valid name" {
  with_server(() => {
    action = each("bar", "lift")
    (path, body) = ("/recoveries/r/people/cy/{action}", `{"reason":"left"}`)
    expect supervisor().post(path, body).status() == 404
    open([])
    for other in [reader(), operator()] { expect other.post(path, body).status() == 403 }
    for bad in [`{}`, `{"reason":" "}`] { expect supervisor().post(path, bad).status() == 400 }
    for name in ["Cy", "~", "~~cy", "c".repeat(65)] {
      expect supervisor().post("/recoveries/r/people/{name}/{action}", body).status() == 404
    }
  })
}

test "any valid name can be barred before an entry has it" {
  with_server(() => {
    open(ann_and_bo, at: 100)
    (person, segment) =
      each(("cy", "cy"), ("cy", "~cy"), (".", "~."), ("..", "~.."), ("c@y:", "c@y:"))
    expect lift(segment).text_at("error") == "not_barred"
    expect bar(segment).int_at("stopped") == 0
    load([entry(101, "+icu/{person}/chart")], journal_end: 101)
    expect access("icu/{person}/chart") == "no barred"
    expect lift(segment).status() == 204 and access("icu/{person}/chart") == "yes held"
  })
}

test "barring and lifting change no revision, confirmation or list of departments" {
  with_server(() => {
    open(ann_and_bo, at: 100)
    _ = confirm("icu")
    (list, page) = ("/recoveries/r/departments", "/recoveries/r/departments/icu")
    (old_list, old_page) = (reader().get(list).body, reader().get(page).body)
    expect bar("ann").int_at("stopped") == 3
    expect reader().get(list).body == old_list
    expect lift("ann").status() == 204
    expect reader().get(list).body == old_list and reader().get(page).body == old_page
  })
}

test "nobody is barred, and no bar is lifted, once the recovery is over" {
  with_server(() => {
    open([])
    _ = bar("ann")
    if each(false, true) {
      _ = return_with(20, [])
    } else {
      _ = close()
      expect access("icu/ann/chart") == "no closed"
    }

    for reply in [bar("ann"), bar("bo"), lift("ann"), lift("bo")] {
      expect reply.text_at("error") == "recovery_is_over"
    }
  })
}

test "when two bars race with a grant, one is made, and counts the grant if that came first" {
  with_server(() => {
    open([])
    (bars, given) = simulate(only: [], () => {
      tasks.all(() => tasks.map_index(2, _ => bar("ann")), () => give("icu/ann/order"))
    })

    [made, refused] = bars.sorted_by(reply => reply.status()) else panic("two were sent")
    expect made.int_at("stopped") == if given.status() == 204 { 1 } else { 0 }
    expect refused.text_at("error") == "already_barred"
    expect access("icu/ann/order") == "no barred"
  })
}

test "a lifting that's sent again lifts a later bar, unless it repeats its idempotency key" {
  with_server(() => {
    open(ann_and_cy, at: 102)
    keyed = supervisor().with_header("idempotency-key", "the-first-lifting")
    (path, body) = ("/recoveries/r/people/ann/lift", `{"reason":"only moved wards"}`)
    expect bar("ann").status() == 200 and keyed.post(path, body).status() == 204
    expect bar("ann").status() == 200
    expect keyed.post(path, body).status() == 204 and access("icu/ann/chart") == "no barred"
    expect supervisor().post(path, body).status() == 204 and access("icu/ann/chart") == "yes held"
  })
}
