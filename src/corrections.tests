import tasks
import server/scenarios { anonymous, power_loss, start }
import ./scenes {
  access, ann_and_cy, bar, close, confirm, conflicts, correct, entry, flag, flagged, give, keep,
  load, load_json, open, operator, reader, recovery, return_with, revision, supervisor, take_away,
  trust, with_server,
}

with scenarios

const path = "/recoveries/r/correct"

fn load_slip() { load([entry(103, "-icu/ann/prescribe")], journal_end: 10300) }

fn expect_conflict(wrong: Int, right: Int, code: Str) {
  before = (reader().get("/recoveries/r").body, revision())
  reply = correct(wrong, right)
  expect reply.status() == 409 and reply.text_at("error") == code
  expect (reader().get("/recoveries/r").body, revision()) == before
}

test "the gaps, trust, flags, access and return all follow a correction" {
  with_server(() => {
    open(ann_and_cy, at: 102)
    load_slip()
    expect access("lab/cy/order") == "no limited" and flag("ann") == :maybe_left
    expect return_with(103, []).text_at("error") == "main_is_behind"
    expect correct(10300, 103).status() == 204
    if each(false, true) {
      power_loss()
      start([])
    }

    expect recovery("journal_end") == "103" and recovery("missing") == "[]"
    expect recovery("correction")
      .starts_with(`{"wrong":10300,"right":103,"reason":"a typo","signed":{"by":"olga","at":"2027-`)
    expect trust("icu") == "complete" and trust("lab") == "complete" and revision() == 2
    expect access("lab/cy/order") == "yes held" and access("icu/ann/prescribe") == "no withdrawn"
    expect flag("ann") is none and flagged() == []
    expect return_with(103, []).status() == 204
  })
}

test "a correction makes a review stale, and can itself be corrected" {
  with_server(() => {
    open(ann_and_cy, at: 102)
    load_slip()
    expect correct(10300, 105).status() == 204
    expect recovery("missing") == `[{"first":104,"last":105}]`
    expect return_with(104, []).text_at("error") == "main_is_behind"
    confirm_lab = "/recoveries/r/departments/lab/confirm"
    expect supervisor().post(confirm_lab, `{"revision":1}`).text_at("error") == "stale_review"
    expect supervisor().post(confirm_lab, `{"revision":2}`).status() == 204
    expect access("lab/cy/order") == "yes held"
    expect correct(105, 103).status() == 204
    expect recovery("correction.wrong") == "105" and recovery("correction.right") == "103"
    expect trust("icu") == "complete" and trust("lab") == "complete"
  })
}

test "only the end that the page shows is corrected, and a refusal changes nothing" {
  with_server(() => {
    open(ann_and_cy, at: 102)
    expect_conflict(10300, 103, "not_the_end")
    load_slip()
    expect correct(10300, 10300).status() == 400
    expect_conflict(1030, 102, "not_the_end")
    expect_conflict(10300, 102, "journal_goes_further")
    expect recovery("journal_end") == "10300" and recovery("correction") == "null"
    expect revision() == 1
    expect correct(10300, 103).status() == 204
    expect_conflict(10300, 103, "not_the_end")

    // Once an entry is past the end, the page shows none.
    load([entry(104, "+icu/bo/chart")])
    expect_conflict(103, 102, "not_the_end")
  })
}

test "an end isn't corrected to before the snapshot or a checkpoint" {
  with_server(() => {
    open(ann_and_cy, at: 102)
    load([], journal_end: 10300)
    reached = each(102, 107)
    if reached == 107 {
      load_json(`{"entries":[],"checkpoint":{"at":107,"latest":{}}}`)
    }

    expect_conflict(10300, reached - 1, "journal_goes_further")
    expect correct(10300, reached).status() == 204
  })
}

test "only an operator corrects, with a reason and two valid numbers" {
  with_server(() => {
    body = `{"wrong":10300,"right":103,"reason":"a typo"}`
    expect operator().post(path, body).status() == 404
    open(ann_and_cy, at: 102)
    load_slip()
    expect anonymous().post(path, body).status() == 401
    for other in [reader(), supervisor()] { expect other.post(path, body).status() == 403 }
    for reason in [" ", "x".repeat(501)] {
      expect operator().post(path, body.replace("a typo", reason)).status() == 400
    }

    for (wrong, right) in [(10300, 10301), (10300, -1), (grants.max_number + 1, 103)] {
      expect correct(wrong, right).status() == 400
    }

    expect recovery("journal_end") == "10300" and revision() == 1
    load([], journal_end: grants.max_number)
    expect correct(grants.max_number, 10300).status() == 204
  })
}

test "a correction loses no emergency change or bar" {
  with_server(() => {
    open(ann_and_cy, at: 102)
    load_slip()
    _ = (give("er/dee/order"), keep("er/dee/order"), take_away("lab/cy/order"), bar("ann"))
    expect correct(10300, 103).status() == 204
    expect access("er/dee/order") == "yes emergency" and access("lab/cy/order") == "no withdrawn"
    expect access("icu/ann/chart") == "no barred"
    expect return_with(103, ["icu/ann/chart", "lab/cy/order"]).status() == 204
    expect conflicts() == ["icu/ann/chart holder_barred", "lab/cy/order withdrawn_in_emergency"]
    expect access("er/dee/order") == "yes kept"
    expect_conflict(103, 102, "recovery_is_over")
  })
}

test "nothing is corrected after the close" {
  with_server(() => {
    open(ann_and_cy, at: 102)
    load_slip()
    expect close().status() == 204
    expect correct(10300, 10300).status() == 400
    expect_conflict(each(10300, 1030), 103, "recovery_is_over")
  })
}

test "fragments count as usual after a correction, even the mistyped one" {
  with_server(() => {
    open(ann_and_cy, at: 102)
    load_slip()
    expect correct(10300, 103).status() == 204
    load([entry(105, "+icu/bo/chart")])
    expect recovery("journal_end") == "null" and access("lab/cy/order") == "no limited"
    expect recovery("missing") == `[{"first":104,"last":104},{"first":106,"last":null}]`
    load([], journal_end: 105)
    expect recovery("missing") == `[{"first":104,"last":104}]`
    expect recovery("correction.wrong") == "10300"
    load_slip()
    expect recovery("journal_end") == "10300"
  })
}

test "another fragment's end still counts once the mistyped one is corrected" {
  with_server(() => {
    open(ann_and_cy, at: 102)
    is_slip_first = each(true, false)
    if is_slip_first { load_slip() }
    load([], journal_end: 110)
    if not is_slip_first or each(false, true) { load_slip() }
    expect_conflict(110, 103, "not_the_end")
    power_loss()
    start([])
    expect correct(10300, 103).status() == 204
    expect recovery("journal_end") == "110" and access("lab/cy/order") == "no limited"
    expect return_with(109, []).text_at("error") == "main_is_behind"
    expect correct(110, 103).status() == 204
    expect recovery("journal_end") == "103" and access("lab/cy/order") == "yes held"
  })
}

test "a confirmation outlasts a correction, and covers what was in doubt when it was made" {
  with_server(() => {
    open(ann_and_cy, at: 102)
    load_slip()
    expect confirm("lab").status() == 204
    expect correct(10300, 105).status() == 204
    expect trust("lab") == "confirmed" and confirm("icu").status() == 204
    load([], journal_end: 106)
    expect trust("lab") == "confirmed" and trust("icu") == "limited"
  })
}

test "when two corrections race with a fragment, one is made, and the fragment counts" {
  with_server(() => {
    open(ann_and_cy, at: 102)
    load_slip()
    (replies, _) = simulate(only: [], () => {
      tasks.all(
        () => tasks.map_index(2, index => correct(10300, 104 + index)),
        () => load([entry(104, "-lab/cy/order")], journal_end: 106),
      )
    })

    [made, refused] = replies.sorted_by(reply => reply.status()) else panic("two were sent")
    expect made.status() == 204 and refused.text_at("error") == "not_the_end"
    expect recovery("journal_end") == "106" and revision() == 3
    expect access("lab/cy/order") == "no withdrawn"
  })
}

test "whatever fails, a correction is made whole or not at all" {
  with_server(() => {
    open(ann_and_cy, at: 102)
    load_slip()
    reply = simulate(() => correct(10300, 103))
    is_made = recovery("correction") != "null"
    if reply.end is :status(204) { expect is_made }
    expect recovery("journal_end") == if is_made { "103" } else { "10300" }
    expect revision() == if is_made { 2 } else { 1 }
  })
}
