// Tests of the whole server under crashes, a bad disk, many callers and generated requests.
import json
import tasks
import server/access_test { Customer }
import server/request_search
import server/scenarios { Reply, power_loss, start }
import ./journal { Fragment }
import ./scenes {
  access, bar, cancel, close, confirm, correct, entry, give, keep, load, open, operator, reader,
  recovery, return_with, supervisor, take_away, with_server,
}
import ./stretches

with scenarios

const staff = ["ann", "bo", "cy"]

fn send_withdrawal(index: Int) -> Reply {
  fragment = Fragment { entries: [entry(11 + index, "-icu/{staff[index]}/chart")] }
  operator().post("/recoveries/r/fragments", json.encode(fragment))
}

test "whatever fails, fragments that are sent at once are each loaded whole or not at all" {
  with_server(() => {
    open(["icu/ann/chart", "icu/bo/chart", "icu/cy/chart"])
    replies = simulate(() => tasks.map_index(3, index => send_withdrawal(index)))
    missing = json.decode<List<stretches.StretchView>>(recovery("missing"))
    for index, reply in replies {
      number = 11 + index
      is_missing = missing.any(run => run.first <= number <= (run.last else number))
      if reply.end is :status(204) { expect not is_missing }
      expect access("icu/{staff[index]}/chart")
        == if is_missing { "yes held" } else { "no withdrawn" }
    }

    for index in 0..3 { expect send_withdrawal(index).status() == 204 }
    power_loss()
    start([])
    expect recovery("missing") == `[{"first":14,"last":null}]`
  })
}

test "whatever fails, the return happens whole or not at all" {
  with_server(() => {
    open([])
    _ = give("icu/ann/order")
    reply = simulate(() => return_with(20, ["lab/bo/order"]))
    has_returned = recovery("returned") != "null"
    if reply.end is :status(204) { expect has_returned }
    expect access("icu/ann/order") == if has_returned { "no ended" } else { "yes emergency" }
    expect access("lab/bo/order") == if has_returned { "yes held" } else { "no no_grant" }
  })
}

test "whatever fails, a bar that was acknowledged holds, and a leaver's grant ends with the return" {
  with_server(() => {
    open(["icu/ann/chart", "icu/bo/chart"])
    _ = (give("er/ann/order"), keep("er/ann/order"))
    (barred, _) = simulate(() => (bar("bo"), return_with(20, ["icu/bo/chart"])))
    has_returned = recovery("returned") != "null"
    expect access("er/ann/order") == if has_returned { "no conflict" } else { "yes emergency" }
    if barred.end is :status(200) {
      expect access("icu/bo/chart") == if has_returned { "no conflict" } else { "no barred" }
    }
  })
}

test "what supervisors did outlasts a power failure" {
  with_server(() => {
    open(["icu/ann/order", "icu/bo/order"])
    _ = (confirm("icu"), take_away("icu/bo/order"), give("lab/cy/order"), keep("lab/cy/order"))
    power_loss()
    start([])
    expect access("icu/ann/order") == "yes held" and access("icu/bo/order") == "no withdrawn"
    _ = return_with(20, [])
    expect access("lab/cy/order") == "yes kept"
  })
}

// Everyone shares the same recoveries, so only the first call has anything to set up.
fn set_up(_name: Str) -> Customer {
  if reader().get("/recoveries/r").status() == 404 {
    open(["icu/ann/order", "lab/bo/chart"])
    load([], journal_end: 110)
    _ = correct(110, 11)
    load([entry(12, "-icu/ann/order")])
    _ = (
      confirm("icu"),
      give("icu/cy/order"),
      keep("icu/cy/order"),
      give("er/dee/order"),
      cancel("er/dee/order"),
      take_away("lab/bo/chart"),
      bar("bo"),
    )
  }

  Customer { people: [operator(), supervisor(), reader()] }
}

test "no sequence of requests breaks a rule or gets a 500" (seed: request_search.Seed) {
  request_search.run(with_server, seed, set_up)
}

test "whatever a recovery or a department is allowed to be named, its routes can be reached" {
  with_server(() => {
    characters = ["a", ".", "_", "@", ":", "-"]
    names = characters.flat_map(
      first => ["", "a", ".", "..", "_", "@", ":", "-"].map(rest => "{first}{rest}")
    )
    paths = names.map(name => "{name}/ann/order")
    open(paths.map(path => path[..]))
    for name in names {
      expect confirm(name).status() == 204 and access("{name}/ann/order") == "yes held"

      opening = `{"id":"ID","snapshot_at":0,"essential":[],"grants":[]}`.replace("ID", name)
      opened = operator().post("/recoveries", opening).status()
      closed = close(name).status()
      expect (opened, closed) == (201, 204) or (opened, closed) == (400, 400)
    }
  })
}
