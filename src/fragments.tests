import server/scenarios { kill, start }
import ./scenes { access, entry, load, open, operator, reader, supervisor, with_server }

with scenarios

test "a withdrawal outlasts an older grant, whichever is loaded first" {
  with_server(() => {
    open([])
    var fragments = [entry(11, "+icu/ann/chart"), entry(12, "-icu/ann/chart")]
    if each(false, true) { fragments.reverse() }
    for one in fragments { load([one]) }
    kill()
    start([])
    expect access("icu/ann/chart") == "no withdrawn"
  })
}

test "a withdrawal ends a grant in the snapshot, and a newer grant gives it back" {
  with_server(() => {
    open(["icu/ann/chart"])
    load([entry(11, "-icu/ann/chart")])
    expect access("icu/ann/chart") == "no withdrawn"
    load([entry(12, "+icu/ann/chart")])
    expect access("icu/ann/chart") == "yes held"
  })
}

test "the snapshot has the last word on what came before it" {
  with_server(() => {
    open(["icu/bo/chart"])
    load([entry(8, "+icu/ann/chart"), entry(9, "-icu/bo/chart")])
    expect access("icu/ann/chart") == "no no_grant"
    expect access("icu/bo/chart") == "yes held"
  })
}

test "a withdrawal wins a tie with an entry or with the snapshot" {
  with_server(() => {
    open(["icu/bo/chart"])
    load([entry(10, "-icu/bo/chart"), entry(11, "-icu/ann/chart"), entry(11, "+icu/ann/chart")])
    expect access("icu/ann/chart") == "no withdrawn"
    expect access("icu/bo/chart") == "no withdrawn"
  })
}

test "only an operator loads a fragment, and only into a recovery that exists" {
  with_server(() => {
    expect operator().post("/recoveries/r/fragments", `{"entries":[]}`).status() == 404
    open([])
    for other in [reader(), supervisor()] {
      expect other.post("/recoveries/r/fragments", `{"entries":[]}`).status() == 403
    }
  })
}
