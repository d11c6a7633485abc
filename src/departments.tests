import server/scenarios
import ./scenes { entry, linked, load, load_json, lost, open, reader, return_with, with_server }

with scenarios

test "a department shows its doubts, and every grant that anything mentions" {
  with_server(() => {
    open(["icu/bo/order", "icu/ann/chart", "icu/cy/chart", "icu2/eve/chart"])
    load([linked(13, "-icu/cy/chart", 2), entry(16, "+icu/dee/chart")])
    icu = reader().get("/recoveries/r/departments/icu")
    expect icu.text_at("trust") == "limited"
    expect icu.json_at("doubts") == `[{"first":14,"last":15},{"first":17,"last":null}]`
    expect icu.int_at("grants.size") == 4
    for at, expected in ["ann held", "bo limited", "cy withdrawn", "dee held"] {
      expect "{icu.text_at("grants.{at}.person")} {icu.text_at("grants.{at}.status")}" == expected
    }

    expect reader().get("/recoveries/r/departments/lab").status() == 404
  })
}

test "the list has the departments of the snapshot and of the fragments" {
  with_server(() => {
    open(["lab/bo/order"])
    load([linked(12, "+icu/ann/chart", 0)])
    load_json(`{"entries":[],"journal_end":12}`)
    first = reader().get("/recoveries/r/departments?limit=1")
    expect first.json_at("departments") == `[{"name":"icu","trust":"complete"}]`
    second = reader().get("/recoveries/r/departments?from={first.text_at("next")}")
    expect second.body == `{"departments":[{"name":"lab","trust":"limited"}],"next":null}`
  })
}

test "a department lists its lost changes once each, in rising order, until the return" {
  with_server(() => {
    open(["lab/bo/order"])
    load_json(`{"entries":[],"checkpoint":{"at":20,"latest":{"icu":18,"lab":10}}}`)
    load([linked(19, "-icu/ann/chart", 18), linked(12, "-icu/cy/chart", 11)])
    load([linked(12, "-icu/dee/chart", 4)])
    expect lost("icu") == "[11,12,18]" and lost("lab") == "[]"
    expect return_with(20, []).status() == 204
    expect lost("icu") == "[]"
  })
}
