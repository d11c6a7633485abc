import server/scenarios { anonymous, kill, start }
import ./scenes {
  access, ann_and_cy, give, keep, operator, reader, return_with, supervisor, with_server,
}

with scenarios

const drill = `{"id":"drill","snapshot_at":10,"essential":["chart"],"grants":[]}`

test "a recovery survives a crash, and its id can't be used again" {
  with_server(() => {
    expect operator().post("/recoveries", drill).status() == 201
    kill()
    start([])
    expect operator().post("/recoveries", drill).text_at("error") == "id_taken"
  })
}

test "only an operator opens a recovery" {
  with_server(() => {
    expect anonymous().post("/recoveries", drill).status() == 401
    expect reader().post("/recoveries", drill).status() == 403
    expect supervisor().post("/recoveries", drill).status() == 403
  })
}

test "a name has one spelling" {
  with_server(() => {
    misspelled = drill.replace("chart", each("Chart", "chart ", "", "chärt"))
    expect operator().post("/recoveries", misspelled).text_at("field") == "essential[0]"
  })
}

test "a closed recovery lets nobody in, whether or not it had returned" {
  with_server(() => {
    scenes.open(["icu/ann/chart"])
    if each(true, false) { expect return_with(20, ["icu/ann/chart"]).status() == 204 }
    expect supervisor().post("/recoveries/r/close", "").status() == 403
    expect scenes.close().status() == 204
    expect access("icu/ann/chart") == "no closed"
    expect give("icu/bo/chart").text_at("error") == "recovery_is_over"
    expect scenes.close().text_at("error") == "already_closed"
  })
}

test "a snapshot with too many departments is refused" {
  grants_of =
    List.filled_by(grants.max_departments + 1, index => scenes.grant("d{index}/ann/chart"))
  expect grants.rosters(grants_of[1..]).size == grants.max_departments
  expect grants.rosters(grants_of) fails error.Error { status: 400, .. }
}

test "a recovery isn't opened under an id that no path could reach" {
  with_server(() => {
    reply = operator().post("/recoveries", drill.replace("drill", each(".", "..")))
    expect reply.status() == 400 and reply.text_at("field") == "id"
  })
}

test "a close before the return is final, and leaves no merge report" {
  with_server(() => {
    scenes.open(ann_and_cy, at: 102)
    expect give("er/dee/order").status() == 204 and keep("er/dee/order").status() == 204
    expect scenes.close().status() == 204
    expect access("er/dee/order") == "no closed"
    expect return_with(110, ann_and_cy).text_at("error") == "recovery_is_over"
    expect reader().get("/recoveries/r/merge").text_at("error") == "not_returned"
    listed = reader().get("/recoveries/r/emergency")
    expect listed.text_at("changes.0.person") == "dee"
    expect listed.text_at("changes.0.grant.kept.by") == "sam"
  })
}
