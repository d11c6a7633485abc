import server/scenarios { anonymous }
import ./scenes { access, open, reader, with_server }

with scenarios

test "the snapshot's grants work, and no others do" {
  with_server(() => {
    open(["icu/ann/chart", "lab/bo/order"])
    expect access("icu/ann/chart") == "yes held"
    expect access("icu/ann/order") == "no no_grant"
    expect access("icu/bo/chart") == "no no_grant"
    expect access("lab/ann/chart") == "no no_grant"
  })
}

test "a question needs a token and a recovery" {
  with_server(() => {
    path = "/recoveries/r/access?department=icu&person=ann&permission=chart"
    expect anonymous().get(path).status() == 401
    expect reader().get(path).status() == 404
  })
}
