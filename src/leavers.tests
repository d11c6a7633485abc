import server/scenarios { kill, start }
import ./scenes {
  access, bar, conflicts, entry, give, keep, load, open_with_ann_and_bo, reader, return_with,
  take_away, with_server,
}

with scenarios

fn give_and_keep(path: Str) {
  expect give(path).status() == 204 and keep(path).status() == 204
}

test "a kept grant is a conflict if its holder has left, and a locum's isn't" {
  with_server(() => {
    open_with_ann_and_bo()
    for person in ["ann", "bo", "dee"] { give_and_keep("er/{person}/order") }
    expect return_with(110, ["icu/bo/chart"]).status() == 204
    if each(false, true) {
      kill()
      start([])
    }

    expect conflicts() == ["er/ann/order holder_left"] and access("er/ann/order") == "no conflict"
    expect access("er/bo/order") == "yes kept" and access("er/dee/order") == "yes kept"
    expect reader().get("/recoveries/r/merge").int_at("kept.size") == 2
  })
}

test "any entry names a holder, and an emergency change doesn't" {
  with_server(() => {
    open_with_ann_and_bo()
    number = each(99, 101)
    load([entry(number, each("+lab/cy/order", "-lab/cy/order"))])
    if each(false, true) { load([entry(number, "+xray/eve/order")]) }
    _ = take_away("lab/dee/order")
    for person in ["cy", "dee"] { give_and_keep("er/{person}/order") }
    _ = return_with(110, [])
    expect conflicts() == ["er/cy/order holder_left"]
  })
}

test "holder_left is the last kind of conflict, and is only for what was kept" {
  with_server(() => {
    open_with_ann_and_bo()
    for path in ["icu/ann/chart", "er/bo/order"] { give_and_keep(path) }
    _ = (give("er/ann/order"), bar("bo"), return_with(110, []))
    expect conflicts() == ["er/bo/order holder_barred", "icu/ann/chart withdrawn_at_main"]
    expect access("er/ann/order") == "no ended"
  })
}
