import server/scenarios
import ./scenes {
  access, ann_and_bo, bar, conflicts, entry, fetch_report, give, grant, keep, lift, load, open,
  reader, return_with, take_away, with_server,
}

with scenarios

test "each kind of conflict is listed, and none of them works" {
  with_server(() => {
    open(["icu/ann/order", "icu/bo/order", "icu/cy/order", "icu/dee/order", "lab/eve/order"])
    load([entry(12, "-icu/ann/order")])
    _ = (take_away("icu/bo/order"), bar("dee"))
    for path in ["icu/cy/order", "icu/eve/order"] { _ = (give(path), keep(path)) }
    expect reader().get("/recoveries/r/merge").text_at("error") == "not_returned"
    _ = return_with(20, ["icu/ann/order", "icu/bo/order", "icu/dee/order"])
    expect conflicts() == [
      "icu/ann/order withdrawn_in_journal",
      "icu/bo/order withdrawn_in_emergency",
      "icu/cy/order withdrawn_at_main",
      "icu/dee/order holder_barred",
      "icu/eve/order holder_left",
    ]

    for kind in Conflict.all {
      expect fetch_report().conflicts.any(found => found.kind == kind)
    }

    for listed in conflicts() { expect access(listed.cut(' ').0) == "no conflict" }
  })
}

test "where the sites agree there's no conflict, and emergency grants are kept or ended" {
  with_server(() => {
    open(["icu/ann/order", "icu/bo/order"])
    load([entry(12, "-icu/ann/order"), entry(13, "-icu/eve/order"), entry(14, "+icu/eve/order")])
    _ = take_away("icu/bo/order")
    for person in ["cy", "dee", "eve"] { _ = give("icu/{person}/order") }
    _ = keep("icu/cy/order")
    _ = return_with(20, ["icu/eve/order"])
    expect fetch_report()
      == Report { kept: [grant("icu/cy/order")], ended: [grant("icu/dee/order")] }
    expect access("icu/eve/order") == "yes held"
  })
}

test "a kept grant that the main site withdrew is a conflict, whether or not that entry survived" {
  with_server(() => {
    open(["icu/ann/order"])
    expect give("icu/ann/order").status() == 204 and keep("icu/ann/order").status() == 204
    if each(false, true) { load([entry(12, "-icu/ann/order")]) }
    expect return_with(20, []).status() == 204
    conflict = ConflictView {
      department: "icu",
      person: "ann",
      permission: "order",
      kind: :withdrawn_at_main,
    }

    expect fetch_report() == Report { conflicts: [conflict] }
    expect access("icu/ann/order") == "no conflict"
  })
}

test "a barred person's grants are conflicts if the main directory has them or they were kept" {
  with_server(() => {
    open(ann_and_bo, at: 100)
    _ = (give("er/ann/order"), give("er/ann/results"), keep("er/ann/order"))
    load([entry(101, "-icu/ann/chart")])
    _ = (bar("ann"), return_with(110, ann_and_bo))
    expect conflicts() == [
      "er/ann/order holder_barred",
      "icu/ann/chart withdrawn_in_journal",
      "icu/ann/prescribe holder_barred",
      "lab/ann/chart holder_barred",
    ]

    for listed in conflicts() { expect access(listed.cut(' ').0) == "no conflict" }
    expect fetch_report().ended == [grant("er/ann/results")] and fetch_report().kept.is_empty()
    expect access("er/ann/results") == "no ended" and access("er/ann/chart") == "no no_grant"
    expect access("icu/bo/chart") == "yes held"
    expect lift("ann").text_at("error") == "recovery_is_over"
  })
}

test "a bar covers what only the main directory has, and a withdrawal's conflict comes first" {
  with_server(() => {
    open(ann_and_bo, at: 100)
    _ = (give("icu/ann/chart"), keep("icu/ann/chart"), take_away("lab/ann/chart"))
    _ = (bar("ann"), bar("bo"), lift("bo"))
    _ = return_with(110, ["lab/ann/chart", "xray/ann/chart", "icu/bo/chart"])
    expect conflicts() == [
      "icu/ann/chart withdrawn_at_main",
      "lab/ann/chart withdrawn_in_emergency",
      "xray/ann/chart holder_barred",
    ]

    expect access("icu/ann/prescribe") == "no withdrawn"
  })
}
