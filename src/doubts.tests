import server/scenarios
import ./scenes {
  access, entry, linked, load, load_json, open, operator, reader, recovery, three_wards,
  with_server,
}

with scenarios

test "a gap limits a department to its essential grants, until the gap is filled" {
  with_server(() => {
    open(three_wards)
    load([entry(12, "+icu/dee/order")])
    load_json(`{"entries":[],"journal_end":12}`)
    expect access("icu/ann/chart") == "yes held"
    expect access("icu/ann/order") == "no limited" and access("icu/dee/order") == "no limited"

    // Being essential doesn't give a permission to someone who lacks it.
    expect access("icu/dee/chart") == "no no_grant"

    load([entry(11, "-lab/bo/order")])
    expect access("icu/ann/order") == "yes held" and access("icu/dee/order") == "yes held"
  })
}

test "a link across a gap clears just its own department" {
  with_server(() => {
    open(three_wards)
    load([linked(13, "+icu/dee/chart", 4), linked(14, "+lab/dee/chart", 11)])
    load_json(`{"entries":[],"journal_end":14}`)
    expect access("icu/ann/order") == "yes held"
    expect access("lab/bo/order") == "no limited"
    expect access("xray/cy/order") == "no limited"
  })
}

test "a checkpoint clears the departments that didn't change in the gap" {
  with_server(() => {
    open(three_wards)
    load_json(`{"entries":[],"checkpoint":{"at":20,"latest":{"icu":0,"lab":15}}}`)
    expect access("icu/ann/order") == "no limited"  // Something may have followed the checkpoint.
    load_json(`{"entries":[],"journal_end":20}`)
    expect access("icu/ann/order") == "yes held"
    expect access("lab/bo/order") == "no limited"
    load([linked(15, "+lab/dee/chart", 10)])
    expect access("lab/bo/order") == "yes held"
  })
}

test "a checkpoint that an entry contradicts clears nothing" {
  with_server(() => {
    open(three_wards)
    load_json(`{"entries":[],"checkpoint":{"at":20,"latest":{"icu":0}},"journal_end":20}`)
    load([entry(20, "+icu/dee/chart")])
    expect access("icu/ann/order") == "no limited"
  })
}

test "a checkpoint that's wrong about one department still clears the others" {
  with_server(() => {
    open(three_wards)
    load_json(`{"entries":[],"checkpoint":{"at":20,"latest":{"icu":0,"lab":0}},"journal_end":20}`)
    load([entry(15, "+icu/dee/chart")])
    expect access("icu/ann/order") == "no limited" and access("lab/bo/order") == "yes held"
  })
}

test "a contradicted checkpoint takes down an earlier one that names the same change" {
  with_server(() => {
    open(three_wards)
    load([entry(13, "+lab/dee/chart")])
    sound = `{"entries":[],"checkpoint":{"at":12,"latest":{"lab":3}},"journal_end":13}`
    contradicted = `{"entries":[],"checkpoint":{"at":13,"latest":{"lab":3}}}`
    if each(true, false) {
      load_json(sound)
      expect access("lab/bo/order") == "yes held"
    }

    load_json(contradicted)
    load_json(sound)
    expect access("lab/bo/order") == "no limited"
    expect reader().get("/recoveries/r/departments/lab").json_at("doubts")
      == `[{"first":11,"last":12}]`
  })
}

test "a link to another department's entry disputes that number" {
  with_server(() => {
    open(three_wards)
    load([entry(11, "+lab/dee/chart"), linked(12, "+icu/dee/chart", 11)])
    load_json(`{"entries":[],"checkpoint":{"at":12,"latest":{"xray":2}},"journal_end":12}`)
    expect recovery("disputed") == `[{"first":11,"last":11}]`
    expect access("icu/ann/order") == "no limited" and access("lab/bo/order") == "no limited"
    expect access("xray/cy/order") == "yes held"
  })
}

test "a link or a checkpoint can't point ahead" {
  with_server(() => {
    open(three_wards)
    fragment = each(
      `{"entries":[],"checkpoint":{"at":20,"latest":{"icu":21}}}`,
      `{"entries":[{"number":12,"previous":12,"action":"grant","department":"a","person":"b","permission":"c"}]}`,
    )

    expect operator().post("/recoveries/r/fragments", fragment).status() == 400
  })
}

test "a confirmation from before the upgrade allows for the lost changes known by then, and no others" {
  signed = Signature { by: "sam", at: Moment.epoch() }
  var icu = Department.upgrade(DepartmentV1 {
    sightings: [Sighting { changed_at: 102, quiet_through: 103 }],
    confirmation: Confirmation { signed, covered: stretches.between(100, 103) },
  })

  expect icu.trust(stretches.between(100, 103)) is :confirmed
  expect icu.trust(stretches.between(100, 104)) is :limited
  icu.add_sightings([Sighting { changed_at: 101, quiet_through: 101 }])
  expect icu.trust(stretches.between(100, 103)) is :limited
}
