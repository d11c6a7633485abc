// Which missing entries could have changed a department.
import json { Json }
import server/store
import ./callers { Signature }
import ./grants { Position }
import ./stretches { Stretches }

// A fragment's word that a department changed at one number, and not again up to another.
pub data Sighting { changed_at: Position, quiet_through: Position }

pub type Sightings = List<Sighting>
  where every i in 1..it.size { it[i - 1].changed_at < it[i].changed_at }

spec fn Sighting.covers(self, number: Int) -> Bool { @changed_at < number <= @quiet_through }

// The numbers at which a department is known not to have changed. A sighting is ignored altogether
// if another shows a change where it says that there was none.
fn quiet_stretches(sightings: Sightings) -> Stretches {
  claim every number: Int { result.has(number) == is_ruled_out(sightings, number) }

  // No known change is ever ruled out.
  claim every sighting in sightings { not result.has(sighting.changed_at) }

  claim result.runs.size <= sightings.size

  proof neighbors_suffice(sightings)

  var quiet = Stretches()
  for done, sighting in sightings {
    invariant quiet.runs.size <= done
    invariant if done < sightings.size { quiet.ends_before(sightings[done].changed_at) }
    invariant every number: Int {
      quiet.has(number)
        == any i in 0..done { sightings[i].covers(number) and is_believed(sightings, i) }
    }

    Sighting { changed_at, quiet_through } = sighting
    is_contradicted = sightings.get(done + 1) is some(next) and next.changed_at <= quiet_through
    prove is_contradicted == not is_believed(sightings, done)
    if changed_at < quiet_through and not is_contradicted {
      quiet.push(changed_at + 1, quiet_through)
    }
  }

  quiet
}

pub spec fn is_ruled_out(sightings: [Sighting], number: Int) -> Bool {
  any i in 0..sightings.size { sightings[i].covers(number) and is_believed(sightings, i) }
}

spec fn is_believed(sightings: [Sighting], at: Int) -> Bool {
  sightings.get(at) is some(sighting)
    and every other in sightings { not sighting.covers(other.changed_at) }
}

proof fn neighbors_suffice(sightings: [Sighting]) {
  require every i in 1..sightings.size { sightings[i - 1].changed_at < sightings[i].changed_at }

  claim every j in 0..sightings.size {
    every i in 0..j { sightings[i].changed_at < sightings[j].changed_at }
  }

  if sightings.size > 0 { neighbors_suffice(sightings[..sightings.size - 1]) }
}

// A supervisor's word that a department's grants are right, despite the missing entries among
// those that are `covered`. That includes the found ones, since leaving them out would store all
// of the journal's gaps again for each department. A found entry only goes missing by a dispute,
// and then the confirmation ends.
pub data Confirmation {
  signed: Signature,
  covered: Stretches,
  lost: Stretches = Stretches(),  // The lost changes that it allows for. Any other suspends it.
}

pub Confirmation is store.Row {
  version = 2
  fn upgrade(take old: ConfirmationV1) -> Confirmation {
    Confirmation { signed: old.signed, covered: old.doubts }
  }
}

data ConfirmationV1 { signed: Signature, doubts: Stretches }
pub ConfirmationV1 is store.Row

// A department that no fragment mentions has the defaults, so any missing entry could be its own.
pub data Department { sightings: Sightings = [], confirmation: Confirmation? = none }

pub Department is store.Row {
  version = 2

  // An older confirmation allows for every change that was known by the upgrade. The row doesn't
  // say which of those were found, but one that goes missing later is disputed, and no confirmation
  // covers that.
  fn upgrade(take old: DepartmentV1) -> Department {
    var department = Department { sightings: old.sightings, confirmation: old.confirmation }
    if edit department.confirmation is some(given) { given.lost = changes(old.sightings) }
    department
  }
}

data DepartmentV1 { sightings: Sightings = [], confirmation: Confirmation? = none }
pub DepartmentV1 is store.Row

// Whether one of these names the same change as `sighting`, and reaches at least as far.
pub spec fn includes(sightings: [Sighting], sighting: Sighting) -> Bool {
  any other in sightings {
    other.changed_at == sighting.changed_at and other.quiet_through >= sighting.quiet_through
  }
}

pub fn includes_all(sightings: Sightings, others: Sightings) -> Bool {
  claim result == every other in others { includes(sightings, other) }

  var at = 0
  for done, other in others {
    invariant done == others.size
      or every i in 0..at { sightings[i].changed_at < others[done].changed_at }

    while at < sightings.size and sightings[at].changed_at < other.changed_at { at += 1 }

    own = sightings.get(at) else return false
    if own.changed_at != other.changed_at or own.quiet_through < other.quiet_through {
      return false
    }
  }

  true
}

pub proof fn rule_out_the_same(a: Sightings, b: Sightings, number: Int) {
  require every sighting: Sighting { includes(a, sighting) == includes(b, sighting) }

  claim is_ruled_out(a, number) == is_ruled_out(b, number)

  neighbors_suffice(a)
  neighbors_suffice(b)
  prove every sighting in b { a.has(sighting) }
}

// Of the sightings of one change, this keeps the one that reaches furthest.
pub fn Department.add_sightings(edit self, found: [Sighting]) {
  // Nothing is lost, and nothing is made up.
  claim every sighting: Sighting {
    includes(@sightings, sighting)
      == (includes(old @sightings, sighting) or includes(found, sighting))
  }

  // No number is ruled out at which any fragment, old or new, said that the department changed.
  claim every sighting in old @sightings + found {
    not is_ruled_out(@sightings, sighting.changed_at)
  }

  claim @confirmation == old @confirmation

  var all = @sightings + found
  all.sort_by(sighting => (sighting.changed_at, -sighting.quiet_through))
  all.dedup_by(sighting => sighting.changed_at)

  // allow(slow-guard): one pass over the list costs less than the sort above.
  @sightings = all
}

pub fn Department.doubts(self, missing: Stretches) -> Stretches {
  missing.minus(quiet_stretches(@sightings))
}

pub spec fn has_change_at(sightings: [Sighting], number: Int) -> Bool {
  any sighting in sightings { sighting.changed_at == number }
}

fn changes(sightings: [Sighting]) -> Stretches {
  claim every number: Position { result.has(number) == has_change_at(sightings, number) }

  stretches.of_numbers(sightings.map(sighting => sighting.changed_at))
}

// The missing numbers that an entry, a link or a checkpoint gives as the department's changes.
pub fn Department.lost(self, missing: Stretches) -> List<Position> {
  claim every number: Position {
    result.has(number) == (missing.has(number) and has_change_at(@sightings, number))
  }

  claim every i in 1..result.size { result[i - 1] < result[i] }

  proof neighbors_suffice(@sightings)

  @sightings.map(sighting => sighting.changed_at).filter(number => missing.contains(number))
}

pub type Trust = complete | confirmed | limited
pub Trust is Json

pub fn Department.trust(self, missing: Stretches) -> Trust {
  claim (result is :complete)
    == every number: Int { not missing.has(number) or is_ruled_out(@sightings, number) }

  // It's limited unless each missing entry is ruled out, or was allowed for by a supervisor, who
  // has to have been told if it's one of the department's changes.
  claim (result is not :limited) == every number: Int {
    not missing.has(number)
      or is_ruled_out(@sightings, number)
      or (@confirmation is some(given)
        and given.covered.has(number)
        and (given.lost.has(number) or not has_change_at(@sightings, number)))
  }

  // One request may ask this of every department, so it doesn't walk all of the journal's gaps.
  possible = @doubts(stretches.every_position())
  if not possible.overlaps(missing) { return :complete }
  confirmation = @confirmation else return :limited
  if possible.minus(confirmation.covered).overlaps(missing) { return :limited }
  unreviewed = changes(@sightings).minus(confirmation.lost)
  if unreviewed.overlaps(missing) { :limited } else { :confirmed }
}
