// Which missing entries could have changed a department.
import json { Json }
import ./grants { Position }
import ./stretches { Stretches }

// A fragment's word that a department changed at one number, and not again up to another.
pub data Sighting { changed_at: Position, quiet_through: Position }

spec fn Sighting.covers(self, number: Int) -> Bool { @changed_at < number <= @quiet_through }

// The numbers at which a department is known not to have changed. A sighting is ignored altogether
// if another shows a change where it says that there was none.
pub fn quiet_stretches(sightings: [Sighting]) -> Stretches {
  require every i in 1..sightings.size { sightings[i - 1].changed_at < sightings[i].changed_at }

  claim every number: Int {
    result.has(number)
      == any i in 0..sightings.size { sightings[i].covers(number) and is_believed(sightings, i) }
  }

  // No known change is ever ruled out.
  claim every sighting in sightings { not result.has(sighting.changed_at) }

  proof neighbors_suffice(sightings)

  var quiet = Stretches()
  for done, sighting in sightings {
    invariant if done < sightings.size { quiet.ends_before(sightings[done].changed_at) }
    invariant every number: Int {
      quiet.has(number)
        == any i in 0..done { sightings[i].covers(number) and is_believed(sightings, i) }
    }

    Sighting { changed_at, quiet_through } = sighting
    is_contradicted = sightings.get(done + 1) is some(next) and next.changed_at <= quiet_through
    prove is_contradicted == not is_believed(sightings, done)
    if changed_at < quiet_through and not is_contradicted {
      quiet.push(changed_at + 1, quiet_through)
    }
  }

  quiet
}

spec fn is_believed(sightings: [Sighting], at: Int) -> Bool {
  sightings.get(at) is some(sighting)
    and every other in sightings { not sighting.covers(other.changed_at) }
}

proof fn neighbors_suffice(sightings: [Sighting]) {
  require every i in 1..sightings.size { sightings[i - 1].changed_at < sightings[i].changed_at }

  claim every j in 0..sightings.size {
    every i in 0..j { sightings[i].changed_at < sightings[j].changed_at }
  }

  if sightings.size > 0 { neighbors_suffice(sightings[..sightings.size - 1]) }
}

// A department that no fragment mentions has the defaults, so any missing entry could be its own.
pub data Department { quiet: Stretches = Stretches() }

pub fn Department.doubts(self, missing: Stretches) -> Stretches { missing.minus(@quiet) }

pub type Trust = complete | limited
pub Trust is Json

pub fn Department.trust(self, missing: Stretches) -> Trust {
  claim (result is :complete) == every number: Int { not missing.has(number) or @quiet.has(number) }

  if @doubts(missing).is_empty() { :complete } else { :limited }
}
