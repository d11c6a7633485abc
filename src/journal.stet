// The main site's change journal, and what its entries say about a grant.
import json { Json }
import ./doubts { Sighting }
import ./grants { Grant, Name, Position }

pub type Number = Int where 1 <= it <= grants.max_number
pub type Action = grant | withdraw

pub data Entry {
  number: Number,
  action: Action,
  department: Name,
  person: Name,
  permission: Name,
  previous: Position? = none,  // The number of the same department's previous entry.
} where (previous else 0) < number, "previous must be less than number"

pub fn Entry.grant(self) -> Grant {
  // The code and the claims about replaying both call this, so they wouldn't notice a mistake here.
  claim (result.department, result.person, result.permission) == (@department, @person, @permission)

  Grant { department: @department, person: @person, permission: @permission }
}

pub type Entries = List<Entry> where it.size <= 2_000

pub type Latest = Map<Name, Position> where it.size <= grants.max_departments

// The number of each listed department's latest entry, as of entry `at`.
pub data Checkpoint { at: Position, latest: Latest }
  where latest.all((_, number) => number <= at), "no number in latest may be past at"

// A piece of the journal that survived. Its entries may be in any order, and may skip numbers.
pub data Fragment is Json {
  entries: Entries,
  checkpoint: Checkpoint? = none,
  journal_end: Position? = none,  // The last number that the main site wrote, if that's known.
}

// An entry vouches for its own number, and with a link, for the numbers since the previous one.
spec fn Entry.vouches_for(self, name: Str, sighting: Sighting) -> Bool {
  Sighting { changed_at, quiet_through } = sighting
  is_own = changed_at == @number and quiet_through == @number
  is_linked = @previous == changed_at and quiet_through == @number - 1
  @department == name and (is_own or is_linked)
}

// A checkpoint vouches only for the departments that it lists.
spec fn Checkpoint.vouches_for(self, name: Name, sighting: Sighting) -> Bool {
  @latest.get(name) == sighting.changed_at and sighting.quiet_through == @at
}

pub spec fn Fragment.vouches_for(self, name: Name, sighting: Sighting) -> Bool {
  (any entry in @entries { entry.vouches_for(name, sighting) })
    or (@checkpoint is some(checkpoint) and checkpoint.vouches_for(name, sighting))
}

// All that the fragment says about when each department changed.
pub fn Fragment.sightings(self) -> List<(Name, Sighting)> {
  claim every name: Name {
    every sighting: Sighting { result.has((name, sighting)) == @vouches_for(name, sighting) }
  }

  var found = List<(Name, Sighting)>()
  for done, entry in @entries {
    invariant every name: Name {
      every sighting: Sighting {
        found.has((name, sighting)) == any i in 0..done { @entries[i].vouches_for(name, sighting) }
      }
    }

    Entry { department, number, previous, .. } = entry
    found.push((department, Sighting { changed_at: number, quiet_through: number }))
    if previous is some(changed_at) {
      found.push((department, Sighting { changed_at, quiet_through: number - 1 }))
    }
  }

  if @checkpoint is some(checkpoint) {
    spec of_entries = found
    for department, changed_at in checkpoint.latest {
      invariant every name: Name {
        every sighting: Sighting {
          found.has((name, sighting))
            == (of_entries.has((name, sighting))
              or (checkpoint.vouches_for(name, sighting) and not _rest.has(name)))
        }
      }

      found.push((department, Sighting { changed_at, quiet_through: checkpoint.at }))
    }
  }

  found
}

// The latest entries found that grant and withdraw one grant, or 0 where none has been. Keeping
// just the highest number of each is what makes the order of loading irrelevant.
pub data Standing { granted_at: Position = 0, withdrawn_at: Position = 0 }

pub fn Standing.after(self, entry: Entry) -> Standing {
  match entry.action {
    :grant => Standing { ..self, granted_at: max(@granted_at, entry.number) }
    :withdraw => Standing { ..self, withdrawn_at: max(@withdrawn_at, entry.number) }
  }
}
