// The main site's change journal, and what its entries say about a grant.
import json { Json }
import ./grants { Grant, Name, Position }

pub type Number = Int where 1 <= it <= grants.max_number
pub type Action = grant | withdraw

pub data Entry { number: Number, action: Action, department: Name, person: Name, permission: Name }

pub fn Entry.grant(self) -> Grant {
  Grant { department: @department, person: @person, permission: @permission }
}

pub type Entries = List<Entry> where it.size <= 2_000

// A piece of the journal that survived. Its entries may be in any order, and may skip numbers.
pub data Fragment is Json {
  entries: Entries,
  journal_end: Position? = none,  // The last number that the main site wrote, if that's known.
}

// The latest entries found that grant and withdraw one grant, or 0 where none has been. Keeping
// just the highest number of each is what makes the order of loading irrelevant.
pub data Standing { granted_at: Position = 0, withdrawn_at: Position = 0 }

pub fn Standing.after(self, entry: Entry) -> Standing {
  match entry.action {
    :grant => Standing { ..self, granted_at: max(@granted_at, entry.number) }
    :withdraw => Standing { ..self, withdrawn_at: max(@withdrawn_at, entry.number) }
  }
}
