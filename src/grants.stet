// The words that the rest of the program is written in.
import error
import json { Json }

const name_characters = ascii_set("abcdefghijklmnopqrstuvwxyz0123456789._@:-")

// Names are compared exactly. They have one spelling, so that a withdrawal for "Ann" is refused
// instead of missing a grant to "ann".
pub type Name = Text
  where 1 <= it.size <= 64 and it.bytes.all(byte => name_characters.has(byte)),
    "must be 1 to 64 of a-z, 0-9 and ._@:-"

// A path can't have "." or ".." as a segment, so there a name may follow a "~".
pub fn name_in_path(segment: Str) -> Str { segment.trim_prefix("~") }

pub fn person_in_path(segment: Str) -> Name { error.found(Name.of(name_in_path(segment))) }

// The largest integer that every JSON reader holds exactly.
pub const max_number = (1 << 53) - 1

pub const max_departments = 2_000
pub const max_grants = 200_000

// A point in the main site's journal: the number of an entry, or 0 for before the first.
pub type Position = Int where 0 <= it <= max_number

// One person's permission in one department.
pub data Grant is Json { department: Name, person: Name, permission: Name }

// The people and permissions of one department's grants, in a copy of the main directory.
pub type Roster = Set<(Name, Name)>

pub spec fn has_holder(roster: Roster, person: Name) -> Bool {
  any permission: Name { roster.has((person, permission)) }
}

// A whole copy of the main directory, as it's sent.
pub type Grants = List<Grant> where it.size <= max_grants

pub spec fn is_among(rosters: Map<Name, Roster>, grant: Grant) -> Bool {
  rosters.get(grant.department) is some(roster) and roster.has((grant.person, grant.permission))
}

pub fn rosters(grants: [Grant]) -> Map<Name, Roster> {
  claim every grant: Grant {
    if succeeds { is_among(result, grant) == grants.has(grant) }
  }

  var found = Map<Name, Roster>()
  for done, grant in grants {
    invariant every other: Grant { is_among(found, other) == grants[..done].has(other) }

    found.get_or_insert(grant.department, Set()).add((grant.person, grant.permission))
  }

  error.check(
    found.size <= max_departments,
    "it has too many departments",
    code: "too_many_departments",
  )
  found
}
