// The words that the rest of the program is written in.

const name_characters = ascii_set("abcdefghijklmnopqrstuvwxyz0123456789._@:-")

// Names are compared exactly. They have one spelling, so that a withdrawal for "Ann" is refused
// instead of missing a grant to "ann".
pub type Name = Text
  where 1 <= it.size <= 64 and it.bytes.all(byte => name_characters.has(byte)),
    "must be 1 to 64 of a-z, 0-9 and ._@:-"

// The largest integer that every JSON reader holds exactly.
pub const max_number = (1 << 53) - 1

// A point in the main site's journal: the number of an entry, or 0 for before the first.
pub type Position = Int where 0 <= it <= max_number
