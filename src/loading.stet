// What loading a fragment has to do to the tables, in terms for claims.
import ./accounts
import ./coverage { Account }
import ./doubts { Sighting }
import ./grants { Grant, Name, Position }
import ./journal { Action, Entry, Fragment, Number }
import ./state { Recovery, State }
import ./stored

// Whether the recovery takes this fragment, if it has room.
pub spec fn accepts(state: State, id: Str, fragment: Fragment) -> Bool {
  stored.is_ongoing(state, id)
    and if fragment.journal_end is some(end) { end >= stored.recovery(state, id).snapshot_at }
}

// One thing that a recovery can learn from a fragment, and then knows for good.
pub type Lesson =
  | changed(Grant, Action, Number)  // An entry does that to the grant, at this number or later.
  | sighted(Name, Sighting)
  | seen(Position)              // Some fragment has the entry with this number.
  | exceeds(Position, Account)  // More was said about this number than that account allows for.
  | reaches(Number)             // The journal got at least this far.
  | ends_from(Position)         // This number was declared to be its end, or it got further.

pub spec fn knows(state: State, id: Str, lesson: Lesson) -> Bool {
  coverage = stored.recovery(state, id).coverage
  match lesson {
    :changed(grant, :grant, number) => stored.standing(state, id, grant).granted_at >= number
    :changed(grant, :withdraw, number) => stored.standing(state, id, grant).withdrawn_at >= number
    :sighted(name, sighting) =>
      doubts.includes(stored.department(state, id, name).sightings, sighting)
    :seen(number) => not coverage.unseen.has(number)
    :exceeds(number, account) => accounts.exceeds(state.accounts, id, number, account)
    :reaches(number) => coverage.highest >= number
    :ends_from(number) => coverage.ends.has(number) or coverage.highest > number
  }
}

pub spec fn teaches(fragment: Fragment, lesson: Lesson) -> Bool {
  match lesson {
    :changed(grant, action, number) => any entry in fragment.entries {
      entry.grant() == grant and entry.action == action and entry.number >= number
    }
    :sighted(name, sighting) => any other: Sighting {
      fragment.vouches_for(name, other)
        and other.changed_at == sighting.changed_at
        and other.quiet_through >= sighting.quiet_through
    }
    :seen(number) => any entry in fragment.entries { entry.number == number }
    :exceeds(number, account) => any given: Account {
      accounts.gives(fragment, number, given) and not given.fits(account)
    }
    :reaches(number) => reaches(fragment, number)
    :ends_from(number) => fragment.journal_end == number or reaches(fragment, number + 1)
  }
}

spec fn reaches(fragment: Fragment, number: Int) -> Bool {
  (any entry in fragment.entries { entry.number >= number })
    or (fragment.checkpoint is some(checkpoint) and checkpoint.at >= number)
}

pub spec fn mentions(fragment: Fragment, number: Position) -> Bool {
  any account: Account { accounts.gives(fragment, number, account) }
}

// Whether this grants something in the department, later than the snapshot and any known grant did.
pub spec fn is_new_grant(state: State, id: Str, name: Str, entry: Entry) -> Bool {
  entry.department == name
    and entry.action is :grant
    and entry.number > stored.recovery(state, id).snapshot_at
    and entry.number > stored.standing(state, id, entry.grant()).granted_at
}

// Whether a number that the department's confirmation covered has become disputed.
pub spec fn has_new_dispute(before: State, after: State, id: Str, name: Str) -> Bool {
  any number: Position {
    stored.is_confirmed(before, id, name, number)
      and stored.recovery(before, id).coverage.undisputed.has(number)
      and not stored.recovery(after, id).coverage.undisputed.has(number)
  }
}

// Whether all that fragments have no say in is as it was.
pub spec fn has_same_terms(before: State, after: State, id: Str) -> Bool {
  (was, now) = (stored.recovery(before, id), stored.recovery(after, id))
  stored.is_ongoing(after, id) == stored.is_ongoing(before, id)
    and now.snapshot_at == was.snapshot_at
    and identical(now.essential, was.essential)
    and identical(after.snapshots, before.snapshots)
    and identical(after.emergencies, before.emergencies)
    and identical(after.bars, before.bars)
}
