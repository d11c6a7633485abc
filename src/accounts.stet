// Compares a fragment with what others have said about the same numbers.
import server/store
import ./coverage { Account }
import ./grants { Position }
import ./journal { Fragment }
import ./doubts { Sighting }

// By a recovery's id and an entry's number.
type Accounts = store.Table<(Text, Int), Account>

// Whether the fragment says that this is what happened at that number.
pub spec fn gives(fragment: Fragment, number: Position, account: Account) -> Bool {
  match account {
    :seen(action, grant) => any entry in fragment.entries {
      entry.number == number and entry.action == action and entry.grant() == grant
    }
    :mentioned(name) => number > 0 and any sighting: Sighting {
      sighting.changed_at == number and fragment.vouches_for(name, sighting)
    }
    :disputed => false
  }
}

pub fn given_by(fragment: Fragment) -> List<(Position, Account)> {
  claim every number: Position {
    every account: Account {
      result.has((number, account)) == gives(fragment, number, account)
    }
  }

  seen = fragment.entries.map(
    entry => (Position(entry.number), Account.seen(entry.action, entry.grant()))
  )
  mentioned = fragment.sightings()
    .filter(((_, sighting)) => sighting.changed_at > 0)
    .map(((department, sighting)) => (sighting.changed_at, Account.mentioned(department)))

  seen + mentioned
}

// Whether something has been said about this number that `account` doesn't allow for.
pub spec fn exceeds(accounts: Accounts, id: Str, number: Position, account: Account) -> Bool {
  accounts.row((id, number)) is some(known) and not known.fits(account)
}

pub spec fn is_disputed(accounts: Accounts, id: Str, number: Position) -> Bool {
  accounts.row((id, number)) is some(:disputed)
}

spec fn has_recorded(
  before: Accounts,
  after: Accounts,
  id: Str,
  given: [(Position, Account)],
) -> Bool {
  every number: Position {
    every fuller: Account {
      exceeds(after, id, number, fuller)
        == (exceeds(before, id, number, fuller)
          or any one in given { one.0 == number and not one.1.fits(fuller) })
    }
  }
}

// Returns those of the numbers that are now disputed.
pub fn record(edit accounts: Accounts, id: Str, given: [(Position, Account)]) -> List<Position> {
  claim has_recorded(old accounts, accounts, id, given)
  claim every number: Position {
    result.has(number)
      == (is_disputed(accounts, id, number) and any one in given { one.0 == number })
  }

  var disputed = List<Position>()
  for (number, account) in given {
    combined = coverage.combine(account, accounts.get((id, number)) else account)
    if combined is :disputed { disputed.push(number) }
    accounts.put((id, number), combined)
  }

  disputed
}
