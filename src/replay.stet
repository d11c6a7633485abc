// Replays entries onto the stored standings.
import ./grants { Grant }
import ./journal { Action, Entry, Standing }
import ./state { key_of, Standings }

pub fn standing(standings: Standings, id: Str, grant: Grant) -> Standing {
  standings.get(key_of(id, grant)) else Standing {}
}

// The highest number at which these entries do that to the grant, or 0 if they don't.
spec fn latest(entries: [Entry], grant: Grant, action: Action) -> Int {
  claim result >= 0
  claim result == 0 or any entry in entries {
    entry.grant() == grant and entry.action == action and entry.number == result
  }

  claim every entry in entries {
    if entry.grant() == grant and entry.action == action { entry.number <= result }
  }

  last = entries.last() else return 0
  earlier = latest(entries[..entries.size - 1], grant, action)
  if last.grant() == grant and last.action == action { max(earlier, last.number) } else { earlier }
}

spec fn is_replayed(was: Standing, now: Standing, entries: [Entry], grant: Grant) -> Bool {
  now.granted_at == max(was.granted_at, latest(entries, grant, :grant))
    and now.withdrawn_at == max(was.withdrawn_at, latest(entries, grant, :withdraw))
}

pub fn replay(edit standings: Standings, id: Str, entries: [Entry]) {
  claim every grant: Grant {
    is_replayed(standing(old standings, id, grant), standing(standings, id, grant), entries, grant)
  }

  // No withdrawal is missed.
  claim every entry in entries {
    if entry.action is :withdraw {
      standing(standings, id, entry.grant()).withdrawn_at >= entry.number
    }
  }

  for done, entry in entries {
    invariant every grant: Grant {
      is_replayed(
        standing(old standings, id, grant),
        standing(standings, id, grant),
        entries[..done],
        grant,
      )
    }

    standings.put(key_of(id, entry.grant()), standing(standings, id, entry.grant()).after(entry))
  }
}
