// The people behind the conflict `holder_left`: holders of kept grants whom the main site no longer
// has. Finding them reads both directories, so it's done on the return and at each start, and not
// for each question. The hint `maybe_left`, which comes before the return, is in flags.stet.
import server/rules
import ./grants { Grant, Name, Roster }
import ./lookup
import ./merge
import ./state { database, key_of, State }
import ./stored

// Whether the holder of this kept grant has left. It's only for a recovery that has returned.
pub fn applies_to(state: State, id: Str, grant: Grant) -> Bool {
  claim if stored.is_marked_kept(state, id, grant) {
    result == stored.counts_as_left(state, id, grant.person)
  }

  recorded = state.leavers.get(id) else return find(state, id).has(grant.person)
  recorded.has(grant.person)
}

pub fn record(edit state: State, id: Str) {
  claim every grant: Grant {
    if stored.is_marked_kept(state, id, grant) {
      stored.counts_as_left(state, id, grant.person) == stored.has_left(state, id, grant.person)
    }
  }

  state.leavers.put(id, Frozen.of(find(state, id)))
}

// The server can start without this, since `applies_to` is then only slower.
pub fn record_all() {
  for id in database.state().recoveries.all().keys() {
    if not database.state().has_returned(id) { continue }
    database.change(rules.no_caller(), (state, tx) => {
      if state.has_returned(id) { record(edit state, id) }
      tx.allow_when_full()
    }) catch e {
      Log.line("couldn't record a recovery's leavers: {e}")
    }
  }
}

fn find(state: State, id: Str) -> Set<Text> {
  claim every grant: Grant {
    if stored.is_marked_kept(state, id, grant) {
      result.has(grant.person) == stored.has_left(state, id, grant.person)
    }
  }

  holders = holders_of_kept(state, id)
  absent = holders.difference(still_at_main_among(state, id, holders))
  in_snapshot_among(state, id, absent).union(in_journal_among(state, id, absent))
}

fn holders_of_kept(state: State, id: Str) -> Set<Text> {
  claim every grant: Grant {
    if stored.is_marked_kept(state, id, grant) { result.has(grant.person) }
  }

  keys = state.emergencies.all().under(id).keys()
  kept = keys.filter(key => state.emergencies.get(key)?.grant?.kept is not none)
  prove every grant: Grant {
    if stored.is_marked_kept(state, id, grant) { kept.has(key_of(id, grant)) }
  }

  Set.of(kept.map(((_, _, person, _)) => person))
}

// Those of these people whom any entry names.
fn in_journal_among(state: State, id: Str, people: Set<Text>) -> Set<Text> {
  claim every person: Name {
    result.has(person) == (people.has(person) and stored.is_in_journal(state, id, person))
  }

  var found = Set<Text>()
  if people.is_empty() { return found }
  keys = state.standings.all().under(id).keys()
  for done, (_, _, holder, _) in keys {
    invariant every person: Name {
      found.has(person) == (people.has(person) and any key in keys[..done] { key.2 == person })
    }

    if people.has(holder) { found.add(holder) }
  }

  found
}

// Those of these people who have any grant in the snapshot.
fn in_snapshot_among(state: State, id: Str, people: Set<Text>) -> Set<Text> {
  claim every person: Name {
    result.has(person) == (people.has(person) and stored.is_in_snapshot(state, id, person))
  }

  var found = Set<Text>()
  if people.is_empty() { return found }
  keys = state.snapshots.all().under(id).keys()
  for done, key in keys {
    invariant every person: Name {
      found.has(person)
        == (people.has(person) and any earlier in keys[..done] {
          state.snapshots.row(earlier) is some(roster) and grants.has_holder(roster, person)
        })
    }

    if state.snapshots.get(key) is some(roster) { add_holders(edit found, roster, people) }
  }

  found
}

fn add_holders(edit found: Set<Text>, roster: Roster, people: Set<Text>) {
  claim every person: Name {
    found.has(person)
      == ((old found).has(person) or (people.has(person) and grants.has_holder(roster, person)))
  }

  for (holder, _) in roster {
    invariant every person: Name {
      is_passed = any permission: Name {
        roster.has((person, permission)) and not _rest.has((person, permission))
      }

      found.has(person) == ((old found).has(person) or (people.has(person) and is_passed))
    }

    if people.has(holder) { found.add(holder) }
  }
}

// Those of these people who have a grant in the main directory that counts.
fn still_at_main_among(state: State, id: Str, people: Set<Text>) -> Set<Text> {
  claim every person: Name {
    result.has(person) == (people.has(person) and stored.is_still_at_main(state, id, person))
  }

  var found = Set<Text>()
  if people.is_empty() { return found }
  recovery = state.recoveries.get(id) else panic("only a recovery that exists has leavers")
  keys = state.main_directories.all().under(id).keys()
  for done, (_, department) in keys {
    invariant every person: Name {
      found.has(person)
        == (people.has(person) and any grant: Grant {
          grant.person == person
            and keys[..done].has((id, grant.department))
            and stored.counts_at_main(state, id, grant)
        })
    }

    roster = state.main_directories.get((id, department)) else continue
    spec earlier = found
    for (holder, permission) in roster {
      invariant every person: Name {
        is_passed = any grant: Grant {
          grant.person == person
            and grant.department == department
            and not _rest.has((person, grant.permission))
            and stored.counts_at_main(state, id, grant)
        }

        found.has(person) == (earlier.has(person) or (people.has(person) and is_passed))
      }

      if not people.has(holder) or found.has(holder) { continue }
      facts = lookup.facts(state, id, recovery, Grant { department, person: holder, permission })
      if merge.shows_holder_stayed(facts) { found.add(holder) }
    }
  }

  found
}
