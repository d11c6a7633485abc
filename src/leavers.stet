// Which holders of kept grants the main site no longer has. Finding them reads both directories, so
// it's done on the return and at each start, and not for each question.
import server/rules
import ./grants { Grant, Name }
import ./state { database, Rosters, State }
import ./stored

// Whether the holder of this kept grant has left. It's only for a recovery that has returned.
pub fn includes(state: State, id: Str, grant: Grant) -> Bool {
  claim if stored.is_marked_kept(state, id, grant) {
    result == stored.counts_as_left(state, id, grant.person)
  }

  recorded = state.leavers.get(id) else return find(state, id).has(grant.person)
  recorded.has(grant.person)
}

pub fn record(edit state: State, id: Str) { state.leavers.put(id, Frozen.of(find(state, id))) }

// The server can start without this, since `includes` is then only slower.
pub fn record_all() {
  for id in database.state().recoveries.all().keys() {
    if not database.state().has_returned(id) { continue }
    database.change(rules.no_caller(), (state, tx) => {
      if state.has_returned(id) { record(edit state, id) }
      tx.allow_when_full()
    }) catch e {
      Log.line("couldn't record a recovery's leavers: {e}")
    }
  }
}

fn find(state: State, id: Str) -> Set<Text> {
  claim every grant: Grant {
    if stored.is_marked_kept(state, id, grant) {
      result.has(grant.person) == stored.has_left(state, id, grant.person)
    }
  }

  kept =
    state.emergencies.all().under(id).to_list().filter(((_, made)) => made.grant?.kept is not none)
  holders = Set.of(kept.map((((_, _, person, _), _)) => person))
  absent = holders.difference(listed_among(state.main_directories, id, holders))
  if absent.is_empty() { return absent }
  var found = listed_among(state.snapshots, id, absent)
  for (_, _, person, _) in state.standings.all().under(id).keys() {
    if absent.has(person) { found.add(person) }
  }

  found
}

// Those of these people who have any grant in the directory.
fn listed_among(rosters: Rosters, id: Str, people: Set<Text>) -> Set<Text> {
  claim every person: Name {
    result.has(person) == (people.has(person) and stored.names(rosters, id, person))
  }

  var found = Set<Text>()
  for roster in rosters.all().under(id).values() {
    for (person, _) in roster {
      if people.has(person) { found.add(person) }
    }
  }

  found
}
