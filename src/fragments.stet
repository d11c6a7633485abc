// The route that loads a fragment of the journal.
import error
import server/http { Request, Response }
import server/verbs { Verbs }
import ./accounts
import ./callers { Operator }
import ./coverage { Findings }
import ./grants { Position }
import ./journal { Entry, Fragment }
import ./lookup
import ./replay
import ./state { database, State }

// Each entry names its own number, and may name a previous one.
const max_sightings = 2 * grants.max_grants

// The snapshot's, and as many again.
const max_departments = 2 * grants.max_departments

pub fn add_routes(edit router: http.Router<Text>) {
  router.with(http.Options { max_body: 2 << 20, cpu: 2s }, group => {
    group.write("POST /recoveries/:id/fragments", add_fragment)
  })
}

fn add_fragment(operator: Operator, request: Request, id: Str, fragment: Fragment) -> Response {
  database.write(request, operator.caller, (state, _) => {
    apply(edit state, id, fragment)
    if is_over_quota(state, id) {
      fail error.conflict("the recovery has no room for this fragment", code: "journal_too_large")
    }

    http.empty(204)
  })
}

fn is_over_quota(state: State, id: Str) -> Bool {
  sightings = state.departments.all().under(id).map(row => row.value().sightings.size)
  state.standings.count_under(id) > grants.max_grants
    or sightings.size > max_departments
    or sightings.sum() > max_sightings
}

pub fn apply(edit state: State, id: Str, fragment: Fragment) {
  var recovery = lookup.ongoing_recovery(state, id)
  end_confirmations(edit state, id, recovery.snapshot_at, fragment.entries)
  replay.replay(edit state.standings, id, fragment.entries)
  disputed = accounts.record(edit state.accounts, id, accounts.given_by(fragment))
  recovery.coverage.add(findings(fragment, disputed))
  record_sightings(edit state, id, fragment)
  recovery.revision += 1
  state.recoveries.put(id, recovery)
}

// A new grant ends its department's confirmation, since the supervisor never saw that entry and its
// withdrawal may be among the missing ones. That's so even if a withdrawal is known, or it would
// matter which of the two was loaded first.
fn end_confirmations(edit state: State, id: Str, snapshot_at: Position, entries: [Entry]) {
  new_grants = entries.filter(entry => {
    known_at = replay.standing(state.standings, id, entry.grant()).granted_at
    entry.action is :grant and entry.number > max(snapshot_at, known_at)
  })

  for name in Set.of(new_grants.map(entry => entry.department)) {
    _ = state.departments.update((id, name), department => { department.confirmation = none })
  }
}

fn findings(fragment: Fragment, take disputed: List<Position>) -> Findings {
  seen = fragment.entries.map(entry => Position(entry.number))
  highest = max(seen.max() else 0, fragment.checkpoint?.at else 0)
  Findings { seen, disputed, highest, declared_end: fragment.journal_end }
}

fn record_sightings(edit state: State, id: Str, fragment: Fragment) {
  for name, found in fragment.sightings().group_by(((department, _)) => department) {
    var department = lookup.department(state, id, name)
    department.add_sightings(found.map(((_, sighting)) => sighting))
    state.departments.put((id, name), department)
  }
}
