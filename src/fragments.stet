// The route that loads a fragment of the journal.
import server/http { Request, Response }
import server/verbs { Verbs }
import ./callers { Operator }
import ./coverage { Account, Findings }
import ./grants { Position }
import ./journal { Fragment }
import ./lookup
import ./replay
import ./state { database, State }

pub fn add_routes(edit router: http.Router<Text>) {
  router.with(http.Options { max_body: 2 << 20, cpu: 2s }, group => {
    group.write("POST /recoveries/:id/fragments", add_fragment)
  })
}

fn add_fragment(operator: Operator, request: Request, id: Str, fragment: Fragment) -> Response {
  database.write(request, operator.caller, (state, _) => {
    apply(edit state, id, fragment)
    http.empty(204)
  })
}

pub fn apply(edit state: State, id: Str, fragment: Fragment) {
  var recovery = lookup.recovery(state, id)
  replay.replay(edit state.standings, id, fragment.entries)
  recovery.coverage.add(record_accounts(edit state, id, fragment))
  state.recoveries.put(id, recovery)
}

// Compares the fragment with what others have said about the same numbers.
fn record_accounts(edit state: State, id: Str, fragment: Fragment) -> Findings {
  var disputed = List<Position>()
  for entry in fragment.entries {
    account = Account.seen(entry.action, entry.grant())
    combined = coverage.combine(account, state.accounts.get((id, entry.number)) else account)
    if combined is :disputed { disputed.push(entry.number) }
    state.accounts.put((id, entry.number), combined)
  }

  seen = fragment.entries.map(entry => Position(entry.number))
  Findings { seen, disputed, highest: seen.max() else 0, declared_end: fragment.journal_end }
}
