// The route that loads a fragment of the journal.
import server/http { Request, Response }
import server/verbs { Verbs }
import ./callers { Operator }
import ./journal { Fragment }
import ./lookup
import ./replay
import ./state { database, State }

pub fn add_routes(edit router: http.Router<Text>) {
  router.with(http.Options { max_body: 2 << 20, cpu: 2s }, group => {
    group.write("POST /recoveries/:id/fragments", add_fragment)
  })
}

fn add_fragment(operator: Operator, request: Request, id: Str, fragment: Fragment) -> Response {
  database.write(request, operator.caller, (state, _) => {
    apply(edit state, id, fragment)
    http.empty(204)
  })
}

pub fn apply(edit state: State, id: Str, fragment: Fragment) {
  _ = lookup.recovery(state, id)
  replay.replay(edit state.standings, id, fragment.entries)
}
