// The proof of rule 3's second half: a confirmation never answers for a lost change that came to
// light after it. The server runs none of this.
import ./callers { Signature }
import ./confirmations
import ./grants { Name, Position }
import ./journal { Fragment }
import ./order
import ./state { State }
import ./stored

// `start` may hold anything. The claim doesn't depend on what a confirmation saves.
pub fn confirm_and_then_load(
  start: State,
  id: Str,
  name: Name,
  revision: Int,
  signed: Signature,
  later: [Fragment],
) -> State {
  claim every number: Position {
    if succeeds and stored.is_lost(result, id, name, number) {
      stored.is_lost(start, id, name, number) or stored.is_limited(result, id, name)
    }
  }

  var state = copy start
  confirmations.confirm_department(edit state, id, name, revision, signed)
  order.loaded(state, id, later)
}
