// The routes for the return to the main site.
import error
import json { Json }
import server/http { Request, Response }
import server/verbs { Verbs }
import ./callers { Operator, Signature }
import ./grants { Grants, Name, Position, Roster }
import ./lookup
import ./recoveries
import ./state { database, Return, State }

pub fn add_routes(edit router: http.Router<Text>) {
  router.with(recoveries.whole_directory, group => {
    // allow(mass-assignment): a Grant is just three names, all of which the operator supplies.
    group.write("POST /recoveries/:id/return", add_return)
  })
}

// The main site's directory, which includes every entry up to `directory_at`.
data MainDirectory is Json { directory_at: Position, grants: Grants }

fn add_return(operator: Operator, request: Request, id: Str, main: MainDirectory) -> Response {
  rosters = grants.rosters(main.grants)
  database.write(request, operator.caller, (state, tx) => {
    return_to_main(edit state, id, main.directory_at, rosters, callers.signature(tx))
    http.empty(204)
  })
}

pub fn return_to_main(
  edit state: State,
  id: Str,
  directory_at: Position,
  rosters: Map<Name, Roster>,
  signed: Signature,
) {
  var recovery = lookup.ongoing_recovery(state, id)

  // A directory that's behind would bring back whatever the missing entries after it withdrew.
  if directory_at < (recovery.coverage.end() else recovery.coverage.highest) {
    fail error.conflict("the journal is known to go past directory_at", code: "main_is_behind")
  }

  recovery.returned = Return { signed, directory_at }
  state.recoveries.put(id, recovery)
  for department, roster in rosters {
    state.main_directories.insert((id, department), Frozen.of(roster))
    state.list_department(id, department)
  }
}
