// The routes for the return to the main site.
import error
import json { Json }
import server/http { Request, Response }
import server/verbs { Verbs }
import ./callers { Operator, Signature }
import ./grants { Grant, Grants, Name, Position, Roster }
import ./holder_left
import ./lookup
import ./recoveries
import ./state { database, save_rosters, Return, State }
import ./stored

pub fn add_routes(edit router: http.Router<Text>) {
  router.with(recoveries.whole_directory, group => {
    // allow(mass-assignment): a Grant is just three names, all of which the operator supplies.
    group.write("POST /recoveries/:id/return", add_return)
  })
}

// The main site's directory, which includes every entry up to `directory_at`.
data MainDirectory is Json { directory_at: Position, grants: Grants }

fn add_return(operator: Operator, request: Request, id: Str, main: MainDirectory) -> Response {
  rosters = grants.rosters(main.grants)
  database.write(request, operator.caller, (state, tx) => {
    return_to_main(edit state, id, main.directory_at, rosters, callers.signature(tx))
    http.empty(204)
  })
}

pub fn return_to_main(
  edit state: State,
  id: Str,
  directory_at: Position,
  rosters: Map<Name, Roster>,
  signed: Signature,
) {
  spec known = stored.recovery(old state, id).coverage
  spec snapshot_at = stored.recovery(old state, id).snapshot_at

  claim succeeds
    == (stored.is_ongoing(old state, id)
      and directory_at >= known.highest
      and every end in known.ends { directory_at >= end }
      and (directory_at > snapshot_at or known.end() is not none))
  claim if succeeds { stored.is_open(state, id) and stored.has_returned(state, id) }

  // Rule 13: a refusal changes nothing.
  claim if fails { identical(state, old state) }

  // Rule 3: only a directory that's newer than the snapshot can lift a limit.
  claim every name: Name {
    if succeeds and stored.is_limited(old state, id, name) { directory_at > snapshot_at }
  }

  // The store's rules let no main directory be saved before the return.
  claim every grant: Grant {
    if succeeds and not stored.is_at_main(old state, id, grant) {
      stored.is_at_main(state, id, grant) == grants.is_among(rosters, grant)
    }
  }

  // It keeps no emergency grant, and forgets no withdrawal.
  claim every grant: Grant {
    stored.facts(state, id, grant) == stored.facts(old state, id, grant)
  }

  claim every grant: Grant {
    if succeeds and stored.is_marked_kept(state, id, grant) {
      stored.counts_as_left(state, id, grant.person) == stored.has_left(state, id, grant.person)
    }
  }

  var recovery = lookup.ongoing_recovery(state, id)

  // A directory that's behind would bring back whatever the missing entries after it withdrew.
  if directory_at < (recovery.coverage.end() else recovery.coverage.highest) {
    fail error.conflict("the journal is known to go past directory_at", code: "main_is_behind")
  }

  // This may be the snapshot itself, which would lift every limit and settle nothing.
  if directory_at <= recovery.snapshot_at and recovery.coverage.end() is none {
    fail error.conflict(
      "a directory that's no newer than the snapshot needs a journal_end",
      code: "end_not_known",
    )
  }

  recovery.returned = Return { signed, directory_at }
  state.recoveries.put(id, recovery)
  save_rosters(edit state.main_directories, id, rosters)
  for department, _ in rosters { state.list_department(id, department) }
  holder_left.record(edit state, id)
}
