// The route by which a supervisor lifts a department's limit.
import error
import json { Json }
import server/http { Request, Response }
import server/verbs { Verbs }
import ./callers { Signature, Supervisor }
import ./doubts { Confirmation }
import ./grants { Position }
import ./lookup
import ./state { database, State }
import ./stored
import ./stretches

pub fn add_routes(edit router: http.Router<Text>) {
  router.write("POST /recoveries/:id/departments/:name/confirm", add_confirmation)
}

// The revision of the department's page that the supervisor reviewed.
data Reviewed is Json { revision: Int }

fn add_confirmation(
  supervisor: Supervisor,
  request: Request,
  id: Str,
  name: Str,
  reviewed: Reviewed,
) -> Response {
  department = grants.name_in_path(name)
  database.write(request, supervisor.caller, (state, tx) => {
    confirm_department(edit state, id, department, reviewed.revision, callers.signature(tx))
    http.empty(204)
  })
}

pub fn confirm_department(edit state: State, id: Str, name: Str, revision: Int, signed: Signature) {
  claim succeeds
    == (stored.is_ongoing(old state, id)
      and (old state).departments.has((id, name))
      and revision == stored.recovery(old state, id).revision
      and stored.is_limited(old state, id, name))

  // It lifts the limit, and covers no missing entry but those that are in doubt now.
  claim if succeeds { not stored.is_limited(state, id, name) }
  claim every number: Position {
    if succeeds and not stored.recovery(state, id).coverage.is_found(number) {
      stored.is_confirmed(state, id, name, number)
        == stored.is_in_doubt(old state, id, name, number)
    }
  }

  // It allows for just the changes that are known to be lost now.
  claim every number: Position {
    if succeeds {
      stored.is_confirmed_lost(state, id, name, number)
        == stored.is_lost(old state, id, name, number)
    }
  }

  claim if succeeds {
    stored.department(state, id, name).confirmation?.signed == signed
  }

  // What it saves grows with the department's own changes, and not with the rest of the journal.
  claim if succeeds and stored.department(state, id, name).confirmation is some(saved) {
    changes = stored.department(state, id, name).sightings.size
    saved.covered.runs.size <= changes + 1 and saved.lost.runs.size <= changes
  }

  // Nothing else changes, so it revives no grant and lifts no other department's limit.
  claim identical(state, State { ..old state, departments: state.departments })
  claim state.departments.differs_only_at((old state).departments, (id, name))
  claim stored.department(state, id, name).sightings
    == stored.department(old state, id, name).sightings

  recovery = lookup.ongoing_recovery(state, id)
  var department = error.found(state.departments.get((id, name)))
  if revision != recovery.revision {
    fail error.conflict("a fragment or a correction came after that review", code: "stale_review")
  }

  missing = recovery.missing()
  if department.trust(missing) is not :limited {
    fail error.conflict("the department isn't limited", code: "not_limited")
  }

  covered = department.doubts(recovery.coverage.span(recovery.snapshot_at))
  lost = stretches.of_numbers(department.lost(missing))
  department.confirmation = Confirmation { signed, covered, lost }
  state.departments.put((id, name), department)
}
