// The route that reports on the merge: its conflicts, and what became of each emergency grant.
import error
import json { Json }
import server/http { Request, SignedIn }
import server/verbs { Verbs }
import ./grants { Grant }
import ./lookup
import ./merge { Conflict }
import ./state { database, State }

pub fn add_routes(edit router: http.Router<Text>) {
  router.with(
    http.Options { cpu: 10s, memory: 1 << 30 },
    group => group.read("GET /recoveries/:id/merge", show),
  )
}

pub data ConflictView { department: Text, person: Text, permission: Text, kind: Conflict }

// The merged directory is the main site's, less `conflicts` and with `kept` added.
pub data Report is Json {
  conflicts: List<ConflictView> = [],
  kept: List<Grant> = [],
  ended: List<Grant> = [],
}

fn show(_: SignedIn<Text>, request: Request, id: Str) -> Report {
  database.read(request, state => merge_report(state, id))
}

pub fn merge_report(state: State, id: Str) -> Report {
  recovery = lookup.recovery(state, id)
  if recovery.returned is none {
    fail error.conflict("the main directory hasn't returned", code: "not_returned")
  }

  // Any grant that no fragment or supervisor touched is just as the main directory has it.
  var touched = state.standings.all().under(id).keys() + state.emergencies.all().under(id).keys()
  touched.sort()
  touched.dedup()

  var report = Report {}
  for (_, department, person, permission) in touched {
    grant = Grant { department, person, permission }
    facts = lookup.facts(state, id, recovery, grant)
    is_at_main = lookup.is_listed(state.main_directories, id, grant)
    if merge.conflict(facts, is_at_main) is some(kind) {
      report.conflicts.push(ConflictView { department, person, permission, kind })
    }

    status = merge.merged(facts, is_at_main)
    if status is :kept { report.kept.push(grant) }
    if status is :ended { report.ended.push(grant) }
  }

  report
}
