// The routes that show each department's grants, and whether they're in doubt.
import error
import json { Json }
import server/http { Request, SignedIn }
import server/verbs { Verbs }
import ./callers { Signature }
import ./decision { Status }
import ./doubts { Trust }
import ./grants { name_in_path, Position }
import ./lookup
import ./state { database }
import ./stretches { StretchView }

pub fn add_routes(edit router: http.Router<Text>) {
  router.with(http.Options { cpu: 10s, memory: 1 << 30 }, group => {
    group.read("GET /recoveries/:id/departments", list)
    group.read("GET /recoveries/:id/departments/:name", show)
  })
}

type PageSize = Int where 1 <= it <= 200
data Wanted is http.Query { from: Text = "", limit: PageSize = 200 }

data Summary is Json { name: Text, trust: Trust }
data Summaries { departments: List<Summary>, next: Text? }
Summaries is Json { writes_null = true }

fn list(_: SignedIn<Text>, request: Request, id: Str, wanted: Wanted) -> Summaries {
  database.read(request, state => {
    missing = lookup.recovery(state, id).missing()
    rows = state.departments.all().under(id)
    page = rows.page(wanted.from, wanted.limit, ((_, name), department) => {
      some(Summary { name, trust: department.trust(missing) })
    })

    Summaries { departments: page.items, next: page.next }
  })
}

data GrantView is Json { person: Text, permission: Text, allowed: Bool, status: Status }

data DepartmentView is Json {
  name: Text,
  trust: Trust,
  revision: Int,
  confirmed: Signature?,
  doubts: List<StretchView>,
  lost: List<Position>,
  grants: List<GrantView>,
}

// This isn't paged, so that a supervisor reviews the whole department as it was at one moment.
fn show(_: SignedIn<Text>, request: Request, id: Str, name: Str) -> DepartmentView {
  wanted = name_in_path(name)
  database.read(request, state => {
    recovery = lookup.recovery(state, id)
    department = error.found(state.departments.get((id, wanted)))
    missing = recovery.missing()
    trust = department.trust(missing)
    grants = lookup.grants_of(state, id, wanted).map(grant => {
      status = lookup.status_in(state, id, recovery, trust, grant)
      GrantView {
        person: grant.person,
        permission: grant.permission,
        allowed: status.is_allowed,
        status,
      }
    })

    DepartmentView {
      name: wanted,
      trust,
      revision: recovery.revision,
      confirmed: if trust is :confirmed { department.confirmation?.signed } else { none },
      doubts: department.doubts(missing).view(),
      lost: department.lost(missing),
      grants,
    }
  })
}
