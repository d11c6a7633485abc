// The routes that show each department's grants, and whether they're in doubt.
import error
import json { Json }
import server/http { Request, SignedIn }
import server/verbs { Verbs }
import ./callers { Signature }
import ./decision { Status }
import ./doubts { Trust }
import ./grants { Grant, name_in_path, Name, Position }
import ./lookup
import ./paging { WantedPage }
import ./state { Recovery, State, database }
import ./stretches { StretchView }

pub fn add_routes(edit router: http.Router<Text>) {
  router.with(http.Options { cpu: 10s, memory: 1 << 30 }, group => {
    group.read("GET /recoveries/:id/departments", list)
    group.read("GET /recoveries/:id/departments/:name", show)
  })
}

data Summary is Json { name: Text, trust: Trust }
data Summaries { departments: List<Summary>, next: Text? }
Summaries is Json { writes_null = true }

fn list(_: SignedIn<Text>, request: Request, id: Str, wanted: WantedPage) -> Summaries {
  database.read(request, state => {
    missing = lookup.recovery(state, id).missing()
    rows = state.departments.all().under(id)
    page = rows.page(wanted.from, wanted.limit, ((_, name), department) => {
      some(Summary { name, trust: department.trust(missing) })
    })

    Summaries { departments: page.items, next: page.next }
  })
}

data GrantView is Json { person: Name, permission: Name, allowed: Bool, status: Status }

data DepartmentView is Json {
  name: Text,
  trust: Trust,
  revision: Int,
  confirmed: Signature?,
  doubts: List<StretchView>,
  lost: List<Position>,
  grants: List<GrantView>,
}

// This isn't paged, so that a supervisor reviews the whole department as it was at one moment.
fn show(_: SignedIn<Text>, request: Request, id: Str, name: Str) -> DepartmentView {
  wanted = name_in_path(name)
  database.read(request, state => view(state, id, wanted))
}

fn view(state: State, id: Str, wanted: Str) -> DepartmentView {
  claim if succeeds {
    every shown in result.grants { shown.is_agreed(state, id, wanted) }
  }

  recovery = lookup.recovery(state, id)
  department = error.found(state.departments.get((id, wanted)))
  missing = recovery.missing()
  trust = department.trust(missing)
  grants = grant_views(state, id, recovery, wanted, trust)
  DepartmentView {
    name: wanted,
    trust,
    revision: recovery.revision,
    confirmed: if trust is :confirmed { department.confirmation?.signed } else { none },
    doubts: department.doubts(missing).view(),
    lost: department.lost(missing),
    grants,
  }
}

fn grant_views(
  state: State,
  id: Str,
  recovery: Recovery,
  name: Str,
  trust: Trust,
) -> List<GrantView> {
  proved require lookup.is_current(state, id, recovery, name, trust)

  claim every shown in result { shown.is_agreed(state, id, name) }

  var views = List<GrantView>()
  for grant in lookup.grants_of(state, id, name) {
    status = lookup.status_in(state, id, recovery, trust, grant)
    Grant { person, permission, .. } = grant
    views.push(GrantView { person, permission, allowed: status.is_allowed, status })
  }

  views
}

spec fn GrantView.is_agreed(self, state: State, id: Str, name: Str) -> Bool {
  department = Name.of(name) else return false
  grant = Grant { department, person: @person, permission: @permission }
  @status == lookup.agreed_status(state, id, grant) and @allowed == @status.is_allowed
}
