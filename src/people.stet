// The routes that show a person's grants, and who may have left.
import error
import json { Json }
import server/http { Request, SignedIn }
import server/verbs { Verbs }
import ./bar { Bar }
import ./flags { Flag }
import ./grants { person_in_path }
import ./holdings { Holding }
import ./paging { WantedPage }
import ./state { database }

pub fn add_routes(edit router: http.Router<Text>) {
  router.with(http.Options { cpu: 10s, memory: 1 << 30 }, group => {
    group.read("GET /recoveries/:id/people", list)
    group.read("GET /recoveries/:id/people/:name", show)
  })
}

data Summary { name: Text, flag: Flag }
data Summaries { people: List<Summary>, next: Text? }
Summaries is Json { writes_null = true }

// This list isn't a table, so it has a cursor of its own: the recovery's id, and the page's last
// name. As with the store's cursors, anything else gets the first page.
fn list(_: SignedIn<Text>, request: Request, id: Str, wanted: WantedPage) -> Summaries {
  prefix = "{id}~"
  after = wanted.from.strip_prefix(prefix) else ""
  database.read(request, state => {
    var people = flags.of_everyone(state, id).filter_map((name, flag) => {
      if name > after { some(Summary { name, flag }) } else { none }
    })

    people.sort_by(person => person.name[..])
    next: Text? = if people.size > wanted.limit {
      prefix + people[wanted.limit - 1].name
    } else {
      none
    }

    people.truncate(wanted.limit)
    Summaries { people, next }
  })
}

data PersonView { name: Text, flag: Flag?, grants: List<Holding>, bar: Bar? }
PersonView is Json { writes_null = true }

fn show(_: SignedIn<Text>, request: Request, id: Str, name: Str) -> PersonView {
  person = person_in_path(name)
  database.read(request, state => {
    grants = holdings.of_person(state, id, person)
    bar = state.bars.get((id, person))
    if grants.is_empty() and bar is none { fail error.not_found() }
    PersonView { name: person, flag: flags.of_person(state, id, person, grants), grants, bar }
  })
}
