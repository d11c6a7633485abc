// The routes that show a person's grants, and who may have left.
import error
import json { Json }
import server/http { Request, SignedIn }
import server/verbs { Verbs }
import ./bar { Bar }
import ./flags { Flag }
import ./grants { person_in_path }
import ./holdings { Holding }
import ./state { database }

pub fn add_routes(edit router: http.Router<Text>) {
  router.with(http.Options { cpu: 10s, memory: 1 << 30 }, group => {
    group.read("GET /recoveries/:id/people/:name", show)
  })
}

data PersonView { name: Text, flag: Flag?, grants: List<Holding>, bar: Bar? }
PersonView is Json { writes_null = true }

fn show(_: SignedIn<Text>, request: Request, id: Str, name: Str) -> PersonView {
  person = person_in_path(name)
  database.read(request, state => {
    grants = holdings.of_person(state, id, person)
    bar = state.bars.get((id, person))
    if grants.is_empty() and bar is none { fail error.not_found() }
    PersonView { name: person, flag: flags.of_person(state, id, person, grants), grants, bar }
  })
}
