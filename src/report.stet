// The route that reports on the merge: its conflicts, and what became of each emergency grant.
import error
import json { Json }
import server/http { Request, SignedIn }
import server/verbs { Verbs }
import ./decision { Facts }
import ./grants { Grant, Name }
import ./lookup
import ./merge { AtMain, Conflict }
import ./state { database, key_of, GrantKey, State }
import ./stored

pub fn add_routes(edit router: http.Router<Text>) {
  router.with(
    http.Options { cpu: 10s, memory: 1 << 30 },
    group => group.read("GET /recoveries/:id/merge", show),
  )
}

pub data ConflictView { department: Text, person: Text, permission: Text, kind: Conflict }

// The merged directory is the main site's, less `conflicts` and with `kept` added.
pub data Report is Json {
  conflicts: List<ConflictView> = [],
  kept: List<Grant> = [],
  ended: List<Grant> = [],
}

fn show(_: SignedIn<Text>, request: Request, id: Str) -> Report {
  database.read(request, state => merge_report(state, id))
}

// What the report can say about a grant.
type Verdict = conflict(Conflict) | kept | ended

spec fn Verdict.describes(self, facts: Facts, main: AtMain) -> Bool {
  match self {
    :conflict(kind) => kind.describes(facts, main)
    :kept => merge.is_kept_in_force(facts)
      and not main.has_grant
      and not facts.outlasts_withdrawals()
      and not facts.is_barred
      and not main.has_holder_left
    :ended =>
      facts.emergency.grant is not none and not merge.is_marked_kept(facts) and not main.has_grant
  }
}

spec fn Report.says(self, grant: Grant, verdict: Verdict) -> Bool {
  Grant { department, person, permission } = grant
  match verdict {
    :conflict(kind) => @conflicts.has(ConflictView { department, person, permission, kind })
    :kept => @kept.has(grant)
    :ended => @ended.has(grant)
  }
}

fn Report.add(edit self, grant: Grant, facts: Facts, main: AtMain) {
  claim every other: Grant {
    every verdict: Verdict {
      @says(other, verdict)
        == ((old self).says(other, verdict) or (other == grant and verdict.describes(facts, main)))
    }
  }

  Grant { department, person, permission } = grant
  if merge.conflict(facts, main) is some(kind) {
    @conflicts.push(ConflictView { department, person, permission, kind })
  }

  status = merge.merged(facts, main)
  if status is :kept { @kept.push(grant) }
  if status is :ended { @ended.push(grant) }
}

spec fn is_barred_at_main(state: State, key: GrantKey) -> Bool {
  (id, department, person, permission) = key
  stored.is_barred(state, id, person)
    and state.main_directories.row((id, department)) is some(roster)
    and Name.of(person) is not none
    and Name.of(permission) is not none
    and roster.has((person, permission))
}

// The main directory's grants to people who are barred.
fn barred_keys(state: State, id: Str) -> List<GrantKey> {
  claim every key: GrantKey {
    result.has(key) == (key.0 == id and is_barred_at_main(state, key))
  }

  var found = List<GrantKey>()
  rows = state.main_directories.all().under(id).keys()
  for done, (_, department) in rows {
    invariant every key: GrantKey {
      found.has(key) == (rows[..done].has((key.0, key.1)) and is_barred_at_main(state, key))
    }

    found.append(barred_keys_in(state, id, department))
  }

  found
}

fn barred_keys_in(state: State, id: Str, department: Str) -> List<GrantKey> {
  claim every key: GrantKey {
    result.has(key) == (key.0 == id and key.1 == department and is_barred_at_main(state, key))
  }

  roster = state.main_directories.get((id, department)) else return []
  var found = List<GrantKey>()
  for (person, permission) in roster {
    invariant every key: GrantKey {
      found.has(key)
        == (key.0 == id
          and key.1 == department
          and is_barred_at_main(state, key)
          and not _rest.has((key.2, key.3)))
    }

    if lookup.is_barred(state, id, person) { found.push((id, department, person, permission)) }
  }

  found
}

// Any grant that no fragment or supervisor touched is just as the main directory has it.
fn touched_keys(state: State, id: Str) -> List<GrantKey> {
  claim every key: GrantKey {
    result.has(key)
      == (key.0 == id
        and (state.standings.has(key)
          or state.emergencies.has(key)
          or is_barred_at_main(state, key)))
  }

  changed = state.standings.all().under(id).keys() + state.emergencies.all().under(id).keys()
  sorted_once_each(changed + barred_keys(state, id))
}

fn sorted_once_each(take keys: List<GrantKey>) -> List<GrantKey> {
  claim every key: GrantKey { result.has(key) == (old keys).has(key) }

  keys.sort()
  keys.dedup()
  keys
}

pub fn merge_report(state: State, id: Str) -> Report {
  claim succeeds == stored.has_returned(state, id)

  // It says all that's true of each grant, and nothing else.
  claim every grant: Grant {
    every verdict: Verdict {
      if succeeds {
        result.says(grant, verdict)
          == verdict.describes(stored.facts(state, id, grant), stored.at_main(state, id, grant))
      }
    }
  }

  recovery = lookup.recovery(state, id)
  if recovery.returned is none {
    fail error.conflict("the main directory hasn't returned", code: "not_returned")
  }

  touched = touched_keys(state, id)
  var report = Report {}
  for done, (_, department, person, permission) in touched {
    invariant every other: Grant {
      every verdict: Verdict {
        report.says(other, verdict)
          == (touched[..done].has(key_of(id, other))
            and verdict.describes(stored.facts(state, id, other), stored.at_main(state, id, other)))
      }
    }

    grant = Grant { department, person, permission }
    facts = lookup.facts(state, id, recovery, grant)
    report.add(grant, facts, lookup.at_main(state, id, grant, facts))
  }

  report
}
