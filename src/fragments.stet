// The route that loads a fragment of the journal.
import error
import server/http { Request, Response }
import server/verbs { Verbs }
import ./accounts
import ./callers { Operator }
import ./coverage { Findings }
import ./doubts { Department, Sighting }
import ./grants { Name, Position }
import ./journal { Entry, Fragment }
import ./loading { Lesson }
import ./lookup
import ./replay
import ./state { database, State }
import ./stored
import ./stretches { Stretches }

// Each entry names its own number, and may name a previous one.
const max_changes = 2 * grants.max_grants

// The snapshot's, and as many again.
const max_departments = 2 * grants.max_departments

pub fn add_routes(edit router: http.Router<Text>) {
  router.with(http.Options { max_body: 2 << 20, cpu: 2s }, group => {
    group.write("POST /recoveries/:id/fragments", add_fragment)
  })
}

fn add_fragment(operator: Operator, request: Request, id: Str, fragment: Fragment) -> Response {
  database.write(request, operator.caller, (state, _) => {
    apply(edit state, id, fragment)
    if is_over_quota(state, id) {
      fail error.conflict("the recovery has no room for this fragment", code: "journal_too_large")
    }

    http.empty(204)
  })
}

fn is_over_quota(state: State, id: Str) -> Bool {
  used = usage(state, id)
  used.grants > grants.max_grants
    or used.departments > max_departments
    or used.changes > max_changes
}

// How much of a recovery's room for fragments is taken.
pub data Usage { grants: Int, departments: Int, changes: Int }

pub fn usage(state: State, id: Str) -> Usage {
  var used = Usage { grants: state.standings.count_under(id), departments: 0, changes: 0 }
  for row in state.departments.all().under(id) {
    sightings = row.value().sightings

    // A `previous` or a `latest` of 0 names a department, but no change.
    used.changes += sightings.count(sighting => sighting.changed_at > 0)

    // Emergency changes have no quota, so a department that only they name doesn't count.
    if sightings.size > 0 or state.snapshots.has(row.key()) { used.departments += 1 }
  }

  used
}

pub fn apply(edit state: State, id: Str, fragment: Fragment) {
  claim succeeds == loading.accepts(old state, id, fragment)

  // Rule 13: a refusal changes nothing.
  claim if fails { identical(state, old state) }

  claim loading.has_same_terms(old state, state, id)

  // The recovery learns all that's in the fragment, forgets nothing and makes nothing up.
  claim every lesson: Lesson {
    if succeeds {
      loading.knows(state, id, lesson)
        == (loading.knows(old state, id, lesson) or loading.teaches(fragment, lesson))
    }
  }

  // A number counts as disputed once what's said about it disagrees, and from then on.
  claim every number: Position {
    if succeeds {
      stored.recovery(state, id).coverage.undisputed.has(number)
        == (stored.recovery(old state, id).coverage.undisputed.has(number)
          and not (loading.mentions(fragment, number)
            and accounts.is_disputed(state.accounts, id, number)))
    }
  }

  // A new grant or a new dispute ends a confirmation, and nothing else does.
  claim every name: Name {
    if succeeds {
      has_new_grant = any entry in fragment.entries {
        loading.is_new_grant(old state, id, name, entry)
      }

      has_ended = has_new_grant or loading.has_new_dispute(old state, state, id, name)
      stored.department(state, id, name).confirmation
        == if has_ended { none } else { stored.department(old state, id, name).confirmation }
    }
  }

  // No confirmation answers for an entry that only goes missing now.
  claim every name: Name {
    every number: Position {
      if succeeds and stored.recovery(old state, id).coverage.is_found(number) {
        stored.recovery(state, id).coverage.is_found(number)
          or not stored.is_confirmed(state, id, name, number)
      }
    }
  }

  // A review that was made before it is stale.
  claim if succeeds {
    stored.recovery(state, id).revision > stored.recovery(old state, id).revision
  }

  var recovery = lookup.ongoing_recovery(state, id)

  // One of the two is mistyped. If it's the snapshot's, the snapshot would outweigh withdrawals.
  if fragment.journal_end is some(end) and end < recovery.snapshot_at {
    fail error.conflict(
      "journal_end {end} is below snapshot_at {recovery.snapshot_at}",
      code: "end_before_snapshot",
    )
  }

  end_confirmations_for_new_grants(edit state, id, recovery.snapshot_at, fragment.entries)
  replay.replay(edit state.standings, id, fragment.entries)
  disputed = accounts.record(edit state.accounts, id, accounts.given_by(fragment))
  was_undisputed = recovery.coverage.undisputed
  recovery.coverage.add(findings(fragment, disputed))
  newly_disputed = was_undisputed.minus(recovery.coverage.undisputed)
  end_confirmations_for_disputes(edit state, id, newly_disputed)
  record_sightings(edit state, id, fragment)
  recovery.revision += 1
  state.recoveries.put(id, recovery)
}

// A new grant ends its department's confirmation, since the supervisor never saw that entry and its
// withdrawal may be among the missing ones. That's so even if a withdrawal is known, or it would
// matter which of the two was loaded first.
fn end_confirmations_for_new_grants(
  edit state: State,
  id: Str,
  snapshot_at: Position,
  entries: [Entry],
) {
  proved require snapshot_at == stored.recovery(state, id).snapshot_at

  claim identical(state, State { ..old state, departments: state.departments })
  claim every name: Name {
    was = stored.department(old state, id, name)
    has_new_grant = any entry in entries { loading.is_new_grant(old state, id, name, entry) }
    stored.department(state, id, name)
      == if has_new_grant { Department { ..was, confirmation: none } } else { was }
  }

  new_grants = entries.filter(entry => {
    known_at = replay.standing(state.standings, id, entry.grant()).granted_at
    entry.action is :grant and entry.number > max(snapshot_at, known_at)
  })

  for name in Set.of(new_grants.map(entry => entry.department)) {
    _ = state.departments.update((id, name), department => { department.confirmation = none })
  }
}

spec fn covers_any(department: Department, numbers: Stretches) -> Bool {
  department.confirmation is some(given)
    and any number: Position { given.covered.has(number) and numbers.has(number) }
}

// Ends each confirmation that covers any of these newly disputed numbers.
fn end_confirmations_for_disputes(edit state: State, id: Str, disputed: Stretches) {
  claim identical(state, State { ..old state, departments: state.departments })
  claim every name: Name {
    was = stored.department(old state, id, name)
    stored.department(state, id, name)
      == if covers_any(was, disputed) { Department { ..was, confirmation: none } } else { was }
  }

  if disputed.is_empty() { return }
  keys = state.departments.all().under(id).keys()
  for done, (_, name) in keys {
    invariant every other: Name {
      was = stored.department(old state, id, other)
      has_ended = keys[..done].has((id, other)) and covers_any(was, disputed)
      stored.department(state, id, other)
        == if has_ended { Department { ..was, confirmation: none } } else { was }
    }

    if lookup.department(state, id, name).confirmation is some(given)
        and given.covered.overlaps(disputed) {
      _ = state.departments.update((id, name), department => { department.confirmation = none })
    }
  }
}

fn findings(fragment: Fragment, take disputed: List<Position>) -> Findings {
  seen = fragment.entries.map(entry => Position(entry.number))
  highest = max(seen.max() else 0, fragment.checkpoint?.at else 0)
  Findings { seen, disputed, highest, declared_end: fragment.journal_end }
}

fn record_sightings(edit state: State, id: Str, fragment: Fragment) {
  claim identical(state, State { ..old state, departments: state.departments })
  claim every name: Name {
    stored.department(state, id, name).confirmation
      == stored.department(old state, id, name).confirmation
  }

  claim every name: Name {
    every sighting: Sighting {
      lesson = Lesson.sighted(name, sighting)
      loading.knows(state, id, lesson)
        == (loading.knows(old state, id, lesson) or loading.teaches(fragment, lesson))
    }
  }

  by_department = fragment.sightings().group_by(((department, _)) => department)
  for name, found in by_department {
    invariant every other: Name {
      every sighting: Sighting {
        lesson = Lesson.sighted(other, sighting)
        loading.knows(state, id, lesson)
          == (loading.knows(old state, id, lesson)
            or (loading.teaches(fragment, lesson) and not _rest.has(other)))
      }
    }

    var department = lookup.department(state, id, name)
    department.add_sightings(found.map(((_, sighting)) => sighting))
    state.departments.put((id, name), department)
  }
}
