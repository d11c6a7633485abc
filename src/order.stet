// The proof of rule 2: loading the same fragments in any order gives the same directory. The server
// runs none of this.
import ./accounts
import ./coverage { Account }
import ./doubts { Sighting }
import ./fragments
import ./grants { Grant, Name, Position }
import ./journal { Entry, Fragment, Number }
import ./loading { knows, Lesson }
import ./lookup
import ./state { State }
import ./stored

spec fn are_among(these: [Fragment], those: [Fragment]) -> Bool {
  every one in these {
    any other in those { identical(one, other) }
  }
}

// The two lists may be in any order, may repeat a fragment, and may have some that are refused.
// `start` may hold anything, such as earlier fragments, confirmations and emergency changes.
pub fn order_is_irrelevant(
  start: State,
  id: Str,
  these: [Fragment],
  those: [Fragment],
  grant: Grant,
) -> Bool {
  claim if stored.is_ongoing(start, id) and are_among(these, those) and are_among(those, these) {
    succeeds and result
  }

  one = loaded(start, id, these)
  other = loaded(start, id, those)
  prove if stored.is_ongoing(start, id) and are_among(these, those) and are_among(those, these) {
    stored.facts(one, id, grant) == stored.facts(other, id, grant)
      and stored.is_limited(one, id, grant.department)
        == stored.is_limited(other, id, grant.department)
  } by {
    loads_agree(start, one, other, id, these, those, grant)
  }

  lookup.status(one, id, grant) == lookup.status(other, id, grant)
}

// What `fragments.apply` claims of one fragment, for several. Nothing here depends on their order.
spec fn has_loaded(start: State, now: State, id: Str, all: [Fragment]) -> Bool {
  loading.has_same_terms(start, now, id)
    and has_learned(start, now, id, all)
    and has_disputed(start, now, id, all)
    and has_ended_confirmations(start, now, id, all)
}

spec fn is_taught(start: State, id: Str, all: [Fragment], lesson: Lesson) -> Bool {
  any one in all {
    loading.accepts(start, id, one) and loading.teaches(one, lesson)
  }
}

spec fn has_learned(start: State, now: State, id: Str, all: [Fragment]) -> Bool {
  every lesson: Lesson {
    knows(now, id, lesson) == (knows(start, id, lesson) or is_taught(start, id, all, lesson))
  }
}

spec fn has_disputed(start: State, now: State, id: Str, all: [Fragment]) -> Bool {
  every number: Position {
    is_mentioned = any one in all {
      loading.accepts(start, id, one) and loading.mentions(one, number)
    }

    stored.recovery(now, id).coverage.undisputed.has(number)
      == (stored.recovery(start, id).coverage.undisputed.has(number)
        and not (is_mentioned and accounts.is_disputed(now.accounts, id, number)))
  }
}

spec fn has_new_grant(start: State, id: Str, name: Name, all: [Fragment]) -> Bool {
  any one in all {
    loading.accepts(start, id, one)
      and any entry in one.entries { loading.is_new_grant(start, id, name, entry) }
  }
}

spec fn has_ended_confirmations(start: State, now: State, id: Str, all: [Fragment]) -> Bool {
  every name: Name {
    stored.department(now, id, name).confirmation
      == if has_new_grant(start, id, name, all) or loading.has_new_dispute(start, now, id, name) {
        none
      } else {
        stored.department(start, id, name).confirmation
      }
  }
}

pub fn loaded(start: State, id: Str, all: [Fragment]) -> State {
  claim has_loaded(start, result, id, all)

  var state = copy start
  for done, fragment in all {
    // These are the four parts of `has_loaded`, for the fragments so far.
    invariant loading.has_same_terms(start, state, id)
    invariant has_learned(start, state, id, all[..done])
    invariant has_disputed(start, state, id, all[..done])
    invariant has_ended_confirmations(start, state, id, all[..done])

    // `apply` judges what's new by the tables as they are now, and `has_loaded` by `start`.
    prove every name: Name {
      has_new_grant(start, id, name, all[..done + 1])
        == (has_new_grant(start, id, name, all[..done])
          or (loading.accepts(start, id, fragment)
            and any entry in fragment.entries { loading.is_new_grant(state, id, name, entry) }))
    } by {
      prove every entry in fragment.entries {
        has_new_grant(start, id, name, all[..done])
          or loading.is_new_grant(state, id, name, entry)
            == loading.is_new_grant(start, id, name, entry)
      } by {
        stays_new(start, state, id, name, all[..done], entry)
      }
    }

    spec before = state
    fragments.apply(edit state, id, fragment) catch _ { continue }
    prove every number: Position { keeps_dispute(before, state, id, fragment, number) } by {
      disputes_follow(before, state, id, fragment, number)
    }
  }

  state
}

// A disputed number stays so, and only one that the fragment mentions can become so.
spec fn keeps_dispute(
  before: State,
  after: State,
  id: Str,
  fragment: Fragment,
  number: Position,
) -> Bool {
  was = accounts.is_disputed(before.accounts, id, number)
  now = accounts.is_disputed(after.accounts, id, number)
  now == was or (now and loading.mentions(fragment, number))
}

proof fn disputes_follow(
  before: State,
  after: State,
  id: Str,
  fragment: Fragment,
  number: Position,
) {
  require every lesson: Lesson {
    knows(after, id, lesson) == (knows(before, id, lesson) or loading.teaches(fragment, lesson))
  }

  claim keeps_dispute(before, after, id, fragment, number)

  prove every account in [before.accounts.row((id, number)), after.accounts.row((id, number))] {
    lesson = Lesson.exceeds(number, account else :mentioned("any"))
    knows(after, id, lesson) == (knows(before, id, lesson) or loading.teaches(fragment, lesson))
  }
}

// Only a new grant in the same department can make another one old.
proof fn stays_new(start: State, now: State, id: Str, name: Name, all: [Fragment], entry: Entry) {
  require loading.has_same_terms(start, now, id), has_learned(start, now, id, all)

  claim has_new_grant(start, id, name, all)
    or loading.is_new_grant(now, id, name, entry) == loading.is_new_grant(start, id, name, entry)

  lesson = Lesson.changed(entry.grant(), :grant, entry.number)
  prove knows(now, id, lesson) == (knows(start, id, lesson) or is_taught(start, id, all, lesson))
}

spec fn know_the_same(one: State, other: State, id: Str) -> Bool {
  every lesson: Lesson { knows(one, id, lesson) == knows(other, id, lesson) }
}

proof fn loads_agree(
  start: State,
  one: State,
  other: State,
  id: Str,
  these: [Fragment],
  those: [Fragment],
  grant: Grant,
) {
  require are_among(these, those), are_among(those, these)
  require has_loaded(start, one, id, these), has_loaded(start, other, id, those)

  claim stored.facts(one, id, grant) == stored.facts(other, id, grant)
  claim stored.is_limited(one, id, grant.department)
    == stored.is_limited(other, id, grant.department)

  standings_agree(one, other, id, grant)
  ends_agree(one, other, id)
  prove every number: Position {
    stored.recovery(one, id).coverage.undisputed.has(number)
        == stored.recovery(other, id).coverage.undisputed.has(number)
      and stored.recovery(one, id).coverage.unseen.has(number)
        == stored.recovery(other, id).coverage.unseen.has(number)
  } by {
    numbers_agree(one, other, id, number)
  }

  prove every number: Position {
    stored.is_in_doubt(one, id, grant.department, number)
        == stored.is_in_doubt(other, id, grant.department, number)
      and stored.is_lost(one, id, grant.department, number)
        == stored.is_lost(other, id, grant.department, number)
  } by {
    sightings_agree(one, other, id, grant.department, number)
  }
}

proof fn standings_agree(one: State, other: State, id: Str, grant: Grant) {
  require know_the_same(one, other, id)

  claim stored.standing(one, id, grant) == stored.standing(other, id, grant)

  prove every number: Number {
    knows(one, id, :changed(grant, :grant, number))
        == knows(other, id, :changed(grant, :grant, number))
      and knows(one, id, :changed(grant, :withdraw, number))
        == knows(other, id, :changed(grant, :withdraw, number))
  }
}

proof fn ends_agree(one: State, other: State, id: Str) {
  require know_the_same(one, other, id)

  spec a = stored.recovery(one, id).coverage
  spec b = stored.recovery(other, id).coverage

  claim a.highest == b.highest and a.end() == b.end()

  prove every number: Number {
    knows(one, id, :reaches(number)) == knows(other, id, :reaches(number))
  }

  prove every number: Position {
    knows(one, id, :ends_from(number)) == knows(other, id, :ends_from(number))
  }
}

proof fn numbers_agree(one: State, other: State, id: Str, number: Position) {
  require know_the_same(one, other, id)

  claim stored.recovery(one, id).coverage.unseen.has(number)
    == stored.recovery(other, id).coverage.unseen.has(number)
  claim accounts.is_disputed(one.accounts, id, number)
    == accounts.is_disputed(other.accounts, id, number)

  prove knows(one, id, :seen(number)) == knows(other, id, :seen(number))

  // A dispute exceeds every other account, so any will do for a number that has none.
  prove every account in [one.accounts.row((id, number)), other.accounts.row((id, number))] {
    lesson = Lesson.exceeds(number, account else :mentioned("any"))
    knows(one, id, lesson) == knows(other, id, lesson)
  }
}

proof fn sightings_agree(one: State, other: State, id: Str, name: Name, number: Position) {
  require know_the_same(one, other, id)

  spec a = stored.department(one, id, name).sightings
  spec b = stored.department(other, id, name).sightings

  claim doubts.is_ruled_out(a, number) == doubts.is_ruled_out(b, number)
  claim doubts.has_change_at(a, number) == doubts.has_change_at(b, number)

  prove every sighting: Sighting {
    knows(one, id, :sighted(name, sighting)) == knows(other, id, :sighted(name, sighting))
  }

  doubts.rule_out_the_same(a, b, number)
}
