// Whether a grant works, decided from plain facts.
import json { Json }
import ./doubts { Trust }
import ./emergency { Emergency }
import ./grants { Position }
import ./journal { Standing }

pub table Status | is_allowed: Bool {
  held           | true
  emergency      | true
  limited        | false  // It's held, but isn't essential, and its department is in doubt.
  withdrawn      | false
  no_grant       | false
  barred         | false  // Every grant of a barred person, until the return.

  // These only come after the return to the main site.
  kept           | true
  ended          | false
  conflict       | false

  // Every grant of a closed recovery.
  closed         | false
}

pub Status is Json

// All that a recovery knows about one grant.
pub data Facts {
  snapshot_at: Position,
  is_in_snapshot: Bool,
  standing: Standing,
  is_grant_undisputed: Bool,  // No fragments disagree about the newest granting entry's number.
  // Some number after the withdrawal, up to and including the snapshot's, is in no fragment.
  has_gap_to_snapshot: Bool,
  is_essential: Bool,
  emergency: Emergency,
  is_barred: Bool,  // A bar on its holder stands.
}

// Whether the snapshot and the fragments leave the grant in place. The snapshot has the last word
// on grants up to its own number: one that it lacks was withdrawn, even if that entry is lost. But
// a backup takes time, so one that it has may have been read before an earlier-numbered withdrawal.
pub fn Facts.is_restored(self) -> Bool {
  claim result == @outlasts_withdrawals()

  Standing { granted_at, withdrawn_at } = @standing
  if not @is_in_snapshot and granted_at <= @snapshot_at { return false }
  withdrawn_at == 0
    or (granted_at > withdrawn_at and @is_grant_undisputed)
    or (@is_in_snapshot and @has_gap_to_snapshot)
}

// Whether a fragment withdraws the grant, and nothing newer gives it back.
pub fn Facts.is_withdrawn(self) -> Bool {
  claim result == @stays_withdrawn()

  @standing.withdrawn_at > 0 and not @is_restored()
}

// Whether an emergency grant is in force. One stops if a withdrawal turns up that its supervisor
// didn't know of.
pub fn Facts.has_emergency_grant(self) -> Bool {
  claim result == @is_given()

  given = @emergency.grant else return false
  not @is_withdrawn() or given.overrides >= @standing.withdrawn_at
}

// ## The same rules, in terms for claims
// These call none of the functions above, so that one slip can't change both.

// Whether a supervisor granted it while knowing of the journal's latest withdrawal.
pub spec fn Facts.is_overridden(self) -> Bool {
  @emergency.grant is some(given) and given.overrides >= @standing.withdrawn_at
}

// Whether the newest granting entry is undisputed and follows the latest withdrawal, or the
// snapshot may have the grant from a later entry that nobody has.
pub spec fn Facts.is_granted_again(self) -> Bool {
  (@standing.granted_at > @standing.withdrawn_at and @is_grant_undisputed)
    or (@is_in_snapshot and @has_gap_to_snapshot)
}

// Checks `is_restored`: the snapshot or a later entry has the grant, and any withdrawal is undone.
pub spec fn Facts.outlasts_withdrawals(self) -> Bool {
  (@is_in_snapshot or @standing.granted_at > @snapshot_at)
    and (@standing.withdrawn_at == 0 or @is_granted_again())
}

// Checks `is_withdrawn`: a fragment has a withdrawal that nothing newer makes up for.
pub spec fn Facts.stays_withdrawn(self) -> Bool {
  @standing.withdrawn_at > 0 and not @outlasts_withdrawals()
}

// Checks `has_emergency_grant`: there's an emergency grant, and no withdrawal stands that its
// supervisor didn't know of.
pub spec fn Facts.is_given(self) -> Bool {
  @emergency.grant is not none and (@is_overridden() or not @stays_withdrawn())
}

// ## The decision

// Decides until the return. After that, merge.stet does.
pub fn decide(facts: Facts, trust: Trust) -> Status {
  claim (result is :barred) == facts.is_barred

  // A withdrawal is undone only by a newer grant, or on purpose.
  claim if result.is_allowed and facts.standing.withdrawn_at > 0 {
    facts.is_granted_again() or facts.is_overridden()
  }

  claim if result.is_allowed and facts.emergency.grant is none {
    // An entry from before the snapshot never brings back what the snapshot lacks.
    (facts.is_in_snapshot or facts.standing.granted_at > facts.snapshot_at)
      // A limited department has only its essential grants.
      and (facts.is_essential or trust is not :limited)
      and facts.emergency.withdrawal is none
  }

  // Apart from that, nobody loses a grant that wasn't withdrawn.
  claim if facts.emergency.withdrawal is none and (facts.is_essential or trust is not :limited) {
    if facts.outlasts_withdrawals() and not facts.is_barred { result.is_allowed }
  }

  claim if facts.is_overridden() and not facts.is_barred { result.is_allowed }
  claim (result is :emergency) == (facts.is_given() and not facts.is_barred)

  if facts.is_barred { return :barred }
  if facts.has_emergency_grant() { return :emergency }
  if facts.is_withdrawn() or facts.emergency.withdrawal is not none { return :withdrawn }
  if not facts.is_restored() { return :no_grant }
  if trust is :limited and not facts.is_essential { :limited } else { :held }
}
