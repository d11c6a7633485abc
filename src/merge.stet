// How one grant comes out of merging a recovery with the returning main directory.
import json { Json }
import ./decision { Facts, Status }
import ./doubts { Trust }
import ./emergency { Emergency }

// The two sites disagree about the grant or its holder. It doesn't work in the merged directory.
pub type Conflict =
  | withdrawn_in_journal  // The main directory has what a fragment withdrew.
  | withdrawn_in_emergency  // The main directory has what a supervisor withdrew.
  | withdrawn_at_main  // A supervisor kept what the main site has taken away.
  | holder_barred  // The main directory has it or a supervisor kept it, and its holder is barred.
  | holder_left  // A supervisor kept it, and its holder is gone from the main site.

pub Conflict is Json

// What the main directory shows of one grant.
pub data AtMain {
  has_grant: Bool,
  // The snapshot or an entry names its holder, and no grant in the main directory shows that they
  // stayed. This is only looked up for a grant that was kept.
  has_holder_left: Bool,
}

pub spec fn is_marked_kept(facts: Facts) -> Bool {
  facts.emergency.grant is some(given) and given.kept is not none
}

// Whether a supervisor kept an emergency grant, and no withdrawal has stopped it.
pub spec fn is_kept_in_force(facts: Facts) -> Bool { is_marked_kept(facts) and facts.is_given() }

// Whether one site has the grant, and the other withdrew it.
spec fn is_withdrawn_by_one(facts: Facts, main: AtMain) -> Bool {
  if main.has_grant {
    not is_kept_in_force(facts)
      and (facts.stays_withdrawn() or facts.emergency.withdrawal is not none)
  } else {
    is_marked_kept(facts) and (facts.outlasts_withdrawals() or not facts.is_given())
  }
}

// What each kind means. Where a supervisor and a fragment both withdrew, the supervisor is named.
pub spec fn Conflict.describes(self, facts: Facts, main: AtMain) -> Bool {
  is_contested = main.has_grant and not is_kept_in_force(facts)
  match self {
    :withdrawn_in_journal =>
      is_contested and facts.stays_withdrawn() and facts.emergency.withdrawal is none
    :withdrawn_in_emergency => is_contested and facts.emergency.withdrawal is not none
    :withdrawn_at_main => is_marked_kept(facts)
      and not main.has_grant
      and (facts.outlasts_withdrawals() or not facts.is_given())
    :holder_barred => facts.is_barred
      and (main.has_grant or is_marked_kept(facts))
      and not is_withdrawn_by_one(facts, main)
    :holder_left => is_marked_kept(facts)
      and main.has_holder_left
      and not facts.is_barred
      and not is_withdrawn_by_one(facts, main)
  }
}

pub spec fn is_in_conflict(facts: Facts, main: AtMain) -> Bool {
  Conflict.withdrawn_in_journal.describes(facts, main)
    or Conflict.withdrawn_in_emergency.describes(facts, main)
    or Conflict.withdrawn_at_main.describes(facts, main)
    or Conflict.holder_barred.describes(facts, main)
    or Conflict.holder_left.describes(facts, main)
}

fn is_kept(facts: Facts) -> Bool {
  facts.has_emergency_grant() and facts.emergency.grant?.kept is not none
}

// Whether a grant that the main directory has counts against `holder_left`. One that the journal
// withdrew may just have been overlooked when they left.
pub fn shows_holder_stayed(facts: Facts) -> Bool { not facts.is_withdrawn() or is_kept(facts) }

pub fn conflict(facts: Facts, main: AtMain) -> Conflict? {
  claim every kind: Conflict { (result == kind) == kind.describes(facts, main) }
  claim (result is not none) == is_in_conflict(facts, main)

  if withdrawal_conflict(facts, main) is some(kind) { return kind }
  if facts.is_barred {
    return if main.has_grant or is_kept(facts) { :holder_barred } else { none }
  }

  if is_kept(facts) and main.has_holder_left { :holder_left } else { none }
}

fn withdrawal_conflict(facts: Facts, main: AtMain) -> Conflict? {
  if is_kept(facts) {
    return if facts.is_restored() and not main.has_grant { :withdrawn_at_main } else { none }
  }

  if not main.has_grant {
    // If it was kept, a withdrawal that its supervisor didn't know of has stopped it.
    return if facts.emergency.grant?.kept is none { none } else { :withdrawn_at_main }
  }

  if facts.emergency.withdrawal is not none { return :withdrawn_in_emergency }

  // The main directory doesn't say when it got the grant, so that may be older than the withdrawal.
  if facts.is_withdrawn() { :withdrawn_in_journal } else { none }
}

pub fn merged(facts: Facts, main: AtMain) -> Status {
  claim if facts.is_barred { not result.is_allowed }

  // An emergency grant that nobody kept gives nothing, and doesn't outweigh a withdrawal.
  claim if result.is_allowed and not is_marked_kept(facts) {
    main.has_grant and facts.emergency.withdrawal is none
  }

  // A fragment's withdrawal is undone only by a newer grant, or by an override that was kept.
  claim if result.is_allowed and facts.standing.withdrawn_at > 0 {
    facts.is_granted_again() or (facts.is_overridden() and is_marked_kept(facts))
  }

  // What the main site has taken away stays away, even if it was kept.
  claim if facts.outlasts_withdrawals() and not main.has_grant { not result.is_allowed }

  // Nobody loses what the main directory has, or what was kept, without a conflict being listed.
  claim if main.has_grant or is_marked_kept(facts) {
    result.is_allowed == not is_in_conflict(facts, main)
  }

  claim (result is :conflict) == is_in_conflict(facts, main)

  // An emergency grant that the main directory lacks is kept, ended or in conflict.
  claim (result is :kept)
    == (is_kept_in_force(facts)
      and not main.has_grant
      and not facts.outlasts_withdrawals()
      and not facts.is_barred
      and not main.has_holder_left)
  claim (result is :ended)
    == (facts.emergency.grant is not none and not is_marked_kept(facts) and not main.has_grant)

  // There's no conflict where nothing was withdrawn, and its holder isn't in question.
  claim if facts.standing.withdrawn_at == 0
      and facts.emergency.withdrawal is none
      and not facts.is_barred
      and not main.has_holder_left
      and (main.has_grant or not facts.outlasts_withdrawals()) {
    result is not :conflict
  }

  if conflict(facts, main) is not none { return :conflict }
  if main.has_grant { return :held }
  if is_kept(facts) { return :kept }
  if facts.emergency.grant is not none { return :ended }
  is_withdrawn =
    facts.is_restored() or facts.is_withdrawn() or facts.emergency.withdrawal is not none
  if is_withdrawn { :withdrawn } else { :no_grant }
}

pub proof fn cancelled_grant_decides_nothing(facts: Facts, trust: Trust, main: AtMain) {
  spec without = Facts { ..facts, emergency: Emergency { ..facts.emergency, cancelled: none } }

  claim decision.decide(facts, trust) == decision.decide(without, trust)
  claim merged(facts, main) == merged(without, main)
  claim conflict(facts, main) == conflict(without, main)
  claim shows_holder_stayed(facts) == shows_holder_stayed(without)
}
