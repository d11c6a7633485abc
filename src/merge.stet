// How one grant comes out of merging a recovery with the returning main directory.
import json { Json }
import ./decision { Facts, Status }

// One site has the grant and the other withdrew it. It doesn't work in the merged directory.
pub type Conflict =
  | withdrawn_in_journal    // The main directory has what a fragment withdrew.
  | withdrawn_in_emergency  // The main directory has what a supervisor withdrew.
  | withdrawn_at_main       // A supervisor kept what the main site has taken away.

pub Conflict is Json

fn is_kept(facts: Facts) -> Bool {
  facts.has_emergency_grant() and facts.emergency.grant?.kept is not none
}

pub fn conflict(facts: Facts, is_at_main: Bool) -> Conflict? {
  if is_kept(facts) {
    return if facts.is_restored() and not is_at_main { :withdrawn_at_main } else { none }
  }

  if not is_at_main { return none }
  if facts.emergency.withdrawal is not none { return :withdrawn_in_emergency }

  // The main directory doesn't say when it got the grant, so that may be older than the withdrawal.
  if facts.is_withdrawn() { :withdrawn_in_journal } else { none }
}

spec fn is_marked_kept(facts: Facts) -> Bool {
  facts.emergency.grant is some(given) and given.kept is not none
}

pub fn merged(facts: Facts, is_at_main: Bool) -> Status {
  // An emergency grant that nobody kept gives nothing, and doesn't outweigh a withdrawal.
  claim if result.is_allowed and not is_marked_kept(facts) {
    is_at_main and facts.emergency.withdrawal is none
  }

  // A fragment's withdrawal is undone only by a newer grant, or by an override that was kept.
  claim if result.is_allowed and facts.standing.withdrawn_at > 0 {
    facts.is_granted_after(facts.standing.withdrawn_at)
      or (facts.is_overridden() and is_marked_kept(facts))
  }

  // What the main site has taken away stays away, even if it was kept.
  claim if facts.is_restored() and not is_at_main { not result.is_allowed }

  // Nobody loses what the main directory has, or what was kept, without a conflict being listed.
  claim if is_at_main or (facts.is_overridden() and is_marked_kept(facts)) {
    result.is_allowed == (conflict(facts, is_at_main) is none)
  }

  claim (result is :conflict) == (conflict(facts, is_at_main) is not none)

  // There's no conflict where nothing was withdrawn.
  claim if facts.standing.withdrawn_at == 0
      and facts.emergency.withdrawal is none
      and (is_at_main or not facts.is_restored()) {
    result is not :conflict
  }

  if conflict(facts, is_at_main) is not none { return :conflict }
  if is_at_main { return :held }
  if is_kept(facts) { return :kept }
  if facts.emergency.grant is not none { return :ended }
  is_withdrawn =
    facts.is_restored() or facts.is_withdrawn() or facts.emergency.withdrawal is not none
  if is_withdrawn { :withdrawn } else { :no_grant }
}
