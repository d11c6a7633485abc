// What supervisors have done to one grant while the main site was away.
import json { Json }
import ./callers { Signature }
import ./grants { Position }

pub type Reason = Text where not it.is_blank() and it.size <= 500, "must be 1 to 500 bytes of text"

pub data EmergencyGrant is Json {
  signed: Signature,
  reason: Reason,
  overrides: Position,  // The journal's withdrawal that the supervisor knowingly overrode, or 0.
  kept: Signature? = none,
}

pub data EmergencyWithdrawal is Json { signed: Signature, reason: Reason }

// If there are both, `State.rules` sees to it that the grant is the later. The withdrawal stays, to
// apply again when that ends.
pub data Emergency { withdrawal: EmergencyWithdrawal? = none, grant: EmergencyGrant? = none }
