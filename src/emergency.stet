// What supervisors have done to one grant while the main site was away.
import json { Json }
import ./callers { Signature }
import ./grants { Position }

pub type Reason = Text where not it.is_blank() and it.size <= 500, "must be 1 to 500 bytes of text"

pub data EmergencyGrant is Json {
  signed: Signature,
  reason: Reason,
  overrides: Position,  // The journal's withdrawal that the supervisor knowingly overrode, or 0.
  kept: Signature? = none,
}

pub data EmergencyWithdrawal is Json { signed: Signature, reason: Reason }

pub data Cancellation is Json { signed: Signature, reason: Reason }
pub data CancelledGrant { grant: EmergencyGrant, cancellation: Cancellation }

// If there's a withdrawal and a grant, `State.rules` sees to it that the grant is the later. The
// withdrawal stays, to apply again when that ends.
pub data Emergency {
  withdrawal: EmergencyWithdrawal? = none,
  grant: EmergencyGrant? = none,
  // A grant moves here when it's cancelled, so that it can be shown, and decides nothing.
  cancelled: CancelledGrant? = none,
} where grant is none or cancelled is none
