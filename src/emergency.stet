// What supervisors have done to one grant while the main site was away.
import json { Json }
import ./callers { Signature }
import ./grants { Position }
import ./reasons { Reason, SignedReason }

pub data EmergencyGrant is Json {
  signed: Signature,
  reason: Reason,
  overrides: Position,  // The journal's withdrawal that the supervisor knowingly overrode, or 0.
  kept: Signature? = none,
}

pub data CancelledGrant { grant: EmergencyGrant, cancellation: SignedReason }

// If there's a withdrawal and a grant, `State.rules` sees to it that the grant is the later. The
// withdrawal stays, to apply again when that ends.
pub data Emergency {
  withdrawal: SignedReason? = none,
  grant: EmergencyGrant? = none,
  // A grant moves here when it's cancelled, so that it can be shown, and decides nothing.
  cancelled: CancelledGrant? = none,
} where grant is none or cancelled is none
