// Why an operator or a supervisor made a change.
import json { Json }
import ./callers { Signature }

pub type Reason = Text where not it.is_blank() and it.size <= 500, "must be 1 to 500 bytes of text"

pub data SignedReason is Json { signed: Signature, reason: Reason }
