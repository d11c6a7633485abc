// A supervisor's order that none of a person's grants may work.
import json { Json }
import ./callers { Signature }
import ./reasons { Reason, SignedReason }

pub data Bar { signed: Signature, reason: Reason, lifted: SignedReason? = none }
pub Bar is Json { writes_null = true }
