// A supervisor's order that none of a person's grants may work.
import json { Json }
import ./callers { Signature }
import ./emergency { Reason }

pub data Lifting { signed: Signature, reason: Reason }

pub data Bar { signed: Signature, reason: Reason, lifted: Lifting? = none }
pub Bar is Json { writes_null = true }
