// Whether a grant works, decided from plain facts.
import json { Json }

pub table Status | is_allowed: Bool {
  held           | true
  no_grant       | false
}

pub Status is Json

// All that a recovery knows about one grant.
pub data Facts { is_in_snapshot: Bool }

pub fn decide(facts: Facts) -> Status {
  if facts.is_in_snapshot { :held } else { :no_grant }
}
