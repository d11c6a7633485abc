// The route by which an operator puts right a journal's end that was typed too high.
import error
import json { Json }
import server/http { Request, Response }
import server/verbs { Verbs }
import ./callers { Operator }
import ./coverage { Coverage }
import ./grants { Grant, Name, Position }
import ./lookup
import ./reasons { Reason }
import ./state { database, Correction, Recovery, State }
import ./stored

pub fn add_routes(edit router: http.Router<Text>) {
  router.write("POST /recoveries/:id/correct", add_correction)
}

data NewCorrection is Json { wrong: Position, right: Position, reason: Reason }
  where right < wrong, "right must be less than wrong"

fn add_correction(operator: Operator, request: Request, id: Str, new: NewCorrection) -> Response {
  NewCorrection { wrong, right, reason } = new
  database.write(request, operator.caller, (state, tx) => {
    correct_end(edit state, id, Correction { wrong, right, reason, signed: callers.signature(tx) })
    tx.log_after_commit("{tx.user_id} corrected the journal's end from {wrong} to {right}")
    http.empty(204)
  })
}

pub fn correct_end(edit state: State, id: Str, correction: Correction) {
  require correction.right < correction.wrong

  spec was = stored.recovery(old state, id)

  claim succeeds
    == (stored.is_ongoing(old state, id)
      and was.coverage.end() == correction.wrong
      and was.coverage.highest <= correction.right)

  // Rule 13: a refusal changes nothing.
  claim if fails { identical(state, old state) }

  // Rule 12: only this recovery's ends, revision and correction change.
  claim identical(state, State { ..old state, recoveries: state.recoveries })
  claim state.recoveries.differs_only_at((old state).recoveries, id)
  claim if succeeds {
    now = stored.recovery(state, id)
    coverage = Coverage { ..was.coverage, ends: now.coverage.ends }
    identical(now, Recovery { ..was, coverage, correction, revision: was.revision + 1 })
  }

  // `right` takes the place of `wrong`, and every other end stays.
  claim every end: Position {
    if succeeds {
      stored.recovery(state, id).coverage.ends.has(end)
        == (end == correction.right or (was.coverage.ends.has(end) and end != correction.wrong))
    }
  }

  // A gap stays just if `right` or another end reaches it.
  claim every number: Position {
    is_reached = number <= correction.right
      or any end in was.coverage.ends { end != correction.wrong and number <= end }
    if succeeds {
      stored.recovery(state, id).coverage.is_missing(was.snapshot_at, number)
        == (was.coverage.is_missing(was.snapshot_at, number) and is_reached)
    }
  }

  // Nobody loses access, and nothing that was withdrawn or barred comes back.
  claim every grant: Grant {
    before = lookup.agreed_status(old state, id, grant)
    after = lookup.agreed_status(state, id, grant)
    after == before or (before is :limited and after is :held)
  }

  Correction { wrong, right, .. } = correction
  var recovery = lookup.ongoing_recovery(state, id)
  if recovery.coverage.end() != wrong {
    fail error.conflict("wrong isn't the recovery's journal_end", code: "not_the_end")
  }

  if recovery.coverage.highest > right {
    fail error.conflict("the journal is known to go past right", code: "journal_goes_further")
  }

  recovery.coverage.ends.swap_remove(wrong)
  recovery.coverage.ends.add(right)
  recovery.correction = correction
  recovery.revision += 1
  state.recoveries.put(id, recovery)
}
