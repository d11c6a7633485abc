// The route by which an operator puts right a journal's end that was typed too high.
import error
import json { Json }
import server/http { Request, Response }
import server/verbs { Verbs }
import ./callers { Operator }
import ./emergency { Reason }
import ./grants { Position }
import ./lookup
import ./state { database, Correction, State }

pub fn add_routes(edit router: http.Router<Text>) {
  router.write("POST /recoveries/:id/correct", add_correction)
}

data NewCorrection is Json { wrong: Position, right: Position, reason: Reason }
  where right < wrong, "right must be less than wrong"

fn add_correction(operator: Operator, request: Request, id: Str, new: NewCorrection) -> Response {
  NewCorrection { wrong, right, reason } = new
  database.write(request, operator.caller, (state, tx) => {
    correct_end(edit state, id, Correction { wrong, right, reason, signed: callers.signature(tx) })
    tx.log_after_commit("{tx.user_id} corrected the journal's end from {wrong} to {right}")
    http.empty(204)
  })
}

pub fn correct_end(edit state: State, id: Str, correction: Correction) {
  Correction { wrong, right, .. } = correction
  var recovery = lookup.ongoing_recovery(state, id)
  if recovery.coverage.end() != wrong {
    fail error.conflict("wrong isn't the recovery's journal_end", code: "not_the_end")
  }

  if recovery.coverage.highest > right {
    fail error.conflict("the journal is known to go past right", code: "journal_goes_further")
  }

  recovery.coverage.ends.swap_remove(wrong)
  recovery.coverage.ends.add(right)
  recovery.correction = correction
  recovery.revision += 1
  state.recoveries.put(id, recovery)
}
