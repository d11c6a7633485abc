// Who may call. Tokens come from a file at the recovery site, and never from the directory that's
// being restored, which can't be trusted yet.
import error
import json { Json }
import server/auth
import server/config
import server/http { SignedIn }
import server/saved_state { Tx }
import server/verbs

// Roles don't include one another, so that whoever loads the data can't also vouch for it. Every
// role may read.
pub const operator_role = 1
pub const supervisor_role = 2

pub check Operator { pub caller: SignedIn<Text> }

pub Operator is verbs.Caller<Text> {
  checks = ["operator"]
  fn admit(take by: SignedIn<Text>, _given: (), edit _tx: verbs.NoDatabase) -> Operator {
    if by.role != operator_role { fail error.forbidden(code: "operators_only") }
    Operator { caller: by }
  }
}

pub check Supervisor { pub caller: SignedIn<Text> }

pub Supervisor is verbs.Caller<Text> {
  checks = ["supervisor"]
  fn admit(take by: SignedIn<Text>, _given: (), edit _tx: verbs.NoDatabase) -> Supervisor {
    if by.role != supervisor_role { fail error.forbidden(code: "supervisors_only") }
    Supervisor { caller: by }
  }
}

// Who did something, and when.
pub data Signature is Json { by: Text, at: Moment }

pub fn signature(tx: Tx) -> Signature { Signature { by: tx.user_id, at: tx.now } }

pub fn sign_in(request: http.SignInRequest) -> auth.SignIn<Text> {
  auth.by_token(request.bearer(), config.LiveTokens.tokens().value)
}
