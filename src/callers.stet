// Who may call. Tokens come from a file at the recovery site, and never from the directory that's
// being restored, which can't be trusted yet.
import error
import server/auth
import server/config
import server/http { SignedIn }
import server/verbs

// Roles don't include one another, so that whoever loads the data can't also vouch for it. Every
// role may read.
pub const operator_role = 1

pub check Operator { pub caller: SignedIn<Text> }

pub Operator is verbs.Caller<Text> {
  checks = ["operator"]
  fn admit(take by: SignedIn<Text>, _given: (), edit _tx: verbs.NoDatabase) -> Operator {
    if by.role != operator_role { fail error.forbidden(code: "operators_only") }
    Operator { caller: by }
  }
}

pub fn sign_in(request: http.SignInRequest) -> auth.SignIn<Text> {
  auth.by_token(request.bearer(), config.LiveTokens.tokens().value)
}
