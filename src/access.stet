// Who may call. Finance staff read the totals and report to the states, and tills, which are the
// company's own selling systems, change cards. Each has a bearer token from a setting.
import error
import settings
import server/auth
import server/config
import server/http { SignedIn }
import server/verbs { NoDatabase }

const till_role = 1
const finance_role = 2

pub type Tokens { finance: config.Tokens, tills: config.Tokens }

pub fn tokens_from_settings() -> Tokens {
  finance = config.tokens_from_env("FINANCE_TOKENS")
  tills = config.tokens_from_env("TILL_TOKENS")
  if finance.overlaps(tills) or finance.names().any(name => tills.has(name)) {
    fail settings.invalid("TILL_TOKENS", "can't share a name or a token with FINANCE_TOKENS")
  }

  Tokens { finance, tills }
}

pub fn Tokens.sign_in(self, request: http.SignInRequest) -> auth.SignIn<Text> {
  if auth.verify_token(request.bearer(), @finance) is some(proof) {
    return auth.by_proof(proof, finance_role)
  }

  auth.by_proof(auth.verify_token(request.bearer(), @tills), till_role)
}

pub check Till { pub readonly caller: SignedIn<Text> }

pub Till is verbs.Caller<Text> {
  checks = ["till"]
  fn admit(take by: SignedIn<Text>, _: (), edit _tx: NoDatabase) -> Till {
    claim succeeds == (by.role == till_role)

    if by.role != till_role { fail error.forbidden() }
    Till { caller: by }
  }
}

pub check Finance { pub readonly caller: SignedIn<Text> }

pub Finance is verbs.Caller<Text> {
  checks = ["finance"]
  fn admit(take by: SignedIn<Text>, _: (), edit _tx: NoDatabase) -> Finance {
    claim succeeds == (by.role == finance_role)

    if by.role != finance_role { fail error.forbidden() }
    Finance { caller: by }
  }
}
