// Who may do what. Each caller sends a token from one of three settings, which decides their role.
import error
import settings
import server/auth
import server/config
import server/http
import server/verbs

// A manager may do all that an operator may.
pub const scale_role = 0
pub const operator_role = 1
pub const manager_role = 2

pub type Operator = verbs.HasRole<Text, operator_role>
pub type Manager = http.Staff<Text>

// Only a scale may post a weight, so that nobody can type in bags to make a lot pass.
pub check Scale { pub readonly caller: http.SignedIn<Text> }

pub Scale is verbs.Caller<Text> {
  checks = ["scale"]

  fn admit(take by: http.SignedIn<Text>, _given: (), edit _tx: verbs.NoDatabase) -> Scale {
    if by.role != scale_role { fail error.forbidden("only a scale may post weights") }
    Scale { caller: by }
  }
}

pub type Callers { scales: config.Tokens, operators: config.Tokens, managers: config.Tokens }

pub fn Callers.from_settings() -> Callers {
  scales = config.tokens_from_env("SCALE_TOKENS")
  managers = config.tokens_from_env("MANAGER_TOKENS")
  operators = config.tokens_from_env("OPERATOR_TOKENS")
  if have_a_caller_in_common(scales, operators) or have_a_caller_in_common(scales, managers) {
    fail settings.invalid("SCALE_TOKENS", "shares a name or a token with another role")
  }

  if have_a_caller_in_common(operators, managers) {
    fail settings.invalid("OPERATOR_TOKENS", "shares a name or a token with another role")
  }

  Callers { scales, operators, managers }
}

// Callers with one name would share their idempotency keys, and so each other's replies.
fn have_a_caller_in_common(a: config.Tokens, b: config.Tokens) -> Bool {
  a.overlaps(b) or a.names().any(name => b.has(name))
}

pub fn Callers.sign_in(self, request: http.SignInRequest) -> auth.SignIn<Text> {
  token = request.bearer()
  if auth.verify_token(token, @scales) is some(proof) { return auth.by_proof(proof, scale_role) }
  if auth.verify_token(token, @operators) is some(proof) {
    return auth.by_proof(proof, operator_role)
  }

  auth.by_proof(auth.verify_token(token, @managers), manager_role)
}
