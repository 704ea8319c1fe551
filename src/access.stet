// Who may call the service. Operators are the server library's staff.
import server/auth
import server/config
import server/http

pub const operator_role = 1

pub type Tokens { operators: config.Tokens }

pub fn read_tokens() -> Tokens {
  Tokens { operators: config.tokens_from_env("OPERATOR_TOKENS") }
}

pub fn Tokens.sign_in(self, request: http.SignInRequest) -> auth.SignIn<Text> {
  auth.by_proof(auth.verify_token(request.bearer(), @operators), operator_role)
}
