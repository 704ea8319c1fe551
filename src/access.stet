// Who may call the service. Operators are the server library's staff. A node's token only lets it
// check in as itself, since a false report could get another node's copy dropped.
import server/auth
import server/config
import server/http

const node_role = 0
pub const operator_role = 1

pub type Tokens { operators: config.Tokens, nodes: config.Tokens }

pub fn read_tokens() -> Tokens {
  Tokens {
    operators: config.tokens_from_env("OPERATOR_TOKENS"),
    nodes: config.tokens_from_env("NODE_TOKENS"),
  }
}

pub fn Tokens.sign_in(self, request: http.SignInRequest) -> auth.SignIn<Text> {
  if auth.verify_token(request.bearer(), @nodes) is some(proof) {
    return auth.by_proof(proof, node_role)
  }

  auth.by_proof(auth.verify_token(request.bearer(), @operators), operator_role)
}

pub fn is_node(caller: http.SignedIn<Text>, name: Str) -> Bool {
  caller.role == node_role and caller.id == name
}
