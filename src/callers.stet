// Who is calling, and what they may do. Every caller has a bearer token from a setting.
import error
import settings
import server/auth
import server/config
import server/http { SignedIn }
import server/rules
import server/verbs
import ./topology { Name }

pub const engineer_role = 1

pub type Engineer = http.Staff<Text>

pub type Tokens { engineers: config.Tokens, edges: config.Tokens, centers: config.Tokens }

pub fn tokens_from_env() -> Tokens {
  engineers = config.tokens_from_env("ENGINEER_TOKENS")
  edges = if settings.has("EDGE_TOKENS") {
    config.tokens_from_env("EDGE_TOKENS")
  } else {
    config.empty_tokens()
  }

  centers = if settings.has("CENTER_TOKENS") {
    config.tokens_from_env("CENTER_TOKENS")
  } else {
    config.empty_tokens()
  }

  if engineers.overlaps(edges) or engineers.overlaps(centers) or edges.overlaps(centers) {
    fail settings.invalid(
      "ENGINEER_TOKENS",
      "it, EDGE_TOKENS and CENTER_TOKENS can't share a token",
    )
  }

  Tokens { engineers, edges, centers }
}

// Ids have a prefix, since an edge and a center in one city may well have the same name.
pub fn Tokens.sign_in(self, request: http.SignInRequest) -> auth.SignIn<Text> {
  if auth.verify_token(request.bearer(), @engineers) is some(proof) {
    return auth.by_proof_lookup(proof, owner => :found("engineer:{owner.subject}", engineer_role))
  }

  if auth.verify_token(request.bearer(), @edges) is some(proof) {
    return auth.by_proof_lookup(proof, owner => :found("edge:{owner.subject}", 0))
  }

  proof = auth.verify_token(request.bearer(), @centers)
  auth.by_proof_lookup(proof, owner => :found("center:{owner.subject}", 0))
}

// Edges and centers write all day, and their writes are safe to repeat. Keeping their idempotency
// keys would fill the memory, and answer a repeated report with old splits.
fn reporter(by: http.SignedIn<Text>) -> rules.Actor<Text> {
  rules.caller(by).ignore_idempotency_key()
}

// The edge that the path names, or an engineer acting for it.
pub check ForEdge { pub by: rules.Actor<Text>, pub edge: Name }

pub data EdgePath { edge: Name }

pub ForEdge is verbs.Caller<Text> {
  checks = ["that edge or an engineer"]
  fn admit(take by: http.SignedIn<Text>, given: EdgePath, edit _tx: verbs.NoDatabase) -> ForEdge {
    if by.id != "edge:{given.edge}" and by.role < engineer_role { fail error.forbidden() }
    ForEdge { by: reporter(by), edge: given.edge }
  }
}

// The center that the path names, or an engineer acting for it.
pub check ForCenter { pub by: rules.Actor<Text>, pub center: Name }

pub data CenterPath { center: Name }

pub ForCenter is verbs.Caller<Text> {
  checks = ["that center or an engineer"]
  fn admit(
    take by: http.SignedIn<Text>,
    given: CenterPath,
    edit _tx: verbs.NoDatabase,
  ) -> ForCenter {
    if by.id != "center:{given.center}" and by.role < engineer_role { fail error.forbidden() }
    ForCenter { by: reporter(by), center: given.center }
  }
}
