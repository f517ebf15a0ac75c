// Who is calling. One team shares every device, so a caller's role is all that matters.
import settings
import server/auth
import server/config
import server/http

// In order of rank, since the library knows a role by its number.
pub type Role = tool | engineer

// A handler's first parameter is one of these.
pub type Engineer = http.Staff<Text>
pub type EngineerOrTool = http.SignedIn<Text>

pub type Tokens { engineers: config.Tokens, tools: config.Tokens }

pub fn Tokens.from_settings() -> Tokens {
  Tokens {
    engineers: config.tokens_from_env("ENGINEER_TOKENS"),
    tools: if settings.has("TOOL_TOKENS") {
      config.tokens_from_env("TOOL_TOKENS")
    } else {
      config.empty_tokens()
    },
  }
}

// Tools come first, so that a token that's in both lists by mistake gets the lesser role.
pub fn Tokens.sign_in(self, request: http.SignInRequest) -> auth.SignIn<Text> {
  if auth.verify_token(request.bearer(), @tools) is some(tool) {
    return auth.by_proof(tool, Int(Role.tool))
  }

  auth.by_proof(auth.verify_token(request.bearer(), @engineers), Int(Role.engineer))
}
