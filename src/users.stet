// Who may sign in, and as what.
import json
import net
import settings
import server/auth_throttle
import server/config
import ./rejection { Rejection }
import ./resort { Name }

const min_token_size = 16

pub type Role = guide | operator

// Only signing in makes one of these.
pub type User { pub readonly name: Name, pub readonly role: Role }

pub type Users { guides: config.Tokens, operators: config.Tokens }

// Reads the `name:token` pairs in GUIDES and OPERATORS.
pub fn Users.from_env() -> Users {
  guides = read_tokens("GUIDES")
  operators = read_tokens("OPERATORS")
  if guides.overlaps(operators) {
    fail config.exit_error(2, "a token is in both GUIDES and OPERATORS")
  }

  if (guides.names() + operators.names()).any(name => Name.of(name) is none) {
    fail config.exit_error(2, "each name in GUIDES and OPERATORS is one word of up to 64 bytes")
  }

  Users { guides, operators }
}

// The library only warns of a short token, and keeps just its hash, so the setting is read twice.
fn read_tokens(name: Literal) -> config.Tokens {
  if settings.secret(name) is some(value) {
    sizes = token_sizes(value.expose()) catch json.Error(_) {
      fail config.exit_error(2, "{name} has to be name:token pairs, or valid JSON")
    }

    if sizes.any(size => size < min_token_size) {
      fail config.exit_error(2, "{name} has a token under {min_token_size} bytes, the minimum")
    }
  }

  config.tokens_from_env(name)
}

// The value is either `name:token` pairs, or a JSON object that maps each token to a name.
fn token_sizes(value: Str) -> List<Size> {
  if value.trim().starts_with("\{") {
    return json.decode<Map<Text, Text>>(value).keys().map(token => token.size)
  }

  value.split(',').filter_map(pair => pair.cut(':').1?.size)
}

// The client names its role, since a try against the other role's tokens would count as a guess.
pub fn Users.sign_in(self, socket: net.Conn, role: Role, token: Str) -> User {
  outcome = match role {
    :guide => auth_throttle.verify_token_text(socket, token, @guides)
    :operator => auth_throttle.verify_token_text(socket, token, @operators)
  }

  match outcome {
    :valid(name) => User { name: Name.of(name) else panic("from_env checked the names"), role }
    :invalid => fail Rejection.bad_token
    :try_later => fail Rejection.try_later
  }
}
