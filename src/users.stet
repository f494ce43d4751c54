// Who may sign in, and as what.
import net
import server/auth_throttle
import server/config
import ./rejection { Rejection }
import ./resort { Name }

pub type Role = guide | operator

// Only signing in makes one of these.
pub type User { pub readonly name: Name, pub readonly role: Role }

pub type Users { guides: config.Tokens, operators: config.Tokens }

// Reads the `name:token` pairs in GUIDES and OPERATORS.
pub fn Users.from_env() -> Users {
  guides = config.tokens_from_env("GUIDES")
  operators = config.tokens_from_env("OPERATORS")
  if guides.overlaps(operators) {
    fail config.exit_error(2, "a token is in both GUIDES and OPERATORS")
  }

  if (guides.names() + operators.names()).any(name => Name.of(name) is none) {
    fail config.exit_error(2, "each name in GUIDES and OPERATORS is one word of up to 64 bytes")
  }

  Users { guides, operators }
}

// The client names its role, since a try against the other role's tokens would count as a guess.
pub fn Users.sign_in(self, socket: net.Conn, role: Role, token: Str) -> User {
  outcome = match role {
    :guide => auth_throttle.verify_token_text(socket, token, @guides)
    :operator => auth_throttle.verify_token_text(socket, token, @operators)
  }

  match outcome {
    :valid(name) => User { name: Name.of(name) else panic("from_env checked the names"), role }
    :invalid => fail Rejection.bad_token
    :try_later => fail Rejection.try_later
  }
}
