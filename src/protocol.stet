// Reads a client's line as a request.
import ./groups { Group }
import ./minutes { Minute, Wait }
import ./rejection { Rejection }
import ./resort { Level, Name }
import ./state { Update }
import ./users { Role }

pub type Request =
  | ping
  | status(name: Name)
  | who(name: Name)
  | publish(name: Name, update: Update)
  | what_if(name: Name, update: Update)
  | report(name: Name, group: Group)
  | go(name: Name)
  | done(name: Name)
  | dismiss(guide: Name, name: Name)

pub fn Request.is_allowed_for(self, role: Role) -> Bool {
  match self {
    :ping | :status(_) | :who(_) => true
    :publish(_, _) | :what_if(_, _) | :dismiss(_, _) => role is :operator
    :report(_, _) | :go(_) | :done(_) => role is :guide
  }
}

// Reads a connection's first line, and returns the role and the token that it gives.
pub fn parse_login(line: [u8]) -> (Role, Text) {
  text = line.utf8() else fail Rejection.login_first
  ["LOGIN", role, token] = text.words().list() else fail Rejection.login_first
  (Role.from_name(role) else fail Rejection.login_first, token)
}

pub fn parse(line: [u8]) -> Request {
  text = line.utf8() else fail Rejection.unknown_command
  parse_words(text.words().list())
}

fn parse_words(words: [Str]) -> Request {
  match words {
    ["PING"] => :ping
    ["STATUS", name] => :status(parse_name(name))
    ["WHO", name] => :who(parse_name(name))
    ["CLOSE" | "OPEN" | "WAIT" | "LAST", ..] => {
      (name, update) = parse_update(words)
      :publish(name, update)
    }
    ["WHATIF", ..] => {
      (name, update) = parse_update(words[1..])
      :what_if(name, update)
    }
    ["GROUP", name, position, home, level] => :report(parse_name(name), Group {
      position: parse_name(position),
      home: parse_name(home),
      level: Level.from_name(level) else fail Rejection.bad_level,
    })
    ["GO", name] => :go(parse_name(name))
    ["DONE", name] => :done(parse_name(name))
    ["DISMISS", guide, name] => :dismiss(parse_name(guide), parse_name(name))
    ["PING" | "STATUS" | "WHO" | "GROUP" | "GO" | "DONE" | "DISMISS", ..] =>
      fail Rejection.bad_arguments
    else => fail Rejection.unknown_command
  }
}

fn parse_update(words: [Str]) -> (Name, Update) {
  update: Update = match words {
    ["CLOSE", _] => :close
    ["OPEN", _] => :open
    ["WAIT", _, wait] => :wait(parse_wait(wait), none)
    ["WAIT", _, wait, from] => :wait(parse_wait(wait), parse_name(from))
    ["LAST", _, last] => :last(parse_time(last), none)
    ["LAST", _, last, from] => :last(parse_time(last), parse_name(from))
    else => fail Rejection.bad_arguments
  }

  (parse_name(words[1]), update)
}

fn parse_name(word: Str) -> Name { Name.of(word) else fail Rejection.bad_name }

fn parse_time(word: Str) -> Minute { minutes.parse_time(word) else fail Rejection.bad_time }

fn parse_wait(word: Str) -> Wait {
  number = word.parse_digits(10) else fail Rejection.bad_minutes
  Wait.of(number) else fail Rejection.bad_minutes
}
