// Reads a client's line as a request.
import ./rejection { Rejection }
import ./resort { Name }
import ./state { Update }

pub type Request = status(name: Name) | publish(name: Name, update: Update)

pub fn parse(line: [u8]) -> Request {
  text = line.utf8() else fail Rejection.unknown_command
  match text.words().list() {
    ["STATUS", name] => :status(parse_name(name))
    ["CLOSE", name] => :publish(parse_name(name), :close)
    ["OPEN", name] => :publish(parse_name(name), :open)
    ["STATUS" | "CLOSE" | "OPEN", ..] => fail Rejection.bad_arguments
    else => fail Rejection.unknown_command
  }
}

fn parse_name(word: Str) -> Name { Name.of(word) else fail Rejection.bad_name }
