// The tokens with which the server will start.
import server/scenarios { checkpoint, program_is_running, send_sigterm, start }
import ./scene_steps { before_start, send, with_server }

with scenarios

// Expects a start with that value to be refused, and the message to show none of `parts`.
fn expect_refused(setting: Str, value: Str, parts: [Text]) {
  since = checkpoint()
  start(["{setting}={value}"])
  expect since.exit_codes() == [2] and not program_is_running() and since.output() == ""
  expect scenarios.count_files_containing("") == 1  // the map
  [message] = since.log_lines() else panic("one line should be logged")
  expect message.contains("{setting} has a token under 16 bytes")
  expect not parts.any(part => message.contains(part))
}

test "a token under 16 bytes stops the server from starting" {
  before_start(() => {
    expect_refused("GUIDES", "anna:the-token-of-anna,bo:the-token-of-bo", [
      "anna", "bo", "token-of",
    ])
    start(["GUIDES=anna:the-token-of-anna,bo:the-token-of-bob"])
    expect send("bo", "LOGIN guide the-token-of-bob") == "OK bo"
  })
}

test "an operator's token can't be a few digits, or empty" {
  value = each("olga:7351", `{"7351":"olga"}`, "olga:")
  before_start(() => expect_refused("OPERATORS", value, ["olga", "7351"]))
}

test "a token that would make a guide an operator stops the server from starting" {
  with_server(() => {
    send_sigterm()
    since = checkpoint()
    start(["OPERATORS=olga:the-token-of-anna"])
    expect since.exit_codes() == [2] and since.was_logged("in both GUIDES and OPERATORS")
  })
}

// A token is a digit of its own, and then characters that a parser might miscount.
type Token { accents: Few, colons: Few, letters: Letters }
type Few = Int where 0 <= it <= 3
type Letters = Int where 6 <= it <= 15
type Tokens = List<Token> where 1 <= it.size <= 3
type Form = pairs | json | json_with_escapes

fn Token.text(self, digit: Int) -> Text {
  "{digit}{"é".repeat(@accents)}{":".repeat(@colons)}{"z".repeat(@letters)}"
}

fn Form.value(self, tokens: [Text]) -> Text {
  pairs = List.filled_by(tokens.size, i => "user{i}:{tokens[i]}").join(",")
  members = List.filled_by(tokens.size, i => "\"{tokens[i]}\": \"user{i}\"").join(", ")
  match self {
    :pairs => pairs
    :json => "\{{members}}"
    :json_with_escapes => " \{ {members.replace("z", `\u007a`).replace("é", `\u00e9`)} } "
  }
}

test "however tokens are written, it starts just when all have 16 bytes" (drawn: Tokens) {
  (setting, role) = each(("GUIDES", "guide"), ("OPERATORS", "operator"))
  form = each(Form.all)
  tokens = List.filled_by(drawn.size, i => drawn[i].text(i))
  before_start(() => {
    if tokens.any(token => token.size < 16) {
      return expect_refused(setting, form.value(tokens), ["user", "zz", "007a"])
    }

    start(["{setting}={form.value(tokens)}"])
    for i, token in tokens { expect send("c{i}", "LOGIN {role} {token}") == "OK user{i}" }
  })
}
