// What a client has to send to be heard, and who may do what.
import server/scenarios { send_sigterm, start, wait, write_bytes }
import ./scene_steps {
  by_chair, by_gondola, east_chair, go, receive, reconnect, send, set_clock, subscribe_reds,
  with_server,
}

with scenarios

// ## Lines

test "a line that isn't a command closes the connection, and later lines aren't run" {
  with_server(() => {
    reply = write_bytes("olga", "HELLO\nCLOSE east-chair\n", 1s)
    expect reply.bytes() == "ERR unknown_command that isn't a command\n"
    expect reply.is_closed()
    expect send("anna", "STATUS east-chair") == east_chair("open")
  })
}

test "half a line doesn't hold up a notice" {
  with_server(() => {
    subscribe_reds()
    _ = write_bytes("anna", "PI", 1s)
    expect send("olga", "CLOSE east-chair") == "OK"
    expect receive("anna") == by_gondola
    expect send("anna", "NG") == "OK"
  })
}

test "a blank line doesn't cost a guide the connection" {
  with_server(() => { expect send("anna", "\r\n \nPING\r") == "OK" })
}

test "an endless line ends the connection" {
  with_server(() => {
    expect write_bytes("anna", "x".repeat(2_000), 1s).bytes() == "BYE too_long\n"
  })
}

test "a line may have 1,024 bytes, and no more, before its ending" {
  ending = each("\n", "\r\n")
  with_server(() => {
    expect write_bytes("anna", "PING".pad_end(1_024) + ending, 1s).bytes() == "OK\n"
    reply = write_bytes("anna", "PING".pad_end(1_025) + ending, 1s)
    expect reply.bytes() == "BYE too_long\n" and reply.is_closed()
  })
}

test "half a line may wait for a minute, and silence for longer" {
  with_server(() => {
    expect write_bytes("anna", "PI", 59s).bytes().is_empty()
    reply = write_bytes("anna", "", 2s)
    expect reply.bytes() == "BYE idle\n" and reply.is_closed()
    wait(1m)
    expect send("beat", "PING") == "OK"
  })
}

test "a request with two things wrong is refused for the first that's checked" {
  with_server(() => {
    for (user, line, reply) in [
      ("anna", "WAIT east-chair soon", "bad_minutes a wait is 0 to 1439 minutes"),
      ("anna", "CLOSE nowhere", "not_allowed your role can't do that"),
      ("anna", "GROUP reds moon mars red", "no_such_place the map has no place of that name"),
      (
        "olga",
        "WAIT saddle 5 peak",
        "no_such_lift_or_slope the map has no lift or slope of that name",
      ),
    ] {
      expect send(user, line) == "ERR {reply}"
    }

    for user in ["anna", "olga"] { expect send(user, "PING") == "OK" }
  })
}

// ## Roles

test "a second LOGIN isn't a command" {
  with_server(() => {
    reply = write_bytes("anna", "LOGIN operator the-token-of-olga\n", 1s)
    expect reply.bytes() == "ERR unknown_command that isn't a command\n" and reply.is_closed()
  })
}

test "nothing is run for a client who hasn't signed in" {
  (line, word) = each(
    ("CLOSE east-chair", "login_first"),
    ("LOGIN chief the-token-of-olga", "login_first"),
    ("LOGIN operator a-guess", "bad_token"),
    ("LOGIN operator the-token-of-anna", "bad_token"),
  )
  with_server(() => {
    reply = write_bytes("stranger", "{line}\nCLOSE east-chair\n", 1s)
    expect reply.bytes().starts_with("ERR {word} ") and reply.is_closed()
    expect send("anna", "STATUS east-chair") == east_chair("open")
  })
}

test "a guide can't publish" {
  with_server(() => {
    for line in ["OPEN east-chair", "CLOSE east-chair", "WAIT east-chair 5", "DISMISS beat g"] {
      expect send("anna", line) == "ERR not_allowed your role can't do that"
    }

    expect send("anna", "STATUS east-chair") == east_chair("open")
  })
}

test "a guide can't move or end another guide's group" {
  with_server(() => {
    subscribe_reds()
    expect send("beat", "DONE reds").starts_with("ERR no_such_group ")
    expect send("beat", "GROUP reds westdorf westdorf red") == "HOME reds\nOK"
    expect send("beat", "DONE reds") == "GONE reds\nOK"
    expect reconnect("anna", "guide") == "{by_chair}\nOK anna"
  })
}

// ## Privacy

type GroupName = reds | kids
type Position = eastdorf | westdorf | saddle | peak | moon
type Step = report(GroupName, Position) | go(GroupName) | done(GroupName)
type OperatorLine = Int where 0 <= it < operator_lines.size
type Round { secret: Step, own: Step, operator_line: OperatorLine }
type Rounds = List<Round> where it.size <= 8

fn Step.line(self) -> Text {
  match self {
    :report(name, position) => "GROUP {name.name} {position.name} westdorf red"
    :go(name) => "GO {name.name}"
    :done(name) => "DONE {name.name}"
  }
}

const operator_lines: List<Text> = [
  "CLOSE east-chair",
  "OPEN east-chair",
  "CLOSE home-run",
  "LAST gondola 16:00",
  "DISMISS beat reds",
  "DISMISS anna reds",
]

// Starts afresh in that folder, and returns all that anna is sent.
fn heard_by_anna(folder: Str, rounds: Rounds, has_secrets: Bool) -> List<Text> {
  send_sigterm()
  start(["--listen=127.0.0.1:8090", "--map=example.map", "--data={folder}"])
  var heard: List<Text> = [reconnect("anna", "guide")]
  expect reconnect("beat", "guide") == "OK beat" and reconnect("olga", "operator") == "OK olga"
  for round in rounds {
    set_clock("2027-02-01T10:00:00+01:00")  // A trip's times depend on the minute of its GO.
    if has_secrets { _ = send("beat", round.secret.line()) }
    heard.push(send("anna", round.own.line()))
    _ = send("olga", operator_lines[round.operator_line])
    heard.push(receive("anna"))
    for name in ["east-chair", "home-run", "gondola"] { heard.push(send("anna", "WHO {name}")) }
  }

  for line in ["STATUS east-chair", "WHATIF CLOSE gondola", "DISMISS beat reds"] {
    heard.push(send("anna", line))
  }

  heard + [reconnect("anna", "guide")]
}

test "a guide is sent the same bytes whether or not another has groups" (rounds: Rounds) {
  with_server(() => {
    expect heard_by_anna("shared", rounds, true) == heard_by_anna("alone", rounds, false)
  })
}
