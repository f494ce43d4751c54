// Starts the real main with short and long tokens, on a simulated machine.
import server/scenarios { checkpoint, program_is_running, start }
import ./main
import ./scene_steps { send }

with scenarios

const example_map: [u8] = embed "../example.map"

const settings: [Str] = [
  "--listen=127.0.0.1:8090",
  "--map=example.map",
  "GUIDES=anna:the-token-of-anna",
  "OPERATORS=olga:the-token-of-olga",
]

fn before_start(scene: fn()) {
  files: [(Str, [u8])] = [("example.map", example_map)]
  scenarios.run(main.main, autostart: false, settings: settings, files: files, scene)
}

// Expects a start with that value to be refused, and the message to show none of `parts`.
fn expect_refused(setting: Str, value: Str, parts: [Text]) {
  since = checkpoint()
  start(["{setting}={value}"])
  expect since.exit_codes() == [2] and not program_is_running() and since.output() == ""
  expect scenarios.count_files_containing("") == 1  // the map
  [message] = since.log_lines() else panic("one line should be logged")
  expect message.contains("{setting} has a token under 16 bytes")
  expect not parts.any(part => message.contains(part))
}

test "a token under 16 bytes stops the server from starting" {
  before_start(() => {
    expect_refused("GUIDES", "anna:the-token-of-anna,bo:the-token-of-bo", [
      "anna", "bo", "token-of",
    ])
    start(["GUIDES=anna:the-token-of-anna,bo:the-token-of-bob"])
    expect send("bo", "LOGIN guide the-token-of-bob") == "OK bo"
  })
}

test "an operator's token can't be a few digits, or empty" {
  value = each("olga:7351", `{"7351":"olga"}`, "olga:")
  before_start(() => expect_refused("OPERATORS", value, ["olga", "7351"]))
}
