// Steps that the scenes share. A scene runs the real main on a simulated network, disk and clock,
// and begins at 10:00 in the resort. A user's first connection has their own name.
import time
import server/scenarios {
  checkpoint, close, move_clock, send_sigterm, start, write_bytes, write_bytes_until, write_file,
}
import ../main

pub const example_map: [u8] = embed "../../example.map"

const settings: [Str] = [
  "--listen=127.0.0.1:8090",
  "--map=example.map",
  "GUIDES=anna:the-token-of-anna,beat:the-token-of-beat",
  "OPERATORS=olga:the-token-of-olga,otto:the-token-of-otto",
]

pub const one_save = 200ms  // on a disk that a scene has made slow

// ## Beginning a scene

// Runs a scene in which the server has yet to be started.
pub fn before_start(map: [u8] = example_map, scene: fn()) {
  scenarios.run(
    main.main,
    autostart: false,
    settings: settings,
    files: [("example.map", map)],
    scene,
  )
}

// Runs a scene in which the guides anna and beat and the operator olga have signed in.
pub fn with_server(map: [u8] = example_map, scene: fn()) {
  scenarios.run(main.main, settings: settings, files: [("example.map", map)], () => {
    for guide in ["anna", "beat"] { expect sign_in(guide, "guide") == "OK {guide}" }
    expect sign_in("olga", "operator") == "OK olga"
    scene()
  })
}

// The same, at 11:00.
pub fn at_eleven(scene: fn()) {
  with_server(() => {
    move_clock(1h)
    scene()
  })
}

// The same, at 10:00 on 10 February, with reds reported.
pub fn with_reds(scene: fn()) {
  with_server(() => {
    at("10:00")
    subscribe_reds()
    scene()
  })
}

// The same, with reds setting off in their last minute.
pub fn with_late_trip(scene: fn()) {
  with_reds(() => {
    at("16:00")
    go("reds", late_trip)
    scene()
  })
}

// Restarts on example.map with those texts replaced. Returns what's logged if the start is refused.
pub fn restart(edits: [(Str, Str)] = [], forget: [Str] = []) -> Text? {
  if scenarios.program_is_running() { send_sigterm() }
  var map = example_map.utf8_lossy()
  for (before, after) in edits { map = map.replace(before, after) }
  write_file("edited.map", map.bytes)

  since = checkpoint()
  var args: List<Text> = ["--listen=127.0.0.1:8090", "--map=edited.map"]
  for name in forget { args += ["--forget", name] }
  start(args)
  if since.exit_codes().is_empty() { return none }
  expect since.exit_codes() == [2]
  since.log_lines().join("\n")
}

// ## Connections

pub const login_as_anna = "LOGIN guide the-token-of-anna"

pub fn sign_in(user: Str, role: Str) -> Text { send(user, "LOGIN {role} the-token-of-{user}") }

pub fn reconnect(user: Str, role: Str) -> Text {
  close(user)
  sign_in(user, role)
}

// Gives anna more connections, with names such as phone-2.
pub fn sign_anna_in(phones: [Int]) {
  for phone in phones {
    expect send("phone-{phone}", login_as_anna).ends_with("OK anna")
  }
}

// Sends a line on the named connection, which stays open, and returns the lines that come back.
pub fn send(connection: Str, line: Str) -> Text {
  write_bytes(connection, "{line}\n", 10s).bytes().utf8_lossy().trim_end()
}

// Returns what arrives unasked within a fifth of a second.
pub fn receive(connection: Str) -> Text {
  write_bytes(connection, "", 200ms).bytes().utf8_lossy().trim_end()
}

// Sends lines in one write, and reads until `is_enough` is true of all that has come back. Returns
// that, and how long it took, with the 100 ms of silence that end a read.
pub fn send_together(
  connection: Str,
  lines: [Text],
  is_enough: fn(Str) -> Bool,
) -> (Text, Duration) {
  began = Clock.monotonic()
  bytes = lines.map(line => "{line}\n").join("")
  reply = write_bytes_until(connection, bytes, 60s, read => is_enough(read.bytes().utf8_lossy()))
  heard = reply.bytes().utf8_lossy()
  expect is_enough(heard)
  (heard, Clock.monotonic() - began)
}

// ## The clock
// These leave any notices that become due for the scene to read.

pub fn move_clock_to(moment: Moment) { move_clock(moment - Moment.from_ms(checkpoint().at)) }

pub fn set_clock(moment: Str) { move_clock_to(time.parse(moment) else panic("a bad time")) }

// Goes to the start of that minute, on a day in February.
pub fn at(minute: Str, day: Int = 10) { set_clock("2027-02-{day.zero_pad(2)}T{minute}:00+01:00") }

// ## Requests and notices
// Most scenes are about anna's group reds, which is in the wrong valley.

pub const report_reds = "GROUP reds eastdorf westdorf red"
pub const by_chair = "ROUTE reds 16:00 east-chair saddle home-run westdorf"
pub const by_gondola = "ROUTE reds 14:00 gondola westdorf"
pub const late_trip = "eastdorf 16:00 east-chair saddle 16:12 home-run westdorf 16:32"
pub const reds_cut_off = "CUTOFF anna reds eastdorf westdorf red"

// The reply to `STATUS east-chair`, with the map's times.
pub fn east_chair(status: Str) -> Text {
  "LEG east-chair eastdorf saddle {status} wait 0 last 16:00\nOK"
}

pub fn subscribe_reds() { expect send("anna", report_reds) == "{by_chair}\nOK" }

pub fn go(group: Str, trip: Str) {
  expect send("anna", "GO {group}") == "TRIP {group} {trip}\nOK"
}

// Has olga send updates, none of which brings her a notice.
pub fn publish(lines: [Str]) {
  for line in lines { expect send("olga", line) == "OK" }
}
