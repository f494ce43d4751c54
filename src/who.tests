// Asks who is still coming, through the real main on a simulated network, disk and clock.
import time
import server/scenarios
import ./main
import ./scene_steps { move_clock_to, receive, send, sign_in }

with scenarios

const example_map: [u8] = embed "../example.map"

const settings: [Str] = [
  "--listen=127.0.0.1:8090",
  "--map=example.map",
  "GUIDES=anna:the-token-of-anna,beat:the-token-of-beat",
  "OPERATORS=olga:the-token-of-olga",
]

const users: List<Text> = ["anna", "beat", "olga"]

// Sets the clock, and reads the notices that are then due.
fn set_clock(moment: Str) {
  move_clock_to(time.parse(moment) else panic("a bad time"))
  for user in users { expect send(user, "PING").ends_with("OK") }
}

// Goes to the start of that minute, on a day in February.
fn at(minute: Str, day: Int = 10) { set_clock("2027-02-{day}T{minute}:00+01:00") }

// Sends requests that have to succeed, and reads the notices that they bring.
fn carry_out(user: Str, lines: [Str]) {
  for line in lines { expect send(user, line).ends_with("OK") }
  for other in users { _ = receive(other) }
}

fn sign_everyone_in() {
  for user in users {
    expect sign_in(user, if user == "olga" { "operator" } else { "guide" }).ends_with("OK {user}")
  }
}

// Runs a scene in which anna, beat and olga have signed in, and reds were reported at 10:00.
fn with_reds(scene: fn()) {
  scenarios.run(main.main, settings: settings, files: [("example.map", example_map)], () => {
    sign_everyone_in()
    at("10:00")
    carry_out("anna", ["GROUP reds eastdorf westdorf red"])
    scene()
  })
}

// Expects just those lines in the reply, and no notice to anyone.
fn expect_coming(name: Str, lines: [Str], asker: Str = "olga") {
  expect send(asker, "WHO {name}") == lines.map(line => "COMING {line}\n").join("") + "OK"
  for user in users { expect receive(user) == "" }
}

// ## Routes

test "a group is listed for each leg of its route, to its guide and to operators" {
  asker = each("olga", "anna")
  with_reds(() => {
    expect_coming("east-chair", ["anna reds eastdorf 16:00 route"], asker)
    expect_coming("home-run", ["anna reds saddle 16:12 route"], asker)
    expect_coming("gondola", [], asker)
  })
}

test "a boarding comes after its queue, and follows the group's route" {
  with_reds(() => {
    carry_out("olga", ["WAIT east-chair 5", "WAIT home-run 3"])
    expect_coming("east-chair", ["anna reds eastdorf 16:00 route"])
    expect_coming("home-run", ["anna reds saddle 16:15 route"])
    carry_out("olga", ["CLOSE east-chair"])
    for name in ["east-chair", "home-run"] { expect_coming(name, []) }
    expect_coming("gondola", ["anna reds eastdorf 14:00 route"])
  })
}

test "a group that doesn't set off is listed until its last minute has ended" {
  with_reds(() => {
    at("16:00")
    expect_coming("home-run", ["anna reds saddle 16:12 route"])
    at("16:01")
    expect_coming("home-run", [])
    at("10:00", day: 11)
    expect_coming("home-run", [])
  })
}

test "both directions of a lift are listed, and a guide only hears of their own groups" {
  with_reds(() => {
    carry_out("beat", ["GROUP kids westdorf eastdorf green"])
    carry_out("olga", ["CLOSE east-chair", "CLOSE west-chair"])
    (reds, kids) = ("anna reds eastdorf 14:00 route", "beat kids westdorf 14:30 route")
    expect_coming("gondola", [reds, kids])
    expect_coming("gondola", [reds], asker: "anna")
    expect_coming("gondola", [kids], asker: "beat")
  })
}

test "ties go by the guide and then the group, in byte order" {
  with_reds(() => {
    for name in ["élan", "red", "Zoo"] { carry_out("anna", ["GROUP {name} eastdorf westdorf red"]) }
    carry_out("beat", ["GROUP Aces eastdorf westdorf red"])
    expect_coming("east-chair", [
      "anna Zoo eastdorf 16:00 route",
      "anna red eastdorf 16:00 route",
      "anna reds eastdorf 16:00 route",
      "anna élan eastdorf 16:00 route",
      "beat Aces eastdorf 16:00 route",
    ])
  })
}

test "WHO has the errors of STATUS, and the connection stays open" {
  asker = each("olga", "anna")
  with_reds(() => {
    expect send(asker, "WHO saddle").starts_with("ERR no_such_lift_or_slope ")
    for line in ["WHO", "WHO gondola eastdorf"] {
      expect send(asker, line).starts_with("ERR bad_arguments ")
    }

    expect_coming("gondola", [], asker)
  })
}
