// Follows groups that have set off, through the real main on a simulated network, disk and clock.
import time
import server/scenarios { power_loss, start, wait }
import ./main
import ./scene_steps { move_clock_to, receive, reconnect, send, sign_in }

with scenarios

const example_map: [u8] = embed "../example.map"

const settings: [Str] = [
  "--listen=127.0.0.1:8090",
  "--map=example.map",
  "GUIDES=anna:the-token-of-anna,beat:the-token-of-beat",
  "OPERATORS=olga:the-token-of-olga,otto:the-token-of-otto",
]

const by_chair = "ROUTE reds 16:00 east-chair saddle home-run westdorf"
const late_trip = "eastdorf 16:00 east-chair saddle 16:12 home-run westdorf 16:32"

fn set_clock(moment: Str) { move_clock_to(time.parse(moment) else panic("a bad time")) }

// Goes to the start of that minute, on a day in February.
fn at(minute: Str, day: Int = 10) { set_clock("2027-02-{day.zero_pad(2)}T{minute}:00+01:00") }

fn report_reds() {
  expect send("anna", "GROUP reds eastdorf westdorf red") == "{by_chair}\nOK"
}

// Runs a scene in which anna, beat and olga have signed in, and reds were reported at 10:00.
fn with_reds(scene: fn()) {
  scenarios.run(main.main, settings: settings, files: [("example.map", example_map)], () => {
    at("10:00")
    for guide in ["anna", "beat"] { expect sign_in(guide, "guide") == "OK {guide}" }
    expect sign_in("olga", "operator") == "OK olga"
    report_reds()
    scene()
  })
}

fn go(group: Str, trip: Str) {
  expect send("anna", "GO {group}") == "TRIP {group} {trip}\nOK"
}

fn with_late_trip(scene: fn()) {
  with_reds(() => {
    at("16:00")
    go("reds", late_trip)
    scene()
  })
}

fn then_ok(notices: Str, ok: Str = "OK") -> Text { "{notices}\n{ok}".trim_start() }

// Expects those to be all the notices that are due. A PING wakes a connection to the new time.
fn hear(anna: Str = "", olga: Str = "") {
  expect send("anna", "PING") == then_ok(anna)
  expect send("olga", "PING") == then_ok(olga)
  expect send("beat", "PING") == "OK"
}

fn hear_at_login(anna: Str, olga: Str = "") {
  expect reconnect("anna", "guide") == then_ok(anna, "OK anna")
  expect reconnect("olga", "operator") == then_ok(olga, "OK olga")
  expect reconnect("beat", "guide") == "OK beat"
}

// Publishes an update, and expects those to be all the notices that it brings.
fn publish(line: Str, anna: Str = "", olga: Str = "") {
  expect send("olga", line) == then_ok(olga)
  expect receive("anna") == anna and receive("beat") == ""
}

// ## Setting off

test "GO takes the quickest way, and then only repeats it, until the group is reported" {
  with_reds(() => {
    for minute in ["11:00", "11:10"] {
      at(minute)
      go("reds", "eastdorf 11:00 gondola westdorf 11:25")
    }

    expect send("beat", "GO reds").starts_with("ERR no_such_group ")
    expect send("olga", "GO reds").starts_with("ERR not_allowed ")
    at("11:25")
    expect send("anna", "GROUP reds westdorf westdorf red") == "HOME reds\nOK"
    expect send("anna", "GO reds").starts_with("ERR no_route ")
    hear()
  })
}

test "a slow group that's reported again is planned as if it had never set off" {
  with_late_trip(() => {
    at("16:20")
    expect send("anna", "GROUP reds saddle westdorf red")
      == "ROUTE reds 16:45 home-run westdorf\nOK"
    at("16:43")
    hear()
    at("16:46")
    hear("CUTOFF reds", "CUTOFF anna reds saddle westdorf red")
    expect send("anna", "GO reds").starts_with("ERR no_route ")
  })
}

test "yesterday's route is no way to set off" {
  with_reds(() => {
    at("11:00", day: 11)
    hear("CUTOFF reds", "CUTOFF anna reds eastdorf westdorf red")
    expect send("anna", "GO reds").starts_with("ERR no_route ")
  })
}

test "a trip outlasts a refused report and a power failure, and ends with its group" {
  with_late_trip(() => {
    expect send("anna", "GROUP reds moon westdorf red").starts_with("ERR no_such_place ")
    power_loss()
    at("16:01")
    start([])
    hear_at_login("TRIP reds {late_trip}")
    expect send("anna", "DONE reds") == "GONE reds\nOK"
    expect send("anna", "GO reds").starts_with("ERR no_such_group ")
    hear_at_login("")
  })
}

test "a trip's times go by the clocks, when they change and after midnight" {
  (now, wait, trip) = each(
    ("2027-03-28T01:50:00+01:00", 0, "eastdorf 01:50 gondola westdorf 03:15"),
    ("2027-10-31T02:50:00+02:00", 0, "eastdorf 02:50 gondola westdorf 02:15"),
    ("2027-03-27T23:30:00+01:00", 20, "eastdorf 23:30 gondola westdorf 00:15"),
  )
  with_reds(() => {
    expect send("anna", "DONE reds") == "GONE reds\nOK"
    set_clock(now)
    for line in ["CLOSE east-chair", "LAST gondola 23:59", "WAIT gondola {wait}"] { publish(line) }
    expect send("anna", "GROUP reds eastdorf westdorf red").starts_with("ROUTE reds 23:")
    go("reds", trip)
  })
}

// ## Overdue

const reds_overdue = "OVERDUE anna reds {late_trip}"

test "a group is overdue as its tenth minute late ends, and everyone is told unasked" {
  with_late_trip(() => {
    expect sign_in("otto", "operator") == "OK otto"
    set_clock("2027-02-10T16:42:55+01:00")
    hear()
    expect send("otto", "PING") == "OK"
    wait(5s)
    expect receive("anna") == "OVERDUE reds" and receive("beat") == ""
    expect receive("olga") == reds_overdue and receive("otto") == reds_overdue
    expect send("anna", "GO reds") == "OVERDUE reds\nOK"
  })
}

test "an overdue group is followed until it's reported or ended" {
  (line, anna, olga) = each(
    ("GROUP reds westdorf westdorf red", "HOME reds", "CLEAR anna reds"),
    ("GROUP reds saddle westdorf red", "ROUTE reds 16:45 home-run westdorf", "CLEAR anna reds"),
    ("GROUP reds peak westdorf red", "CUTOFF reds", "CUTOFF anna reds peak westdorf red"),
    ("DONE reds", "GONE reds", "GONE anna reds"),
  )
  with_late_trip(() => {
    at("16:43")
    hear("OVERDUE reds", reds_overdue)
    expect send("anna", line) == then_ok(anna)
    expect receive("olga") == olga
  })
}

test "a group that's on its way is overdue on any other day" {
  day = each(9, 11)
  with_late_trip(() => {
    at("16:05", day)
    hear("OVERDUE reds", reds_overdue)
    hear_at_login("OVERDUE reds", reds_overdue)
  })
}
