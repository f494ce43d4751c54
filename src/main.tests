// These tests run the real main on a simulated network, disk and clock.
import server/scenarios {
  checkpoint, close, move_clock, power_loss, send_sigterm, set_disk_fault, start, wait, write_bytes,
  write_file,
}
import ./scene_steps {
  before_start, by_chair, by_gondola, example_map, login_as_anna, publish, receive, reconnect,
  reds_cut_off, report_reds, send, set_clock, sign_anna_in, sign_in, subscribe_reds, with_server,
}

with scenarios

fn east_chair(status: Str) -> Text {
  "LEG east-chair eastdorf saddle {status} wait 0 last 16:00\nOK"
}

test "closing a lift closes both of its directions" {
  with_server(() => {
    expect send("olga", "CLOSE gondola") == "OK"
    expect send("anna", "STATUS gondola") == """
      LEG gondola eastdorf westdorf closed wait 0 last 14:00
      LEG gondola westdorf eastdorf closed wait 0 last 14:30
      OK
      """
  })
}

test "a misspelled closure isn't confirmed" {
  with_server(() => {
    expect send("olga", "CLOSE gondla").starts_with("ERR no_such_lift_or_slope ")
    expect send("olga", "STATUS gondla").starts_with("ERR no_such_lift_or_slope ")
  })
}

test "a bad map stops the server from starting" {
  before_start("lift", () => {
    since = checkpoint()
    start([])
    expect since.exit_codes() == [2] and since.was_logged("line 1 of the map is wrong")
  })
}

// Otherwise an operator couldn't close or open one without the other.
test "a lift and a slope of one name stop the server from starting" {
  map = """
    zone UTC
    village town
    place top
    lift eagle town top 9 16:00
    slope eagle top town 9 16:30 green
    """
  before_start(map.bytes, () => {
    since = checkpoint()
    start([])
    expect since.exit_codes() == [2] and since.was_logged("line 5 of the map is wrong")
  })
}

test "with DATA_THERE, a start without its data is refused" {
  with_server(() => {
    send_sigterm()
    since = checkpoint()
    start(["DATA_THERE=1", "--listen=127.0.0.1:8090", "--map=example.map", "--data=elsewhere"])
    expect since.exit_codes() == [2] and since.was_logged("DATA_THERE")

    start(["--listen=127.0.0.1:8090", "--map=example.map"])
    expect reconnect("olga", "operator") == "OK olga"
  })
}

test "a closure outlasts a power failure" {
  with_server(() => {
    expect send("olga", "CLOSE east-chair") == "OK"
    power_loss()
    start([])
    expect reconnect("olga", "operator") == "OK olga"
    expect send("olga", "STATUS east-chair") == east_chair("closed")
    expect send("olga", "OPEN east-chair") == "OK"
    expect send("olga", "STATUS east-chair") == east_chair("open")
  })
}

test "waits and last departures outlast a power failure, for each leg" {
  with_server(() => {
    for line in ["WAIT gondola 5", "LAST gondola 15:10 westdorf", "WAIT gondola 20 eastdorf"] {
      expect send("olga", line) == "OK"
    }

    power_loss()
    start([])
    expect reconnect("olga", "operator") == "OK olga"
    expect send("olga", "STATUS gondola") == """
      LEG gondola eastdorf westdorf open wait 20 last 14:00
      LEG gondola westdorf eastdorf open wait 5 last 15:10
      OK
      """
  })
}

test "a line that isn't a command closes the connection, and later lines aren't run" {
  with_server(() => {
    reply = write_bytes("olga", "HELLO\nCLOSE east-chair\n", 1s)
    expect reply.bytes() == "ERR unknown_command that isn't a command\n"
    expect reply.is_closed()
    expect send("anna", "STATUS east-chair") == east_chair("open")
  })
}

test "a shutdown says goodbye, and doesn't wait for an idle client" {
  with_server(() => {
    expect send("olga", "CLOSE east-chair") == "OK"
    since = checkpoint()
    send_sigterm()
    expect since.exit_codes() == [0] and checkpoint().at - since.at < 1000
    expect receive("olga") == "BYE shutdown"
  })
}

test "nothing is run for a client who hasn't signed in" {
  (line, word) = each(
    ("CLOSE east-chair", "login_first"),
    ("LOGIN chief the-token-of-olga", "login_first"),
    ("LOGIN operator a-guess", "bad_token"),
    ("LOGIN operator the-token-of-anna", "bad_token"),
  )
  with_server(() => {
    reply = write_bytes("stranger", "{line}\nCLOSE east-chair\n", 1s)
    expect reply.bytes().starts_with("ERR {word} ") and reply.is_closed()
    expect send("anna", "STATUS east-chair") == east_chair("open")
  })
}

test "a token that would make a guide an operator stops the server from starting" {
  with_server(() => {
    send_sigterm()
    since = checkpoint()
    start(["OPERATORS=olga:the-token-of-anna"])
    expect since.exit_codes() == [2] and since.was_logged("in both GUIDES and OPERATORS")
  })
}

test "a guide can't publish" {
  with_server(() => {
    for line in ["OPEN east-chair", "CLOSE east-chair", "WAIT east-chair 5", "DISMISS beat g"] {
      expect send("anna", line) == "ERR not_allowed your role can't do that"
    }

    expect send("anna", "STATUS east-chair") == east_chair("open")
  })
}

test "a wait or a last departure applies to every leg, or to the one that's named" {
  with_server(() => {
    for line in ["WAIT gondola 5", "LAST gondola 15:10 westdorf", "WAIT gondola 20 eastdorf"] {
      expect send("olga", line) == "OK"
    }

    expect send("olga", "WAIT gondola 1 saddle").starts_with("ERR no_such_leg ")
    expect send("olga", "STATUS gondola") == """
      LEG gondola eastdorf westdorf open wait 20 last 14:00
      LEG gondola westdorf eastdorf open wait 5 last 15:10
      OK
      """
  })
}

test "publishing times doesn't reopen a lift" {
  with_server(() => {
    for line in ["CLOSE east-chair", "WAIT east-chair 0", "LAST east-chair 16:00"] {
      expect send("olga", line) == "OK"
    }

    expect send("olga", "STATUS east-chair") == east_chair("closed")
  })
}

// ## Guides

test "a group's advice depends on its position, its home and its level" {
  with_server(() => {
    for (group, advice) in [
      ("peak westdorf black", "ROUTE g 16:40 couloir westdorf"),
      ("peak westdorf red", "ROUTE g 16:30 ridge saddle home-run westdorf"),
      ("peak eastdorf red", "ROUTE g 16:30 ridge saddle east-road eastdorf"),
      ("peak westdorf blue", "CUTOFF g"),
      ("peak westdorf green", "CUTOFF g"),
      ("saddle westdorf green", "ROUTE g 13:35 east-road eastdorf gondola westdorf"),
      ("westdorf westdorf green", "HOME g"),
    ] {
      expect send("anna", "GROUP g {group}") == "{advice}\nOK"
    }
  })
}

test "a refused report leaves the group as it was" {
  with_server(() => {
    subscribe_reds()
    expect send("anna", "GROUP reds moon westdorf red").starts_with("ERR no_such_place ")
    expect send("anna", "GROUP reds peak saddle red").starts_with("ERR no_such_village ")
    expect send("anna", "GROUP reds peak moon red").starts_with("ERR no_such_village ")
    expect send("anna", "GROUP reds peak westdorf pink").starts_with("ERR bad_level ")
    expect reconnect("anna", "guide") == "{by_chair}\nOK anna"
  })
}

test "a guide can't move or end another guide's group" {
  with_server(() => {
    subscribe_reds()
    expect send("beat", "DONE reds").starts_with("ERR no_such_group ")
    expect send("beat", "GROUP reds westdorf westdorf red") == "HOME reds\nOK"
    expect send("beat", "DONE reds") == "GONE reds\nOK"
    expect reconnect("anna", "guide") == "{by_chair}\nOK anna"
  })
}

test "after a restart, a group's route still avoids what was closed" {
  with_server(() => {
    subscribe_reds()
    expect send("olga", "CLOSE east-chair") == "OK"
    power_loss()
    start([])
    expect reconnect("anna", "guide") == "{by_gondola}\nOK anna"
  })
}

// ## Privacy

type GroupName = reds | kids
type Position = eastdorf | westdorf | saddle | peak | moon
type Step = report(GroupName, Position) | go(GroupName) | done(GroupName)
type OperatorLine = Int where 0 <= it < operator_lines.size
type Round { secret: Step, own: Step, operator_line: OperatorLine }
type Rounds = List<Round> where it.size <= 8

fn Step.line(self) -> Text {
  match self {
    :report(name, position) => "GROUP {name.name} {position.name} westdorf red"
    :go(name) => "GO {name.name}"
    :done(name) => "DONE {name.name}"
  }
}

const operator_lines: List<Text> = [
  "CLOSE east-chair",
  "OPEN east-chair",
  "CLOSE home-run",
  "LAST gondola 16:00",
  "DISMISS beat reds",
  "DISMISS anna reds",
]

// Starts afresh in that folder, and returns all that anna is sent.
fn heard_by_anna(folder: Str, rounds: Rounds, has_secrets: Bool) -> List<Text> {
  send_sigterm()
  start(["--listen=127.0.0.1:8090", "--map=example.map", "--data={folder}"])
  var heard: List<Text> = [reconnect("anna", "guide")]
  expect reconnect("beat", "guide") == "OK beat" and reconnect("olga", "operator") == "OK olga"
  for round in rounds {
    set_clock("2027-02-01T10:00:00+01:00")  // A trip's times depend on the minute of its GO.
    if has_secrets { _ = send("beat", round.secret.line()) }
    heard.push(send("anna", round.own.line()))
    _ = send("olga", operator_lines[round.operator_line])
    heard.push(receive("anna"))
    for name in ["east-chair", "home-run", "gondola"] { heard.push(send("anna", "WHO {name}")) }
  }

  for line in ["STATUS east-chair", "WHATIF CLOSE gondola", "DISMISS beat reds"] {
    heard.push(send("anna", line))
  }

  heard + [reconnect("anna", "guide")]
}

test "a guide is sent the same bytes whether or not another has groups" (rounds: Rounds) {
  with_server(() => {
    expect heard_by_anna("shared", rounds, true) == heard_by_anna("alone", rounds, false)
  })
}

// ## Notices

// A scene begins at 10:00 in the resort, which is 09:00 in UTC.
fn wait_until(minutes_past_ten: Int, seconds: Int) {
  ms_past_ten = checkpoint().at % 3_600_000
  wait(Duration.from_ms((minutes_past_ten * 60 + seconds) * 1000 - ms_past_ten))
}

test "a guide hears of each change to the route or the deadline, and of nothing else" {
  with_server(() => {
    subscribe_reds()
    expect send("beat", "GROUP pros peak westdorf black") == "ROUTE pros 16:40 couloir westdorf\nOK"
    for (line, notice, reply) in [
      ("CLOSE bowl-tbar", "", "OK"),
      ("LAST home-run 16:12", "", "OK"),
      ("LAST home-run 16:11", "ROUTE reds 15:59 east-chair saddle home-run westdorf", "OK"),
      ("WAIT east-chair 20", "ROUTE reds 15:39 east-chair saddle home-run westdorf", "OK"),
      ("CLOSE east-chair", by_gondola, "OK"),
      ("CLOSE east-chair", "", "OK"),
      ("CLOSE gondola", "CUTOFF reds", "{reds_cut_off}\nOK"),
      ("WAIT east-chair 0", "", "OK"),
      ("OPEN gondola", by_gondola, "CLEAR anna reds\nOK"),
    ] {
      expect send("olga", line) == reply
      expect receive("anna") == notice and receive("beat") == ""
    }
  })
}

test "a group is cut off as its last minute ends, even with the disk full" {
  with_server(() => {
    expect send("olga", "LAST couloir 10:02") == "OK"
    for slope in ["ridge", "powder"] { expect send("olga", "CLOSE {slope}") == "OK" }
    expect send("beat", "GROUP pros peak westdorf black") == "ROUTE pros 10:02 couloir westdorf\nOK"
    set_disk_fault(:full)
    wait_until(2, 59)
    expect receive("beat") == "" and receive("olga") == ""
    wait_until(3, 0)
    expect receive("beat") == "CUTOFF pros"
    expect receive("olga") == "CUTOFF beat pros peak westdorf black"
  })
}

test "a stranded group stays cut off the next day, until it's reported again" {
  with_server(() => {
    subscribe_reds()
    move_clock(10h)
    expect send("anna", "PING") == "CUTOFF reds\nOK"
    move_clock(12h)
    expect send("anna", "PING") == "OK"
    subscribe_reds()
  })
}

test "a group that was reported while the clock was a day fast is still cut off" {
  with_server(() => {
    move_clock(24h)
    subscribe_reds()
    move_clock(-17h)  // It's put right at 17:00, an hour after the last chair.
    wait(1m)
    expect receive("anna") == "CUTOFF reds" and receive("olga") == reds_cut_off
  })
}

test "once the date is put right, a new report gets a group its route back" {
  error = each(-24h, 24h)
  with_server(() => {
    move_clock(error)
    subscribe_reds()
    move_clock(-error)
    wait(1m)
    expect receive("anna") == "CUTOFF reds" and receive("olga") == reds_cut_off
    subscribe_reds()
    expect receive("olga") == "CLEAR anna reds"
  })
}

test "half a line doesn't hold up a notice" {
  with_server(() => {
    subscribe_reds()
    _ = write_bytes("anna", "PI", 1s)
    expect send("olga", "CLOSE east-chair") == "OK"
    expect receive("anna") == by_gondola
    expect send("anna", "NG") == "OK"
  })
}

test "a blank line doesn't cost a guide the connection" {
  with_server(() => { expect send("anna", "\r\n \nPING\r") == "OK" })
}

test "an endless line ends the connection" {
  with_server(() => {
    expect write_bytes("anna", "x".repeat(2_000), 1s).bytes() == "BYE too_long\n"
  })
}

test "each of a guide's connections is told" {
  with_server(() => {
    expect send("radio", "LOGIN guide the-token-of-anna") == "OK anna"
    subscribe_reds()
    expect receive("radio") == by_chair
    expect send("radio", "DONE reds") == "GONE reds\nOK"
    expect receive("anna") == "GONE reds"
  })
}

// ## Days on which the clocks change
// Zurich's go from 02:00 to 03:00 on 28 March 2027, and from 03:00 to 02:00 on 31 October.

test "an afternoon's deadline goes by the clocks after they've changed" {
  (day, before, after) =
    each(("2027-03-28", "+01:00", "+02:00"), ("2027-10-31", "+02:00", "+01:00"))
  with_server(() => {
    set_clock("{day}T00:30:00{before}")
    subscribe_reds()
    set_clock("{day}T16:00:58{after}")
    for user in ["anna", "olga"] { expect send(user, "PING") == "OK" }
    wait(2s)
    expect receive("anna") == "CUTOFF reds" and receive("olga") == reds_cut_off
  })
}

// The chair takes 12 minutes to reach the top of the home run.
fn reds_leave_by(leave_by: Str, last_on_home_run: Str) {
  for line in ["CLOSE gondola", "LAST home-run {last_on_home_run}"] {
    expect send("olga", line) == "OK"
  }

  expect send("anna", "GROUP reds eastdorf westdorf red")
    == "{by_chair.replace("16:00", leave_by)}\nOK"
}

test "a route doesn't count on the hour that the clocks skip" {
  (last, leave_by) = each(("03:05", "01:53"), ("02:30", "01:47"), ("03:12", "03:00"))
  with_server(() => {
    set_clock("2027-03-28T01:00:00+01:00")
    reds_leave_by(leave_by, last)
  })
}

test "a route may use the hour that the clocks repeat" {
  with_server(() => {
    set_clock("2027-10-31T01:00:00+02:00")
    reds_leave_by("02:53", "03:05")
    set_clock("2027-10-31T02:54:00+02:00")
    expect send("anna", "PING") == "OK"
    set_clock("2027-10-31T02:54:00+01:00")
    expect send("anna", "PING") == "CUTOFF reds\nOK"
  })
}

test "a last departure that has gone doesn't come back with the clocks" {
  with_server(() => {
    set_clock("2027-10-31T01:00:00+02:00")
    reds_leave_by("02:18", "02:30")
    set_clock("2027-10-31T02:19:00+02:00")
    expect send("anna", "PING") == "CUTOFF reds\nOK"
    set_clock("2027-10-31T02:00:00+01:00")
    expect send("anna", "PING") == "OK"
  })
}

// ## Operators

test "every operator hears who is cut off, even if the guide has lost the connection" {
  with_server(() => {
    expect sign_in("otto", "operator") == "OK otto"
    subscribe_reds()
    close("anna")
    expect send("olga", "CLOSE gondola") == "OK" and receive("otto") == ""
    expect send("olga", "CLOSE east-chair") == "{reds_cut_off}\nOK"
    expect receive("otto") == reds_cut_off
    expect reconnect("otto", "operator") == "{reds_cut_off}\nOK otto"
    expect sign_in("anna", "guide") == "CUTOFF reds\nOK anna"
  })
}

test "a last departure that has already passed cuts a group off" {
  with_server(() => {
    subscribe_reds()
    expect send("olga", "CLOSE gondola") == "OK"
    expect send("olga", "LAST east-chair 09:59") == "{reds_cut_off}\nOK"
    expect receive("anna") == "CUTOFF reds"
  })
}

test "operators follow a stranded group until it's dismissed" {
  with_server(() => {
    for place in ["peak", "bowl"] {
      expect send("anna", "GROUP kids {place} westdorf green") == "CUTOFF kids\nOK"
      expect receive("olga") == "CUTOFF anna kids {place} westdorf green"
    }

    expect send("olga", "DONE kids").starts_with("ERR not_allowed ")
    expect send("olga", "DISMISS anna kids") == "GONE anna kids\nOK"
    expect receive("anna") == "GONE kids" and receive("beat") == ""
  })
}

test "an operator can ask who would be cut off, and nothing changes" {
  with_server(() => {
    subscribe_reds()
    expect send("beat", "GROUP kids peak westdorf green") == "CUTOFF kids\nOK"
    expect receive("olga") == "CUTOFF beat kids peak westdorf green"

    expect send("olga", "WHATIF CLOSE east-chair") == "OK"
    expect send("olga", "CLOSE gondola") == "OK"
    for update in ["CLOSE east-chair", "WAIT east-chair 361", "LAST home-run 10:11"] {
      expect send("olga", "WHATIF {update}") == "WOULD_{reds_cut_off}\nOK"
    }

    expect send("olga", "WHATIF WAIT east-chair 360") == "OK"
    expect send("anna", "STATUS east-chair") == east_chair("open")
    expect send("beat", "WHATIF CLOSE east-chair").starts_with("ERR not_allowed ")
  })
}

// ## Races and failures

test "when a report races with two closures, everyone ends up knowing that the group is cut off" {
  with_server(() => {
    expect sign_in("otto", "operator") == "OK otto"
    requests = [
      ("anna", "GROUP reds eastdorf westdorf red"),
      ("olga", "CLOSE east-chair"),
      ("otto", "CLOSE gondola"),
    ]
    replies = simulate(only: [], () => tasks.map(requests, ((user, line)) => send(user, line)))
    for i, (user, _) in requests {
      heard = "{replies[i]}\n{receive(user)}"
      notices = heard.lines().filter(line => line != "OK")
      if user == "anna" {
        expect notices.last() == "CUTOFF reds"
      } else {
        expect notices == [reds_cut_off]
      }
    }
  })
}

test "when a report races with a dismissal, the guide ends up knowing which won" {
  with_server(() => {
    subscribe_reds()
    requests = [("anna", "GROUP reds saddle westdorf red"), ("olga", "DISMISS anna reds")]
    replies = simulate(only: [], () => tasks.map(requests, ((user, line)) => send(user, line)))
    heard = "{replies[0]}\n{receive("anna")}"
    moved = "ROUTE reds 16:45 home-run westdorf"
    advice = send("later", "LOGIN guide the-token-of-anna")
    expect advice == "OK anna" or advice == "{moved}\nOK anna"
    expect heard.lines().last_where(line => line != "OK")
      == if advice == "OK anna" { "GONE reds" } else { moved }
  })
}

test "requests that are sent together are all answered, while notices arrive between them" {
  with_server(() => {
    subscribe_reds()
    requests = [
      ("anna", "PING\nGROUP kids westdorf westdorf green\nPING\nDONE kids\nPING"),
      ("olga", "WAIT east-chair 5\nWAIT east-chair 9\nCLOSE east-chair"),
    ]
    replies = simulate(only: [], () => tasks.map(requests, ((user, line)) => send(user, line)))
    expect "{replies[1]}\n{receive("olga")}".trim() == "OK\nOK\nOK"
    heard = "{replies[0]}\n{receive("anna")}"
    expect heard.lines().count(line => line == "OK") == 5
    expect heard.lines().filter(line => line.contains("kids")) == ["HOME kids", "GONE kids"]
    expect heard.lines().last_where(line => line.contains("reds")) == by_gondola
  })
}

test "whatever fails, a confirmed closure is kept, and the route agrees with the lift" {
  with_server(() => {
    subscribe_reds()
    reply = simulate(() => send("olga", "CLOSE east-chair"))

    // A closure that wasn't confirmed may still be on its way to disk.
    if reply != "OK" { wait(5s) }

    advice = send("later", "LOGIN guide the-token-of-anna")
    status = send("later", "STATUS east-chair")
    was_saved = status == east_chair("closed") and advice == "{by_gondola}\nOK anna"
    was_dropped = status == east_chair("open") and advice == "{by_chair}\nOK anna"
    expect was_saved or (was_dropped and reply != "OK")
  })
}

test "guides hear of a closure that's saved after its operator has lost the connection" {
  with_server(() => {
    subscribe_reds()
    set_disk_fault(:slow(2s))
    expect write_bytes("olga", "CLOSE east-chair\n", 200ms).bytes().is_empty()
    close("olga")
    expect send("anna", "STATUS east-chair") == east_chair("open")
    wait(5s)
    expect receive("anna") == by_gondola
    expect send("anna", "STATUS east-chair") == east_chair("closed")
  })
}

test "whatever fails, a confirmed time is kept, and the deadline agrees with it" {
  (line, times, leave_by) = each(
    ("WAIT east-chair 20", "wait 20 last 16:00", "15:40"),
    ("LAST east-chair 15:00 eastdorf", "wait 0 last 15:00", "15:00"),
  )
  with_server(() => {
    subscribe_reds()
    reply = simulate(() => send("olga", line))
    power_loss()
    start([])

    advice = send("later", "LOGIN guide the-token-of-anna")
    status = send("later", "STATUS east-chair")
    was_saved = status == "LEG east-chair eastdorf saddle open {times}\nOK"
      and advice == "{by_chair.replace("16:00", leave_by)}\nOK anna"
    was_dropped = status == east_chair("open") and advice == "{by_chair}\nOK anna"
    expect was_saved or (was_dropped and reply != "OK")
  })
}

test "whatever fails, a confirmed position is kept" {
  with_server(() => {
    subscribe_reds()
    reply = simulate(() => send("anna", "GROUP reds saddle westdorf red"))
    power_loss()
    start([])

    advice = send("later", "LOGIN guide the-token-of-anna")
    was_saved = advice == "ROUTE reds 16:45 home-run westdorf\nOK anna"
    was_dropped = advice == "{by_chair}\nOK anna"
    expect was_saved or (was_dropped and not reply.lines().has("OK"))
  })
}

// Without its plans, it would tell operators that nobody is cut off.
test "on a full disk the server doesn't start, and nothing is lost" {
  with_server(() => {
    subscribe_reds()
    expect send("olga", "LAST east-chair 13:00") == "OK"
    set_disk_fault(:full)
    power_loss()
    since = checkpoint()
    start([])
    expect since.exit_codes() == [1]

    set_disk_fault(:ok)
    start([])
    expect reconnect("anna", "guide") == "{by_gondola}\nOK anna"
  })
}

test "an operator is told when a closure couldn't be saved" {
  with_server(() => {
    subscribe_reds()
    set_disk_fault(:full)
    expect send("olga", "CLOSE east-chair").starts_with("ERR not_saved ")
    set_disk_fault(:ok)
    expect send("olga", "CLOSE east-chair") == "OK"
    expect receive("anna") == by_gondola
  })
}

test "a guide who stops reading holds nobody up" {
  with_server(() => {
    long = "x".repeat(60)
    for i in 0..100 { _ = send("beat", "GROUP {long}{i} eastdorf westdorf red") }

    // This is some 200 KB of notices, where the simulated network holds 64 KB.
    for queue in reverse 0..20 { expect send("olga", "WAIT east-chair {queue}") == "OK" }
    subscribe_reds()
    expect send("olga", "CLOSE east-chair") == "OK"
    expect receive("anna") == by_gondola
    expect send("beat", "PING").ends_with("ROUTE {long}99 14:00 gondola westdorf\nOK")
  })
}

// ## Editing the map

// Runs a scene that begins at 11:00.
fn at_eleven(scene: fn()) {
  with_server(() => {
    move_clock(1h)
    scene()
  })
}

// Restarts on example.map with those texts replaced. Returns what's logged if the start is refused.
fn restart(edits: [(Str, Str)] = [], forget: [Str] = []) -> Text? {
  if scenarios.program_is_running() { send_sigterm() }
  var map = example_map.utf8_lossy()
  for (before, after) in edits { map = map.replace(before, after) }
  write_file("edited.map", map.bytes)

  since = checkpoint()
  var args: List<Text> = ["--listen=127.0.0.1:8090", "--map=edited.map"]
  for name in forget { args += ["--forget", name] }
  start(args)
  if since.exit_codes().is_empty() { return none }
  expect since.exit_codes() == [2]
  since.log_lines().join("\n")
}

const rename_chair: (Str, Str) = ("east-chair", "east-express")
const rename_saddle: (Str, Str) = ("saddle", "col")

test "a closed lift that's renamed stops the server from starting, until it's forgotten" {
  at_eleven(() => {
    subscribe_reds()
    publish(["CLOSE east-chair"])
    log = restart([rename_chair]) else panic("it started")
    expect log.contains("east-chair") and log.contains("--forget")

    expect restart() is none
    expect reconnect("anna", "guide") == "{by_gondola}\nOK anna"

    by_express = "ROUTE reds 16:00 east-express saddle home-run westdorf"
    expect restart([rename_chair], forget: ["east-chair"]) is none
    expect reconnect("anna", "guide") == "{by_express}\nOK anna"
    power_loss()
    expect restart([rename_chair]) is none
    expect restart() is none
    expect reconnect("anna", "guide") == "{by_chair}\nOK anna"
  })
}

test "nothing is forgotten unless all that's unmatched is, and what still matches is kept" {
  at_eleven(() => {
    publish(["LAST home-run 15:30", "WAIT ridge 5", "CLOSE east-chair"])
    edits = [rename_saddle, rename_chair]
    log = restart(edits, forget: ["east-chair"]) else panic("it started")
    expect log.contains("home-run") and log.contains("saddle") and not log.contains("ridge")

    expect restart() is none and reconnect("olga", "operator") == "OK olga"
    expect send("olga", "STATUS east-chair") == east_chair("closed")

    expect restart(edits, forget: ["east-chair", "home-run", "ridge"]) is none
    expect reconnect("olga", "operator") == "OK olga"
    expect send("olga", "STATUS ridge") == "LEG ridge peak col open wait 5 last 16:30\nOK"
  })
}

test "a lift that's open again and has no queue may be renamed" {
  at_eleven(() => {
    publish(["CLOSE east-chair", "OPEN east-chair", "WAIT east-chair 10", "WAIT east-chair 0"])
    expect restart([rename_chair]) is none
  })
}

// ## Last departures on other days

fn reds_told(leave_by: Str) -> Text { by_chair.replace("16:00", leave_by) }

test "a late last departure counts on its own day, and only LAST renews it" {
  at_eleven(() => {
    publish(["LAST east-chair 16:30"])
    expect send("anna", report_reds) == "{reds_told("16:30")}\nOK"
    expect restart() is none
    expect reconnect("anna", "guide") == "{reds_told("16:30")}\nOK anna"

    move_clock(24h)
    expect reconnect("olga", "operator") == "{reds_cut_off}\nOK olga"
    expect send("olga", "STATUS east-chair") == east_chair("open")
    expect send("anna", report_reds) == "{by_chair}\nOK"
    expect receive("olga") == "CLEAR anna reds"
    publish(["WAIT east-chair 10"])
    expect receive("anna") == reds_told("15:50")
    publish(["LAST east-chair 16:30"])
    expect receive("anna") == reds_told("16:20")
  })
}

test "an early last departure stands, unless the map's is earlier still" {
  at_eleven(() => {
    publish(["LAST east-chair 15:00"])
    move_clock(24h)
    expect send("anna", report_reds) == "{reds_told("15:00")}\nOK"
    expect restart([("12       16:00", "12       14:30")]) is none
    expect reconnect("anna", "guide") == "{reds_told("14:30")}\nOK anna"
  })
}

test "yesterday's late last departure gets nobody home, until it's published again" {
  at_eleven(() => {
    publish(["LAST east-chair 16:30"])
    move_clock(29h + 10m)
    expect send("anna", report_reds) == "CUTOFF reds\nOK"
    expect receive("olga") == reds_cut_off
    expect send("olga", "LAST east-chair 16:30") == "CLEAR anna reds\nOK"
    expect receive("anna") == reds_told("16:30")
  })
}

test "WHATIF counts on today's late last departure, and not on yesterday's" {
  at_eleven(() => {
    publish(["LAST east-chair 16:30"])
    move_clock(27h)  // At 14:00, a queue of 140 minutes ends at 16:20.
    publish(["CLOSE gondola"])
    subscribe_reds()
    expect send("olga", "WHATIF WAIT east-chair 140") == "WOULD_{reds_cut_off}\nOK"
    publish(["LAST east-chair 16:30"])
    expect send("olga", "WHATIF WAIT east-chair 140") == "OK"
    publish(["WAIT east-chair 130"])
    expect send("olga", "WHATIF LAST east-chair 16:20") == "OK"
    expect send("olga", "WHATIF LAST east-chair 16:05") == "WOULD_{reds_cut_off}\nOK"
  })
}

test "a late last departure ends at midnight in the map's zone" {
  with_server(() => {
    set_clock("2027-02-01T00:10:00+01:00")
    publish(["LAST east-chair 16:30"])
    set_clock("2027-02-01T23:59:50+01:00")
    expect send("olga", "STATUS east-chair") == east_chair("open").replace("16:00", "16:30")
    wait(10s)
    expect send("olga", "STATUS east-chair") == east_chair("open")
  })
}

// ## A guide's connections

// Returns all that's left to read on a connection, which the server has to have closed.
fn last_words(connection: Str) -> Text {
  reply = write_bytes(connection, "", 200ms)
  expect reply.is_closed()
  reply.bytes().utf8_lossy()
}

test "a guide's ninth connection replaces her oldest, and no other" {
  at_eleven(() => {
    sign_anna_in([2, 3, 4, 5, 6, 7, 8])
    subscribe_reds()
    for phone in 2..=8 { expect receive("phone-{phone}") == by_chair }
    expect send("stranger", "LOGIN guide a-guess").starts_with("ERR bad_token ")
    expect send("anna", "PING") == "OK"

    expect send("phone-9", login_as_anna) == "{by_chair}\nOK anna"
    expect last_words("anna") == "BYE replaced\n"
    publish(["CLOSE east-chair"])
    for phone in 2..=9 { expect receive("phone-{phone}") == by_gondola }
    expect send("beat", "PING") == "OK"

    close("phone-5")
    wait(1s)
    sign_anna_in([10])
    for phone in [2, 3, 4, 6, 7, 8, 9, 10] { expect send("phone-{phone}", "PING") == "OK" }
  })
}

test "a connection that has stopped reading is closed when it's replaced" {
  with_server(() => {
    long = "x".repeat(60)
    for i in 0..100 { _ = send("anna", "GROUP {long}{i} eastdorf westdorf red") }
    for queue in reverse 0..20 { publish(["WAIT east-chair {queue}"]) }  // This blocks her socket.
    sign_anna_in([2, 3, 4, 5, 6, 7, 8, 9])
    wait(1s)

    // If it were still open, reading would unblock it, and she'd get the latest notices.
    expect not last_words("anna").contains(" 16:00 ")
  })
}

test "a replaced connection is closed during a slow save, and its later requests aren't run" {
  (behind, later) = each(("", ""), ("DONE reds\n", ""), ("", "DONE reds\n"))
  with_server(() => {
    sign_anna_in([2, 3, 4, 5, 6, 7, 8])
    set_disk_fault(:slow(2s))
    _ = write_bytes("anna", "{report_reds}\n{behind}", 100ms)
    _ = write_bytes("anna", later, 100ms)
    sign_anna_in([9])
    expect last_words("anna") == "BYE replaced\n"
    wait(10s)
    expect receive("phone-9") == by_chair
  })
}

test "when sign-ins race with a closure, eight connections are left, and each knows of it" {
  with_server(() => {
    subscribe_reds()
    var requests: List<(Text, Text)> = [("olga", "CLOSE east-chair")]
    for phone in 2..=12 { requests.push(("phone-{phone}", login_as_anna)) }
    replies = simulate(only: [], () => tasks.map(requests, ((name, line)) => send(name, line)))

    expect replies[0] == "OK" and last_words("anna").ends_with("BYE replaced\n")
    endings = List.filled_by(11, i => {
      heard = "{replies[i + 1]}\n{receive(requests[i + 1].0)}".trim()
      copy (heard.lines().last_where(line => line != "OK anna") else "")
    })

    expect endings.count(line => line == by_gondola) == 8
    expect endings.count(line => line == "BYE replaced") == 3
  })
}

type Person = anna | beat | olga
type Pick = Int where 0 <= it < 100
type Ending = hang_up | bad_line
type Visit = sign_in(Person, times: Repeats) | wrong_token | end(Pick, Ending)
type Repeats = Int where 1 <= it <= 9
type Visits = List<Visit> where it.size <= 10

test "whoever comes and goes, just each guide's newest eight are kept" (visits: Visits) {
  with_server(() => {
    // The connections that should be open, oldest first.
    var open = Person.all.map(person => (person, "{person.name}")), count = 0
    for visit in visits {
      match visit {
        :sign_in(person, times) => for _ in 0..times {
          count += 1
          role = if person is :olga { "operator" } else { "guide" }
          expect send("c{count}", "LOGIN {role} the-token-of-{person.name}") == "OK {person.name}"
          open.push((person, "c{count}"))
          own = open.filter(((owner, _)) => owner == person)
          if role == "guide" and own.size == 9 {
            expect last_words(own[0].1) == "BYE replaced\n"
            open.retain(other => other != own[0])
          }
        }
        :wrong_token => {
          expect send("stranger", "LOGIN operator the-token-of-anna").starts_with("ERR bad_token ")
          close("stranger")
        }
        :end(pick, ending) => if not open.is_empty() {
          (_, name) = open.remove(pick % open.size)
          if ending is :hang_up { close(name) } else { _ = send(name, "HELLO") }
          wait(100ms)
        }
      }

      for (_, name) in open { expect send(name, "PING") == "OK" }
    }
  })
}
