// Groups that have set off, and how they are followed on their way home.
import tasks
import server/scenarios { kill, power_loss, set_disk_fault, start, wait, write_file }
import ./scene_steps {
  at, by_chair, example_map, go, late_trip, receive, reconnect, reds_cut_off, send, set_clock,
  sign_in, with_late_trip, with_reds, with_server,
}

with scenarios

fn then_ok(notices: Str, ok: Str = "OK") -> Text { "{notices}\n{ok}".trim_start() }

// Expects those to be all the notices that are due. A PING wakes a connection to the new time.
fn hear(anna: Str = "", olga: Str = "") {
  expect send("anna", "PING") == then_ok(anna)
  expect send("olga", "PING") == then_ok(olga)
  expect send("beat", "PING") == "OK"
}

fn hear_at_login(anna: Str, olga: Str = "") {
  expect reconnect("anna", "guide") == then_ok(anna, "OK anna")
  expect reconnect("olga", "operator") == then_ok(olga, "OK olga")
  expect reconnect("beat", "guide") == "OK beat"
}

// Has olga send a request, and expects those to be all the notices that it brings.
fn olga_sends(line: Str, anna: Str = "", olga: Str = "") {
  expect send("olga", line) == then_ok(olga)
  expect receive("anna") == anna and receive("beat") == ""
}

// ## Setting off

test "GO takes the quickest way, and then only repeats it, until the group is reported" {
  with_reds(() => {
    for minute in ["11:00", "11:10"] {
      at(minute)
      go("reds", "eastdorf 11:00 gondola westdorf 11:25")
    }

    expect send("beat", "GO reds").starts_with("ERR no_such_group ")
    expect send("olga", "GO reds").starts_with("ERR not_allowed ")
    at("11:25")
    expect send("anna", "GROUP reds westdorf westdorf red") == "HOME reds\nOK"
    expect send("anna", "GO reds").starts_with("ERR no_route ")
    hear()
  })
}

test "a slow group that's reported again is planned as if it had never set off" {
  with_late_trip(() => {
    at("16:20")
    expect send("anna", "GROUP reds saddle westdorf red")
      == "ROUTE reds 16:45 home-run westdorf\nOK"
    at("16:43")
    hear()
    at("16:46")
    hear("CUTOFF reds", "CUTOFF anna reds saddle westdorf red")
    expect send("anna", "GO reds").starts_with("ERR no_route ")
  })
}

test "yesterday's route is no way to set off" {
  with_reds(() => {
    at("11:00", day: 11)
    hear("CUTOFF reds", "CUTOFF anna reds eastdorf westdorf red")
    expect send("anna", "GO reds").starts_with("ERR no_route ")
  })
}

test "a trip outlasts a refused report and a power failure, and ends with its group" {
  with_late_trip(() => {
    expect send("anna", "GROUP reds moon westdorf red").starts_with("ERR no_such_place ")
    power_loss()
    at("16:01")
    start([])
    hear_at_login("TRIP reds {late_trip}")
    expect send("anna", "DONE reds") == "GONE reds\nOK"
    expect send("anna", "GO reds").starts_with("ERR no_such_group ")
    hear_at_login("")
  })
}

test "on signing in, a guide hears of groups that haven't set off, by name, and then of trips" {
  with_server(() => {
    at("10:00")
    for line in [
      "GROUP zoo eastdorf westdorf red",
      "GROUP aces saddle westdorf red",
      "GO aces",
      "GROUP kids peak westdorf green",
      "GROUP done westdorf westdorf red",
    ] {
      expect send("anna", line).ends_with("OK")
    }

    expect reconnect("anna", "guide") == """
      HOME done
      CUTOFF kids
      ROUTE zoo 16:00 east-chair saddle home-run westdorf
      TRIP aces saddle 10:00 home-run westdorf 10:20
      OK anna
      """
  })
}

test "a group that has set off counts toward its guide's quota, until it's ended" {
  extra = "GROUP extra saddle westdorf red"
  with_server(() => {
    at("09:55")
    for i in 1..=100 {
      expect send("anna", "GROUP g{i} saddle westdorf red").ends_with("OK")
    }

    at("10:00")
    go("g1", "saddle 10:00 home-run westdorf 10:20")
    expect send("anna", extra) == "ERR too_many_groups there's no room for another group"
    expect send("anna", "DONE g1") == "GONE g1\nOK"
    expect send("anna", extra) == "ROUTE extra 16:45 home-run westdorf\nOK"
  })
}

test "a trip's times go by the clocks, when they change and after midnight" {
  (now, wait, trip) = each(
    ("2027-03-28T01:50:00+01:00", 0, "eastdorf 01:50 gondola westdorf 03:15"),
    ("2027-10-31T02:50:00+02:00", 0, "eastdorf 02:50 gondola westdorf 02:15"),
    ("2027-03-27T23:30:00+01:00", 20, "eastdorf 23:30 gondola westdorf 00:15"),
  )
  with_reds(() => {
    expect send("anna", "DONE reds") == "GONE reds\nOK"
    set_clock(now)
    for line in ["CLOSE east-chair", "LAST gondola 23:59", "WAIT gondola {wait}"] {
      olga_sends(line)
    }

    expect send("anna", "GROUP reds eastdorf westdorf red").starts_with("ROUTE reds 23:")
    go("reds", trip)
  })
}

// ## On the way

const reds_overdue = "OVERDUE anna reds {late_trip}"
const reds_at_saddle = "CUTOFF anna reds saddle westdorf red"

test "a group on the last chair isn't cut off by its closing, and is overdue until it's reported" {
  with_late_trip(() => {
    at("16:01")
    olga_sends("WHATIF CLOSE east-chair")
    olga_sends("CLOSE east-chair")
    for minute in ["16:12", "16:13", "16:32", "16:42"] {
      at(minute)
      hear()
    }

    at("16:43")
    hear("OVERDUE reds", reds_overdue)
    at("09:00", day: 11)
    hear_at_login("OVERDUE reds", reds_overdue)
    expect send("anna", "GROUP reds westdorf westdorf red") == "HOME reds\nOK"
    hear(olga: "CLEAR anna reds")
  })
}

test "a group hasn't boarded until its minute has ended, and goes on once a way opens" {
  with_late_trip(() => {
    olga_sends("CLOSE east-chair", "CUTOFF reds", reds_cut_off)
    expect send("anna", "GO reds") == "CUTOFF reds\nOK"
    at("16:01")
    olga_sends("OPEN east-chair")
    at("16:05")
    trip = "TRIP reds eastdorf 16:00 east-chair saddle 16:17 home-run westdorf 16:37"
    olga_sends("LAST east-chair 16:30", trip, "CLEAR anna reds")
  })
}

test "a group that's riding is cut off at the end of its leg, and waits there" {
  with_late_trip(() => {
    at("16:05")
    expect send("olga", "WHATIF CLOSE home-run") == "WOULD_{reds_at_saddle}\nOK"
    olga_sends("CLOSE home-run", "CUTOFF reds", reds_at_saddle)
    at("16:06")
    for line in ["LAST home-run 16:10", "OPEN home-run"] { olga_sends(line) }
    at("16:20")
    trip = "eastdorf 16:00 east-chair saddle 16:12 home-run westdorf 16:40"
    olga_sends("LAST home-run 16:45", "TRIP reds {trip}", "CLEAR anna reds")
    at("16:50")
    hear()
    at("16:51")
    hear("OVERDUE reds", "OVERDUE anna reds {trip}")
  })
}

const to_saddle = "eastdorf 15:00 east-chair saddle 15:12"
const by_couloir = "{to_saddle} peak-chair peak 15:21 couloir westdorf 15:36"

fn send_blacks_by_couloir() {
  expect send("anna", "DONE reds") == "GONE reds\nOK"
  at("15:00")
  expect send("anna", "GROUP blacks eastdorf westdorf black").starts_with("ROUTE blacks 16:00 ")
  go("blacks", "{to_saddle} home-run westdorf 15:32")
  at("15:05")
  olga_sends("WAIT home-run 5", "TRIP blacks {to_saddle} home-run westdorf 15:37")
  at("15:14")
  olga_sends("WAIT home-run 30")
  at("15:15")
  olga_sends("CLOSE home-run", "TRIP blacks {by_couloir}")
  olga_sends("OPEN home-run")
}

test "a group keeps its way while that works, even if another is quicker" {
  with_reds(send_blacks_by_couloir)
}

test "a changed trip outlasts a crash, and time passes while the server is down" {
  with_reds(() => {
    send_blacks_by_couloir()
    at("15:16")
    kill()
    at("15:25")
    start([])
    hear_at_login("TRIP blacks {by_couloir}")
    olga_sends("CLOSE couloir")
    kill()
    at("15:47")
    start([])
    hear_at_login("OVERDUE blacks", "OVERDUE anna blacks {by_couloir}")
    olga_sends("DISMISS anna blacks", "GONE blacks", "GONE anna blacks")
  })
}

// Reds join the gondola's queue at 13:50, and are to board at 13:56.
fn queue_for_gondola() {
  olga_sends("WAIT gondola 6")
  at("13:50")
  go("reds", "eastdorf 13:50 gondola westdorf 14:21")
}

test "a shorter wait brings a queuing group forward, and it leaves a queue that's too long" {
  with_reds(() => {
    queue_for_gondola()
    at("13:52")
    olga_sends("WAIT gondola 3", "TRIP reds eastdorf 13:50 gondola westdorf 14:20")
    at("13:53")
    olga_sends("LAST gondola 13:55")
    olga_sends(
      "LAST gondola 13:54",
      "TRIP reds eastdorf 13:50 east-chair saddle 14:05 home-run westdorf 14:25",
    )
  })
}

test "a group that's cut off loses its place in the queue, however long that has grown" {
  with_reds(() => {
    queue_for_gondola()
    for line in ["CLOSE east-chair", "WAIT gondola 1439"] { olga_sends(line) }
    olga_sends("CLOSE gondola", "CUTOFF reds", reds_cut_off)
    olga_sends("OPEN gondola")
    olga_sends(
      "WAIT gondola 9",
      "TRIP reds eastdorf 13:50 gondola westdorf 14:24",
      "CLEAR anna reds",
    )
  })
}

test "a group stays in its queue for a new way that nobody who joined now could take" {
  with_reds(() => {
    expect send("anna", "DONE reds") == "GONE reds\nOK"
    olga_sends("WAIT east-chair 5")
    at("15:50")
    expect send("anna", "GROUP blacks eastdorf westdorf black").starts_with("ROUTE blacks 15:55 ")
    on_chair = "eastdorf 15:50 east-chair saddle 16:07"
    go("blacks", "{on_chair} home-run westdorf 16:27")
    for line in ["WAIT east-chair 30", "WHATIF CLOSE home-run"] { olga_sends(line) }
    olga_sends(
      "CLOSE home-run",
      "TRIP blacks {on_chair} peak-chair peak 16:13 couloir westdorf 16:28",
    )
  })
}

test "a cut-off group is never overdue, and nothing that opens on another day moves it" {
  with_late_trip(() => {
    at("16:05")
    olga_sends("CLOSE home-run", "CUTOFF reds", reds_at_saddle)
    at("23:00")
    hear()
    at("09:00", day: 11)
    olga_sends("OPEN home-run")
    hear_at_login("CUTOFF reds", reds_at_saddle)
  })
}

test "a restart on an edited map acts as an update does" {
  to_top = "TRIP reds eastdorf 16:00 east-chair saddle 16:12"
  (minute, before, after, anna, olga) = each(
    ("16:05", "east-chair", "east-express", "TRIP reds {late_trip}", ""),
    ("16:05", "saddle    12", "saddle    40", "TRIP reds {late_trip}", ""),
    ("16:05", "home-run", "valley-run", "{to_top} valley-run westdorf 16:32", ""),
    ("16:05", "westdorf  20", "westdorf  25", "{to_top} home-run westdorf 16:37", ""),
    ("16:05", "16:45  blue", "16:45  black", "CUTOFF reds", reds_at_saddle),
    ("16:05", "saddle", "col", "CUTOFF reds", reds_at_saddle),
    ("16:05", "westdorf", "westby", "CUTOFF reds", reds_at_saddle),
    ("16:13", "westdorf", "westby", "TRIP reds {late_trip}", ""),
    ("16:43", "home-run", "valley-run", "OVERDUE reds", reds_overdue),
  )
  with_late_trip(() => {
    kill()
    at(minute)
    write_file("example.map", example_map.utf8_lossy().replace(before, after).bytes)
    start([])
    hear_at_login(anna, olga)
  })
}

// ## Overdue

test "a group is overdue as its tenth minute late ends, and everyone is told unasked" {
  with_late_trip(() => {
    expect sign_in("otto", "operator") == "OK otto"
    set_clock("2027-02-10T16:42:55+01:00")
    hear()
    expect send("otto", "PING") == "OK"
    wait(5s)
    expect receive("anna") == "OVERDUE reds" and receive("beat") == ""
    expect receive("olga") == reds_overdue and receive("otto") == reds_overdue
    expect send("anna", "GO reds") == "OVERDUE reds\nOK"
  })
}

test "an overdue group is followed until it's reported or ended" {
  (line, anna, olga) = each(
    ("GROUP reds westdorf westdorf red", "HOME reds", "CLEAR anna reds"),
    ("GROUP reds saddle westdorf red", "ROUTE reds 16:45 home-run westdorf", "CLEAR anna reds"),
    ("GROUP reds peak westdorf red", "CUTOFF reds", "CUTOFF anna reds peak westdorf red"),
    ("DONE reds", "GONE reds", "GONE anna reds"),
  )
  with_late_trip(() => {
    at("16:43")
    hear("OVERDUE reds", reds_overdue)
    expect send("anna", line) == then_ok(anna)
    expect receive("olga") == olga
  })
}

test "a group that's on its way is overdue on any other day" {
  day = each(9, 11)
  with_late_trip(() => {
    at("16:05", day)
    hear("OVERDUE reds", reds_overdue)
    hear_at_login("OVERDUE reds", reds_overdue)
  })
}

// ## A clock that's set back

test "a group isn't taken off a lift that closed behind it" {
  with_late_trip(() => {
    at("16:01")
    olga_sends("CLOSE east-chair")
    at("16:00")
    olga_sends("CLOSE home-run", "CUTOFF reds", reds_at_saddle)
  })
}

test "an overdue group only gets its trip back if no update has broken it" {
  (minute, day) = each(("16:05", 9), ("16:05", 11), ("16:43", 10))
  with_late_trip(() => {
    at(minute, day)
    hear("OVERDUE reds", reds_overdue)
    olga_sends("CLOSE couloir")
    at("16:05")
    hear("TRIP reds {late_trip}", "CLEAR anna reds")

    at(minute, day)
    hear("OVERDUE reds", reds_overdue)
    olga_sends("CLOSE home-run")
    at("16:05")
    hear_at_login("OVERDUE reds", reds_overdue)
    olga_sends("OPEN couloir", "CUTOFF reds", reds_at_saddle)
  })
}

test "a way that opened on the wrong date is taken at the next update" {
  with_late_trip(() => {
    at("16:05")
    olga_sends("CLOSE home-run", "CUTOFF reds", reds_at_saddle)
    at("16:05", day: 9)
    olga_sends("OPEN home-run")
    at("16:06")
    hear()
    olga_sends("CLOSE couloir", "TRIP reds {late_trip}", "CLEAR anna reds")
  })
}

// ## Races and failures
// The server can't tell a jump of the clock from a request in another minute, so those are left
// out.

const sets_off = "TRIP reds eastdorf 11:00"
const on_gondola = "{sets_off} gondola westdorf 11:25"
const over_saddle = "{sets_off} east-chair saddle 11:12 home-run westdorf 11:32"

test "when two phones send GO as a lift closes, both end up with the trip that avoids it" {
  with_reds(() => {
    at("11:00")
    expect send("radio", "LOGIN guide the-token-of-anna") == "{by_chair}\nOK anna"
    requests = [("anna", "GO reds"), ("radio", "GO reds"), ("olga", "CLOSE gondola")]
    replies = simulate(only: [], () => tasks.map(requests, ((user, line)) => send(user, line)))
    expect replies[2] == "OK"
    for i in 0..2 {
      heard = "{replies[i]}\n{receive(requests[i].0)}"
      expect heard.lines().count(line => line == "OK") == 1
      expect heard.lines().last_where(line => line != "OK") == over_saddle
    }
  })
}

test "whatever fails, a confirmed GO is kept" {
  with_reds(() => {
    at("11:00")
    reply = simulate(except: [:clock_jump], () => send("anna", "GO reds"))
    power_loss()
    at("11:10")
    start([])

    advice = send("later", "LOGIN guide the-token-of-anna")
    was_dropped = advice == "{by_chair}\nOK anna"
    expect advice == "{on_gondola}\nOK anna" or (was_dropped and not reply.lines().has("OK"))
  })
}

// By the restart, the group has boarded whichever lift it was last sent to.
test "whatever fails, a closure and the change that it makes to a trip are kept together" {
  with_reds(() => {
    at("11:00")
    go("reds", "eastdorf 11:00 gondola westdorf 11:25")
    reply = simulate(except: [:clock_jump], () => send("olga", "CLOSE gondola"))
    power_loss()
    at("11:10")
    start([])

    advice = send("later", "LOGIN guide the-token-of-anna")
    is_closed = send("later", "STATUS gondola").contains(" closed ")
    expect advice == "{if is_closed { over_saddle } else { on_gondola }}\nOK anna"
    expect is_closed or reply != "OK"
  })
}

test "on a full disk, GO is refused, and a group that has set off still becomes overdue" {
  with_late_trip(() => {
    expect send("anna", "GROUP kids peak westdorf black").starts_with("ROUTE kids 16:40 ")
    set_disk_fault(:full)
    expect send("anna", "GO kids").starts_with("ERR not_saved ")
    at("16:43")
    hear("CUTOFF kids\nOVERDUE reds", "CUTOFF anna kids peak westdorf black\n{reds_overdue}")
  })
}
