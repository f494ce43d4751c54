// Asking who is still coming to a lift or a slope.
import tasks
import server/scenarios { close, kill, set_disk_fault, start }
import ./scene_steps { at, receive, send, set_clock, sign_in, with_late_trip, with_reds }

with scenarios

const users: List<Text> = ["anna", "beat", "olga"]

// Has everyone read the notices that are due. A PING wakes a connection to a new time.
fn catch_up() {
  for user in users { expect send(user, "PING").ends_with("OK") }
}

fn catch_up_at(minute: Str, day: Int = 10) {
  at(minute, day)
  catch_up()
}

// Sends requests that have to succeed, and reads the notices that they bring.
fn carry_out(user: Str, lines: [Str]) {
  for line in lines { expect send(user, line).ends_with("OK") }
  for other in users { _ = receive(other) }
}

fn sign_everyone_in() {
  for user in users {
    role = if user == "olga" { "operator" } else { "guide" }
    expect sign_in(user, role).ends_with("OK {user}")
  }
}

// Expects just those lines in the reply, and no notice to anyone.
fn expect_coming(name: Str, lines: [Str], asker: Str = "olga") {
  expect send(asker, "WHO {name}") == lines.map(line => "COMING {line}\n").join("") + "OK"
  for user in users { expect receive(user) == "" }
}

// ## Routes

test "a group is listed for each leg of its route, to its guide and to operators" {
  asker = each("olga", "anna")
  with_reds(() => {
    expect_coming("east-chair", ["anna reds eastdorf 16:00 route"], asker)
    expect_coming("home-run", ["anna reds saddle 16:12 route"], asker)
    expect_coming("gondola", [], asker)
  })
}

test "a boarding comes after its queue, and follows the group's route" {
  with_reds(() => {
    carry_out("olga", ["WAIT east-chair 5", "WAIT home-run 3"])
    expect_coming("east-chair", ["anna reds eastdorf 16:00 route"])
    expect_coming("home-run", ["anna reds saddle 16:15 route"])
    carry_out("olga", ["CLOSE east-chair"])
    for name in ["east-chair", "home-run"] { expect_coming(name, []) }
    expect_coming("gondola", ["anna reds eastdorf 14:00 route"])
  })
}

test "a group that doesn't set off is listed until its last minute has ended" {
  with_reds(() => {
    catch_up_at("16:00")
    expect_coming("home-run", ["anna reds saddle 16:12 route"])
    catch_up_at("16:01")
    expect_coming("home-run", [])
    catch_up_at("10:00", day: 11)
    expect_coming("home-run", [])
  })
}

test "both directions of a lift are listed, and a guide only hears of their own groups" {
  with_reds(() => {
    carry_out("beat", ["GROUP kids westdorf eastdorf green"])
    carry_out("olga", ["CLOSE east-chair", "CLOSE west-chair"])
    (reds, kids) = ("anna reds eastdorf 14:00 route", "beat kids westdorf 14:30 route")
    expect_coming("gondola", [reds, kids])
    expect_coming("gondola", [reds], asker: "anna")
    expect_coming("gondola", [kids], asker: "beat")
  })
}

test "ties go by the guide and then the group, in byte order" {
  with_reds(() => {
    for name in ["élan", "red", "Zoo"] { carry_out("anna", ["GROUP {name} eastdorf westdorf red"]) }
    carry_out("beat", ["GROUP Aces eastdorf westdorf red"])
    expect_coming("east-chair", [
      "anna Zoo eastdorf 16:00 route",
      "anna red eastdorf 16:00 route",
      "anna reds eastdorf 16:00 route",
      "anna élan eastdorf 16:00 route",
      "beat Aces eastdorf 16:00 route",
    ])
  })
}

test "WHO has the errors of STATUS, and the connection stays open" {
  asker = each("olga", "anna")
  with_reds(() => {
    expect send(asker, "WHO saddle").starts_with("ERR no_such_lift_or_slope ")
    for line in ["WHO", "WHO gondola eastdorf"] {
      expect send(asker, line).starts_with("ERR bad_arguments ")
    }

    expect_coming("gondola", [], asker)
  })
}

// ## Trips

test "trips and routes are listed together, and a trip's leg until it's boarded" {
  with_reds(() => {
    carry_out("beat", ["GROUP blues eastdorf westdorf blue"])
    carry_out("anna", ["GROUP blacks eastdorf westdorf black"])
    catch_up_at("15:00")
    carry_out("beat", ["GO blues"])
    blues = "beat blues eastdorf 15:00 trip"
    (blacks, reds) = ("anna blacks eastdorf 16:00 route", "anna reds eastdorf 16:00 route")
    expect_coming("east-chair", [blues, blacks, reds])
    expect_coming("east-chair", [blacks, reds], asker: "anna")
    expect_coming("east-chair", [blues], asker: "beat")

    catch_up_at("15:01")
    expect_coming("east-chair", [blacks, reds])
    expect_coming("home-run", [
      "beat blues saddle 15:12 trip",
      "anna blacks saddle 16:12 route",
      "anna reds saddle 16:12 route",
    ])
  })
}

test "a trip's boarding outlasts a crash, and is listed until its minute has ended" {
  with_late_trip(() => {
    catch_up_at("16:05")
    carry_out("olga", ["WAIT home-run 4"])
    kill()
    for user in users { close(user) }
    at("16:10")
    start([])
    sign_everyone_in()
    for minute in ["16:10", "16:12", "16:16"] {
      catch_up_at(minute)
      expect_coming("home-run", ["anna reds saddle 16:16 trip"])
    }

    catch_up_at("16:17")
    expect_coming("home-run", [])
  })
}

test "a group that's cut off on its way isn't listed until a way opens" {
  with_late_trip(() => {
    catch_up_at("16:05")
    carry_out("olga", ["CLOSE home-run"])
    expect_coming("home-run", [])
    catch_up_at("16:20")
    carry_out("olga", ["OPEN home-run"])
    expect_coming("home-run", ["anna reds saddle 16:20 trip"])
  })
}

test "a queuing group is listed at its own minute, however long the queue has grown" {
  with_late_trip(() => {
    carry_out("olga", ["WAIT home-run 4"])
    catch_up_at("16:13")
    carry_out("olga", ["WAIT home-run 30"])
    expect_coming("home-run", ["anna reds saddle 16:16 trip"])
  })
}

test "a group that's overdue on another day isn't listed" {
  day = each(9, 11)
  with_late_trip(() => {
    catch_up_at("16:05", day)
    expect_coming("home-run", [])
  })
}

// ## Clocks

test "a clock that's set back doesn't list a group for a lift that closed behind it" {
  with_late_trip(() => {
    catch_up_at("16:01")
    carry_out("olga", ["CLOSE east-chair"])
    catch_up_at("16:00")
    expect_coming("east-chair", [])
    expect_coming("home-run", ["anna reds saddle 16:12 trip"])
  })
}

test "a clock that's set back takes a trip no further back than the update that changed it" {
  with_reds(() => {
    catch_up_at("15:00")
    carry_out("anna", ["GO reds"])
    catch_up_at("15:10")
    carry_out("olga", ["WAIT home-run 3"])
    catch_up_at("15:00")
    expect_coming("east-chair", [])
    expect_coming("home-run", ["anna reds saddle 15:15 trip"])
    carry_out("anna", ["GROUP reds eastdorf westdorf red"])
    expect_coming("east-chair", ["anna reds eastdorf 16:00 route"])
  })
}

test "a clock that's set back undoes a boarding, after an update that didn't change the trip" {
  with_reds(() => {
    catch_up_at("15:00")
    carry_out("anna", ["GO reds"])
    catch_up_at("15:20")
    carry_out("olga", ["LAST home-run 16:44"])
    expect_coming("home-run", [])
    catch_up_at("15:05")
    expect_coming("home-run", ["anna reds saddle 15:12 trip"])
  })
}

test "a group that stays overdue when the clock comes back isn't listed" {
  with_late_trip(() => {
    catch_up_at("16:43")
    carry_out("olga", ["WAIT home-run 4"])
    catch_up_at("16:05")
    expect_coming("home-run", [])
    carry_out("olga", ["OPEN gondola"])
    expect_coming("home-run", ["anna reds saddle 16:16 trip"])
  })
}

test "in an hour that the clocks repeat, the earlier boarding comes first" {
  with_reds(() => {
    set_clock("2027-10-31T02:40:00+02:00")
    catch_up()
    carry_out("olga", ["CLOSE gondola"])
    carry_out("beat", ["GROUP kids eastdorf westdorf blue", "GO kids"])
    set_clock("2027-10-31T02:50:00+02:00")
    catch_up()
    carry_out("anna", ["GROUP reds eastdorf westdorf red", "GO reds"])
    expect_coming("home-run", ["beat kids saddle 02:52 trip", "anna reds saddle 02:02 trip"])
  })
}

// ## Races and failures

test "when WHO races with GO and an update, its list agrees with the notices before it" {
  with_reds(() => {
    catch_up_at("15:00")
    var heard = send("radio", "LOGIN guide the-token-of-anna")
    requests = [("radio", "WHO home-run"), ("anna", "GO reds"), ("olga", "CLOSE home-run")]
    replies = simulate(only: [], () => tasks.map(requests, ((user, line)) => send(user, line)))
    heard.add("\n{replies[0]}")
    lines = heard.lines()
    before_ok = lines[..lines.find("OK") else panic("WHO wasn't answered")]
    notice = before_ok.last_where(line => line.words().get(1) == "reds") else panic("no notice")
    listed = before_ok.filter(line => line.starts_with("COMING ")).join("\n")
    expect listed == match notice {
      "ROUTE reds 16:00 east-chair saddle home-run westdorf" =>
        "COMING anna reds saddle 16:12 route"
      "TRIP reds eastdorf 15:00 east-chair saddle 15:12 home-run westdorf 15:32" =>
        "COMING anna reds saddle 15:12 trip"
      "CUTOFF reds" => ""
      else => panic("an unexpected notice")
    }
  })
}

test "WHO is answered on a full disk" {
  with_late_trip(() => {
    set_disk_fault(:full, optional: true)  // Asking writes nothing, so it never meets the fault.
    expect_coming("home-run", ["anna reds saddle 16:12 trip"])
  })
}
