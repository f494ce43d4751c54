// Groups that haven't set off: their routes, and what guides and operators are told about them.
import server/scenarios { checkpoint, close, move_clock, power_loss, set_disk_fault, start, wait }
import ./scene_steps {
  by_chair, by_gondola, east_chair, receive, reconnect, reds_cut_off, send, sign_in, subscribe_reds,
  with_server,
}

with scenarios

// ## Reports

test "a group's advice depends on its position, its home and its level" {
  with_server(() => {
    for (group, advice) in [
      ("peak westdorf black", "ROUTE g 16:40 couloir westdorf"),
      ("peak westdorf red", "ROUTE g 16:30 ridge saddle home-run westdorf"),
      ("peak eastdorf red", "ROUTE g 16:30 ridge saddle east-road eastdorf"),
      ("peak westdorf blue", "CUTOFF g"),
      ("peak westdorf green", "CUTOFF g"),
      ("saddle westdorf green", "ROUTE g 13:35 east-road eastdorf gondola westdorf"),
      ("westdorf westdorf green", "HOME g"),
    ] {
      expect send("anna", "GROUP g {group}") == "{advice}\nOK"
    }
  })
}

test "a refused report leaves the group as it was" {
  with_server(() => {
    subscribe_reds()
    expect send("anna", "GROUP reds moon westdorf red").starts_with("ERR no_such_place ")
    expect send("anna", "GROUP reds peak saddle red").starts_with("ERR no_such_village ")
    expect send("anna", "GROUP reds peak moon red").starts_with("ERR no_such_village ")
    expect send("anna", "GROUP reds peak westdorf pink").starts_with("ERR bad_level ")
    expect reconnect("anna", "guide") == "{by_chair}\nOK anna"
  })
}

test "after a restart, a group's route still avoids what was closed" {
  with_server(() => {
    subscribe_reds()
    expect send("olga", "CLOSE east-chair") == "OK"
    power_loss()
    start([])
    expect reconnect("anna", "guide") == "{by_gondola}\nOK anna"
  })
}

// ## Notices

// A scene begins at 10:00 in the resort, which is 09:00 in UTC.
fn wait_until(minutes_past_ten: Int, seconds: Int) {
  ms_past_ten = checkpoint().at % 3_600_000
  wait(Duration.from_ms((minutes_past_ten * 60 + seconds) * 1000 - ms_past_ten))
}

test "a guide hears of each change to the route or the deadline, and of nothing else" {
  with_server(() => {
    subscribe_reds()
    expect send("beat", "GROUP pros peak westdorf black") == "ROUTE pros 16:40 couloir westdorf\nOK"
    for (line, notice, reply) in [
      ("CLOSE bowl-tbar", "", "OK"),
      ("LAST home-run 16:12", "", "OK"),
      ("LAST home-run 16:11", "ROUTE reds 15:59 east-chair saddle home-run westdorf", "OK"),
      ("WAIT east-chair 20", "ROUTE reds 15:39 east-chair saddle home-run westdorf", "OK"),
      ("CLOSE east-chair", by_gondola, "OK"),
      ("CLOSE east-chair", "", "OK"),
      ("CLOSE gondola", "CUTOFF reds", "{reds_cut_off}\nOK"),
      ("WAIT east-chair 0", "", "OK"),
      ("OPEN gondola", by_gondola, "CLEAR anna reds\nOK"),
    ] {
      expect send("olga", line) == reply
      expect receive("anna") == notice and receive("beat") == ""
    }
  })
}

test "a group is cut off as its last minute ends, even with the disk full" {
  with_server(() => {
    expect send("olga", "LAST couloir 10:02") == "OK"
    for slope in ["ridge", "powder"] { expect send("olga", "CLOSE {slope}") == "OK" }
    expect send("beat", "GROUP pros peak westdorf black") == "ROUTE pros 10:02 couloir westdorf\nOK"
    set_disk_fault(:full)
    wait_until(2, 59)
    expect receive("beat") == "" and receive("olga") == ""
    wait_until(3, 0)
    expect receive("beat") == "CUTOFF pros"
    expect receive("olga") == "CUTOFF beat pros peak westdorf black"
  })
}

test "a stranded group stays cut off the next day, until it's reported again" {
  with_server(() => {
    subscribe_reds()
    move_clock(10h)
    expect send("anna", "PING") == "CUTOFF reds\nOK"
    move_clock(12h)
    expect send("anna", "PING") == "OK"
    subscribe_reds()
  })
}

test "a group that was reported while the clock was a day fast is still cut off" {
  with_server(() => {
    move_clock(24h)
    subscribe_reds()
    move_clock(-17h)  // It's put right at 17:00, an hour after the last chair.
    wait(1m)
    expect receive("anna") == "CUTOFF reds" and receive("olga") == reds_cut_off
  })
}

test "once the date is put right, a new report gets a group its route back" {
  error = each(-24h, 24h)
  with_server(() => {
    move_clock(error)
    subscribe_reds()
    move_clock(-error)
    wait(1m)
    expect receive("anna") == "CUTOFF reds" and receive("olga") == reds_cut_off
    subscribe_reds()
    expect receive("olga") == "CLEAR anna reds"
  })
}

test "each of a guide's connections is told" {
  with_server(() => {
    expect send("radio", "LOGIN guide the-token-of-anna") == "OK anna"
    subscribe_reds()
    expect receive("radio") == by_chair
    expect send("radio", "DONE reds") == "GONE reds\nOK"
    expect receive("anna") == "GONE reds"
  })
}

// ## Operators

test "every operator hears who is cut off, even if the guide has lost the connection" {
  with_server(() => {
    expect sign_in("otto", "operator") == "OK otto"
    subscribe_reds()
    close("anna")
    expect send("olga", "CLOSE gondola") == "OK" and receive("otto") == ""
    expect send("olga", "CLOSE east-chair") == "{reds_cut_off}\nOK"
    expect receive("otto") == reds_cut_off
    expect reconnect("otto", "operator") == "{reds_cut_off}\nOK otto"
    expect sign_in("anna", "guide") == "CUTOFF reds\nOK anna"
  })
}

test "a last departure that has already passed cuts a group off" {
  with_server(() => {
    subscribe_reds()
    expect send("olga", "CLOSE gondola") == "OK"
    expect send("olga", "LAST east-chair 09:59") == "{reds_cut_off}\nOK"
    expect receive("anna") == "CUTOFF reds"
  })
}

test "operators follow a stranded group until it's dismissed" {
  with_server(() => {
    for place in ["peak", "bowl"] {
      expect send("anna", "GROUP kids {place} westdorf green") == "CUTOFF kids\nOK"
      expect receive("olga") == "CUTOFF anna kids {place} westdorf green"
    }

    expect send("olga", "DONE kids").starts_with("ERR not_allowed ")
    expect send("olga", "DISMISS anna kids") == "GONE anna kids\nOK"
    expect receive("anna") == "GONE kids" and receive("beat") == ""
  })
}

test "an operator can ask who would be cut off, and nothing changes" {
  with_server(() => {
    subscribe_reds()
    expect send("beat", "GROUP kids peak westdorf green") == "CUTOFF kids\nOK"
    expect receive("olga") == "CUTOFF beat kids peak westdorf green"

    expect send("olga", "WHATIF CLOSE east-chair") == "OK"
    expect send("olga", "CLOSE gondola") == "OK"
    for update in ["CLOSE east-chair", "WAIT east-chair 361", "LAST home-run 10:11"] {
      expect send("olga", "WHATIF {update}") == "WOULD_{reds_cut_off}\nOK"
    }

    expect send("olga", "WHATIF WAIT east-chair 360") == "OK"
    expect send("anna", "STATUS east-chair") == east_chair("open")
    expect send("beat", "WHATIF CLOSE east-chair").starts_with("ERR not_allowed ")
  })
}
