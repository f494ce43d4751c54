// What operators publish about lifts and slopes, and how long it stands.
import server/scenarios { move_clock, power_loss, start, wait }
import ./scene_steps {
  at_eleven, by_chair, east_chair, publish, receive, reconnect, reds_cut_off, report_reds, restart,
  send, set_clock, subscribe_reds, with_server,
}

with scenarios

test "closing a lift closes both of its directions" {
  with_server(() => {
    expect send("olga", "CLOSE gondola") == "OK"
    expect send("anna", "STATUS gondola") == """
      LEG gondola eastdorf westdorf closed wait 0 last 14:00
      LEG gondola westdorf eastdorf closed wait 0 last 14:30
      OK
      """
  })
}

test "a misspelled closure isn't confirmed" {
  with_server(() => {
    expect send("olga", "CLOSE gondla").starts_with("ERR no_such_lift_or_slope ")
    expect send("olga", "STATUS gondla").starts_with("ERR no_such_lift_or_slope ")
  })
}

test "a wait or a last departure applies to every leg, or to the one that's named" {
  with_server(() => {
    for line in ["WAIT gondola 5", "LAST gondola 15:10 westdorf", "WAIT gondola 20 eastdorf"] {
      expect send("olga", line) == "OK"
    }

    expect send("olga", "WAIT gondola 1 saddle").starts_with("ERR no_such_leg ")
    expect send("olga", "STATUS gondola") == """
      LEG gondola eastdorf westdorf open wait 20 last 14:00
      LEG gondola westdorf eastdorf open wait 5 last 15:10
      OK
      """
  })
}

test "publishing times doesn't reopen a lift" {
  with_server(() => {
    for line in ["CLOSE east-chair", "WAIT east-chair 0", "LAST east-chair 16:00"] {
      expect send("olga", line) == "OK"
    }

    expect send("olga", "STATUS east-chair") == east_chair("closed")
  })
}

test "a closure outlasts a power failure" {
  with_server(() => {
    expect send("olga", "CLOSE east-chair") == "OK"
    power_loss()
    start([])
    expect reconnect("olga", "operator") == "OK olga"
    expect send("olga", "STATUS east-chair") == east_chair("closed")
    expect send("olga", "OPEN east-chair") == "OK"
    expect send("olga", "STATUS east-chair") == east_chair("open")
  })
}

test "waits and last departures outlast a power failure, for each leg" {
  with_server(() => {
    for line in ["WAIT gondola 5", "LAST gondola 15:10 westdorf", "WAIT gondola 20 eastdorf"] {
      expect send("olga", line) == "OK"
    }

    power_loss()
    start([])
    expect reconnect("olga", "operator") == "OK olga"
    expect send("olga", "STATUS gondola") == """
      LEG gondola eastdorf westdorf open wait 20 last 14:00
      LEG gondola westdorf eastdorf open wait 5 last 15:10
      OK
      """
  })
}

// ## Last departures on other days

fn reds_told(leave_by: Str) -> Text { by_chair.replace("16:00", leave_by) }

test "a late last departure counts on its own day, and only LAST renews it" {
  at_eleven(() => {
    publish(["LAST east-chair 16:30"])
    expect send("anna", report_reds) == "{reds_told("16:30")}\nOK"
    expect restart() is none
    expect reconnect("anna", "guide") == "{reds_told("16:30")}\nOK anna"

    move_clock(24h)
    expect reconnect("olga", "operator") == "{reds_cut_off}\nOK olga"
    expect send("olga", "STATUS east-chair") == east_chair("open")
    expect send("anna", report_reds) == "{by_chair}\nOK"
    expect receive("olga") == "CLEAR anna reds"
    publish(["WAIT east-chair 10"])
    expect receive("anna") == reds_told("15:50")
    publish(["LAST east-chair 16:30"])
    expect receive("anna") == reds_told("16:20")
  })
}

test "an early last departure stands, unless the map's is earlier still" {
  at_eleven(() => {
    publish(["LAST east-chair 15:00"])
    move_clock(24h)
    expect send("anna", report_reds) == "{reds_told("15:00")}\nOK"
    expect restart([("12       16:00", "12       14:30")]) is none
    expect reconnect("anna", "guide") == "{reds_told("14:30")}\nOK anna"
  })
}

test "yesterday's late last departure gets nobody home, until it's published again" {
  at_eleven(() => {
    publish(["LAST east-chair 16:30"])
    move_clock(29h + 10m)
    expect send("anna", report_reds) == "CUTOFF reds\nOK"
    expect receive("olga") == reds_cut_off
    expect send("olga", "LAST east-chair 16:30") == "CLEAR anna reds\nOK"
    expect receive("anna") == reds_told("16:30")
  })
}

test "WHATIF counts on today's late last departure, and not on yesterday's" {
  at_eleven(() => {
    publish(["LAST east-chair 16:30"])
    move_clock(27h)  // At 14:00, a queue of 140 minutes ends at 16:20.
    publish(["CLOSE gondola"])
    subscribe_reds()
    expect send("olga", "WHATIF WAIT east-chair 140") == "WOULD_{reds_cut_off}\nOK"
    publish(["LAST east-chair 16:30"])
    expect send("olga", "WHATIF WAIT east-chair 140") == "OK"
    publish(["WAIT east-chair 130"])
    expect send("olga", "WHATIF LAST east-chair 16:20") == "OK"
    expect send("olga", "WHATIF LAST east-chair 16:05") == "WOULD_{reds_cut_off}\nOK"
  })
}

test "a late last departure ends at midnight in the map's zone" {
  with_server(() => {
    set_clock("2027-02-01T00:10:00+01:00")
    publish(["LAST east-chair 16:30"])
    set_clock("2027-02-01T23:59:50+01:00")
    expect send("olga", "STATUS east-chair") == east_chair("open").replace("16:00", "16:30")
    wait(10s)
    expect send("olga", "STATUS east-chair") == east_chair("open")
  })
}
