// Days on which the clocks change. Zurich's go from 02:00 to 03:00 on 28 March 2027, and from 03:00
// to 02:00 on 31 October.
import server/scenarios { wait }
import ./scene_steps {
  by_chair, go, receive, reds_cut_off, send, set_clock, subscribe_reds, with_server,
}

with scenarios

test "an afternoon's deadline goes by the clocks after they've changed" {
  (day, before, after) =
    each(("2027-03-28", "+01:00", "+02:00"), ("2027-10-31", "+02:00", "+01:00"))
  with_server(() => {
    set_clock("{day}T00:30:00{before}")
    subscribe_reds()
    set_clock("{day}T16:00:58{after}")
    for user in ["anna", "olga"] { expect send(user, "PING") == "OK" }
    wait(2s)
    expect receive("anna") == "CUTOFF reds" and receive("olga") == reds_cut_off
  })
}

// The chair takes 12 minutes to reach the top of the home run.
fn reds_leave_by(leave_by: Str, last_on_home_run: Str) {
  for line in ["CLOSE gondola", "LAST home-run {last_on_home_run}"] {
    expect send("olga", line) == "OK"
  }

  expect send("anna", "GROUP reds eastdorf westdorf red")
    == "{by_chair.replace("16:00", leave_by)}\nOK"
}

test "a route doesn't count on the hour that the clocks skip" {
  (last, leave_by) = each(("03:05", "01:53"), ("02:30", "01:47"), ("03:12", "03:00"))
  with_server(() => {
    set_clock("2027-03-28T01:00:00+01:00")
    reds_leave_by(leave_by, last)
  })
}

test "a route may use the hour that the clocks repeat" {
  with_server(() => {
    set_clock("2027-10-31T01:00:00+02:00")
    reds_leave_by("02:53", "03:05")
    set_clock("2027-10-31T02:54:00+02:00")
    expect send("anna", "PING") == "OK"
    set_clock("2027-10-31T02:54:00+01:00")
    expect send("anna", "PING") == "CUTOFF reds\nOK"
  })
}

test "a last departure that has gone doesn't come back with the clocks" {
  with_server(() => {
    set_clock("2027-10-31T01:00:00+02:00")
    reds_leave_by("02:18", "02:30")
    set_clock("2027-10-31T02:19:00+02:00")
    expect send("anna", "PING") == "CUTOFF reds\nOK"
    set_clock("2027-10-31T02:00:00+01:00")
    expect send("anna", "PING") == "OK"
  })
}

test "a trip that ends on the next day goes by that day's clocks, and is overdue from midnight" {
  map = "zone Europe/Zurich\nvillage town\nplace top\nslope long top town 180 23:59 green\n"
  trip = "top 23:30 long town 03:30"
  with_server(map.bytes, () => {
    set_clock("2027-03-27T23:30:00+01:00")
    expect send("anna", "GROUP owls top town green") == "ROUTE owls 23:59 long town\nOK"
    go("owls", trip)
    expect send("olga", "WHO long") == "COMING anna owls top 23:30 trip\nOK"

    set_clock("2027-03-27T23:59:58+01:00")
    for user in ["anna", "olga"] { expect send(user, "PING") == "OK" }
    expect receive("anna") == "" and receive("olga") == ""
    wait(2s)
    expect receive("anna") == "OVERDUE owls" and receive("olga") == "OVERDUE anna owls {trip}"
  })
}
