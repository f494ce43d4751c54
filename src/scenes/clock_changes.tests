// Days on which the clocks change. Zurich's go from 02:00 to 03:00 on 28 March 2027, and from 03:00
// to 02:00 on 31 October.
import server/scenarios { wait }
import ./scene_steps {
  by_chair, receive, reds_cut_off, send, set_clock, subscribe_reds, with_server,
}

with scenarios

test "an afternoon's deadline goes by the clocks after they've changed" {
  (day, before, after) =
    each(("2027-03-28", "+01:00", "+02:00"), ("2027-10-31", "+02:00", "+01:00"))
  with_server(() => {
    set_clock("{day}T00:30:00{before}")
    subscribe_reds()
    set_clock("{day}T16:00:58{after}")
    for user in ["anna", "olga"] { expect send(user, "PING") == "OK" }
    wait(2s)
    expect receive("anna") == "CUTOFF reds" and receive("olga") == reds_cut_off
  })
}

// The chair takes 12 minutes to reach the top of the home run.
fn reds_leave_by(leave_by: Str, last_on_home_run: Str) {
  for line in ["CLOSE gondola", "LAST home-run {last_on_home_run}"] {
    expect send("olga", line) == "OK"
  }

  expect send("anna", "GROUP reds eastdorf westdorf red")
    == "{by_chair.replace("16:00", leave_by)}\nOK"
}

test "a route doesn't count on the hour that the clocks skip" {
  (last, leave_by) = each(("03:05", "01:53"), ("02:30", "01:47"), ("03:12", "03:00"))
  with_server(() => {
    set_clock("2027-03-28T01:00:00+01:00")
    reds_leave_by(leave_by, last)
  })
}

test "a route may use the hour that the clocks repeat" {
  with_server(() => {
    set_clock("2027-10-31T01:00:00+02:00")
    reds_leave_by("02:53", "03:05")
    set_clock("2027-10-31T02:54:00+02:00")
    expect send("anna", "PING") == "OK"
    set_clock("2027-10-31T02:54:00+01:00")
    expect send("anna", "PING") == "CUTOFF reds\nOK"
  })
}

test "a last departure that has gone doesn't come back with the clocks" {
  with_server(() => {
    set_clock("2027-10-31T01:00:00+02:00")
    reds_leave_by("02:18", "02:30")
    set_clock("2027-10-31T02:19:00+02:00")
    expect send("anna", "PING") == "CUTOFF reds\nOK"
    set_clock("2027-10-31T02:00:00+01:00")
    expect send("anna", "PING") == "OK"
  })
}
