// Runs the built server with as many groups as it allows, on a map of 1,000 places and 3,000 legs,
// and prints how long each stage takes. It starts in an empty folder, with the server's path in
// PROGRAM and a free port in PORT.
import net
import settings
import tasks
import ./driver { ask, lap, sign_in, sign_in_for_notices, start_server, stop_server, zone_line }

const valley_count = 20
const valley_height = 50  // places in each valley, from its village up
const guide_count = 100
const groups_per_guide = 100

fn place(valley: Int, height: Int) -> Text { "p{valley % valley_count}-{height % valley_height}" }

// The valleys form a ring, and every leg between two of them belongs to the lift named crossing.
fn large_map(hour: Int) -> Text {
  var text = zone_line(hour)
  var legs = ""
  for valley in 0..valley_count {
    for height in 0..valley_height {
      here = place(valley, height)
      last = "16:{((valley * 7 + height * 13) % 60).zero_pad(2)}"
      text.add("{if height == 0 { "village" } else { "place" }} {here}\n")
      legs.add("lift up-{here} {here} {place(valley, height + 7)} 6 {last}\n")
      legs.add(
        "slope down-{here} {here} {place(valley, height + valley_height - 1)} 2 {last} red\n"
      )
      legs.add("lift crossing {here} {place(valley + 1, height)} 9 {last}\n")
    }
  }

  text + legs
}

// One group in 20 is in its home valley.
fn subscribe_groups(client: net.Conn, guide: Int) {
  for group in 0..groups_per_guide {
    position = place(guide, 1 + (guide + group) % (valley_height - 1))
    level = ["green", "blue", "red", "black"][group / valley_count % 4]
    notices = ask(client, "GROUP g{group} {position} {place(group, 0)} {level}")
    if notices.size != 1 or not notices[0].starts_with("ROUTE") { panic("a group got no route") }
  }
}

fn set_groups_off(client: net.Conn) {
  for group in 0..groups_per_guide { expect_notices(ask(client, "GO g{group}"), "TRIP", 1) }
}

fn expect_notices(notices: [Text], word: Str, count: Int) {
  if notices.size != count or not notices.all(notice => notice.starts_with(word)) {
    panic("the wrong notices were sent")
  }
}

// Of the 9,500 groups that set off for another valley, 500 may have boarded their one crossing.
fn expect_stranded(notices: [Text], word: Str) {
  if not (9_000 <= notices.size <= 9_500) { panic("the wrong groups were cut off") }
  expect_notices(notices, word, notices.size)
}

// Each group has a line for every valley that it has yet to cross, so some have 19.
fn expect_coming(lines: [Text], at_least: Int, at_most: Int) {
  if not (at_least <= lines.size <= at_most) { panic("the wrong groups are coming") }
  expect_notices(lines, "COMING", lines.size)
}

fn main() {
  port = settings.port("PORT") else panic("PORT isn't set")
  names = List.filled_by(guide_count, i => "guide-{i}")

  // so that no deadline passes during the run
  server = start_server(port, names, large_map(hour: 6))

  var since = Clock.monotonic()
  operator = sign_in(port, "operator", "olga")
  guides = names.map(name => sign_in(port, "guide", name))
  _ = tasks.map_index(guide_count, i => subscribe_groups(guides[i], i))
  lap(edit since, "subscribing 10,000 groups")

  expect_notices(ask(operator, "WAIT up-p3-0 0"), "", 0)
  lap(edit since, "an update that changes no plan")
  expect_notices(ask(operator, "WHATIF CLOSE crossing"), "WOULD_CUTOFF", 9_500)
  lap(edit since, "asking who would be cut off")
  expect_coming(ask(operator, "WHO crossing"), 95_000, 95_000)
  lap(edit since, "listing 95,000 boardings on routes")

  expect_notices(ask(operator, "CLOSE crossing"), "CUTOFF", 9_500)
  for guide in guides { expect_notices(ask(guide, "PING"), "CUTOFF", 95) }
  lap(edit since, "cutting off 9,500 groups")

  expect_notices(ask(operator, "OPEN crossing"), "CLEAR", 9_500)
  for guide in guides { expect_notices(ask(guide, "PING"), "ROUTE", 95) }
  lap(edit since, "routing them all again")

  _ = tasks.map_index(guide_count, i => set_groups_off(guides[i]))
  lap(edit since, "setting 10,000 groups off")
  expect_notices(ask(operator, "WAIT up-p3-0 0"), "", 0)
  lap(edit since, "an update that changes no trip")
  expect_coming(ask(operator, "WHO crossing"), 85_500, 95_000)  // Each may have boarded its first.
  lap(edit since, "listing the boardings on trips")

  expect_stranded(ask(operator, "WHATIF CLOSE crossing"), "WOULD_CUTOFF")
  lap(edit since, "asking who would be cut off on the way")
  stranded = ask(operator, "CLOSE crossing")
  expect_stranded(stranded, "CUTOFF")
  lap(edit since, "cutting them off on the way")
  expect_notices(ask(operator, "OPEN crossing"), "CLEAR", stranded.size)
  lap(edit since, "sending them all on again")

  stop_server(server)
  night_server = start_server(port, names, large_map(hour: 22))
  lap(edit since, "restarting at night")
  (night_operator, alarms) = sign_in_for_notices(port, "operator", "olga")
  expect_notices(alarms, "OVERDUE", 10_000)
  lap(edit since, "listing 10,000 overdue groups")
  expect_notices(ask(night_operator, "CLOSE crossing"), "", 0)
  lap(edit since, "a closure that would have stopped them")
  stop_server(night_server)
}
