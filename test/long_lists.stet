// Asks the built server for the longest WHO list that it sends, for one more line, and for ten
// million, and replaces connections in the middle of long lists. It starts in an empty folder, with
// the server's path in PROGRAM and a free port in PORT.
import io
import net
import settings
import tasks
import ./driver { ask, read_reply, sign_in, start_server, stop_server, zone_line }

const guides: List<Text> = List.filled_by(100, i => "guide-{i}")

// One slope, with a section from each place down to the one before.
fn long_map(top: Int, last: Str, hour: Int) -> Text {
  places = List.filled_by(top, i => "place p{i + 1}\n")
  sections = List.filled_by(top, i => "slope long p{i + 1} p{i} 1 {last} green\n")
  "{zone_line(hour)}village p0\n{places.join("")}{sections.join("")}"
}

// The slope is closed meanwhile, which spares sending the guides their long routes.
fn report_all_at(port: net.Port, place: Str) {
  _ = ask(sign_in(port, "operator", "olga"), "CLOSE long")
  _ = tasks.map(guides, name => {
    guide = sign_in(port, "guide", name)
    for group in 0..100 { _ = ask(guide, "GROUP g{group} {place} p0 green") }
  })

  _ = ask(sign_in(port, "operator", "olga"), "OPEN long")
}

fn expect_list(client: net.Conn, size: Int) {
  lines = ask(client, "WHO long")
  if lines.size != size or Set.of(lines).size != size { panic("the list isn't complete") }
  if not lines.all(line => line.starts_with("COMING ")) { panic("the list has another line") }
}

fn expect_refusal(client: net.Conn) {
  client.add("WHO long\n".bytes)
  [reply] = read_reply(client) else panic("a list was sent")
  if not reply.starts_with("ERR too_many_lines ") { panic("the list wasn't refused") }
  if not ask(client, "PING").is_empty() { panic("more lines followed the refusal") }
}

// Replaces a guide's connections one by one, while each is reading lists of about 1.5 MB. The real
// network takes one of those in several writes, with room between them for a goodbye.
fn replace_readers(port: net.Port, name: Str) {
  guide = sign_in(port, "guide", name)
  for group in 40..100 { _ = ask(guide, "DONE g{group}") }
  var phones = List.filled_by(8, _ => sign_in(port, "guide", name))
  for round in 0..60 {
    oldest = phones.remove(0)
    oldest.add("WHO long\n".repeat(1_000).bytes)
    var received = List<u8>()
    (_, newest) = tasks.all(
      () => {
        while oldest.next() is some(bytes) { received.extend(bytes) }
      },
      () => {
        _ = tasks.sleep(2ms * round)
        sign_in(port, "guide", name)
      },
    )

    phones.push(newest)
    lists = received.utf8_lossy().strip_suffix("BYE replaced\n") else panic("there was no goodbye")
    if lists.lines().size != lists.count("OK\n") * (40 * 999 + 1) { panic("a list was cut short") }
  }
}

// The quickest of five tries, since other scripts run beside this one.
fn time_of<E>(work: fn() fails E) -> Duration {
  var quickest = forever
  for _ in 0..5 {
    began = Clock.monotonic()
    work()
    quickest = min(quickest, Clock.monotonic() - began)
  }

  quickest
}

fn main() {
  port = settings.port("PORT") else panic("PORT isn't set")
  server = start_server(port, guides, long_map(21, "16:00", hour: 10))
  report_all_at(port, "p20")
  operator = sign_in(port, "operator", "olga")
  to_answer = time_of(() => expect_list(operator, 200_000))

  guide = sign_in(port, "guide", guides[0])
  _ = ask(guide, "GROUP g0 p21 p0 green")
  expect_refusal(operator)
  expect_list(guide, 2_001)
  stop_server(server)

  io.rename("data", "earlier-data")
  longer_server = start_server(port, guides, long_map(999, "23:59", hour: 1))
  report_all_at(port, "p999")
  asker = sign_in(port, "operator", "olga")
  to_refuse = time_of(() => expect_refusal(asker))
  Console.print("listing 200,000 lines: {to_answer}\nrefusing 9,990,000: {to_refuse}")
  if to_refuse > to_answer { panic("refusing took longer than the longest answer") }
  expect_list(sign_in(port, "guide", guides[0]), 99_900)
  replace_readers(port, guides[0])
  stop_server(longer_server)
}
