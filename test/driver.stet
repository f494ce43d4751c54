// Steps that the scripts share, to run the built server and talk to it.
import exec
import io
import net
import time

// A map's first line, with a zone in which it's now about that hour.
pub fn zone_line(hour: Int) -> Text {
  hours_behind = (time.time_of_day(Clock.now()).hour + 36 - hour) % 24 - 12
  "zone Etc/GMT{if hours_behind < 0 { "-" } else { "+" }}{hours_behind.abs()}\n"
}

// Starts the server on that map, with those guides and the operator olga.
pub fn start_server(
  port: net.Port,
  guides: [Text],
  map: Str,
  max_files: Int? = none,
) -> exec.Child {
  program = Env.get("PROGRAM") else panic("PROGRAM isn't set")
  io.save("resort.map", map)
  var words: List<Text> = [
    "GUIDES={guides.map(name => "{name}:{token(name)}").join(",")}",
    "OPERATORS=olga:{token("olga")}",
  ]
  if max_files is some(limit) {
    words += ["sh", "-c", `ulimit -n "$0" && exec "$@"`, "{limit}"]
  }

  words += ["{program}", "--listen=127.0.0.1:{port}", "--map=resort.map"]
  command = exec.any_program("env", words)
  :started(server) = exec.start(command, exec.Start { output: :pipe, error: :inherit })
    else panic("the server didn't start")
  if Exec.stream(server, :output)?.next() is none { panic("the server didn't start") }
  server
}

pub fn stop_server(take server: exec.Child) {
  if exec.stop(server, :term, 10s) is not :exited(0) { panic("the server didn't stop cleanly") }
}

// Reads lines up to an OK or an ERR, which is the last that it returns.
pub fn read_reply(client: net.Conn) -> List<Text> {
  var received = ""
  loop {
    received.add((client.next() else panic("the server hung up")).utf8_lossy())
    lines = received.strip_suffix("\n") else continue
    (before, last) = lines.cut_last('\n')
    reply = last else before
    if reply.starts_with("OK") or reply.starts_with("ERR") {
      return lines.lines().map(line => copy line)
    }
  }
}

// Sends a line, and returns the lines that come before its OK.
pub fn ask(client: net.Conn, line: Str) -> List<Text> {
  client.add("{line}\n".bytes)
  var lines = read_reply(client)
  if lines.pop()?.starts_with("OK") != true { panic("a request was refused") }
  lines
}

fn token(name: Str) -> Text { "the-test-token-of-{name}" }

// Returns a new connection, and the notices that it was sent on signing in.
pub fn sign_in_for_notices(port: net.Port, role: Str, name: Str) -> (net.Conn, List<Text>) {
  client = net.connect("127.0.0.1", port)
  client.add("LOGIN {role} {token(name)}\n".bytes)
  var lines = read_reply(client)
  if lines.pop() != "OK {name}" { panic("a sign-in was refused") }
  (client, lines)
}

pub fn sign_in(port: net.Port, role: Str, name: Str) -> net.Conn {
  (client, _) = sign_in_for_notices(port, role, name)
  client
}

pub fn lap(edit since: MonotonicTime, stage: Str) {
  Console.print("{stage}: {Clock.monotonic() - since}")
  since = Clock.monotonic()
}
