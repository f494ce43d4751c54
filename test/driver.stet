// Steps that the scripts share, to run the built server at full size and talk to it.
import exec
import io
import net
import time

// A map's first line, with a zone in which it's now about that hour.
pub fn zone_line(hour: Int) -> Text {
  hours_behind = (time.time_of_day(Clock.now()).hour + 36 - hour) % 24 - 12
  "zone Etc/GMT{if hours_behind < 0 { "-" } else { "+" }}{hours_behind.abs()}\n"
}

pub fn start_server(port: net.Port, names: [Text], map: Str) -> exec.Child {
  program = Env.get("PROGRAM") else panic("PROGRAM isn't set")
  io.save("large.map", map)
  command = exec.any_program("env", [
    "GUIDES={names.map(name => "{name}:{token(name)}").join(",")}",
    "OPERATORS=olga:{token("olga")}",
    "{program}",
    "--listen=127.0.0.1:{port}",
    "--map=large.map",
  ])
  :started(server) = exec.start(command, exec.Start { output: :pipe, error: :inherit })
    else panic("the server didn't start")
  if Exec.stream(server, :output)?.next() is none { panic("the server didn't start") }
  server
}

pub fn stop_server(take server: exec.Child) {
  if exec.stop(server, :term, 10s) is not :exited(0) { panic("the server didn't stop cleanly") }
}

// Reads lines up to an OK or an ERR, which is the last that it returns.
pub fn read_reply(client: net.Conn) -> List<Text> {
  var received = ""
  loop {
    received.add((client.next() else panic("the server hung up")).utf8_lossy())
    lines = received.strip_suffix("\n") else continue
    (before, last) = lines.cut_last('\n')
    reply = last else before
    if reply.starts_with("OK") or reply.starts_with("ERR") {
      return lines.lines().map(line => copy line)
    }
  }
}

// Sends a line, and returns the lines that come before its OK.
pub fn ask(client: net.Conn, line: Str) -> List<Text> {
  client.add("{line}\n".bytes)
  var lines = read_reply(client)
  if lines.pop()?.starts_with("OK") != true { panic("a request was refused") }
  lines
}

pub fn token(name: Str) -> Text { "the-test-token-of-{name}" }

pub fn sign_in(port: net.Port, role: Str, name: Str) -> net.Conn {
  client = net.connect("127.0.0.1", port)
  _ = ask(client, "LOGIN {role} {token(name)}")
  client
}

pub fn lap(edit since: MonotonicTime, stage: Str) {
  Console.print("{stage}: {Clock.monotonic() - since}")
  since = Clock.monotonic()
}
