// Steps that the scenes share.
import server/scenarios { checkpoint, close, move_clock, write_bytes, write_bytes_until }

pub fn sign_in(user: Str, role: Str) -> Text { send(user, "LOGIN {role} the-token-of-{user}") }

pub fn reconnect(user: Str, role: Str) -> Text {
  close(user)
  sign_in(user, role)
}

// Sends a line on the named connection, which stays open, and returns the lines that come back.
pub fn send(connection: Str, line: Str) -> Text {
  write_bytes(connection, "{line}\n", 10s).bytes().utf8_lossy().trim_end()
}

// Returns what arrives unasked within a fifth of a second.
pub fn receive(connection: Str) -> Text {
  write_bytes(connection, "", 200ms).bytes().utf8_lossy().trim_end()
}

pub fn move_clock_to(moment: Moment) { move_clock(moment - Moment.from_ms(checkpoint().at)) }

// Sends lines in one write, and reads until `is_enough` is true of all that has come back. Returns
// that, and how long it took, with the 100 ms of silence that end a read.
pub fn send_together(
  connection: Str,
  lines: [Text],
  is_enough: fn(Str) -> Bool,
) -> (Text, Duration) {
  began = Clock.monotonic()
  bytes = lines.map(line => "{line}\n").join("")
  reply = write_bytes_until(connection, bytes, 60s, read => is_enough(read.bytes().utf8_lossy()))
  heard = reply.bytes().utf8_lossy()
  expect is_enough(heard)
  (heard, Clock.monotonic() - began)
}
