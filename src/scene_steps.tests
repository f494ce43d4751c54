// Steps that the scenes share.
import server/scenarios { checkpoint, close, move_clock, write_bytes }

pub fn sign_in(user: Str, role: Str) -> Text { send(user, "LOGIN {role} the-token-of-{user}") }

pub fn reconnect(user: Str, role: Str) -> Text {
  close(user)
  sign_in(user, role)
}

// Sends a line on the named connection, which stays open, and returns the lines that come back.
pub fn send(connection: Str, line: Str) -> Text {
  write_bytes(connection, "{line}\n", 10s).bytes().utf8_lossy().trim_end()
}

// Returns what arrives unasked within a fifth of a second.
pub fn receive(connection: Str) -> Text {
  write_bytes(connection, "", 200ms).bytes().utf8_lossy().trim_end()
}

pub fn move_clock_to(moment: Moment) { move_clock(moment - Moment.from_ms(checkpoint().at)) }
