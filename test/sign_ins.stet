// Runs the built server with 256 file descriptors, which is room for 160 connections. One guide
// signs in 400 times and closes nothing, and an operator must still be able to close a lift. It
// starts in an empty folder, with the server's path in PROGRAM and a free port in PORT.
import net
import settings
import ./driver { sign_in_for_notices, start_server, stop_server }

const map = """
  zone UTC
  village eastdorf
  place saddle
  lift east-chair eastdorf saddle 12 16:00
  """

fn expect_line(client: net.Conn, line: Str) {
  var received = ""
  while not received.ends_with("\n") {
    received.add((client.next() else panic("the server hung up")).utf8_lossy())
  }

  if received != "{line}\n" {
    Log.line("expected {line}, and got {received}")
    panic("the wrong line was sent")
  }
}

fn sign_in_quietly(port: net.Port, role: Str, name: Str) -> net.Conn {
  (client, notices) = sign_in_for_notices(port, role, name)
  if not notices.is_empty() { panic("there are no groups to hear of") }
  client
}

fn main() {
  port = settings.port("PORT") else panic("PORT isn't set")
  server = start_server(port, ["anna"], map, max_files: 256)

  var phones = List<net.Conn>()
  for _ in 0..400 { phones.push(sign_in_quietly(port, "guide", "anna")) }
  operator = sign_in_quietly(port, "operator", "olga")
  operator.add("CLOSE east-chair\n".bytes)
  expect_line(operator, "OK")

  for phone in phones[..392] {
    expect_line(phone, "BYE replaced")
    if phone.next() is not none { panic("a replaced connection is still open") }
  }

  for phone in phones[392..] {
    phone.add("PING\n".bytes)
    expect_line(phone, "OK")
  }

  // Nor does a replaced connection keep its slot by going on sending.
  phones.clear()
  for _ in 0..400 {
    phones.push(sign_in_quietly(port, "guide", "anna"))
    for phone in phones { _ = Net.write(phone, "PING\n") }
  }

  _ = sign_in_quietly(port, "operator", "olga")
  stop_server(server)
}
