// Runs the built server with 256 file descriptors, which is room for 160 connections. One guide
// signs in 400 times and closes nothing, and an operator must still be able to close a lift. It
// starts in an empty folder, with the server's path in PROGRAM and a free port in PORT.
import exec
import io
import net
import settings

const map = """
  zone UTC
  village eastdorf
  place saddle
  lift east-chair eastdorf saddle 12 16:00
  """

fn expect_line(client: net.Conn, line: Str) {
  var received = ""
  while not received.ends_with("\n") {
    received.add((client.next() else panic("the server hung up")).utf8_lossy())
  }

  if received != "{line}\n" {
    Log.line("expected {line}, and got {received}")
    panic("the wrong line was sent")
  }
}

fn sign_in(port: net.Port, role: Str, name: Str) -> net.Conn {
  client = net.connect("127.0.0.1", port)
  client.add("LOGIN {role} the-test-token-of-{name}\n".bytes)
  expect_line(client, "OK {name}")
  client
}

fn main() {
  program = Env.get("PROGRAM") else panic("PROGRAM isn't set")
  port = settings.port("PORT") else panic("PORT isn't set")
  io.save("small.map", map)
  command = exec.any_program("env", [
    "GUIDES=anna:the-test-token-of-anna",
    "OPERATORS=olga:the-test-token-of-olga",
    "sh",
    "-c",
    `ulimit -n 256 && exec "$0" "$@"`,
    "{program}",
    "--listen=127.0.0.1:{port}",
    "--map=small.map",
  ])
  :started(server) = exec.start(command, exec.Start { output: :pipe, error: :inherit })
    else panic("the server didn't start")
  if Exec.stream(server, :output)?.next() is none { panic("the server didn't start") }

  var phones = List<net.Conn>()
  for _ in 0..400 { phones.push(sign_in(port, "guide", "anna")) }
  operator = sign_in(port, "operator", "olga")
  operator.add("CLOSE east-chair\n".bytes)
  expect_line(operator, "OK")

  for phone in phones[..392] {
    expect_line(phone, "BYE replaced")
    if phone.next() is not none { panic("a replaced connection is still open") }
  }

  for phone in phones[392..] {
    phone.add("PING\n".bytes)
    expect_line(phone, "OK")
  }

  // Nor does a replaced connection keep its slot by going on sending.
  phones.clear()
  for _ in 0..400 {
    phones.push(sign_in(port, "guide", "anna"))
    for phone in phones { _ = Net.write(phone, "PING\n") }
  }

  _ = sign_in(port, "operator", "olga")
  if exec.stop(server, :term, 10s) is not :exited(0) { panic("the server didn't stop cleanly") }
}
