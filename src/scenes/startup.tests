// Starting and stopping the server.
import server/scenarios { checkpoint, power_loss, send_sigterm, set_disk_fault, start }
import ./scene_steps {
  before_start, by_gondola, publish, receive, reconnect, send, subscribe_reds, with_server,
}

with scenarios

test "a bad map stops the server from starting" {
  before_start("lift", () => {
    since = checkpoint()
    start([])
    expect since.exit_codes() == [2] and since.was_logged("line 1 of the map is wrong")
  })
}

// Otherwise an operator couldn't close or open one without the other.
test "a lift and a slope of one name stop the server from starting" {
  map = """
    zone UTC
    village town
    place top
    lift eagle town top 9 16:00
    slope eagle top town 9 16:30 green
    """
  before_start(map.bytes, () => {
    since = checkpoint()
    start([])
    expect since.exit_codes() == [2] and since.was_logged("line 5 of the map is wrong")
  })
}

test "with DATA_THERE, a start without its data is refused" {
  with_server(() => {
    send_sigterm()
    since = checkpoint()
    start(["DATA_THERE=1", "--listen=127.0.0.1:8090", "--map=example.map", "--data=elsewhere"])
    expect since.exit_codes() == [2] and since.was_logged("DATA_THERE")

    start(["--listen=127.0.0.1:8090", "--map=example.map"])
    expect reconnect("olga", "operator") == "OK olga"
  })
}

// Without its plans, it would tell operators that nobody is cut off.
test "on a full disk the server doesn't start, and nothing is lost" {
  with_server(() => {
    subscribe_reds()
    expect send("olga", "LAST east-chair 13:00") == "OK"
    set_disk_fault(:full)
    power_loss()
    since = checkpoint()
    start([])
    expect since.exit_codes() == [1]

    set_disk_fault(:ok)
    start([])
    expect reconnect("anna", "guide") == "{by_gondola}\nOK anna"
  })
}

test "a second server can't take the first one's data or its port" {
  (options, exit_code) =
    each(("--listen=127.0.0.1:8091", 3), ("--listen=127.0.0.1:8090 --data=elsewhere", 1))
  with_server(() => {
    second = scenarios.run_command("--map=example.map {options}")
    expect second.exit_code == exit_code and not second.stdout.contains("listening")
    publish(["CLOSE gondola"])
  })
}

test "a shutdown says goodbye, and doesn't wait for an idle client" {
  with_server(() => {
    expect send("olga", "CLOSE east-chair") == "OK"
    since = checkpoint()
    send_sigterm()
    expect since.exit_codes() == [0] and checkpoint().at - since.at < 1000
    expect receive("olga") == "BYE shutdown"
  })
}
