// Requests that race, a disk or a network that fails, and a client that stops reading.
import tasks
import server/scenarios { close, power_loss, set_disk_fault, start, wait, write_bytes }
import ./scene_steps {
  by_chair, by_gondola, east_chair, receive, reds_cut_off, send, sign_in, subscribe_reds,
  with_server,
}

with scenarios

test "when a report races with two closures, everyone ends up knowing that the group is cut off" {
  with_server(() => {
    expect sign_in("otto", "operator") == "OK otto"
    requests = [
      ("anna", "GROUP reds eastdorf westdorf red"),
      ("olga", "CLOSE east-chair"),
      ("otto", "CLOSE gondola"),
    ]
    replies = simulate(only: [], () => tasks.map(requests, ((user, line)) => send(user, line)))
    for i, (user, _) in requests {
      heard = "{replies[i]}\n{receive(user)}"
      notices = heard.lines().filter(line => line != "OK")
      if user == "anna" {
        expect notices.last() == "CUTOFF reds"
      } else {
        expect notices == [reds_cut_off]
      }
    }
  })
}

test "when a report races with a dismissal, the guide ends up knowing which won" {
  with_server(() => {
    subscribe_reds()
    requests = [("anna", "GROUP reds saddle westdorf red"), ("olga", "DISMISS anna reds")]
    replies = simulate(only: [], () => tasks.map(requests, ((user, line)) => send(user, line)))
    heard = "{replies[0]}\n{receive("anna")}"
    moved = "ROUTE reds 16:45 home-run westdorf"
    advice = send("later", "LOGIN guide the-token-of-anna")
    expect advice == "OK anna" or advice == "{moved}\nOK anna"
    expect heard.lines().last_where(line => line != "OK")
      == if advice == "OK anna" { "GONE reds" } else { moved }
  })
}

test "requests that are sent together are all answered, while notices arrive between them" {
  with_server(() => {
    subscribe_reds()
    requests = [
      ("anna", "PING\nGROUP kids westdorf westdorf green\nPING\nDONE kids\nPING"),
      ("olga", "WAIT east-chair 5\nWAIT east-chair 9\nCLOSE east-chair"),
    ]
    replies = simulate(only: [], () => tasks.map(requests, ((user, line)) => send(user, line)))
    expect "{replies[1]}\n{receive("olga")}".trim() == "OK\nOK\nOK"
    heard = "{replies[0]}\n{receive("anna")}"
    expect heard.lines().count(line => line == "OK") == 5
    expect heard.lines().filter(line => line.contains("kids")) == ["HOME kids", "GONE kids"]
    expect heard.lines().last_where(line => line.contains("reds")) == by_gondola
  })
}

test "whatever fails, a confirmed closure is kept, and the route agrees with the lift" {
  with_server(() => {
    subscribe_reds()
    reply = simulate(() => send("olga", "CLOSE east-chair"))

    // A closure that wasn't confirmed may still be on its way to disk.
    if reply != "OK" { wait(5s) }

    advice = send("later", "LOGIN guide the-token-of-anna")
    status = send("later", "STATUS east-chair")
    was_saved = status == east_chair("closed") and advice == "{by_gondola}\nOK anna"
    was_dropped = status == east_chair("open") and advice == "{by_chair}\nOK anna"
    expect was_saved or (was_dropped and reply != "OK")
  })
}

test "guides hear of a closure that's saved after its operator has lost the connection" {
  with_server(() => {
    subscribe_reds()
    set_disk_fault(:slow(2s))
    expect write_bytes("olga", "CLOSE east-chair\n", 200ms).bytes().is_empty()
    close("olga")
    expect send("anna", "STATUS east-chair") == east_chair("open")
    wait(5s)
    expect receive("anna") == by_gondola
    expect send("anna", "STATUS east-chair") == east_chair("closed")
  })
}

test "whatever fails, a confirmed time is kept, and the deadline agrees with it" {
  (line, times, leave_by) = each(
    ("WAIT east-chair 20", "wait 20 last 16:00", "15:40"),
    ("LAST east-chair 15:00 eastdorf", "wait 0 last 15:00", "15:00"),
  )
  with_server(() => {
    subscribe_reds()
    reply = simulate(() => send("olga", line))
    power_loss()
    start([])

    advice = send("later", "LOGIN guide the-token-of-anna")
    status = send("later", "STATUS east-chair")
    was_saved = status == "LEG east-chair eastdorf saddle open {times}\nOK"
      and advice == "{by_chair.replace("16:00", leave_by)}\nOK anna"
    was_dropped = status == east_chair("open") and advice == "{by_chair}\nOK anna"
    expect was_saved or (was_dropped and reply != "OK")
  })
}

test "whatever fails, a confirmed position is kept" {
  with_server(() => {
    subscribe_reds()
    reply = simulate(() => send("anna", "GROUP reds saddle westdorf red"))
    power_loss()
    start([])

    advice = send("later", "LOGIN guide the-token-of-anna")
    was_saved = advice == "ROUTE reds 16:45 home-run westdorf\nOK anna"
    was_dropped = advice == "{by_chair}\nOK anna"
    expect was_saved or (was_dropped and not reply.lines().has("OK"))
  })
}

test "an operator is told when a closure couldn't be saved" {
  with_server(() => {
    subscribe_reds()
    set_disk_fault(:full)
    expect send("olga", "CLOSE east-chair").starts_with("ERR not_saved ")
    set_disk_fault(:ok)
    expect send("olga", "CLOSE east-chair") == "OK"
    expect receive("anna") == by_gondola
  })
}

test "a guide who stops reading holds nobody up" {
  with_server(() => {
    long = "x".repeat(60)
    for i in 0..100 { _ = send("beat", "GROUP {long}{i} eastdorf westdorf red") }

    // This is some 200 KB of notices, where the simulated network holds 64 KB.
    for queue in reverse 0..20 { expect send("olga", "WAIT east-chair {queue}") == "OK" }
    subscribe_reds()
    expect send("olga", "CLOSE east-chair") == "OK"
    expect receive("anna") == by_gondola
    expect send("beat", "PING").ends_with("ROUTE {long}99 14:00 gondola westdorf\nOK")
  })
}
