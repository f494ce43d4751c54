// Clients that send many requests in one write, to the real main on a simulated network and disk.
import tasks
import server/scenarios { set_disk_fault, wait, write_bytes }
import ./scene_steps {
  login_as_anna, publish, receive, reconnect, reds_cut_off, send, send_together, sign_anna_in,
  sign_in, subscribe_reds, with_server,
}

with scenarios

const one_save = 200ms

// Runs a scene with otto signed in too, a slow disk, and east-chair as the only way home for reds.
fn with_reds_on_slow_disk(scene: fn()) {
  with_server(() => {
    expect sign_in("otto", "operator") == "OK otto"
    publish(["CLOSE gondola"])
    subscribe_reds()
    set_disk_fault(:slow(one_save))
    scene()
  })
}

// ## Notices and replies

test "an operator's queued updates hold back neither her alarm nor her replies" {
  with_reds_on_slow_disk(() => {
    waits: List<Text> = List.filled_by(100, i => "WAIT ridge {i % 2 + 1}")
    ((heard, olga_waited), (_, otto_waited)) = tasks.all(
      () => send_together("olga", ["CLOSE east-chair"] + waits, text => text.contains("OK\n")),
      () => send_together("otto", [], text => text == "{reds_cut_off}\n"),
    )
    expect olga_waited <= otto_waited + one_save
    expect heard == "{reds_cut_off}\nOK\n"

    // Each comes by itself, before the next has been saved.
    for _ in waits {
      (reply, waited) = send_together("olga", [], text => text != "")
      expect reply == "OK\n" and waited < 2 * one_save
    }
  })
}

test "a guide's queued reports don't hold back her alarm" {
  with_reds_on_slow_disk(() => {
    reports = List.filled_by(99, i => "GROUP g{i + 1} saddle westdorf red")
    ((first, anna_waited), olga_waited) = tasks.all(
      () => send_together("anna", reports, text => text.contains("CUTOFF reds\n")),
      () => {
        _ = tasks.sleep(1s)
        1s + send_together("olga", ["CLOSE east-chair"], text => text.ends_with("OK\n")).1
      },
    )
    expect anna_waited <= olga_waited + one_save

    wait(100 * one_save)
    expect "{first}{receive("anna")}".replace("CUTOFF reds\n", "")
      == List.filled_by(99, i => "ROUTE g{i + 1} 16:45 home-run westdorf\nOK").join("\n")
  })
}

test "each queued request's notices come before its own reply" {
  with_server(() => {
    subscribe_reds()
    expect send("olga", "CLOSE gondola\nCLOSE east-chair\nOPEN east-chair\nPING")
      == "OK\n{reds_cut_off}\nOK\nCLEAR anna reds\nOK\nOK"
  })
}

// ## A connection that's replaced

test "a replaced connection has the reply to each report that was run, but for the last" {
  with_server(() => {
    sign_anna_in([2, 3, 4, 5, 6, 7, 8])
    set_disk_fault(:slow(one_save))
    reports = List.filled_by(100, i => "GROUP a{i} peak westdorf red")
    ((heard, _), _) = tasks.all(
      () => send_together("anna", reports, text => text.ends_with("BYE replaced\n")),
      () => {
        _ = send_together("phone-2", [], text => text.count("ROUTE ") >= 10)
        _ = send_together("phone-9", [login_as_anna], text => text.contains("OK anna\n"))
      },
    )

    answered = heard.count("OK\n")
    routes = List.filled_by(100, i => "ROUTE a{i} 16:30 ridge saddle home-run westdorf")
    expect answered >= 10
    expect heard == routes[..answered].map(route => "{route}\nOK\n").join("") + "BYE replaced\n"

    wait(100 * one_save)
    subscribed = send("later", login_as_anna).lines().filter(line => line != "OK anna")
    expect subscribed.size == answered or subscribed.size == answered + 1
    expect routes[..subscribed.size].all(route => subscribed.has(route))
  })
}

// Gives anna 50 groups with long names, and returns the reply to her `WHO home-run`, of some 5 KB.
// The simulated network holds 64 KB.
fn subscribe_many() -> Text {
  long = "x".repeat(60)
  for i in 0..50 {
    expect send("anna", "GROUP {long}{i} saddle westdorf red").ends_with("OK")
  }

  "{send("anna", "WHO home-run")}\n"
}

// Sends the lines without reading. They begin with a save, so that nothing comes back at once.
fn queue_up(lines: [Text]) {
  set_disk_fault(:slow(one_save))
  bytes = "GROUP first westdorf westdorf red\n" + lines.map(line => "{line}\n").join("")
  expect write_bytes("anna", bytes, 1ms).bytes().is_empty()
}

test "a replaced connection that's behind with its reading gets the rest of its replies" {
  with_server(() => {
    list = subscribe_many()

    // Those that were replaced earlier, and have gone, don't use up her room for lingering.
    sign_anna_in(List.filled_by(16, i => 10 + i))
    expect reconnect("anna", "guide").ends_with("OK anna")

    sign_anna_in([2, 3, 4, 5, 6, 7, 8])
    queue_up(List.filled(100, "WHO home-run"))
    wait(2 * one_save)
    sign_anna_in([9])

    reply = write_bytes("anna", "", 1s)
    heard = reply.bytes().utf8_lossy()
    expect reply.is_closed() and heard.ends_with("OK\nBYE replaced\n")
    expect heard == "HOME first\nOK\n{list.repeat(heard.count("OK\n") - 1)}BYE replaced\n"
  })
}

type Ask = report | ping | refused | who(times: Repeats)
type Repeats = Int where 1 <= it <= 100
type Batch = List<Ask> where it.size <= 8
type Millis = Int where 0 <= it <= 800

// Returns each line of a batch, and its reply.
fn exchanges(batch: Batch, list: Text) -> List<(Text, Text)> {
  var all = List<(Text, Text)>()
  for i, ask in batch {
    match ask {
      :report => all.push(("GROUP g{i} westdorf westdorf red", "HOME g{i}\nOK\n"))
      :ping => all.push(("PING", "OK\n"))
      :refused => all.push(("DONE nobody", "ERR no_such_group that group isn't subscribed\n"))
      :who(times) => all.grow_by(times, ("WHO home-run", list))
    }
  }

  all
}

test "whatever is queued, and whenever it's replaced, a reader is told just what was run" (
  batch: Batch,
  replaced_after: Millis,
  reads_after: Millis,
) {
  set_time_limit(120s)
  with_server(() => {
    queued = exchanges(batch, subscribe_many())
    sign_anna_in([2, 3, 4, 5, 6, 7, 8])
    queue_up(queued.map(((line, _)) => line))
    ((heard, _), _) = tasks.all(
      () => {
        _ = tasks.sleep(1ms * reads_after)
        send_together("anna", [], text => text.ends_with("BYE replaced\n"))
      },
      () => {
        _ = tasks.sleep(1ms * replaced_after)
        sign_anna_in([9])
      },
    )

    replies: List<Text> = ["HOME first\nOK\n"] + queued.map(((_, reply)) => reply)
    answered = heard.lines().count(line => line == "OK" or line.starts_with("ERR "))
    expect heard == replies[..answered].join("") + "BYE replaced\n"

    wait(10 * one_save)
    saved = send("later", login_as_anna).count("HOME ")
    expect saved == heard.count("HOME ") or saved == replies[..answered + 1].join("").count("HOME ")
  })
}
