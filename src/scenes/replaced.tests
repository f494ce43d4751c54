// A guide's ninth connection, and what becomes of the oldest, which it replaces.
import tasks
import server/scenarios { close, set_disk_fault, wait, write_bytes }
import ./scene_steps {
  at_eleven, by_chair, by_gondola, login_as_anna, one_save, publish, receive, reconnect,
  report_reds, send, send_together, sign_anna_in, sign_in, subscribe_reds, with_server,
}

with scenarios

// Returns all that's left to read on a connection, which the server has to have closed.
fn last_words(connection: Str) -> Text {
  reply = write_bytes(connection, "", 200ms)
  expect reply.is_closed()
  reply.bytes().utf8_lossy()
}

test "a guide's ninth connection replaces her oldest, and no other" {
  at_eleven(() => {
    sign_anna_in([2, 3, 4, 5, 6, 7, 8])
    subscribe_reds()
    for phone in 2..=8 { expect receive("phone-{phone}") == by_chair }
    expect send("stranger", "LOGIN guide a-guess").starts_with("ERR bad_token ")
    expect send("anna", "PING") == "OK"

    expect send("phone-9", login_as_anna) == "{by_chair}\nOK anna"
    expect last_words("anna") == "BYE replaced\n"
    publish(["CLOSE east-chair"])
    for phone in 2..=9 { expect receive("phone-{phone}") == by_gondola }
    expect send("beat", "PING") == "OK"

    close("phone-5")
    wait(1s)
    sign_anna_in([10])
    for phone in [2, 3, 4, 6, 7, 8, 9, 10] { expect send("phone-{phone}", "PING") == "OK" }
  })
}

test "a connection that has stopped reading is closed when it's replaced" {
  with_server(() => {
    long = "x".repeat(60)
    for i in 0..100 { _ = send("anna", "GROUP {long}{i} eastdorf westdorf red") }
    for queue in reverse 0..20 { publish(["WAIT east-chair {queue}"]) }  // This blocks her socket.
    sign_anna_in([2, 3, 4, 5, 6, 7, 8, 9])
    wait(1s)

    // If it were still open, reading would unblock it, and she'd get the latest notices.
    expect not last_words("anna").contains(" 16:00 ")
  })
}

test "a replaced connection is closed during a slow save, and its later requests aren't run" {
  (behind, later) = each(("", ""), ("DONE reds\n", ""), ("", "DONE reds\n"))
  with_server(() => {
    sign_anna_in([2, 3, 4, 5, 6, 7, 8])
    set_disk_fault(:slow(2s))
    _ = write_bytes("anna", "{report_reds}\n{behind}", 100ms)
    _ = write_bytes("anna", later, 100ms)
    sign_anna_in([9])
    expect last_words("anna") == "BYE replaced\n"
    wait(10s)
    expect receive("phone-9") == by_chair
  })
}

test "when sign-ins race with a closure, eight connections are left, and each knows of it" {
  with_server(() => {
    subscribe_reds()
    var requests: List<(Text, Text)> = [("olga", "CLOSE east-chair")]
    for phone in 2..=12 { requests.push(("phone-{phone}", login_as_anna)) }
    replies = simulate(only: [], () => tasks.map(requests, ((name, line)) => send(name, line)))

    expect replies[0] == "OK" and last_words("anna").ends_with("BYE replaced\n")
    endings = List.filled_by(11, i => {
      heard = "{replies[i + 1]}\n{receive(requests[i + 1].0)}".trim()
      copy (heard.lines().last_where(line => line != "OK anna") else "")
    })

    expect endings.count(line => line == by_gondola) == 8
    expect endings.count(line => line == "BYE replaced") == 3
  })
}

type Person = anna | beat | olga
type Pick = Int where 0 <= it < 100
type Ending = hang_up | bad_line
type Visit = sign_in(Person, times: SignIns) | wrong_token | end(Pick, Ending)
type SignIns = Int where 1 <= it <= 9
type Visits = List<Visit> where it.size <= 10

test "whoever comes and goes, just each guide's newest eight are kept" (visits: Visits) {
  with_server(() => {
    // The connections that should be open, oldest first.
    var open = Person.all.map(person => (person, "{person.name}")), count = 0
    for visit in visits {
      match visit {
        :sign_in(person, times) => for _ in 0..times {
          count += 1
          role = if person is :olga { "operator" } else { "guide" }
          expect send("c{count}", "LOGIN {role} the-token-of-{person.name}") == "OK {person.name}"
          open.push((person, "c{count}"))
          own = open.filter(((owner, _)) => owner == person)
          if role == "guide" and own.size == 9 {
            expect last_words(own[0].1) == "BYE replaced\n"
            open.retain(other => other != own[0])
          }
        }
        :wrong_token => {
          expect send("stranger", "LOGIN operator the-token-of-anna").starts_with("ERR bad_token ")
          close("stranger")
        }
        :end(pick, ending) => if not open.is_empty() {
          (_, name) = open.remove(pick % open.size)
          if ending is :hang_up { close(name) } else { _ = send(name, "HELLO") }
          wait(100ms)
        }
      }

      for (_, name) in open { expect send(name, "PING") == "OK" }
    }
  })
}

// ## The replies that it's owed

test "a replaced connection has the reply to each report that was run, but for the last" {
  with_server(() => {
    sign_anna_in([2, 3, 4, 5, 6, 7, 8])
    set_disk_fault(:slow(one_save))
    reports = List.filled_by(100, i => "GROUP a{i} peak westdorf red")
    ((heard, _), _) = tasks.all(
      () => send_together("anna", reports, text => text.ends_with("BYE replaced\n")),
      () => {
        _ = send_together("phone-2", [], text => text.count("ROUTE ") >= 10)
        _ = send_together("phone-9", [login_as_anna], text => text.contains("OK anna\n"))
      },
    )

    answered = heard.count("OK\n")
    routes = List.filled_by(100, i => "ROUTE a{i} 16:30 ridge saddle home-run westdorf")
    expect answered >= 10
    expect heard == routes[..answered].map(route => "{route}\nOK\n").join("") + "BYE replaced\n"

    wait(100 * one_save)
    subscribed = send("later", login_as_anna).lines().filter(line => line != "OK anna")
    expect subscribed.size == answered or subscribed.size == answered + 1
    expect routes[..subscribed.size].all(route => subscribed.has(route))
  })
}

// Gives anna 50 groups with long names, and returns the reply to her `WHO home-run`, of some 5 KB.
// The simulated network holds 64 KB.
fn subscribe_many() -> Text {
  long = "x".repeat(60)
  for i in 0..50 {
    expect send("anna", "GROUP {long}{i} saddle westdorf red").ends_with("OK")
  }

  "{send("anna", "WHO home-run")}\n"
}

// Sends the lines without reading. They begin with a save, so that nothing comes back at once.
fn queue_up(lines: [Text]) {
  set_disk_fault(:slow(one_save))
  bytes = "GROUP first westdorf westdorf red\n" + lines.map(line => "{line}\n").join("")
  expect write_bytes("anna", bytes, 1ms).bytes().is_empty()
}

test "a replaced connection that's behind with its reading gets the rest of its replies" {
  with_server(() => {
    list = subscribe_many()

    // Those that were replaced earlier, and have gone, don't use up her room for lingering.
    sign_anna_in(List.filled_by(16, i => 10 + i))
    expect reconnect("anna", "guide").ends_with("OK anna")

    sign_anna_in([2, 3, 4, 5, 6, 7, 8])
    queue_up(List.filled(100, "WHO home-run"))
    wait(2 * one_save)
    sign_anna_in([9])

    reply = write_bytes("anna", "", 1s)
    heard = reply.bytes().utf8_lossy()
    expect reply.is_closed() and heard.ends_with("OK\nBYE replaced\n")
    expect heard == "HOME first\nOK\n{list.repeat(heard.count("OK\n") - 1)}BYE replaced\n"
  })
}

type Ask = report | ping | refused | who(times: Repeats)
type Repeats = Int where 1 <= it <= 100
type Batch = List<Ask> where it.size <= 8
type Millis = Int where 0 <= it <= 800

// Returns each line of a batch, and its reply.
fn exchanges(batch: Batch, list: Text) -> List<(Text, Text)> {
  var all = List<(Text, Text)>()
  for i, ask in batch {
    match ask {
      :report => all.push(("GROUP g{i} westdorf westdorf red", "HOME g{i}\nOK\n"))
      :ping => all.push(("PING", "OK\n"))
      :refused => all.push(("DONE nobody", "ERR no_such_group that group isn't subscribed\n"))
      :who(times) => all.grow_by(times, ("WHO home-run", list))
    }
  }

  all
}

test "whatever is queued, and whenever it's replaced, a reader is told just what was run" (
  batch: Batch,
  replaced_after: Millis,
  reads_after: Millis,
) {
  set_time_limit(120s)
  with_server(() => {
    queued = exchanges(batch, subscribe_many())
    sign_anna_in([2, 3, 4, 5, 6, 7, 8])
    queue_up(queued.map(((line, _)) => line))
    ((heard, _), _) = tasks.all(
      () => {
        _ = tasks.sleep(1ms * reads_after)
        send_together("anna", [], text => text.ends_with("BYE replaced\n"))
      },
      () => {
        _ = tasks.sleep(1ms * replaced_after)
        sign_anna_in([9])
      },
    )

    replies: List<Text> = ["HOME first\nOK\n"] + queued.map(((_, reply)) => reply)
    answered = heard.lines().count(line => line == "OK" or line.starts_with("ERR "))
    expect heard == replies[..answered].join("") + "BYE replaced\n"

    wait(10 * one_save)
    saved = send("later", login_as_anna).count("HOME ")
    expect saved == heard.count("HOME ") or saved == replies[..answered + 1].join("").count("HOME ")
  })
}
