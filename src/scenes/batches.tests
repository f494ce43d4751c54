// Clients that send many requests in one write.
import tasks
import server/scenarios { set_disk_fault, wait }
import ./scene_steps {
  one_save, publish, receive, reds_cut_off, send, send_together, sign_in, subscribe_reds,
  with_server,
}

with scenarios

// Runs a scene with otto signed in too, a slow disk, and east-chair as the only way home for reds.
fn with_reds_on_slow_disk(scene: fn()) {
  with_server(() => {
    expect sign_in("otto", "operator") == "OK otto"
    publish(["CLOSE gondola"])
    subscribe_reds()
    set_disk_fault(:slow(one_save))
    scene()
  })
}

test "an operator's queued updates hold back neither her alarm nor her replies" {
  with_reds_on_slow_disk(() => {
    waits: List<Text> = List.filled_by(100, i => "WAIT ridge {i % 2 + 1}")
    ((heard, olga_waited), (_, otto_waited)) = tasks.all(
      () => send_together("olga", ["CLOSE east-chair"] + waits, text => text.contains("OK\n")),
      () => send_together("otto", [], text => text == "{reds_cut_off}\n"),
    )
    expect olga_waited <= otto_waited + one_save
    expect heard == "{reds_cut_off}\nOK\n"

    // Each comes by itself, before the next has been saved.
    for _ in waits {
      (reply, waited) = send_together("olga", [], text => text != "")
      expect reply == "OK\n" and waited < 2 * one_save
    }
  })
}

test "a guide's queued reports don't hold back her alarm" {
  with_reds_on_slow_disk(() => {
    reports = List.filled_by(99, i => "GROUP g{i + 1} saddle westdorf red")
    ((first, anna_waited), olga_waited) = tasks.all(
      () => send_together("anna", reports, text => text.contains("CUTOFF reds\n")),
      () => {
        _ = tasks.sleep(1s)
        1s + send_together("olga", ["CLOSE east-chair"], text => text.ends_with("OK\n")).1
      },
    )
    expect anna_waited <= olga_waited + one_save

    wait(100 * one_save)
    expect "{first}{receive("anna")}".replace("CUTOFF reds\n", "")
      == List.filled_by(99, i => "ROUTE g{i + 1} 16:45 home-run westdorf\nOK").join("\n")
  })
}

test "each queued request's notices come before its own reply" {
  with_server(() => {
    subscribe_reds()
    expect send("olga", "CLOSE gondola\nCLOSE east-chair\nOPEN east-chair\nPING")
      == "OK\n{reds_cut_off}\nOK\nCLEAR anna reds\nOK\nOK"
  })
}
