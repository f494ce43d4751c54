// The example in README.md.
import server/scenarios
import ./scene_steps {
  at, by_gondola, go, publish, receive, reds_cut_off, send, subscribe_reds, with_server,
}

with scenarios

test "the example runs as shown" {
  with_server(() => {
    at("10:20")
    subscribe_reds()
    expect send("olga", "WHO east-chair") == "COMING anna reds eastdorf 16:00 route\nOK"
    publish(["CLOSE east-chair"])
    expect receive("anna") == by_gondola
    expect send("olga", "WHATIF CLOSE gondola") == "WOULD_{reds_cut_off}\nOK"
    go("reds", "eastdorf 10:20 gondola westdorf 10:45")
  })
}
