// Restarts on a map that has been edited.
import server/scenarios { power_loss }
import ./scene_steps {
  at_eleven, by_chair, by_gondola, east_chair, publish, reconnect, restart, send, subscribe_reds,
}

with scenarios

const rename_chair: (Str, Str) = ("east-chair", "east-express")
const rename_saddle: (Str, Str) = ("saddle", "col")

test "a closed lift that's renamed stops the server from starting, until it's forgotten" {
  at_eleven(() => {
    subscribe_reds()
    publish(["CLOSE east-chair"])
    log = restart([rename_chair]) else panic("it started")
    expect log.contains("east-chair") and log.contains("--forget")

    expect restart() is none
    expect reconnect("anna", "guide") == "{by_gondola}\nOK anna"

    by_express = "ROUTE reds 16:00 east-express saddle home-run westdorf"
    expect restart([rename_chair], forget: ["east-chair"]) is none
    expect reconnect("anna", "guide") == "{by_express}\nOK anna"
    power_loss()
    expect restart([rename_chair]) is none
    expect restart() is none
    expect reconnect("anna", "guide") == "{by_chair}\nOK anna"
  })
}

test "nothing is forgotten unless all that's unmatched is, and what still matches is kept" {
  at_eleven(() => {
    publish(["LAST home-run 15:30", "WAIT ridge 5", "CLOSE east-chair"])
    edits = [rename_saddle, rename_chair]
    log = restart(edits, forget: ["east-chair"]) else panic("it started")
    expect log.contains("home-run") and log.contains("saddle") and not log.contains("ridge")

    expect restart() is none and reconnect("olga", "operator") == "OK olga"
    expect send("olga", "STATUS east-chair") == east_chair("closed")

    expect restart(edits, forget: ["east-chair", "home-run", "ridge"]) is none
    expect reconnect("olga", "operator") == "OK olga"
    expect send("olga", "STATUS ridge") == "LEG ridge peak col open wait 5 last 16:30\nOK"
  })
}

test "a lift that's open again and has no queue may be renamed" {
  at_eleven(() => {
    publish(["CLOSE east-chair", "OPEN east-chair", "WAIT east-chair 10", "WAIT east-chair 0"])
    expect restart([rename_chair]) is none
  })
}
