// Data that an earlier version of the program wrote.
import io
import server/scenarios { start, write_file }
import ./scene_steps { at, before_start, send, sign_in }

with scenarios

// The version of 8 January 2027, whose code called a trip a journey, left these files when it was
// killed. Only the zeros that reserve disk space are left out. At 10:00 on 10 February it was sent:
//
//     CLOSE gondola
//     WAIT east-chair 5
//     LAST east-chair 16:20
//     GROUP reds eastdorf westdorf red
//     GROUP aces eastdorf westdorf red
//     GO aces
const old_data = embed "old_data/"

test "an earlier version's closures, times, groups and trips all still stand" {
  before_start(() => {
    io.make_folders("data")
    for (name, bytes) in old_data { write_file("data/{name}", bytes) }
    at("10:01")
    start([])
    expect sign_in("anna", "guide") == """
      ROUTE reds 16:15 east-chair saddle home-run westdorf
      TRIP aces eastdorf 10:00 east-chair saddle 10:17 home-run westdorf 10:37
      OK anna
      """
    expect send("anna", "STATUS east-chair")
      == "LEG east-chair eastdorf saddle open wait 5 last 16:20\nOK"
    expect send("anna", "STATUS gondola") == """
      LEG gondola eastdorf westdorf closed wait 0 last 14:00
      LEG gondola westdorf eastdorf closed wait 0 last 14:30
      OK
      """
  })
}
