// last-lift-home --listen HOST:PORT --map FILE [--data DIR] [--forget NAME]...
//
// Tells ski guides when to leave for home, and by which way. README.md has the protocol.

import cli
import io
import net
import system
import tasks
import server/config
import server/listener
import server/saved_state
import ./goodbyes
import ./map_file
import ./requests
import ./resort { Name, Resort }
import ./seats { Seating, Seats }
import ./state { database, Unmatched }
import ./talk
import ./users { Users }

// Every change goes through the two functions whose proofs keep the plans right.
claim never uses saved_state.Database.change except [state.start, state.save]

// Only the function whose proofs say who may do what can ask for a change.
claim never uses state.save except [requests.run]

// And only a connection that has signed in can call that.
claim never uses requests.run except [talk.handle_connection]

data Options {
  listen: net.Address,  // where guides and operators connect
  map: cli.File,        // the resort's places, lifts and slopes
  data: cli.File?,      // the folder for what clients send (data by default)
  forget: List<Name>,   // a lift or slope whose published data may be dropped if it's off the map
}

Options is cli.Cli { forget as "--forget NAME" }

fn read_map(file: cli.File) -> Resort {
  map_file.parse(io.read_text(file.path())) catch e { fail config.exit_error(2, "{e}") }
}

fn start_on(map: Resort, forget: [Name]) {
  state.start(map, forget) catch Unmatched(unmatched) {
    for name in unmatched.closures { Log.line("the map has no {name}, which is closed") }
    for (name, start) in unmatched.times {
      Log.line("the map has no {name} from {start}, which has a wait or a last departure")
    }

    fail config.exit_error(2, "nothing was changed: mend the map, or give --forget NAME for each")
  }
}

fn serve(address: net.Address, users: Users, map: Resort) {
  has_listened = listener.serve(
    address.host,
    address.port,
    talk.options,
    port => Console.line("listening on {address.line_with_port(port)}"),
    connection => talk.handle_connection(edit connection, users, map),
    goodbyes.send_goodbye,
  )
  if not has_listened { tasks.quit(1) }
}

// The exit code is 2 for a bad setting, 3 if the data is in use, 4 if it's damaged, and 1 for any
// other failure.
fn main() {
  system.private_file_modes()  // so that this machine's other users can't read what it saves
  options = cli.read<Options>("last-lift-home")
  users = Users.from_env()
  map = read_map(options.map)
  folder: Path = options.data?.path() else "data"
  with saved_state.Store = database.open_in(folder), Seats = Seating() {
    database.upkeep().run(() => {
      start_on(map, options.forget)
      serve(options.listen, users, map)
    })
  }
}
