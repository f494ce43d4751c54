// What the broker has been told. A change that fails leaves it as it was.
import server/saved_state
import server/store
import ./minutes { Minute, Wait }
import ./rejection { Rejection }
import ./resort { Leg, Name, Resort }

data Closure {}

// What has been published about one leg. Without a `last`, the map's applies.
data Times { wait: Wait = 0, last: Minute? = none }

// Saved rows use names and not positions, since the map may be edited between runs.
pub type State {
  closures: store.Table<Name, Closure> = store.Table(),
  times: store.Table<(Name, Name), Times> = store.Table(),  // by a leg's name and its start
}

pub State is store.Tables

pub State is saved_state.Stored {
  fn rules(_before: State, _after: State, edit _tx: saved_state.Tx) {}
}

pub const database = saved_state.Database<State>.new()

// What an operator can publish about a lift or a slope. It applies to all of its legs, or to the
// one that leaves `from` a place.
pub type Update =
  | close
  | open
  | wait(minutes: Wait, from: Name?)
  | last(minute: Minute, from: Name?)

pub fn State.publish(edit self, map: Resort, name: Name, update: Update) {
  starts = map.legs.filter(leg => leg.name == name).map(leg => map.places[leg.from].name)
  if starts.is_empty() { fail Rejection.no_such_lift_or_slope }
  match update {
    :close => @closures.put(name, Closure {})
    :open => @closures.remove(name)
    :wait(wait, from) => for start in chosen_starts(starts, from) {
      @times.put((name, start), Times { ..@times_of(name, start), wait })
    }
    :last(last, from) => for start in chosen_starts(starts, from) {
      @times.put((name, start), Times { ..@times_of(name, start), last })
    }
  }
}

fn chosen_starts(starts: [Name], from: Name?) -> List<Name> {
  start = from else return starts
  if starts.has(start) { [start] } else { fail Rejection.no_such_leg }
}

fn State.times_of(self, name: Name, start: Name) -> Times {
  @times.get((name, start)) else Times {}
}

// Returns the map's legs, in its order, with what has been published about them.
pub fn State.current_legs(self, map: Resort) -> List<Leg> {
  map.legs.map(leg => {
    Times { wait, last } = @times_of(leg.name, map.places[leg.from].name)
    Leg { ..leg, wait, last: last else leg.last, is_open: not @closures.has(leg.name) }
  })
}
