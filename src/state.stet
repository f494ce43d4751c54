// What the broker has been told. A change that fails leaves it as it was.
import server/saved_state
import server/store
import ./rejection { Rejection }
import ./resort { Leg, Name, Resort }

data Closure {}

pub type State { closures: store.Table<Name, Closure> = store.Table() }

pub State is store.Tables

pub State is saved_state.Stored {
  fn rules(_before: State, _after: State, edit _tx: saved_state.Tx) {}
}

pub const database = saved_state.Database<State>.new()

// What an operator can publish about a lift or a slope.
pub type Update = close | open

pub fn State.publish(edit self, map: Resort, name: Name, update: Update) {
  if not map.legs.any(leg => leg.name == name) { fail Rejection.no_such_lift_or_slope }
  match update {
    :close => @closures.put(name, Closure {})
    :open => @closures.remove(name)
  }
}

// Returns the map's legs, in its order, with what has been published about them.
pub fn State.current_legs(self, map: Resort) -> List<Leg> {
  map.legs.map(leg => Leg { ..leg, is_open: not @closures.has(leg.name) })
}
