// What the broker has been told. A change that fails leaves it as it was.
import server/saved_state
import server/store
import ./resort { Name }

data Closure {}

pub type State { closures: store.Table<Name, Closure> = store.Table() }

pub State is store.Tables

pub State is saved_state.Stored {
  fn rules(_before: State, _after: State, edit _tx: saved_state.Tx) {}
}

pub const database = saved_state.Database<State>.new()

// What an operator can publish about a lift or a slope.
pub type Update = close | open

pub fn State.publish(edit self, name: Name, update: Update) {
  match update {
    :close => @closures.put(name, Closure {})
    :open => @closures.remove(name)
  }
}

pub fn State.is_open(self, name: Name) -> Bool { not @closures.has(name) }
