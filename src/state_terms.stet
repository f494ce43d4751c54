// The terms in which the state's claims are stated. They read the tables for themselves, and share
// no code with the methods that they judge.
part of state

// ## Lifts and slopes

// One of the map's legs, with what has been published about it.
spec fn State.published(self, map: Resort, leg: Leg) -> Leg {
  start = map.places.get(leg.from) else return leg
  is_open = @closures.row(leg.name) is none
  times = @times.row((leg.name, start.name)) else return Leg { ..leg, is_open, wait: 0 }
  Leg { ..leg, is_open, wait: times.wait, last: times.last else leg.last }
}

spec fn State.published_legs(self, map: Resort) -> [Leg] {
  map.legs.map(leg => @published(map, leg))
}

spec fn applies_to(update: Update, name: Name, map: Resort, leg: Leg) -> Bool {
  leg.name == name and match update {
    :wait(_, some(from)) | :last(_, some(from)) => map.places.get(leg.from)?.name == from
    else => true
  }
}

// What an update makes of a leg.
spec fn updated(update: Update, name: Name, map: Resort, leg: Leg) -> Leg {
  if not applies_to(update, name, map, leg) { return leg }
  match update {
    :close => Leg { ..leg, is_open: false }
    :open => Leg { ..leg, is_open: true }
    :wait(wait, _) => Leg { ..leg, wait }
    :last(last, _) => Leg { ..leg, last }
  }
}

spec fn State.has_put_times(
  self,
  before: State,
  name: Name,
  starts: [Name],
  wait: Wait?,
  last: Minute?,
) -> Bool {
  identical(@closures, before.closures)
    and identical(@reports, before.reports)
    and every key: (Name, Name) {
      was = before.times.row(key)
      @times.row(key)
        == if key.0 == name and starts.has(key.1) {
          some(Times { wait: wait else was?.wait else 0, last: last else was?.last })
        } else {
          was
        }
    }
}

spec fn State.has_published_same_as(self, other: State) -> Bool {
  identical(@closures, other.closures) and identical(@times, other.times)
}
