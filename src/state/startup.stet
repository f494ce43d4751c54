// Begins a run on a map that may have been edited since the last one.
part of state

fn State.begin_run(edit self, map: Resort, forget: [Name], now: Moment) {
  // A run never begins with something published that has no effect on its map.
  claim if succeeds {
    (every name: Name { not @has_lost_closure(map, name) })
      and every key: (Name, Name) { not @has_lost_times(map, key) }
  }

  // Nothing is dropped unless it's off the map and was asked for by name.
  claim every name: Name {
    @closures.row(name) == (old @closures).row(name)
      or (@closures.row(name) is none and forget.has(name) and not has_name(map, name))
  }

  claim every key: (Name, Name) {
    @times.row(key) == (old @times).row(key)
      or (@times.row(key) is none and forget.has(key.0) and not has_leg(map, key))
  }

  // It's refused only over something that wasn't asked for, and then it changes nothing.
  claim if fails {
    (any name: Name { @has_lost_closure(map, name) and not forget.has(name) })
      or any key: (Name, Name) { @has_lost_times(map, key) and not forget.has(key.0) }
  }

  claim if fails { identical(self, old self) }
  claim identical(@reports, old @reports)
  claim if succeeds { @is_planned(map) and @is_followed(map) }
  claim if succeeds { @has_followed(old self, map, local_minute(map.zone, now)) }

  unmatched = @unmatched(map)
  may_drop = unmatched.closures.all(name => forget.has(name))
    and unmatched.times.all(((name, _)) => forget.has(name))
  if not may_drop { fail unmatched }

  for name in unmatched.closures { @closures.remove(name) }
  for key in unmatched.times { @times.remove(key) }
  @plan_afresh(map)
  @follow_trips(map, local_minute(map.zone, now))
}

// The keys of what was published and matches nothing on the map, as after a lift is renamed.
pub data Unmatched { closures: List<Name>, times: List<(Name, Name)> }

fn State.unmatched(self, map: Resort) -> Unmatched {
  claim every name: Name { result.closures.has(name) == @has_lost_closure(map, name) }
  claim every key: (Name, Name) { result.times.has(key) == @has_lost_times(map, key) }

  names_on_map = Set.of(map.legs.map(leg => leg.name))
  legs_on_map = Set.of(map.legs.map(leg => (leg.name, map.places[leg.from].name)))
  Unmatched {
    closures: @closures.all().keys().filter(name => not names_on_map.has(name)),
    times: @times.all()
      .keys()
      .filter(key => not legs_on_map.has(key) and not @times_of(key.0, key.1).is_blank()),
  }
}
