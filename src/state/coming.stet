// Who is still coming to a lift or a slope.
part of state

const max_boardings_listed = 200_000

// Returns the boardings of that name that are still ahead, for one guide's groups or for all.
pub fn State.coming(
  self,
  map: Resort,
  name: Name,
  only_guide: Name?,
  now: LocalMinute,
) -> List<Boarding> {
  // A list is refused just when it would be too long, and is otherwise complete.
  claim succeeds == (@count_coming(map, name, only_guide, now) <= 200_000)
  claim if succeeds { result.size == @count_coming(map, name, only_guide, now) }
  claim if succeeds {
    every boarding: Boarding {
      result.has(boarding)
        == ((only_guide is none or only_guide == boarding.key.0)
          and @is_coming(boarding, map, name, now))
    }
  }

  // The earliest comes first, and ties go by the guide's name and then the group's.
  claim if succeeds {
    every i in 1..result.size {
      (result[i - 1].minute, result[i - 1].key) <= (result[i].minute, result[i].key)
    }
  }

  keys = match only_guide {
    some(guide) => @reports.all().under(guide).keys()
    none => @reports.all().keys()
  }

  legs = @legs_on(map, now.day)
  prove every key: GroupKey {
    keys.has(key) == (@reports.row(key) is not none and (only_guide is none or only_guide == key.0))
  }

  var found = List<Boarding>()
  for done, key in keys {
    invariant every boarding: Boarding {
      found.has(boarding)
        == (keys[..done].has(boarding.key) and @is_ahead(boarding, map, name, now))
    }

    invariant found.size == keys[..done].sum(listed => @count_ahead(listed, map, name, now))
    invariant found.size <= max_boardings_listed

    found.append(@boardings_of(key, map, legs, name, now))
    if found.size > max_boardings_listed { fail Rejection.too_many_lines }
  }

  found.sort()
  found
}

fn State.boardings_of(
  self,
  key: GroupKey,
  map: Resort,
  legs: [Leg],
  name: Name,
  now: LocalMinute,
) -> List<Boarding> {
  claim if legs == @published_legs(map, now.day) {
    every boarding: Boarding {
      result.has(boarding) == (boarding.key == key and @is_ahead(boarding, map, name, now))
    }
  }

  claim if legs == @published_legs(map, now.day) {
    result.size == @count_ahead(key, map, name, now)
  }

  if @trips.get(key) is some(trip) { return boardings.on_trip(name, key, trip, now) }
  some(:route(leave_by, route)) = @plans.get(key)?.advice(now) else return []
  boardings.on_route(map, legs, name, key, route, leave_by)
}
