// What operators publish about lifts and slopes, and the legs that result.
part of state

// What an operator can publish about a lift or a slope. It applies to all of its legs, or to the
// one that leaves `from` a place.
pub type Update =
  | close
  | open
  | wait(minutes: Wait, from: Name?)
  | last(minute: Minute, from: Name?)

pub fn State.publish(edit self, map: Resort, name: Name, update: Update, now: Moment) {
  // An update is refused only if it applies to no leg.
  claim succeeds == any leg in map.legs { applies_to(update, name, map, leg) }

  // It changes one thing about the legs that it applies to, and nothing about any other.
  claim if succeeds {
    every day: time.Date {
      @published_legs(map, day) == (old self).legs_after(map, name, update, now, day)
    }
  }

  claim identical(@reports, old @reports)
  claim if succeeds and (old self).is_planned(map) { @is_planned(map) }
  claim if succeeds { @keeps_right_plans(old self, map) }
  claim if succeeds {
    @is_followed(map) and @has_followed(old self, map, local_minute(map.zone, now))
  }

  map.check_leg_name(name)
  starts = map.legs.filter(leg => leg.name == name).map(leg => map.places[leg.from].name)
  match update {
    :close => @closures.put(name, Closure {})
    :open => @closures.remove(name)
    :wait(wait, from) => @put_time(name, chosen_starts(starts, from), :wait(wait))
    :last(last, from) => @put_time(name, chosen_starts(starts, from), :last(last, now))
  }

  @replan(map)
  @follow_trips(map, local_minute(map.zone, now))
}

type NewTime = wait(Wait) | last(Minute, given_at: Moment)

// Changes one of each leg's times, and keeps the other.
fn State.put_time(edit self, name: Name, starts: [Name], new_time: NewTime) {
  claim @has_put_time(old self, name, starts, new_time)
  claim identical(@plans, old @plans) and identical(@trips, old @trips)

  for start in starts {
    before = @times_of(name, start)
    @times.put((name, start), match new_time {
      :wait(wait) => Times { ..before, wait }
      :last(last, given_at) => Times { ..before, last, last_given_at: given_at }
    })
  }
}

fn chosen_starts(starts: [Name], from: Name?) -> List<Name> {
  start = from else return starts
  if starts.has(start) { [start] } else { fail Rejection.no_such_leg }
}

// ## The legs as published

// Returns the map's legs, in its order, with what has been published as it applies on that day.
pub fn State.legs_on(self, map: Resort, day: time.Date) -> List<Leg> {
  claim result == @published_legs(map, day)

  // A closure covers every leg of that name.
  claim result.size == map.legs.size
  claim every id, leg in map.legs { result[id].is_open == not @closures.has(leg.name) }

  // Nobody is promised a later time than the map's, unless it was published on that very day.
  claim every id, leg in map.legs {
    result[id].last <= leg.last
      or (@times.row((leg.name, map.places[leg.from].name))?.last_given_at is some(moment)
        and local_day(map.zone, moment) == day)
  }

  map.legs.map(leg => {
    times = @leg_times(map, leg)
    given = times.last else leg.last
    last = if times.late_day(map, leg) == day { given } else { min(given, leg.last) }
    Leg { ..leg, wait: times.wait, last, is_open: not @closures.has(leg.name) }
  })
}

fn State.times_of(self, name: Name, start: Name) -> Times {
  @times.get((name, start)) else Times {}
}

fn State.leg_times(self, map: Resort, leg: Leg) -> Times {
  @times_of(leg.name, map.places[leg.from].name)
}

// The one day on which this leg runs later than the map says, if there is one.
fn Times.late_day(self, map: Resort, leg: Leg) -> time.Date? {
  if (try @last) > leg.last { local_day(map.zone, try @last_given_at) } else { none }
}
