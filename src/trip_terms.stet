// The terms in which the claims about trips are stated. They share no code with the methods that
// they judge. So a term that restates a method is written out again, with `spec_` before its name.
part of trips

// ## Where a group is

// How many rides the group has boarded when that minute begins.
pub spec fn Trip.spec_count_boarded(self, minute: Int) -> Size {
  @rides.find_where(ride => ride.boards >= minute) else @rides.size
}

pub spec fn Trip.spec_place_after(self, count: Size) -> Name {
  @rides.get(count - 1)?.to else @start
}

spec fn Trip.spec_time_after(self, count: Size) -> Int { @rides.get(count - 1)?.ends else @set_off }

// Where the group will be after its first `count` rides, as that looks in some minute.
spec fn Trip.position_after(self, count: Size, minute: Elapsed) -> Position {
  Position {
    place: @spec_place_after(count),
    ready: max(@spec_time_after(count), minute),
    queuing_for: if @spec_time_after(count) > minute { none } else { @rides.get(count) },
  }
}

// The minute that the group is followed from, which a clock that's set back can't make earlier.
pub spec fn Trip.minute_at(self, now: LocalMinute) -> Elapsed { max(now.minute, @as_of) }

// The end of the leg that the group is riding, or else where it's standing.
pub spec fn Trip.place_at(self, now: LocalMinute) -> Name {
  @spec_place_after(@spec_count_boarded(@minute_at(now)))
}

// It's another day, or the group is more than 10 minutes past its time home.
pub spec fn Trip.is_past(self, now: LocalMinute) -> Bool {
  now.day != @day or (not @is_cut_off and now.minute > @spec_time_after(@rides.size) + 10)
}

// ## Ways home

// A group boards as one that joins the queue then, or sooner if it already has a place in it.
spec fn Position.boarding(self, leg: Leg) -> Int {
  match @queuing_for {
    some(ride) if ride.leg == leg.name and ride.boards < @ready + leg.wait => ride.boards
    else => @ready + leg.wait
  }
}

spec fn Position.has_not_boarded(self) -> Bool {
  if @queuing_for is some(ride) { ride.boards >= @ready }
}

// What a trip is judged by: the legs and the clocks on its day, and who is making it.
pub spec data Conditions { map: Resort, legs: List<Leg>, clocks: ClockChange, group: Group }

spec fn Position.takes(self, leg: Leg, ride: Ride, on: Conditions) -> Bool {
  leg.name == ride.leg
    and on.map.places.get(leg.from)?.name == @place
    and on.map.places.get(leg.to)?.name == ride.to
    and may_use(leg, on.group.level)
    and ride.boards == @boarding(leg)
    and is_in_time(on.clocks, ride.boards, leg.last)
    and ride.ends == ride.boards + leg.travel
}

spec fn Position.can_take(self, ride: Ride, on: Conditions) -> Bool {
  any leg in on.legs { @takes(leg, ride, on) }
}

// Whether every ride that's still to be boarded can be taken at its time, and the last ends at
// home.
pub spec fn Trip.works_in(self, minute: Elapsed, on: Conditions) -> Bool {
  @spec_place_after(@rides.size) == on.group.home
    and every i in @spec_count_boarded(minute)..@rides.size {
      @position_after(i, minute).can_take(@rides[i], on)
    }
}

// Whether a group can take those rides one after another, and is then at home.
spec fn Position.gets_home_by(self, rides: [Ride], on: Conditions) -> Bool {
  (rides.last()?.to else @place) == on.group.home
    and (if rides.first() is some(first) { @can_take(first, on) })
    and every i in 1..rides.size {
      rides[i - 1].ends > @ready
        and Position {
          place: rides[i - 1].to,
          ready: rides[i - 1].ends,
          queuing_for: none,
        }.can_take(rides[i], on)
    }
}

spec fn Position.can_follow(self, legs: [Leg], query: Query, way: [LegId]) -> Bool {
  id = way.first() else return query.from == query.goal.home
  leg = legs.get(id) else return false
  works(legs, query, way, @boarding(leg) - leg.wait)
}

spec fn Position.has_way_home(self, on: Conditions) -> Bool {
  if @place == on.group.home { return true }
  query = Group { ..on.group, position: @place }.spec_query(on.map, on.clocks) else return false
  any way: List<LegId> { @can_follow(on.legs, query, way) }
}

// Whether the group has no way home left from its position, by staying in its queue or leaving it.
pub spec fn Trip.is_stranded_in(self, minute: Elapsed, on: Conditions) -> Bool {
  not @position_after(@spec_count_boarded(minute), minute).has_way_home(on)
}

// Whether those are a route's rides, for a group that joins its first queue at `start`.
spec fn is_timetable(rides: [Ride], map: Resort, legs: [Leg], route: [LegId], start: Int) -> Bool {
  rides.size == route.size and every i, ride in rides {
    legs.get(route[i]) is some(leg)
      and ride.leg == leg.name
      and map.places.get(leg.to)?.name == ride.to
      and ride.boards == (rides.get(i - 1)?.ends else start) + leg.wait
      and ride.ends == ride.boards + leg.travel
  }
}

// ## Trips

// A trip works from that minute on, or the group has boarded its last ride and is stranded.
pub spec fn Trip.is_right_in(self, minute: Elapsed, on: Conditions) -> Bool {
  if not @is_cut_off { return @works_in(minute, on) }
  @spec_count_boarded(minute) == @rides.size and @is_stranded_in(minute, on)
}

pub spec fn Trip.is_right(self, on: Conditions) -> Bool { @is_stale or @is_right_in(@as_of, on) }

// Whether both have the same start, and the same rides boarded by that minute, at the same times.
pub spec fn Trip.has_same_past(self, other: Trip, minute: Elapsed) -> Bool {
  count = @spec_count_boarded(minute)
  (@day, @start, @set_off) == (other.day, other.start, other.set_off)
    and other.spec_count_boarded(minute) == count
    and every i in 0..count { other.rides.get(i) == @rides[i] }
}

// A group is only cut off if it's stranded. Otherwise it goes on, and doesn't jump a queue.
spec fn Trip.may_go_on_as(self, after: Trip, minute: Elapsed, on: Conditions) -> Bool {
  count = @spec_count_boarded(minute)
  @has_same_past(after, minute)
    and after.is_right_in(minute, on)
    and not after.is_stale
    and (if after.is_cut_off { @is_stranded_in(minute, on) })
    and if after.rides.get(count) is some(next) {
      @position_after(count, minute).can_take(next, on)
    }
}

// What an update may do to a trip. One that's past is left as it was.
pub spec fn Trip.may_become(self, after: Trip, now: LocalMinute, on: Conditions) -> Bool {
  if @is_past(now) { return after == Trip { ..self, is_stale: after.is_stale } }

  // However the clock is then set, it doesn't go back before an update that changed it.
  @may_go_on_as(after, @minute_at(now), on)
    and (after.as_of == @minute_at(now) or after == Trip { ..self, is_stale: false })
}

// ## Lemmas

// Time passing doesn't spoil a trip, or open a way for a group that's cut off.
pub proof fn stays_right(trip: Trip, minute: Elapsed, later: Elapsed, on: Conditions) {
  require trip.is_right_in(minute, on), minute <= later
  claim trip.is_right_in(later, on)

  if trip.is_cut_off {
    count = trip.rides.size
    (first, second) = (trip.position_after(count, minute), trip.position_after(count, later))
    if Group { ..on.group, position: first.place }.spec_query(on.map, on.clocks) is some(query) {
      prove every way: List<LegId> {
        if second.can_follow(on.legs, query, way) { first.can_follow(on.legs, query, way) }
      } by {
        earlier_works_too(on.legs, way, query.from, query.goal, second.ready, first.ready)
      }
    }
  }
}

// A group that keeps to a working route's timetable can follow the rest from any ride.
proof fn rest_works(
  rides: [Ride],
  map: Resort,
  legs: [Leg],
  route: [LegId],
  query: Query,
  start: Int,
  done: Size,
) {
  require works(legs, query, route, start), is_timetable(rides, map, legs, route, start)
  require done <= route.size
  claim if done > 0 {
    rides[done - 1].ends > rides[0].boards
      and gets_home(legs, route[done..], legs[route[done - 1]].to, query.goal, rides[done - 1].ends)
  }

  if done > 1 { rest_works(rides, map, legs, route, query, start, done - 1) }
}

proof fn timetable_gets_home(
  position: Position,
  rides: [Ride],
  route: [LegId],
  query: Query,
  on: Conditions,
) {
  require position.has_not_boarded(), position.can_follow(on.legs, query, route)
  require Group { ..on.group, position: position.place }.spec_query(on.map, on.clocks) == query
  require if route.first() is some(id) {
    is_timetable(rides, on.map, on.legs, route, position.boarding(on.legs[id]) - on.legs[id].wait)
  } else {
    rides.is_empty()
  }

  claim position.gets_home_by(rides, on)

  if route.first() is some(id) {
    start = position.boarding(on.legs[id]) - on.legs[id].wait
    rest_works(rides, on.map, on.legs, route, query, start, route.size)
    prove every i in 1..rides.size {
      rides[i - 1].ends > position.ready
        and Position { place: rides[i - 1].to, ready: rides[i - 1].ends, queuing_for: none }.takes(
          on.legs[route[i]],
          rides[i],
          on,
        )
    } by {
      rest_works(rides, on.map, on.legs, route, query, start, i)
    }
  }
}

// A group that gives up its place in a queue has no way home that it didn't have before.
proof fn leaving_is_no_better(position: Position, on: Conditions) {
  spec outside = Position { ..position, queuing_for: none }
  claim if outside.has_way_home(on) { position.has_way_home(on) }

  if Group { ..on.group, position: position.place }.spec_query(on.map, on.clocks) is some(query) {
    prove every way: List<LegId> {
      if outside.can_follow(on.legs, query, way) { position.can_follow(on.legs, query, way) }
    } by {
      if way.first() is some(id) and on.legs.get(id) is some(leg) {
        earlier_works_too(
          on.legs,
          way,
          query.from,
          query.goal,
          outside.ready,
          position.boarding(leg) - leg.wait,
        )
      }
    }
  }
}

// A trip may go on by any rides that get home from the group's position.
proof fn goes_on(before: Trip, after: Trip, minute: Elapsed, ahead: List<Ride>?, on: Conditions) {
  spec count = before.spec_count_boarded(minute)
  spec position = before.position_after(count, minute)

  require (after.day, after.start, after.set_off) == (before.day, before.start, before.set_off)
  require after.rides == before.rides[..count] + (ahead else []), not after.is_stale
  require after.is_cut_off == (ahead is none)
  require match ahead {
    some(rides) => position.gets_home_by(rides, on)
    none => not position.has_way_home(on)
  }

  claim before.may_go_on_as(after, minute, on)

  if ahead is some(rides) {
    // Each new ride can be taken from where the one before it ends.
    prove every i in count..after.rides.size {
      after.position_after(i, minute).can_take(after.rides[i], on)
    }
  } else {
    prove after.is_stranded_in(minute, on) by { leaving_is_no_better(position, on) }
  }
}
