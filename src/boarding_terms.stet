// The terms in which the claims about boardings are stated. They share no code with the functions
// that they judge.
part of boardings

// Whether it's the boarding of one of a route's legs, for a group that leaves in the minute
// `start`.
pub spec fn Boarding.is_on_route(
  self,
  map: Resort,
  legs: [Leg],
  name: Name,
  route: [LegId],
  start: Int,
) -> Bool {
  not @has_set_off and any step in 0..route.size {
    legs.get(route[step]) is some(leg)
      and leg.name == name
      and map.places.get(leg.from)?.name == @from
      and @minute == start + minutes_for(legs, route[..step]) + leg.wait
  }
}

spec fn minutes_for(legs: [Leg], route: [LegId]) -> Int {
  route.sum(id => if legs.get(id) is some(leg) { leg.wait + leg.travel } else { 0 })
}

// Whether the group's notice is TRIP, and it's one of the rides that the group hasn't boarded.
pub spec fn Boarding.is_on_trip(self, name: Name, trip: Trip, now: LocalMinute) -> Bool {
  not trip.is_cut_off
    and not trip.is_overdue(now)
    and any i in trip.spec_count_boarded(trip.minute_at(now))..trip.rides.size {
      @is_ride(name, trip, i)
    }
}

spec fn Boarding.is_ride(self, name: Name, trip: Trip, i: Size) -> Bool {
  trip.rides.get(i) is some(ride)
    and ride.leg == name
    and @has_set_off
    and @from == trip.spec_place_after(i)
    and @minute == ride.boards
}

pub spec fn count_on_route(legs: [Leg], name: Name, route: [LegId]) -> Int {
  route.count(id => legs.get(id)?.name == name)
}

pub spec fn count_on_trip(name: Name, trip: Trip, now: LocalMinute) -> Int {
  if trip.is_cut_off or trip.is_overdue(now) { return 0 }
  trip.rides[trip.spec_count_boarded(trip.minute_at(now))..].count(ride => ride.leg == name)
}

// ## Lemmas
// A group with no boarding of a name still gets home, whatever happens to the legs of that name.

pub spec fn differ_only_in(name: Name, before: [Leg], after: [Leg]) -> Bool {
  before.size == after.size and every id, leg in before { leg.name == name or after[id] == leg }
}

pub proof fn trip_does_without(
  name: Name,
  key: GroupKey,
  trip: Trip,
  now: LocalMinute,
  on: Conditions,
  after: [Leg],
) {
  spec minute = trip.minute_at(now)

  require differ_only_in(name, on.legs, after), trip.works_in(minute, on)
  require not trip.is_cut_off, not trip.is_overdue(now)
  require every boarding: Boarding {
    boarding.key != key or not boarding.is_on_trip(name, trip, now)
  }

  claim trip.works_in(minute, Conditions { ..on, legs: after })

  prove every i in trip.spec_count_boarded(minute)..trip.rides.size {
    trip.rides[i].leg != name
  } by {
    boarding = Boarding {
      minute: trip.rides[i].boards,
      key,
      from: trip.spec_place_after(i),
      has_set_off: true,
    }

    prove trip.rides[i].leg != name or boarding.is_ride(name, trip, i)
    prove not boarding.is_on_trip(name, trip, now)
  }
}

pub proof fn route_does_without(
  name: Name,
  key: GroupKey,
  map: Resort,
  legs: [Leg],
  after: [Leg],
  route: [LegId],
  query: Query,
  start: Elapsed,
) {
  require differ_only_in(name, legs, after), works(legs, query, route, start)
  require every leg in legs { leg.from < map.places.size }
  require every boarding: Boarding {
    boarding.key != key or not boarding.is_on_route(map, legs, name, route, start)
  }

  claim works(after, query, route, start)

  prove every step in 0..route.size { legs.get(route[step])?.name != name } by {
    boards_in_time(legs, route, query.from, query.goal, start, step)
    leg = legs[route[step]]
    minute = start + minutes_for(legs, route[..step]) + leg.wait
    boarding = Boarding { minute, key, from: map.places[leg.from].name, has_set_off: false }
    prove not boarding.is_on_route(map, legs, name, route, start)
  }

  same_legs_get_home(legs, after, route, query.from, query.goal, start)
}

proof fn boards_in_time(
  legs: [Leg],
  route: [LegId],
  from: PlaceId,
  goal: Goal,
  now: Int,
  step: Size,
) {
  require gets_home(legs, route, from, goal, now), step < route.size
  claim legs.get(route[step]) is some(leg)
    and is_in_time(goal.clocks, now + minutes_for(legs, route[..step]) + leg.wait, leg.last)

  if step > 0 {
    leg = legs[route[0]]
    boards_in_time(legs, route[1..], leg.to, goal, now + leg.wait + leg.travel, step - 1)
  }
}

proof fn same_legs_get_home(
  legs: [Leg],
  after: [Leg],
  route: [LegId],
  from: PlaceId,
  goal: Goal,
  now: Int,
) {
  require gets_home(legs, route, from, goal, now)
  require every id in route { after.get(id) == legs.get(id) }
  claim gets_home(after, route, from, goal, now)

  if route.first() is some(id) and legs.get(id) is some(leg) {
    same_legs_get_home(legs, after, route[1..], leg.to, goal, now + leg.wait + leg.travel)
  }
}
