// A group's trip from GO onward. It's saved, so it goes by names, since the map may be edited.
part trip_terms

import time
import ./groups { Group }
import ./minutes { ClockChange, Elapsed, LocalMinute, minutes_per_day }
import ./planner { can_board, Planner, Query, still_works, works }
import ./rejection { Rejection }
import ./resort { Leg, LegId, Name, PlaceId, Resort }
import ./skiing { earlier_works_too, gets_home, is_in_time, may_use }

const grace_minutes = 10  // how long past its time home a group may be before it's overdue

// Counts as Elapsed does, but a ride may end on the next day.
type EndMinute = Int where 0 <= it < 3 * minutes_per_day

// One leg of a trip. The group has boarded once the minute `boards` has ended.
pub data Ride { leg: Name, to: Name, boards: Elapsed, ends: EndMinute }

pub data Trip {
  day: time.Date,
  start: Name,
  set_off: Elapsed,
  rides: List<Ride>,  // They end at home, or for a cut-off group with the last that it boarded.
  is_cut_off: Bool = false,

  // These two matter only if the clock is set back.
  as_of: Elapsed,          // the minute that it was last worked out for
  is_stale: Bool = false,  // It has missed an update, by being overdue or on another day.
}

// Where the group is at the end of its first `count` rides.
pub fn Trip.place_after(self, count: Size) -> Name {
  if count == 0 { @start } else { @rides[count - 1].to }
}

// How many rides the group has boarded when that minute begins.
pub fn Trip.count_boarded(self, minute: Elapsed) -> Size {
  @rides.find_where(ride => ride.boards >= minute) else @rides.size
}

// When the group gets to the end of its first `count` rides.
fn Trip.time_after(self, count: Size) -> Int {
  if count == 0 { @set_off } else { @rides[count - 1].ends }
}

// The last minute of its day in which a group that isn't cut off is still expected home.
fn Trip.last_minute(self) -> Elapsed {
  min(@time_after(@rides.size) + grace_minutes, 2 * minutes_per_day - 1)
}

// The rank of the last minute before the group is overdue. One that's cut off has none.
pub fn Trip.deadline(self) -> Int? {
  if @is_cut_off { return none }
  if @is_stale { Int.min_value() } else { LocalMinute { day: @day, minute: @last_minute() }.rank() }
}

pub fn Trip.is_overdue(self, now: LocalMinute) -> Bool {
  claim result == (not @is_cut_off and (@is_past(now) or @is_stale))

  @deadline() is some(deadline) and (now.day != @day or now.rank() > deadline)
}

// Sets a group off by a way that gets home soonest.
pub fn Trip.begin(
  map: Resort,
  edit routes: Planner,
  group: Group,
  clocks: ClockChange,
  now: LocalMinute,
) -> Trip {
  spec on = Conditions { map, legs: (old routes).legs, clocks, group }
  claim (result.day, result.start, result.set_off) == (now.day, group.position, now.minute)
  claim result.is_right(on) and not result.is_stale and result.as_of == now.minute
  claim if group.spec_query(map, clocks) is some(query) {
    every way: List<LegId> {
      if works(on.legs, query, way, now.minute) { not result.is_cut_off }
    }
  }

  standing = Trip {
    day: now.day,
    start: group.position,
    set_off: now.minute,
    rides: [],
    as_of: now.minute,
  }

  standing.revised(map, edit routes, group, clocks, now.minute)
}

// The times of a group that joins a route's first queue at `start`.
fn timetable(map: Resort, legs: [Leg], route: [LegId], start: Int) -> List<Ride> {
  claim is_timetable(result, map, legs, route, start)

  var rides = List<Ride>(), joins = start
  for id in route {
    invariant joins == (rides.last()?.ends else start)

    leg = legs[id]
    boards = joins + leg.wait
    joins = boards + leg.travel
    rides.push(Ride { leg: leg.name, to: map.places[leg.to].name, boards, ends: joins })
  }

  rides
}

// ## Following updates

// Returns the trip after an update. The planner's legs and the clocks are those of its own day.
pub fn Trip.after_update(
  self,
  map: Resort,
  edit routes: Planner,
  group: Group,
  clocks: ClockChange,
  now: LocalMinute,
) -> Trip {
  spec on = Conditions { map, legs: (old routes).legs, clocks, group }
  claim routes.legs == old routes.legs
  claim result.is_right(on) and @may_become(result, now, on)

  // A trip that would have been the same when it was last worked out needn't be saved again.
  unchanged = Trip { ..self, is_stale: false }
  if @revised(map, edit routes, group, clocks, @as_of) == unchanged {
    proof stays_right(unchanged, @as_of, @minute_at(now), on)
    return unchanged
  }

  is_over = now.day != @day or (not @is_cut_off and now.minute > @last_minute())
  if is_over { return Trip { ..self, is_stale: true } }
  @revised(map, edit routes, group, clocks, max(now.minute, @as_of))
}

// Returns the trip as it goes on from that minute.
fn Trip.revised(
  self,
  map: Resort,
  edit routes: Planner,
  group: Group,
  clocks: ClockChange,
  minute: Elapsed,
) -> Trip {
  spec on = Conditions { map, legs: (old routes).legs, clocks, group }
  claim routes.legs == old routes.legs and result.as_of == minute
  claim @may_go_on_as(result, minute, on)

  count = @count_boarded(minute)
  arrives = @time_after(count)
  position = Position {
    place: @place_after(count),
    ready: max(arrives, minute),
    queuing_for: if arrives <= minute { @rides.get(count) } else { none },
  }

  ahead = position.rides_home(map, edit routes, group, clocks, @rides[count..])
  spec chosen = ahead
  after = Trip {
    ..self,
    is_cut_off: ahead is none,
    rides: @rides[..count] + (ahead else []),
    as_of: minute,
    is_stale: false,
  }

  proof goes_on(self, after, minute, chosen, on)
  after
}

// Where a group's times put it, and the first minute in which it can join a queue there.
data Position { place: Name, ready: Int, queuing_for: Ride? }

// When the group joins a route's first queue. One that's in it already counts as having joined
// early enough to keep its boarding minute, however long the queue has grown.
fn Position.start_of(self, legs: [Leg], route: [LegId]) -> Int {
  leg = legs[route.first() else return @ready]
  ride = @queuing_for else return @ready
  if ride.leg == leg.name { min(ride.boards - leg.wait, @ready) } else { @ready }
}

// Keeps to the way that the group was `told` if that still works, and otherwise takes the quickest.
fn Position.rides_home(
  self,
  map: Resort,
  edit routes: Planner,
  group: Group,
  clocks: ClockChange,
  told: [Ride],
) -> List<Ride>? {
  spec on = Conditions { map, legs: (old routes).legs, clocks, group }
  proved require @has_not_boarded()
  claim routes.legs == old routes.legs
  claim match result {
    some(rides) => @gets_home_by(rides, on)
    none => not @has_way_home(on)
  }

  if @place == group.home { return List<Ride>() }

  // No way is known for a group whose position or village has been taken off the map.
  here = Group { ..group, position: @place }
  query = here.query(map, clocks) catch Rejection(_) { return none }
  route = if route_of(map, routes, query.from, told) is some(kept)
      and still_works(routes.legs, query, kept, @start_of(routes.legs, kept)) {
    kept
  } else {
    try @quickest(edit routes, query)
  }

  rides = timetable(map, routes.legs, route, @start_of(routes.legs, route))
  proof timetable_gets_home(self, rides, route, query, on)
  rides
}

// Finds those rides' legs on the map, which may have been edited since.
fn route_of(map: Resort, routes: Planner, from: PlaceId, rides: [Ride]) -> List<LegId>? {
  var route = List<LegId>(), place = from
  for ride in rides {
    id = try routes.exits[place].first_where(exit => routes.legs[exit].name == ride.leg)
    place = routes.legs[id].to
    if map.places[place].name != ride.to { return none }
    route.push(id)
  }

  route
}

// The planner has a group join every queue at its end, so staying in one is tried separately.
fn Position.quickest(self, edit routes: Planner, query: Query) -> List<LegId>? {
  claim routes.legs == old routes.legs
  claim match result {
    some(route) => @can_follow(routes.legs, query, route)
    none => every way: List<LegId> { not @can_follow(routes.legs, query, way) }
  }

  var ways = List<List<LegId>>()
  exits = copy routes.exits[query.from]
  for done, id in exits {
    invariant every way in ways { @can_follow(routes.legs, query, way) }
    invariant every way: List<LegId> {
      if way.first() is some(first)
          and exits[..done].has(first)
          and @can_follow(routes.legs, query, way) {
        not ways.is_empty() or works(routes.legs, query, way, @ready)
      }
    }

    leg = routes.legs[id]
    joined = @start_of(routes.legs, [id])
    if joined == @ready or not can_board(leg, query.goal, joined + leg.wait) { continue }
    onward = routes.quickest(Query { ..query, from: leg.to }, joined + leg.wait + leg.travel)
    if onward is some(rest) { ways.push([id] + rest) }
  }

  if routes.quickest(query, @ready) is some(way) {
    proof earlier_works_too(
      routes.legs,
      way,
      query.from,
      query.goal,
      @ready,
      @start_of(routes.legs, way),
    )
    ways.push(way)
  }

  legs = routes.legs
  ways.min_by(way => @start_of(legs, way) + way.sum(id => legs[id].wait + legs[id].travel))
}
