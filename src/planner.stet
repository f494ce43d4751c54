// Finds a group's latest safe start, by working backward from closing times, and then the quickest
// way home from that start.
import ./minutes { Minute, minutes_per_day }
import ./resort { Leg, LegId, Level, PlaceId }

pub data Trip { from: PlaceId, home: PlaceId, level: Level }

// A plan doesn't depend on the time of day, so its `leave_by` may have passed.
pub type Plan = at_home | route(leave_by: Minute, legs: List<LegId>) | no_route

// The last minute in which a group can be at a place and still get home.
type Deadline = Int where hopeless <= it <= any_time

const hopeless = -1
const any_time = 2 * minutes_per_day  // later than any leg can end

// Plans trips for one state of the lifts and slopes. Those with the same home and level share one
// backward search.
pub type Planner {
  place_count: Size,
  pub readonly legs: List<Leg>,
  exits: List<List<LegId>>,  // the legs that leave each place
  searches: Map<(PlaceId, Level), List<Deadline>> = Map(),
}

pub fn Planner.new(place_count: Size, take legs: List<Leg>) -> Planner {
  var exits = List.filled(place_count, List<LegId>())
  for id, leg in legs { exits[leg.from].push(id) }
  Planner { place_count, legs, exits }
}

// A group keeps the route that it was `told` for as long as no other lets it leave later.
pub fn Planner.plan(edit self, trip: Trip, told: Plan? = none) -> Plan {
  if trip.from == trip.home { return :at_home }
  key = (trip.home, trip.level)
  if not @searches.has(key) {
    @searches[key] = work_backward(@place_count, @legs, trip.home, trip.level)
  }

  deadlines = @searches.get(key) else panic("it was just added")
  leave_by = deadlines[trip.from]
  if leave_by == hopeless { return :no_route }
  if told is some(:route(_, route)) and still_works(@legs, trip, route, leave_by) {
    return :route(leave_by, route)
  }

  :route(leave_by, quickest_route(@legs, @exits, deadlines, trip, leave_by))
}

// Returns the last minute in which a group can join a leg's queue and be at its end by `deadline`.
// It's negative if there's none.
fn latest_entry(leg: Leg, level: Level, deadline: Deadline) -> Int {
  is_too_hard = leg.kind is :slope(grade) and grade.rank > level.rank
  if is_too_hard or not leg.is_open { return hopeless }
  min(leg.last, deadline - leg.travel) - leg.wait
}

// Returns each place's deadline, by raising them until no leg offers a later one (Bellman-Ford).
fn work_backward(place_count: Size, legs: [Leg], home: PlaceId, level: Level) -> List<Deadline> {
  var deadlines: List<Deadline> = List.filled(place_count, hopeless)
  deadlines[home] = any_time
  loop {
    var has_changed = false
    for leg in legs {
      entry = latest_entry(leg, level, deadlines[leg.to])
      if entry > deadlines[leg.from] {
        deadlines[leg.from] = entry
        has_changed = true
      }
    }

    if not has_changed { return deadlines }
  }
}

fn still_works(legs: [Leg], trip: Trip, route: [LegId], start: Minute) -> Bool {
  var place = trip.home, deadline: Deadline = any_time
  for id in reverse route {
    leg = legs[id]
    entry = latest_entry(leg, trip.level, deadline)
    if leg.to != place or entry < start { return false }
    place = leg.from
    deadline = entry
  }

  place == trip.from
}

// The soonest that a group is known to reach a place, and the leg that takes it there.
data Arrival { minute: Deadline = any_time, leg: LegId? = none }

fn quickest_route(
  legs: [Leg],
  exits: [List<LegId>],
  deadlines: [Deadline],
  trip: Trip,
  start: Minute,
) -> List<LegId> {
  arrivals = work_forward(legs, exits, deadlines, trip, start)
  var route = List<LegId>(), place = trip.home
  while place != trip.from {
    id = arrivals[place].leg else panic("a group that leaves by its deadline gets home")
    route.insert(0, id)
    place = legs[id].from
  }

  route
}

// Dijkstra's search, over just the legs that leave the group time to get home.
fn work_forward(
  legs: [Leg],
  exits: [List<LegId>],
  deadlines: [Deadline],
  trip: Trip,
  start: Minute,
) -> List<Arrival> {
  var arrivals = List.filled(deadlines.size, Arrival {}), frontier = Heap<(Int, PlaceId)>()
  arrivals[trip.from] = Arrival { minute: start }
  frontier.push((start, trip.from), is_sooner)
  while frontier.pop(is_sooner) is some((minute, place)) and place != trip.home {
    if minute != arrivals[place].minute { continue }  // A quicker way here was found since.
    for id in exits[place] {
      leg = legs[id]
      entry = arrivals[leg.from].minute
      end = entry + leg.wait + leg.travel
      if entry <= latest_entry(leg, trip.level, deadlines[leg.to])
          and end < arrivals[leg.to].minute {
        arrivals[leg.to] = Arrival { minute: end, leg: id }
        frontier.push((end, leg.to), is_sooner)
      }
    }
  }

  arrivals
}

fn is_sooner(a: (Int, PlaceId), b: (Int, PlaceId)) -> Bool { a < b }
