// Finds a group's latest safe start, by working backward from closing times, and then the quickest
// way home from that start.
import ./minutes { Elapsed, minutes_per_day }
import ./resort { Leg, LegId, PlaceId }
import ./skiing { earlier_works_too, every_leg_is_usable, gets_home, Goal, is_in_time, may_use }

// What the planner is asked: how a group gets from a place to its goal.
pub data Query { from: PlaceId, goal: Goal }

pub spec fn works(legs: [Leg], query: Query, route: [LegId], start: Int) -> Bool {
  gets_home(legs, route, query.from, query.goal, start)
}

// A plan doesn't depend on the time of day, so its `leave_by` may have passed.
pub type Plan = at_home | route(leave_by: Elapsed, legs: List<LegId>) | no_route

// All that `Planner.plan` claims of a plan, for others to keep true.
pub spec fn Plan.is_right_for(self, legs: [Leg], query: Query) -> Bool {
  if query.from == query.goal.home { return self is :at_home }
  match self {
    :at_home => false
    :route(leave_by, route) =>
      works(legs, query, route, leave_by) and not has_way_home(legs, query, leave_by + 1)
    :no_route => not has_way_home(legs, query, 0)
  }
}

// Whether any route works from that minute, or from a later one.
pub spec fn has_way_home(legs: [Leg], query: Query, earliest: Int) -> Bool {
  any way: List<LegId> {
    any start: Elapsed { start >= earliest and works(legs, query, way, start) }
  }
}

// The last minute in which a group can be at a place and still get home.
type Deadline = Int where hopeless <= it <= any_time

const hopeless = -1
const any_time = 3 * minutes_per_day  // later than any leg can end

// Answers queries for one state of the lifts and slopes. Those with the same goal share one
// backward search.
pub type Planner {
  place_count: Size,
  pub readonly legs: List<Leg>,
  pub readonly exits: List<List<LegId>>,  // the legs that leave each place
  searches: Map<Goal, List<Deadline>> = Map(),
}
  claim every goal, deadlines in @searches { is_settled(@legs, deadlines, goal) }
  claim every id, leg in @legs { @exits.get(leg.from) is some(ids) and ids.has(id) }
  claim every place, ids in @exits {
    every id in ids { @legs.get(id)?.from == place }
  }

pub fn Planner.new(place_count: Size, take legs: List<Leg>) -> Planner {
  claim result.legs == old legs

  var exits = List.filled(place_count, List<LegId>())
  for id, leg in legs { exits[leg.from].push(id) }
  Planner { place_count, legs, exits }
}

// A group keeps the route that it was `told` for as long as no other lets it leave later.
pub fn Planner.plan(edit self, query: Query, told: Plan? = none) -> Plan {
  claim @legs == old @legs
  claim result.is_right_for(@legs, query)
  claim (result is :at_home) == (query.from == query.goal.home)

  // A route never uses anything that's closed or too hard.
  claim if result is :route(_, route) {
    every id in route { id < @legs.size and may_use(@legs[id], query.goal.level) }
  }

  // Leaving at the stated minute catches every lift, and ends at home.
  claim if result is :route(leave_by, route) { works(@legs, query, route, leave_by) }

  // If there's any way home, the group gets a route, and isn't sent off sooner than it has to be.
  claim every way: List<LegId> {
    every start: Elapsed {
      if query.from != query.goal.home and works(@legs, query, way, start) {
        result is :route(leave_by, _) and leave_by >= start
      }
    }
  }

  // A route isn't changed without need.
  claim if told is some(before) and before.is_right_for(@legs, query) { result == before }
  claim if told is some(:route(_, before)) and result is :route(leave_by, route) {
    route == before or not works(@legs, query, before, leave_by)
  }

  if query.from == query.goal.home { return :at_home }
  @search_once(query.goal)
  deadlines = @searches.get(query.goal) else panic("it was just added")
  leave_by = deadlines[query.from]
  prove every way: List<LegId> {
    every start: Elapsed {
      if works(@legs, query, way, start) { start <= leave_by }
    }
  } by {
    none_is_later(@legs, deadlines, way, query.from, query.goal, start)
  }

  if leave_by == hopeless { return :no_route }

  route = if told is some(:route(_, before)) and still_works(@legs, query, before, leave_by) {
    before
  } else {
    quickest_route(@legs, @exits, deadlines, query, leave_by)
  }

  proof every_leg_is_usable(@legs, route, query.from, query.goal, leave_by)
  :route(leave_by, route)
}

// Returns a way that gets home soonest for a group that sets off in that minute.
pub fn Planner.quickest(edit self, query: Query, start: Int) -> List<LegId>? {
  claim @legs == old @legs and @exits == old @exits
  claim match result {
    some(route) => works(@legs, query, route, start)
    none => every way: List<LegId> { not works(@legs, query, way, start) }
  }

  if query.from == query.goal.home { return List<LegId>() }
  @search_once(query.goal)
  deadlines = @searches.get(query.goal) else panic("it was just added")
  prove every way: List<LegId> {
    if works(@legs, query, way, start) { start <= deadlines[query.from] }
  } by {
    if start <= any_time {
      none_is_later(@legs, deadlines, way, query.from, query.goal, start)
    }
  }

  if start > deadlines[query.from] { return none }
  quickest_route(@legs, @exits, deadlines, query, start)
}

// ## Backward from closing times

fn Planner.search_once(edit self, goal: Goal) {
  if not @searches.has(goal) { @searches[goal] = work_backward(@place_count, @legs, goal) }
}

fn is_usable(leg: Leg, goal: Goal) -> Bool {
  is_too_hard = leg.kind is :slope(grade) and grade.rank > goal.level.rank
  not is_too_hard and leg.is_open  // The other order makes the backward search a third slower.
}

// Returns the last minute in which a group can join a leg's queue and be at its end by `deadline`.
// It's negative if there's none.
fn latest_entry(leg: Leg, goal: Goal, deadline: Deadline) -> Int {
  if not is_usable(leg, goal) { return hopeless }
  min(goal.clocks.minute_of(leg.last), deadline - leg.travel) - leg.wait
}

// No leg offers a later deadline than its start already has.
spec fn is_settled(legs: [Leg], deadlines: [Deadline], goal: Goal) -> Bool {
  deadlines.get(goal.home) == any_time and every leg in legs {
    leg.from < deadlines.size
      and leg.to < deadlines.size
      and latest_entry(leg, goal, deadlines[leg.to]) <= deadlines[leg.from]
  }
}

// Returns each place's deadline, by raising them until no leg offers a later one (Bellman-Ford).
fn work_backward(place_count: Size, legs: [Leg], goal: Goal) -> List<Deadline> {
  claim is_settled(legs, result, goal)

  var deadlines: List<Deadline> = List.filled(place_count, hopeless)
  deadlines[goal.home] = any_time
  loop {
    var has_changed = false
    for leg in legs {
      entry = latest_entry(leg, goal, deadlines[leg.to])
      if entry > deadlines[leg.from] {
        deadlines[leg.from] = entry
        has_changed = true
      }
    }

    if not has_changed { return deadlines }
  }
}

// Once the deadlines are settled, no way home starts after its place's deadline.
proof fn none_is_later(
  legs: [Leg],
  deadlines: [Deadline],
  way: [LegId],
  from: PlaceId,
  goal: Goal,
  now: Int,
) {
  require is_settled(legs, deadlines, goal), now <= any_time
  claim if gets_home(legs, way, from, goal, now) {
    from < deadlines.size and now <= deadlines[from]
  }

  if way.first() is some(id)
      and legs.get(id) is some(leg)
      and is_in_time(goal.clocks, now + leg.wait, leg.last) {
    none_is_later(legs, deadlines, way[1..], leg.to, goal, now + leg.wait + leg.travel)
  }
}

// ## Forward from the start

pub fn can_board(leg: Leg, goal: Goal, minute: Int) -> Bool {
  is_usable(leg, goal) and minute <= goal.clocks.minute_of(leg.last)
}

pub fn still_works(legs: [Leg], query: Query, route: [LegId], start: Int) -> Bool {
  claim result == works(legs, query, route, start)

  var place = query.from, now = start
  for step, id in route {
    // The legs so far could all be taken, so it's down to the rest.
    invariant works(legs, query, route, start)
      == gets_home(legs, route[step..], place, query.goal, now)

    leg = legs[id]
    if leg.from != place or not can_board(leg, query.goal, now + leg.wait) { return false }
    place = leg.to
    now += leg.wait + leg.travel
  }

  place == query.goal.home
}

// The soonest that a group is known to reach a place, and the leg that takes it there.
data Arrival { minute: Int = any_time, leg: LegId? = none } where 0 <= minute <= any_time

// A group that reaches a leg's start as `arrivals` says can take it, and is at its end on time.
spec fn are_connected(legs: [Leg], arrivals: [Arrival], goal: Goal) -> Bool {
  every place, arrival in arrivals {
    if arrival.leg is some(id) {
      legs.get(id) is some(leg)
        and leg.to == place
        and may_use(leg, goal.level)
        and leg.from < arrivals.size
        and is_in_time(goal.clocks, arrivals[leg.from].minute + leg.wait, leg.last)
        and arrivals[leg.from].minute + leg.wait + leg.travel <= arrival.minute
    }
  }
}

fn quickest_route(
  legs: [Leg],
  exits: [List<LegId>],
  deadlines: [Deadline],
  query: Query,
  start: Elapsed,
) -> List<LegId> {
  require query.goal.home < deadlines.size
  claim works(legs, query, result, start)

  arrivals = work_forward(legs, exits, deadlines, query, start)
  var route = List<LegId>(), place = query.goal.home
  while place != query.from {
    // The route is built from its end, and the part so far works from where it begins.
    invariant place < arrivals.size
      and gets_home(legs, route, place, query.goal, arrivals[place].minute)

    id = arrivals[place].leg else panic("a group that leaves by its deadline gets home")
    leg = legs[id]
    spec end = arrivals[leg.from].minute + leg.wait + leg.travel
    proof earlier_works_too(legs, route, place, query.goal, arrivals[place].minute, end)
    route.insert(0, id)
    place = leg.from
  }

  route
}

// Dijkstra's search, over just the legs that leave the group time to get home.
fn work_forward(
  legs: [Leg],
  exits: [List<LegId>],
  deadlines: [Deadline],
  query: Query,
  start: Elapsed,
) -> List<Arrival> {
  claim result.size == deadlines.size and result.get(query.from)?.minute == start
  claim are_connected(legs, result, query.goal)

  var arrivals = List.filled(deadlines.size, Arrival {}), frontier = Heap<(Int, PlaceId)>()
  arrivals[query.from] = Arrival { minute: start }
  frontier.push((start, query.from), is_sooner)
  while frontier.pop(is_sooner) is some((minute, place)) and place != query.goal.home {
    if minute != arrivals[place].minute { continue }  // A quicker way here was found since.
    for id in exits[place] {
      leg = legs[id]
      entry = arrivals[leg.from].minute
      end = entry + leg.wait + leg.travel
      if entry <= latest_entry(leg, query.goal, deadlines[leg.to])
          and end < arrivals[leg.to].minute {
        arrivals[leg.to] = Arrival { minute: end, leg: id }
        frontier.push((end, leg.to), is_sooner)
      }
    }
  }

  arrivals
}

fn is_sooner(a: (Int, PlaceId), b: (Int, PlaceId)) -> Bool { a < b }
