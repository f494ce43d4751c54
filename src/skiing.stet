// What it means for a route to work. The planner's claims are stated in these terms, which follow
// a group forward in time and share no code with its searches.
import ./minutes { ClockChange, Minute }
import ./resort { Leg, LegId, Level, PlaceId }

// Where a group has to get to, what it can ski, and what the clocks do that day.
pub data Goal { home: PlaceId, level: Level, clocks: ClockChange = ClockChange {} }

pub spec fn may_use(leg: Leg, level: Level) -> Bool {
  is_easy_enough = match leg.kind {
    :lift | :slope(:green) => true
    :slope(:blue) => level is :blue | :red | :black
    :slope(:red) => level is :red | :black
    :slope(:black) => level is :black
  }

  leg.is_open and is_easy_enough
}

// Whether a last departure is still to come, or is in this minute, once `now` minutes of the day
// have passed. One that has gone doesn't come again when the clocks go back.
pub spec fn is_in_time(clocks: ClockChange, now: Int, last: Minute) -> Bool {
  if now < clocks.at { now <= last } else { clocks.at <= last and now + clocks.shift <= last }
}

// Whether a group that's at `from` in the minute `now` can follow the route all the way home. It
// has to be through each queue by that leg's last departure.
pub spec fn gets_home(legs: [Leg], route: [LegId], from: PlaceId, goal: Goal, now: Int) -> Bool {
  id = route.first() else return from == goal.home
  leg = legs.get(id) else return false
  leg.from == from
    and may_use(leg, goal.level)
    and is_in_time(goal.clocks, now + leg.wait, leg.last)
    and gets_home(legs, route[1..], leg.to, goal, now + leg.wait + leg.travel)
}

// A group that's ahead of time still gets home.
pub proof fn earlier_works_too(
  legs: [Leg],
  route: [LegId],
  from: PlaceId,
  goal: Goal,
  now: Int,
  earlier: Int,
) {
  require gets_home(legs, route, from, goal, now), earlier <= now
  claim gets_home(legs, route, from, goal, earlier)

  if route.first() is some(id) and legs.get(id) is some(leg) {
    taken = leg.wait + leg.travel
    earlier_works_too(legs, route[1..], leg.to, goal, now + taken, earlier + taken)
  }
}

pub proof fn every_leg_is_usable(legs: [Leg], route: [LegId], from: PlaceId, goal: Goal, now: Int) {
  require gets_home(legs, route, from, goal, now)
  claim every id in route { id < legs.size and may_use(legs[id], goal.level) }

  if route.first() is some(id) and legs.get(id) is some(leg) {
    every_leg_is_usable(legs, route[1..], leg.to, goal, now + leg.wait + leg.travel)
  }
}
