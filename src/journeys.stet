// A group's trip from GO onward. It's saved, so it goes by names, since the map may be edited.
import time
import ./minutes { Elapsed, LocalMinute, minutes_per_day }
import ./planner { Planner, Trip }
import ./resort { Leg, LegId, Name, Resort }

const grace_minutes = 10  // how long past its time home a group may be before it's overdue

// Counts as Elapsed does, but a ride may end on the next day.
type EndMinute = Int where 0 <= it < 3 * minutes_per_day

// One leg of a journey. The group has boarded once the minute `boards` has ended.
pub data Ride { leg: Name, to: Name, boards: Elapsed, ends: EndMinute }

pub data Journey { day: time.Date, start: Name, set_off: Elapsed, rides: List<Ride> }

// When the group gets to the end of its first `count` rides.
fn Journey.time_after(self, count: Size) -> Int {
  if count == 0 { @set_off } else { @rides[count - 1].ends }
}

// The rank of the last minute before the group is overdue, which is always on the journey's day.
pub fn Journey.deadline(self) -> Int {
  minute = min(@time_after(@rides.size) + grace_minutes, 2 * minutes_per_day - 1)
  LocalMinute { day: @day, minute }.rank()
}

pub fn Journey.is_overdue(self, now: LocalMinute) -> Bool {
  now.day != @day or now.rank() > @deadline()
}

// Sets a group off by a way that gets home soonest, if there is one.
pub fn Journey.begin(map: Resort, edit routes: Planner, trip: Trip, now: LocalMinute) -> Journey? {
  route = try routes.quickest(trip, now.minute)
  Journey {
    day: now.day,
    start: map.places[trip.from].name,
    set_off: now.minute,
    rides: timetable(map, routes.legs, route, now.minute),
  }
}

// The times of a group that joins a route's first queue at `start`.
fn timetable(map: Resort, legs: [Leg], route: [LegId], start: Int) -> List<Ride> {
  var rides = List<Ride>(), joins = start
  for id in route {
    leg = legs[id]
    boards = joins + leg.wait
    joins = boards + leg.travel
    rides.push(Ride { leg: leg.name, to: map.places[leg.to].name, boards, ends: joins })
  }

  rides
}
