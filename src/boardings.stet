// Where and when a group is going to board a lift, or set off down a slope.
part boarding_terms

import ./groups { GroupKey }
import ./minutes { Elapsed, LocalMinute }
import ./planner { Query, works }
import ./resort { Leg, LegId, Name, PlaceId, Resort }
import ./skiing { gets_home, Goal, is_in_time }
import ./trips { Conditions, Trip }

// These sort by their fields, so the earliest comes first, and ties go by the guide and the group.
pub data Boarding { minute: Elapsed, key: GroupKey, from: Name, has_set_off: Bool }

pub Boarding is Ordered

// Returns a route's boardings of that name, for a group that leaves in the minute `start`.
pub fn on_route(
  map: Resort,
  legs: [Leg],
  name: Name,
  key: GroupKey,
  route: [LegId],
  start: Elapsed,
) -> List<Boarding> {
  claim every boarding: Boarding {
    result.has(boarding)
      == (boarding.key == key and boarding.is_on_route(map, legs, name, route, start))
  }

  claim result.size == count_on_route(legs, name, route)

  var found = List<Boarding>(), joins: Int = start
  for step, id in route {
    invariant joins == start + minutes_for(legs, route[..step])
    invariant every boarding: Boarding {
      found.has(boarding)
        == (boarding.key == key and boarding.is_on_route(map, legs, name, route[..step], start))
    }

    leg = legs[id]
    if leg.name == name {
      from = map.places[leg.from].name
      found.push(Boarding { minute: joins + leg.wait, key, from, has_set_off: false })
    }

    joins += leg.wait + leg.travel
  }

  found
}

// Returns a trip's boardings of that name that are still ahead.
pub fn on_trip(name: Name, key: GroupKey, trip: Trip, now: LocalMinute) -> List<Boarding> {
  claim every boarding: Boarding {
    result.has(boarding) == (boarding.key == key and boarding.is_on_trip(name, trip, now))
  }

  claim result.size == count_on_trip(name, trip, now)

  if trip.is_cut_off or trip.is_overdue(now) { return [] }

  var found = List<Boarding>()
  boarded = trip.count_boarded(max(now.minute, trip.as_of))  // The clock may be set back.
  for i in boarded..trip.rides.size {
    invariant found.size == trip.rides[boarded..i].count(ride => ride.leg == name)
    invariant every boarding: Boarding {
      found.has(boarding)
        == (boarding.key == key and any done in boarded..i { boarding.is_ride(name, trip, done) })
    }

    ride = trip.rides[i]
    if ride.leg == name {
      from = trip.place_after(i)
      found.push(Boarding { minute: ride.boards, key, from, has_set_off: true })
    }
  }

  found
}
