// Where and when a group is going to board a lift, or set off down a slope.
import ./groups { GroupKey }
import ./journeys { Journey }
import ./minutes { Elapsed, LocalMinute }
import ./resort { Leg, LegId, Name, Resort }

// These sort by their fields, so the earliest comes first, and ties go by the guide and the group.
pub data Boarding { minute: Elapsed, key: GroupKey, from: Name, has_set_off: Bool }

pub Boarding is Ordered

// Returns a route's boardings of that name, for a group that leaves in the minute `start`.
pub fn on_route(
  map: Resort,
  legs: [Leg],
  name: Name,
  key: GroupKey,
  route: [LegId],
  start: Elapsed,
) -> List<Boarding> {
  var found = List<Boarding>(), joins: Int = start
  for id in route {
    leg = legs[id]
    if leg.name == name {
      from = map.places[leg.from].name
      found.push(Boarding { minute: joins + leg.wait, key, from, has_set_off: false })
    }

    joins += leg.wait + leg.travel
  }

  found
}

// Returns a journey's boardings of that name that are still ahead.
pub fn on_journey(name: Name, key: GroupKey, journey: Journey, now: LocalMinute) -> List<Boarding> {
  if journey.is_cut_off or journey.is_overdue(now) { return [] }

  var found = List<Boarding>()
  boarded = journey.count_boarded(max(now.minute, journey.as_of))  // The clock may be set back.
  for i in boarded..journey.rides.size {
    ride = journey.rides[i]
    if ride.leg == name {
      from = journey.place_after(i)
      found.push(Boarding { minute: ride.boards, key, from, has_set_off: true })
    }
  }

  found
}
