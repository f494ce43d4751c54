// Where and when a group is going to board a lift, or set off down a slope.
import ./groups { GroupKey }
import ./minutes { Elapsed }
import ./resort { Leg, LegId, Name, Resort }

// These sort by their fields, so the earliest comes first, and ties go by the guide and the group.
pub data Boarding { minute: Elapsed, key: GroupKey, from: Name }

pub Boarding is Ordered

// Returns a route's boardings of that name, for a group that leaves in the minute `start`.
pub fn on_route(
  map: Resort,
  legs: [Leg],
  name: Name,
  key: GroupKey,
  route: [LegId],
  start: Elapsed,
) -> List<Boarding> {
  var found = List<Boarding>(), joins: Int = start
  for id in route {
    leg = legs[id]
    if leg.name == name {
      found.push(Boarding { minute: joins + leg.wait, key, from: map.places[leg.from].name })
    }

    joins += leg.wait + leg.travel
  }

  found
}
