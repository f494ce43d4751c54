// A resort's map: its places, and the lifts and slopes between them.
import zone { Zone }
import ./minutes { Minute, Travel, Wait }
import ./rejection { Rejection }

const max_name_size = 64

// A name is sent to other people as one word of a line, so it mustn't be able to pass for more.
pub type Name = Text
  where 1 <= it.size <= max_name_size
    and it.chars.all(c => not c.is_space() and not c.is_unsafe_to_print())

pub type PlaceId = Size  // a position in Resort.places
pub type LegId = Size    // a position in Resort.legs

pub table Level | rank: Int {
  green         | 1
  blue          | 2
  red           | 3
  black         | 4
}

pub type Kind = lift | slope(Level)

pub data Place { name: Name, is_village: Bool }

// One direction of a lift, or one section of a slope. The legs of one lift or slope share its name.
pub data Leg {
  name: Name,
  kind: Kind,
  from: PlaceId,
  to: PlaceId,
  travel: Travel,
  last: Minute,  // the last minute in which anyone can board, or set off
  wait: Wait = 0,
  is_open: Bool = true,
}

// The legs here are as the map gives them, before anything is published.
pub data Resort { zone: Zone, places: List<Place>, place_ids: Map<Name, PlaceId>, legs: List<Leg> }
  where (every id, place in places { place_ids.get(place.name) == id })
    and (every name, id in place_ids { places.get(id)?.name == name })
    and (every leg in legs { leg.from < places.size })
    and not has_mixed_name(legs)

// Refuses a request that names no lift or slope on the map.
pub fn Resort.check_leg_name(self, name: Name) {
  if not @legs.any(leg => leg.name == name) { fail Rejection.no_such_lift_or_slope }
}

// Operators publish by name, so an update for a lift would also reach a slope of the same name.
fn has_mixed_name(legs: [Leg]) -> Bool {
  lift_names = Set.of(legs.filter(leg => leg.kind is :lift).map(leg => leg.name))
  legs.any(leg => leg.kind is :slope(_) and lift_names.has(leg.name))
}

expect Name.of("Méribel") is not none
expect Name.of(each("", "two words", "bell\u{7}", "x".repeat(65))) is none
