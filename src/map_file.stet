// Reads the file that describes a resort. example.map shows the format.
import tzdata
import zone { Zone }
import ./minutes { parse_time, Travel }
import ./resort { Kind, Leg, Level, Name, Place, PlaceId, Resort }

pub data BadMap { line_number: Int?, problem: Text }

pub BadMap is Shown {
  fn text(self) -> LogLine {
    line_number = @line_number else return "the map is wrong: {@problem}"
    "line {line_number} of the map is wrong: {@problem}"
  }
}

type BadLine { problem: Text }

// The part of a map that has been read so far.
type Draft {
  zone: Zone? = none,
  places: List<Place> = [],
  place_ids: Map<Name, PlaceId> = Map(),
  legs: List<Leg> = [],
  starts: Set<(Name, PlaceId)> = Set(),
  is_lift: Map<Name, Bool> = Map(),
}

pub fn parse(text: Str) -> Resort {
  var draft = Draft {}
  for index, line in text.lines() {
    (content, _) = line.cut('#')
    draft.add_line(content.words().list()) catch e {
      fail BadMap { line_number: index + 1, problem: e.problem }
    }
  }

  Resort {
    zone: draft.zone else fail BadMap { line_number: none, problem: "it has no zone" },
    places: draft.places,
    place_ids: draft.place_ids,
    legs: draft.legs,
  }
}

fn Draft.add_line(edit self, words: [Str]) {
  match words {
    [] => {}
    ["zone", name] => {
      if @zone is not none { fail BadLine { problem: "there's already a zone" } }
      @zone = tzdata.load(name) else fail BadLine { problem: "{name} isn't a time zone" }
    }
    ["village", name] => @add_place(Place { name: parse_name(name), is_village: true })
    ["place", name] => @add_place(Place { name: parse_name(name), is_village: false })
    ["lift", name, from, to, travel, last] => @add_leg(:lift, name, from, to, travel, last)
    ["slope", name, from, to, travel, last, color] => {
      level = Level.from_name(color) else fail BadLine { problem: "{color} isn't a level" }
      @add_leg(:slope(level), name, from, to, travel, last)
    }
    else => fail BadLine { problem: "it isn't a whole zone, village, place, lift or slope" }
  }
}

fn Draft.add_place(edit self, take place: Place) {
  if @place_ids.has(place.name) { fail BadLine { problem: "{place.name} is listed twice" } }
  @place_ids[place.name] = @places.size
  @places.push(place)
}

fn Draft.add_leg(edit self, kind: Kind, name: Str, from: Str, to: Str, travel: Str, last: Str) {
  leg = Leg {
    name: parse_name(name),
    kind,
    from: @place_id(from),
    to: @place_id(to),
    travel: parse_travel(travel) else fail BadLine { problem: "{travel} isn't 1 to 1439 minutes" },
    last: parse_time(last) else fail BadLine { problem: "{last} isn't a time such as 16:30" },
  }

  // Operators pick a leg by its name and its start.
  if not @starts.add((leg.name, leg.from)) {
    fail BadLine { problem: "{name} already leaves from {from}" }
  }

  is_lift = kind is :lift
  if @is_lift.get_or_insert(leg.name, is_lift) != is_lift {
    fail BadLine { problem: "{name} can't be both a lift and a slope" }
  }

  @legs.push(leg)
}

fn Draft.place_id(self, name: Str) -> PlaceId {
  @place_ids.get(parse_name(name)) else fail BadLine { problem: "{name} isn't listed above" }
}

fn parse_name(word: Str) -> Name {
  Name.of(word) else fail BadLine { problem: "a name is one printable word of up to 64 bytes" }
}

fn parse_travel(word: Str) -> Travel? { Travel.of(try word.parse_digits(10)) }
