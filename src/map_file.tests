const header = "zone UTC\nvillage town\nplace top  # a comment\n\nlift chair town top 10 16:00\n"

test "a map's lines become places and legs" {
  map = parse("{header}slope run top town 5 16:30 red\r\n")
  expect map.places.map(place => place.is_village) == [true, false]
  expect map.legs == [
    Leg { name: "chair", kind: :lift, from: 0, to: 1, travel: 10, last: 960 },
    Leg { name: "run", kind: :slope(:red), from: 1, to: 0, travel: 5, last: 990 },
  ]
}

test "a bad line is reported with its number" {
  (line, problem) = each(
    ("zone UTC", "there's already a zone"),
    ("village top", "top is listed twice"),
    ("lift chair town top 3 15:00", "chair already leaves from town"),
    ("slope chair top town 5 16:30 red", "chair can't be both a lift and a slope"),
    ("lift tbar town tpo 3 15:00", "tpo isn't listed above"),
    ("lift tbar town top 0 15:00", "0 isn't 1 to 1439 minutes"),
    ("lift tbar town top 1440 15:00", "1440 isn't 1 to 1439 minutes"),
    ("lift tbar town top 3 25:00", "25:00 isn't a time such as 16:30"),
    ("slope run top town 5 16:30 pink", "pink isn't a level"),
    ("slope run top town 5 16:30", "it isn't a whole zone, village, place, lift or slope"),
  )
  expect parse("{header}{line}") fails e and e == BadMap { line_number: 6, problem }
}

expect parse("{header}slope run top town 5 16:30 red\nlift run town top 9 16:00") fails e
  and e.problem == "run can't be both a lift and a slope"

// A slope's sections may differ in level.
expect parse("{header}slope run top town 5 16:30 red\nslope run town top 5 16:30 blue").legs.size
  == 3

expect parse("") fails e and e.problem == "it has no zone"
expect parse("zone Alps") fails e and e.problem == "Alps isn't a time zone"
