// A slow model of the broker, written from README.md and NOTES.md. It imports none of the program,
// lists every way home where the program searches, and words its own lines.
import time
import zone { Zone }

pub const colors: List<Text> = ["green", "blue", "red", "black"]

// A lift has no color. `last` is the map's time on the clocks, in minutes.
pub data Leg {
  name: Text,
  from: Text,
  to: Text,
  color: Int?,
  travel: Int,
  last: Int,
  published: (Int, time.Date)? = none,  // an operator's last departure, and the day it was given
  wait: Int = 0,
  is_open: Bool = true,
}

fn Leg.last_on(self, day: time.Date) -> Int {
  (last, published_on) = @published else return @last
  if day == published_on or last < @last { last } else { @last }
}

pub type Update = close | open | wait(Int, Text?) | last(Int, Text?)

// A way home, as positions in the model's legs.
pub data Way { legs: List<Int>, leave_by: Moment, minutes: Int }

pub data Ride { leg: Text, to: Text, boards: Moment, ends: Moment }

pub data Trip {
  set_off: Moment,
  rides: List<Ride>,
  touched: Moment,  // It never goes back before this.
  is_cut_off: Bool = false,
  has_missed_update: Bool = false,
}

pub fn Trip.time_home(self) -> Moment { @rides.last()?.ends else @set_off }

pub data Group {
  guide: Text,
  name: Text,
  position: Text,
  home: Text,
  color: Int,
  day: time.Date,
  ways: List<Way> = [],    // those that the broker may have chosen, since the rules allow ties
  trips: List<Trip> = [],  // the same, once it has set off
}

pub data Model { zone: Zone, now: Moment, legs: List<Leg>, groups: List<Group> = [] }

pub fn clock_text(minute: Int) -> Text { "{(minute / 60).zero_pad(2)}:{(minute % 60).zero_pad(2)}" }

pub fn Model.today(self) -> time.Date { @zone.to_local(@now).date }

// ## Ways home

fn Model.last_departure(self, leg: Leg, day: time.Date) -> Moment {
  last = leg.last_on(day)
  on_the_clocks = time.TimeOfDay { hour: last / 60, minute: last % 60, second: 0, ms: 0 }
  match @zone.to_moment(zone.LocalTime { date: day, time: on_the_clocks }) {
    :unique(moment) | :ambiguous(moment, _) => moment
    :skipped(before, _) => (@zone.next_change(before) else panic("it was skipped")) - 1m
  }
}

// Returns every way that begins with `so_far` and visits no place twice.
fn Model.ways_home(self, group: Group, so_far: Way, visited: List<Text>) -> List<Way> {
  here = visited[visited.size - 1]
  if so_far.leave_by < @zone.start_of_day(group.day) { return [] }
  if here == group.home { return [so_far] }

  var ways = List<Way>()
  for id, leg in @legs {
    if leg.from != here or visited.has(leg.to) or not leg.is_open { continue }
    if leg.color is some(color) and color > group.color { continue }
    boarding = so_far.minutes + leg.wait
    further = Way {
      legs: so_far.legs + [id],
      leave_by: min(so_far.leave_by, @last_departure(leg, group.day) - 1m * boarding),
      minutes: boarding + leg.travel,
    }

    ways.append(@ways_home(group, further, visited + [leg.to]))
  }

  ways
}

// A group keeps its way while that starts latest, and otherwise gets the quickest that does.
fn Model.choose_ways(self, group: Group) -> List<Way> {
  standing = Way { legs: [], leave_by: @zone.start_of_day(group.day) + 48h, minutes: 0 }
  every_way = @ways_home(group, standing, [group.position])
  latest = every_way.filter(way => every_way.all(other => other.leave_by <= way.leave_by))
  kept = latest.filter(way => group.ways.any(before => before.legs == way.legs))
  if not kept.is_empty() and kept.size == group.ways.size { return kept }
  latest.filter(way => kept.has(way) or latest.all(other => other.minutes >= way.minutes))
}

// A way home only counts on the day of the group's report.
pub fn Model.is_cut_off(self, group: Group) -> Bool {
  if group.trips.first() is some(trip) { return trip.is_cut_off }
  is_today = group.day == @today()
  group.position != group.home and not (is_today and group.ways.any(way => way.leave_by >= @now))
}

// ## Trips

// Returns every way to get home from the last place visited, with its times. A group that's in the
// queue for a ride may keep its place.
fn Model.rides_home(
  self,
  group: Group,
  visited: List<Text>,
  ready: Moment,
  queued: Ride?,
) -> List<List<Ride>> {
  here = visited[visited.size - 1]
  if here == group.home { return [[]] }

  var ways = List<List<Ride>>()
  for leg in @legs {
    if leg.from != here or visited.has(leg.to) or not leg.is_open { continue }
    if leg.color is some(color) and color > group.color { continue }
    var boards = ready + 1m * leg.wait
    if queued is some(ride) and ride.leg == leg.name and ride.boards < boards {
      boards = ride.boards
    }

    if boards > @last_departure(leg, group.day) { continue }
    first = Ride { leg: leg.name, to: leg.to, boards, ends: boards + 1m * leg.travel }
    for rest in @rides_home(group, visited + [leg.to], first.ends, none) {
      ways.push([first] + rest)
    }
  }

  ways
}

fn steps_of(rides: [Ride]) -> List<Text> { rides.map(ride => "{ride.leg} {ride.to}") }

// Returns what a trip may become at an update in that minute.
fn Model.ways_on(self, group: Group, trip: Trip, now: Moment) -> List<Trip> {
  boarded = trip.rides.filter(ride => ride.boards + 1m <= now)
  ahead = trip.rides.filter(ride => not boarded.has(ride))
  place = boarded.last()?.to else group.position
  arrives = boarded.last()?.ends else trip.set_off
  queued = if now < arrives { none } else { ahead.first() }

  every_way = @rides_home(group, [place], max(arrives, now), queued)
  after = Trip { set_off: trip.set_off, rides: boarded, touched: now }
  if every_way.is_empty() { return [Trip { ..after, is_cut_off: true }] }
  if every_way.first_where(way => steps_of(way) == steps_of(ahead)) is some(kept) {
    return [Trip { ..after, rides: boarded + kept }]
  }

  trips = every_way.map(way => Trip { ..after, rides: boarded + way })
  trips.filter(one => trips.all(other => other.time_home() >= one.time_home()))
}

fn Model.is_past(self, group: Group, trip: Trip) -> Bool {
  group.day != @today() or (not trip.is_cut_off and @now - trip.time_home() > 10m)
}

fn Model.follow(self, group: Group, trip: Trip) -> List<Trip> {
  untouched = Trip { ..trip, has_missed_update: false }
  is_touched = @ways_on(group, trip, trip.touched) != [untouched]
  if @is_past(group, trip) { return [Trip { ..trip, has_missed_update: is_touched }] }
  @ways_on(group, trip, max(@now, trip.touched))
    .map(next => Trip { ..next, touched: if is_touched { next.touched } else { trip.touched } })
}

fn Model.is_overdue(self, group: Group, trip: Trip) -> Bool {
  not trip.is_cut_off and (trip.has_missed_update or @is_past(group, trip))
}

// ## Changes

fn Model.replan(edit self) {
  @groups = @groups.map(group => Group {
    ..group,
    ways: if group.trips.is_empty() { @choose_ways(group) } else { [] },
    trips: group.trips.flat_map(trip => @follow(group, trip)),
  })
}

// Returns false if the group at that position has no route.
pub fn Model.go(edit self, at: Int) -> Bool {
  group = @groups[at]
  if not group.trips.is_empty() { return true }
  if group.position == group.home or @is_cut_off(group) { return false }
  trips = @ways_on(group, Trip { set_off: @now, rides: [], touched: @now }, @now)
  @groups[at] = Group { ..group, ways: [], trips }
  true
}

// Returns false if the update applies to no leg.
pub fn Model.publish(edit self, name: Str, update: Update) -> Bool {
  today = @today()
  var has_applied = false
  for edit leg in @legs {
    if leg.name != name { continue }
    if update is :wait(_, some(from)) | :last(_, some(from)) and from != leg.from { continue }
    has_applied = true
    match update {
      :close => leg.is_open = false
      :open => leg.is_open = true
      :wait(wait, _) => leg.wait = wait
      :last(last, _) => leg.published = (last, today)
    }
  }

  if has_applied { @replan() }
  has_applied
}

pub fn Model.report(edit self, group: Group) {
  _ = @remove(group.guide, group.name)
  @groups.push(Group { ..group, ways: @choose_ways(group) })
}

// Returns false if there's no such group.
pub fn Model.remove(edit self, guide: Str, name: Str) -> Bool {
  at = @groups.find_where(group => group.guide == guide and group.name == name) else return false
  @groups.remove(at)
  true
}

// Returns what was published and has no place among those legs: a name, and for times a start.
pub fn Model.left_behind_by(self, legs: [Leg]) -> List<(Text, Text?)> {
  var lost = List<(Text, Text?)>()
  for leg in @legs {
    namesakes = legs.filter(other => other.name == leg.name)
    if not leg.is_open and namesakes.is_empty() { lost.push_unique((leg.name, none)) }
    has_times = leg.wait > 0 or leg.published is not none
    if has_times and namesakes.all(other => other.from != leg.from) {
      lost.push((leg.name, leg.from))
    }
  }

  lost
}

// Takes an edited map's legs, and gives each what was published under its name and its start.
pub fn Model.move_to(edit self, legs: [Leg]) {
  @legs = legs.map(leg => {
    namesakes = @legs.filter(before => before.name == leg.name)
    same = namesakes.first_where(before => before.from == leg.from)
    is_open = namesakes.all(before => before.is_open)
    Leg { ..leg, is_open, wait: same?.wait else 0, published: same?.published }
  })
}

pub fn Model.names(self) -> List<Text> { Set.of(@legs.map(leg => leg.name)).keys() }

pub fn Model.restart(edit self) {
  for edit group in @groups { group.ways = [] }
  @replan()
}

// ## Lines

// The notice for a group, if the broker has chosen that way for it.
pub fn Model.advice(self, group: Group, way: Way?) -> Text {
  if group.position == group.home { return "HOME {group.name}" }
  if @is_cut_off(group) { return "CUTOFF {group.name}" }
  Way { legs, leave_by, .. } = way else panic("a group with no way is cut off")
  var line = "ROUTE {group.name} {@zone.format("%H:%M", leave_by)}"
  for id in legs { line.add(" {@legs[id].name} {@legs[id].to}") }
  line
}

fn Model.trip_words(self, group: Group, trip: Trip) -> Text {
  rides = trip.rides.map(ride => " {ride.leg} {ride.to} {@zone.format("%H:%M", ride.ends)}")
  "{group.position} {@zone.format("%H:%M", trip.set_off)}{rides.join("")}"
}

// The notice for a group that has set off, if the broker has chosen that trip for it.
pub fn Model.trip_notice(self, group: Group, trip: Trip) -> Text {
  if trip.is_cut_off { return "CUTOFF {group.name}" }
  if @is_overdue(group, trip) { return "OVERDUE {group.name}" }
  "TRIP {group.name} {@trip_words(group, trip)}"
}

pub fn Group.details(self) -> Text {
  place = @trips.first()?.rides.last()?.to else @position
  "{@guide} {@name} {place} {@home} {colors[@color]}"
}

// What operators should know about a group, if anything.
pub fn Model.alarm(self, group: Group) -> Text? {
  if @is_cut_off(group) { return "CUTOFF {group.details()}" }
  trip = try group.trips.first()
  if not @is_overdue(group, trip) { return none }
  "OVERDUE {group.guide} {group.name} {@trip_words(group, trip)}"
}

pub fn Model.cut_off(self) -> List<Text> {
  @groups.filter(group => @is_cut_off(group)).map(group => group.details())
}

pub fn Model.status(self, name: Str) -> List<Text> {
  @legs.filter(leg => leg.name == name).map(leg => {
    state = if leg.is_open { "open" } else { "closed" }
    last = clock_text(leg.last_on(@today()))
    "LEG {name} {leg.from} {leg.to} {state} wait {leg.wait} last {last}"
  })
}

// The boardings that are still ahead of a group: each leg's name, its start and when.
fn Model.boardings_ahead(self, group: Group) -> List<(Text, Text, Moment)> {
  var ahead = List<(Text, Text, Moment)>(), place = copy group.position
  if place == group.home or @alarm(group) is not none { return [] }
  if group.trips.first() is some(trip) {
    for ride in trip.rides {
      if ride.boards + 1m > max(@now, trip.touched) { ahead.push((ride.leg, place, ride.boards)) }
      place = ride.to
    }

    return ahead
  }

  var clock = group.ways[0].leave_by
  for id in group.ways[0].legs {
    clock += 1m * @legs[id].wait
    ahead.push((@legs[id].name, @legs[id].from, clock))
    clock += 1m * @legs[id].travel
  }

  ahead
}

// The reply to WHO, for someone who may hear of those guides' groups.
pub fn Model.who(self, name: Str, guides: [Text]) -> List<Text> {
  var coming = List<(Moment, Text, Text, Text)>()
  for group in @groups.filter(group => guides.has(group.guide)) {
    kind = if group.trips.is_empty() { "route" } else { "trip" }
    for (leg, from, boards) in @boardings_ahead(group) {
      line = "COMING {group.guide} {group.name} {from} {@zone.format("%H:%M", boards)} {kind}"
      if leg == name { coming.push((boards, group.guide, group.name, line)) }
    }
  }

  coming.sorted().map(((_, _, _, line)) => line)
}
