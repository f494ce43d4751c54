// Plays random days on random maps against the real main, and holds every line that each client
// gets to model.tests.
import io
import random
import time
import tzdata
import server/scenarios { checkpoint, close, power_loss, start }
import ../main
import ./model { clock_text, colors, Group, Leg, Model, Ride, Update }
import ./scene_steps { move_clock_to, receive, send, sign_in }

with scenarios

// One guide's name begins the other's, and they use the same names for their groups.
const guides: List<Text> = ["ann", "anna"]
const operator = "olga"
const users: List<Text> = guides + [operator]
const group_names: List<Text> = ["reds", "kids", "pros"]
const villages: List<Text> = ["east", "west"]
const places: List<Text> = ["east", "west", "saddle", "peak", "bowl"]
const lift_names: List<Text> = ["chair", "gondola", "tbar"]
const leg_names: List<Text> = lift_names + ["run", "road", "ridge"]

const settings: [Str] = [
  "GUIDES=ann:the-token-of-ann,anna:the-token-of-anna",
  "OPERATORS=olga:the-token-of-olga",
]

type Play {
  rng: random.Rng,
  model: Model,
  began: Moment,  // when the current day's play began
  first_last: Int,  // Last departures are in the 100 minutes from this time.
  told: Map<(Text, Text), Text> = Map(),  // the latest notice to each guide about each group
  alarms: Map<(Text, Text), Text> = Map(),  // the same to the operator, until it's cleared
}

fn Play.pick(edit self, words: [Text]) -> Text { words[@rng.below(words.size)] }

// Most times are multiples of five minutes, so that ties and near misses are common.
fn Play.minutes_below(edit self, limit: Int) -> Int {
  5 * @rng.below(limit / 5) + if @rng.below(5) == 0 { 1 } else { 0 }
}

fn Play.new(seed: u32, began: Moment, first_last: Int) -> Play {
  resort_zone = tzdata.load("Europe/Zurich") else panic("no such zone")
  model = Model { zone: resort_zone, now: began, legs: [] }
  var play = Play { rng: random.new(seed), model, began, first_last }
  for i in 0..18 { play.add_leg(leg_names[i % leg_names.size]) }
  play
}

fn Play.add_leg(edit self, name: Text) {
  leg = Leg {
    name,
    from: @pick(places),
    to: @pick(places),
    color: if lift_names.has(name) { none } else { @rng.below(4) },
    travel: 5 + @minutes_below(15),
    last: @first_last + @minutes_below(100),
  }

  if @model.legs.any(other => other.name == name and other.from == leg.from) { return }
  @model.legs.push(leg)
}

fn map_line(leg: Leg) -> Text {
  middle = "{leg.name} {leg.from} {leg.to} {leg.travel} {clock_text(leg.last)}"
  if leg.color is some(color) { "slope {middle} {colors[color]}" } else { "lift {middle}" }
}

// ## What each client should hear

// Expects a notice about each of a guide's groups whose advice has changed, and no other line.
fn Play.check_guide(edit self, guide: Text, lines: [Text]) {
  var expected = List<Text>()
  for name in group_names {
    key = (guide, name)
    at = @model.groups.find_where(group => (group.guide, group.name) == key) else {
      if @told.swap_remove(key) is not none { expected.push("GONE {name}") }
      continue
    }

    // Where the rules allow several ways, the model follows the broker's choice.
    group = @model.groups[at]
    latest = lines.first_where(line => line.words().get(1) == name) else @told.get(key)
    chosen = group.ways.filter(way => @model.advice(group, way) == latest)
    trips = group.trips.filter(trip => @model.trip_notice(group, trip) == latest)
    advice = match trips.first() else group.trips.first() {
      some(trip) => @model.trip_notice(group, trip)
      none => @model.advice(group, chosen.first() else group.ways.first())
    }

    @model.groups[at].ways = chosen
    @model.groups[at].trips = trips
    if @told.get(key) != advice { expected.push(advice) }
    @told[key] = advice
  }

  expect lines.sorted() == expected.sorted()
}

// Expects `answer`, and a notice about each group whose alarm has begun, changed or ended.
fn Play.check_operator(edit self, lines: [Text], answer: [Text]) {
  var expected = copy answer
  alarms = Map.of_pairs(
    @model.groups.filter_map(group => ((group.guide, group.name), try @model.alarm(group)))
  )
  for key, alarm in alarms {
    if @alarms.get(key) != alarm { expected.push(alarm) }
  }

  for (guide, name), _ in @alarms {
    if alarms.has((guide, name)) { continue }
    is_left = @model.groups.any(group => group.guide == guide and group.name == name)
    expected.push("{if is_left { "CLEAR" } else { "GONE" }} {guide} {name}")
  }

  @alarms = alarms
  expect lines.sorted() == expected.sorted()
}

fn Play.check(edit self, user: Text, lines: [Text], answer: [Text] = []) {
  if user == operator { @check_operator(lines, answer) } else { @check_guide(user, lines) }
}

fn lines_of(text: Str) -> List<Text> { text.lines().map(line => copy line) }

fn lines_before(last_line: Str, reply: Str) -> List<Text> {
  var lines = lines_of(reply)
  expect lines.pop() == last_line
  lines
}

// Sends a request that the model has already carried out. The others have to hear of it unasked.
fn Play.request(edit self, user: Text, line: Str, last_line: Str, answer: [Text] = []) {
  @check(user, lines_before(last_line, send(user, line)), answer)
  for other in users {
    if other != user { @check(other, lines_of(receive(other))) }
  }
}

fn Play.check_status(self, name: Str) {
  expect lines_before("OK", send("ann", "STATUS {name}")).sorted() == @model.status(name).sorted()
}

// Expects just the model's list, in its order, and no notice.
fn Play.check_who(self, user: Text, name: Str) {
  expected = @model.who(name, if user == operator { guides } else { [user] })
  expect lines_before("OK", send(user, "WHO {name}")) == expected
}

// ## Steps

fn Play.connect(edit self, user: Text) {
  @told.retain((key, _) => key.0 != user)
  if user == operator { @alarms.clear() }
  role = if user == operator { "operator" } else { "guide" }
  @check(user, lines_before("OK {user}", sign_in(user, role)))
}

// Starts the server on those legs in a new order, so that only names stay the same.
fn Play.start_on(edit self, legs: [Leg], forget: [Text]) {
  var leg_lines = legs.map(leg => map_line(leg))
  var place_lines =
    places.map(name => "{if villages.has(name) { "village" } else { "place" }} {name}")
  @rng.shuffle(edit place_lines)
  @rng.shuffle(edit leg_lines)
  io.save("random.map", (["zone Europe/Zurich"] + place_lines + leg_lines).join("\n"))
  options: List<Text> = ["--listen=127.0.0.1:8090", "--map=random.map"]
  start(options + forget.map(name => "--forget={name}"))
}

// Returns the legs with new times for some, a new start for one, and perhaps a name changed or
// changed back.
fn Play.edited_legs(edit self) -> List<Leg> {
  var legs = copy @model.legs
  renamed = if @rng.below(2) == 0 { @pick(@model.names()) } else { "" }
  for edit leg in legs {
    if @rng.below(4) == 0 { leg.last = @first_last + @minutes_below(100) }
    if leg.name == renamed { leg.name = renamed.strip_suffix("-new") else "{renamed}-new" }
  }

  (moved, from) = (@rng.below(legs.size), @pick(places))
  if not legs.any(leg => leg.name == legs[moved].name and leg.from == from) {
    legs[moved].from = from
  }

  legs
}

// Tries an edited map, with some names to forget. If that's refused, it either goes back to the old
// map or forgets them all.
fn Play.start_server(edit self) {
  var legs = @edited_legs(), forget = List<Text>()
  for name in @model.names() {
    if @rng.below(3) == 0 { forget.push(name) }
  }

  lost = @model.left_behind_by(legs)
  if lost.any(((name, _)) => not forget.has(name)) {
    since = checkpoint()
    @start_on(legs, forget)
    named = since.log_lines().filter_map(line => line.cut(',').0.strip_prefix("the map has no "))
    expected = lost.map(((name, from)) => if from is some(at) { "{name} from {at}" } else { name })
    expect since.exit_codes() == [2]
    expect named.sorted().join(", ") == expected.sorted().join(", ")
    if @rng.below(2) == 0 { legs = @model.legs } else { forget = @model.names() }
  }

  @start_on(legs, forget)
  @model.move_to(legs)
  @model.restart()
  for user in users { @connect(user) }
  for name in @model.names() { @check_status(name) }
}

fn Play.report(edit self) {
  group = Group {
    guide: @pick(guides),
    name: @pick(group_names),
    position: @pick(places),
    home: @pick(villages),
    color: @rng.below(4),
    day: @model.today(),
  }

  @model.report(group)
  @told.swap_remove((group.guide, group.name))  // A report is always answered with a notice.
  line = "GROUP {group.name} {group.position} {group.home} {colors[group.color]}"
  @request(group.guide, line, "OK")
}

// Usually picks a group that has a route, if there is one.
fn Play.go(edit self) {
  ready = @model.groups.filter(group => not group.ways.is_empty() and not @model.is_cut_off(group))
  (guide, name) = if @rng.below(5) > 0 and @rng.choice(ready) is some(group) {
    (group.guide, group.name)
  } else {
    (@pick(guides), @pick(group_names))
  }

  at = @model.groups.find_where(group => group.guide == guide and group.name == name)
    else return @request(guide, "GO {name}", no_such_group)
  if not @model.go(at) { return @request(guide, "GO {name}", no_route) }
  @told.swap_remove((guide, name))  // GO is always answered with a notice.
  @request(guide, "GO {name}", "OK")
}

fn Play.remove(edit self) {
  (guide, name) = (@pick(guides), @pick(group_names))
  reply = if @model.remove(guide, name) { "OK" } else { no_such_group }
  if @rng.below(2) == 0 {
    @request(guide, "DONE {name}", reply)
  } else {
    @request(operator, "DISMISS {guide} {name}", reply)
  }
}

const no_such_group = "ERR no_such_group that group isn't subscribed"
const no_route = "ERR no_route that group has no route to set off on"
const no_such_leg = "ERR no_such_leg that lift or slope doesn't leave from there"
const not_allowed = "ERR not_allowed your role can't do that"

fn Play.update(edit self, legs: [Leg]) {
  leg = @rng.choice(legs) else return
  from = [none, some(leg.from), some(leg.from), some(@pick(places))][@rng.below(4)]
  (wait, last) = (@minutes_below(20), @first_last + @minutes_below(100))
  choices: List<(Update, Text)> = [
    (:close, "CLOSE {leg.name}"),
    (:open, "OPEN {leg.name}"),
    (:wait(wait, from), "WAIT {leg.name} {wait} {from else ""}"),
    (:last(last, from), "LAST {leg.name} {clock_text(last)} {from else ""}"),
  ]
  (update, line) = choices[@rng.below(4)]
  @publish(leg.name, update, line)
}

// Asks what an update would do, and usually goes on to publish it.
fn Play.publish(edit self, name: Str, update: Update, line: Str) {
  var after = copy @model
  reply = if after.publish(name, update) { "OK" } else { no_such_leg }
  newly = after.cut_off().filter(details => not @model.cut_off().has(details))
  @request(operator, "WHATIF {line}", reply, newly.map(details => "WOULD_CUTOFF {details}"))
  match @rng.below(8) {
    0 => @request(@pick(guides), "WHATIF {line}", not_allowed)
    1 => @request(@pick(guides), line, not_allowed)
    else => {
      @model = after
      @request(operator, line, reply)
    }
  }

  @check_status(name)
}

// A sleeping connection doesn't notice that the date was set, so each client wakes its own.
fn Play.skip_to(edit self, moment: Moment) {
  @model.now = moment
  move_clock_to(moment)
  for user in users { @check(user, lines_before("OK", send(user, "PING"))) }
  for name in @model.names() { @check_status(name) }
}

// Goes to a minute in which a group has to leave, or to the one after it.
fn Play.skip_to_deadline(edit self) {
  deadlines = @model.groups.filter_map(group => group.ways.first()?.leave_by)
  next = deadlines.filter(deadline => deadline >= @model.now).min() else return
  @skip_to(next + 1m * @rng.below(2))
}

fn Play.rides(self) -> List<Ride> {
  @model.groups.flat_map(group => group.trips.flat_map(trip => copy trip.rides))
}

fn Play.legs_in_use(self) -> List<Leg> {
  rides = @rides().filter(ride => ride.ends >= @model.now)
  @model.legs.filter(leg => rides.any(ride => ride.leg == leg.name and ride.to == leg.to))
}

// Lengthens the queue for a group's next ride, and then closes its last, so that it has to choose
// between keeping its place and leaving.
fn Play.spoil_a_trip(edit self) {
  ways = @model.groups
    .filter_map(group => (try group.trips.first()).rides.filter(ride => ride.boards >= @model.now))
    .filter(rides => rides.size > 1)
  rides = copy (@rng.choice(ways) else return)
  (next, last, wait) = (rides[0].leg, rides[rides.size - 1].leg, @minutes_below(60))
  @publish(next, :wait(wait, none), "WAIT {next} {wait}")
  @publish(last, :close, "CLOSE {last}")
}

// Goes to the next minute in which a group boards, arrives or is last expected, or to one beside
// it.
fn Play.skip_along_trips(edit self) {
  moments = @rides().flat_map(ride => [ride.boards, ride.ends, ride.ends + 10m])
  next = moments.filter(moment => moment > @model.now).min() else return
  @skip_to(next + 1m * (@rng.below(3) - 1))
}

fn Play.take_step(edit self) {
  move_clock_to(@model.now + 1s * @rng.below(50))  // so that a step stays inside its minute
  match @rng.below(70) {
    0..=11 => @report()
    12..=27 => @update(@model.legs)
    28..=30 => @remove()
    31..=33 => @skip_to(@model.now + 1m * @minutes_below(30))
    34..=35 => @skip_to_deadline()
    36 => {
      user = @pick(users)
      close(user)
      @connect(user)
    }
    37..=39 => {
      @began += 24h
      @skip_to(max(@began, @model.now))
    }
    40..=41 => {  // The server's date is set back.
      @began -= 24h
      @skip_to(@model.now - 24h)
    }
    42..=51 => @go()
    52..=58 => @update(@legs_in_use())
    59..=62 => @spoil_a_trip()
    63..=66 => @skip_along_trips()
    67 => @skip_to(@model.now - 1m * @minutes_below(20))  // The clock is set back.
    else => {
      power_loss()
      for user in users { close(user) }
      @start_server()
    }
  }
}

test "through random days, each client hears just what the model says" (seed: u32) {
  set_time_limit(120s)
  (began, first_last) = each(
    ("2027-03-31T14:20:00+02:00", 15 * 60),       // an afternoon at the end of a month
    ("2027-12-31T22:00:00+01:00", 22 * 60 + 20),  // up to midnight, and into a new year
    ("2027-03-28T00:50:00+01:00", 110),           // The clocks go forward.
    ("2027-10-31T01:50:00+02:00", 120),           // The clocks go back.
  )
  var play = Play(seed, time.parse(began) else panic("a bad time"), first_last)
  scenarios.run(main.main, autostart: false, settings: settings, () => {
    move_clock_to(play.began)
    play.start_server()
    for step in 0..100 {
      play.take_step()
      for name in play.model.names() { play.check_who(users[step % users.size], name) }
    }
  })
}
