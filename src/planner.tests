import random
import ./minutes { ClockChange, Minute, Travel, Wait }
import ./resort { Kind, Level }

fn lift(from: PlaceId, to: PlaceId, travel: Travel, last: Minute, wait: Wait = 0) -> Leg {
  Leg { name: "leg", kind: :lift, from, to, travel, last, wait }
}

// Plans a route from place 0 to place 1.
fn plan_on(legs: [Leg], level: Level = :black, told: Plan? = none) -> Plan {
  var planner = Planner(4, legs)
  planner.plan(Query { from: 0, goal: Goal { home: 1, level } }, told)
}

test "the start allows for every ride and queue before the lift that closes first" {
  legs = [lift(0, 2, 10, 1000, wait: 3), lift(2, 3, 7, 900, wait: 5), lift(3, 1, 20, 1000)]
  expect plan_on(legs) == :route(900 - 5 - 10 - 3, [0, 1, 2])
}

test "a slower route wins if it can start later" {
  expect plan_on([lift(0, 1, 5, 900), lift(0, 1, 50, 901)]) == :route(901, [1])
}

test "a group that leaves now takes the quickest way that it can still catch" {
  var planner = Planner(2, [lift(0, 1, 5, 900), lift(0, 1, 50, 901)])
  query = Query { from: 0, goal: Goal { home: 1, level: :red } }
  expect planner.quickest(query, 900) == [0]
  expect planner.quickest(query, 901) == [1]
  expect planner.quickest(query, each(902, 5_000)) is none
}

test "a group isn't sent on a late-running detour that it doesn't need" {
  legs = [lift(0, 2, 10, 900), lift(2, 1, 90, 1300), lift(2, 1, 5, 910)]
  expect plan_on(legs) == :route(900, [0, 2])
}

test "a slope needs at least its own level" {
  grade = each(Level.all)
  level = each(Level.all)
  plan = plan_on([Leg { ..lift(0, 1, 5, 900), kind: :slope(grade) }], level)
  expect (plan is :no_route) == (Int(grade) > Int(level))
}

test "a route is kept until another lets the group leave later" {
  told = Plan.route(900, [1])
  expect plan_on([lift(0, 1, 5, 900), lift(0, 1, 9, 900)], told: told) == told
  expect plan_on([lift(0, 1, 5, 901), lift(0, 1, 9, 900)], told: told) == :route(901, [0])
}

test "the ends of the day" {
  expect plan_on([lift(0, 1, 1439, 1439, wait: 1439)]) == :route(0, [0])
  expect plan_on([lift(0, 1, 1439, 1439)]) == :route(1439, [0])
  expect plan_on([lift(0, 1, 1, 0, wait: 1)]) == :no_route
}

expect plan_on([]) == :no_route
expect plan_on([lift(0, 0, 1, 900), lift(0, 2, 1, 900), lift(2, 0, 1, 900)]) == :no_route

// A slow model, which skis forward and tries every way of at most `max_legs` legs. It returns the
// soonest that the group can be home.
fn soonest_home(legs: [Leg], query: Query, now: Int, max_legs: Int) -> Int? {
  if query.from == query.goal.home { return now }
  if max_legs == 0 { return none }
  legs
    .filter_map(leg => {
      end = try ski(leg, query, now)
      soonest_home(legs, Query { ..query, from: leg.to }, end, max_legs - 1)
    })
    .min()
}

fn ski(leg: Leg, query: Query, now: Int) -> Int? {
  if leg.from != query.from or not leg.is_open { return none }
  if has_gone(leg.last, query.goal.clocks, now + leg.wait) { return none }
  if leg.kind is :slope(grade) and Int(grade) > Int(query.goal.level) { return none }
  now + leg.wait + leg.travel
}

// Watches the clocks, a minute at a time, for that time to come and go.
fn has_gone(last: Minute, clocks: ClockChange, now: Int) -> Bool {
  var shown = 0
  for minute in 0..=now {
    if minute == clocks.at { shown += clocks.shift }
    if shown > last or (shown == last and minute < now) { return true }
    shown += 1
  }

  false
}

fn ski_route(legs: [Leg], query: Query, route: [LegId], now: Int) -> Int? {
  id = route.first() else return if query.from == query.goal.home { now } else { none }
  ski_route(legs, Query { ..query, from: legs[id].to }, route[1..], try ski(legs[id], query, now))
}

const place_count = 6

// The times are close together and just after midnight, so that ties and near misses are common.
fn random_leg(edit rng: random.Rng) -> Leg {
  Leg {
    name: "leg",
    kind: if rng.below(2) == 0 { :lift } else { :slope(Level.all[rng.below(4)]) },
    from: rng.below(place_count),
    to: rng.below(place_count),
    travel: 1 + rng.below(5),
    last: rng.below(25),
    wait: rng.below(3),
    is_open: rng.below(6) > 0,
  }
}

test "plans match a model that tries every way forward" (seed: u32) {
  var rng = random.new(seed), legs = List<Leg>()
  for _ in 0..16 { legs.push(random_leg(edit rng)) }
  var planner = Planner(place_count, legs)
  at = rng.below(20)
  days = [ClockChange {}, ClockChange { at, shift: 4 }, ClockChange { at, shift: -min(at, 4) }]
  for i in 0..90 {
    goal = Goal {
      home: rng.below(place_count),
      level: Level.all[rng.below(4)],
      clocks: days[i % 3],
    }

    query = Query { from: rng.below(place_count), goal }
    start = rng.below(25)
    soonest = soonest_home(legs, query, start, place_count)
    match planner.quickest(query, start) {
      some(route) => expect soonest is not none and ski_route(legs, query, route, start) == soonest
      none => expect soonest is none
    }

    match planner.plan(query) {
      :at_home => expect query.from == query.goal.home
      :no_route => expect soonest_home(legs, query, 0, place_count) is none
      :route(leave_by, route) => {
        expect ski_route(legs, query, route, leave_by) is some(end)
          and soonest_home(legs, query, leave_by, place_count) == end
        expect soonest_home(legs, query, leave_by + 1, place_count) is none
      }
    }
  }
}
