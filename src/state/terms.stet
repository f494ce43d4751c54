// The terms in which the state's claims are stated. They read the tables for themselves, and share
// no code with the methods that they judge.
part of state

// ## Lifts and slopes

// The last departure on a day, for one of the map's legs that has been given another time.
spec fn last_on(day: time.Date, map: Resort, leg: Leg, last: Minute, given_at: Moment?) -> Minute {
  is_that_day = given_at is some(moment) and local_day(map.zone, moment) == day
  if is_that_day or last <= leg.last { last } else { leg.last }
}

// One of the map's legs as it is on a day, with what has been published about it.
spec fn State.published(self, map: Resort, leg: Leg, day: time.Date) -> Leg {
  is_open = @closures.row(leg.name) is none
  start = map.places.get(leg.from) else return Leg { ..leg, is_open }
  times = @times.row((leg.name, start.name)) else return Leg { ..leg, is_open, wait: 0 }
  last = last_on(day, map, leg, times.last else leg.last, times.last_given_at)
  Leg { ..leg, is_open, wait: times.wait, last }
}

spec fn State.published_legs(self, map: Resort, day: time.Date) -> [Leg] {
  map.legs.map(leg => @published(map, leg, day))
}

spec fn applies_to(update: Update, name: Name, map: Resort, leg: Leg) -> Bool {
  leg.name == name and match update {
    :wait(_, some(from)) | :last(_, some(from)) => map.places.get(leg.from)?.name == from
    else => true
  }
}

// What each leg would be on a day, after an update that's published `now`.
spec fn State.legs_after(
  self,
  map: Resort,
  name: Name,
  update: Update,
  now: Moment,
  day: time.Date,
) -> [Leg] {
  map.legs.map(leg => {
    before = @published(map, leg, day)
    match update {
      _ if not applies_to(update, name, map, leg) => before
      :close => Leg { ..before, is_open: false }
      :open => Leg { ..before, is_open: true }
      :wait(wait, _) => Leg { ..before, wait }
      :last(last, _) => Leg { ..before, last: last_on(day, map, leg, last, now) }
    }
  })
}

spec fn State.has_put_time(
  self,
  before: State,
  name: Name,
  starts: [Name],
  new_time: NewTime,
) -> Bool {
  identical(@closures, before.closures)
    and identical(@reports, before.reports)
    and every key: (Name, Name) {
      was = before.times.row(key)
      @times.row(key) == match new_time {
        _ if key.0 != name or not starts.has(key.1) => was
        :wait(wait) => some(Times { wait, last: was?.last, last_given_at: was?.last_given_at })
        :last(last, given_at) =>
          some(Times { wait: was?.wait else 0, last, last_given_at: given_at })
      }
    }
}

spec fn State.has_published_same_as(self, other: State) -> Bool {
  identical(@closures, other.closures) and identical(@times, other.times)
}

// ## Edits to the map

spec fn has_name(map: Resort, name: Name) -> Bool {
  any leg in map.legs { leg.name == name }
}

spec fn has_leg(map: Resort, key: (Name, Name)) -> Bool {
  any leg in map.legs {
    leg.name == key.0 and map.places.get(leg.from)?.name == key.1
  }
}

spec fn State.has_lost_closure(self, map: Resort, name: Name) -> Bool {
  @closures.row(name) is not none and not has_name(map, name)
}

spec fn State.has_lost_times(self, map: Resort, key: (Name, Name)) -> Bool {
  @times.row(key) is some(times)
    and (times.wait > 0 or times.last is not none)
    and not has_leg(map, key)
}

// ## Groups

spec fn State.has_room_for(self, key: GroupKey) -> Bool {
  @reports.row(key) is not none
    or (@reports.count_in(:all) < 10_000 and @reports.count_in(:under(key.0)) < 100)
}

spec fn State.may_go(self, key: GroupKey, now: LocalMinute) -> Bool {
  @reports.row(key) is not none
    and (@trips.row(key) is not none or @plans.row(key)?.advice(now) is some(:route(_, _)))
}

// Nothing that's published has changed, and nor has any other group's report, plan or trip.
spec fn State.changes_only_group(self, before: State, key: GroupKey) -> Bool {
  @has_published_same_as(before) and every other: GroupKey {
    if other != key {
      @reports.row(other) == before.reports.row(other)
        and @plans.row(other) == before.plans.row(other)
        and @trips.row(other) == before.trips.row(other)
    }
  }
}

// ## Plans

pub spec fn State.plan_of(self, key: GroupKey) -> DatedPlan? { @plans.row(key) }

// Whether a plan is for the report's day, and is right for its group on those legs.
spec fn is_right(dated: DatedPlan, report: Report, map: Resort, legs: [Leg]) -> Bool {
  dated.day == report.day
    and dated.clocks == clock_change(map.zone, report.day)
    and match report.group.spec_query(map, dated.clocks) {
      some(query) => dated.plan.is_right_for(legs, query)
      none => dated.plan is :no_route
    }
}

// Every group that hasn't set off has a plan that's right for what's now published, as that applies
// on the day of its report, and there are no other plans.
spec fn State.is_planned(self, map: Resort) -> Bool {
  every key: GroupKey {
    match @reports.row(key) {
      some(report) if @trips.row(key) is none => @plans.row(key) is some(dated)
        and is_right(dated, report, map, @published_legs(map, report.day))
      else => @plans.row(key) is none
    }
  }
}

// Each plan is for a subscribed group that hasn't set off, and for the day of its report. That's
// true of no plans too.
spec fn State.has_no_stray_plan(self, map: Resort) -> Bool {
  every key: GroupKey {
    if @plans.row(key) is some(dated) {
      @trips.row(key) is none
        and @reports.row(key)?.day == dated.day
        and dated.clocks == clock_change(map.zone, dated.day)
    }
  }
}

// A plan has only changed if it's no longer right for what's now published.
spec fn State.keeps_right_plans(self, before: State, map: Resort) -> Bool {
  every key: GroupKey {
    if before.plans.row(key) is some(dated)
        and before.reports.row(key) is some(report)
        and is_right(dated, report, map, @published_legs(map, report.day)) {
      @plans.row(key) == dated
    }
  }
}

// Each planner has the legs of every day for which it would be used.
spec fn Planners.are_for(self, state: State, map: Resort) -> Bool {
  every day: time.Date {
    if @made.get(@key_of(day)) is some(routes) { routes.legs == state.published_legs(map, day) }
  }
}

// ## Trips

pub spec fn State.trip_of(self, key: GroupKey) -> Trip? { @trips.row(key) }

// Every trip is right for its group, and for what's now published as that applies on its day.
spec fn State.is_followed(self, map: Resort) -> Bool {
  every key: GroupKey {
    if @trips.row(key) is some(trip) {
      @reports.row(key) is some(report)
        and trip.is_right(@conditions_on(map, trip.day, report.group))
    }
  }
}

spec fn State.conditions_on(self, map: Resort, day: time.Date, group: Group) -> Conditions {
  Conditions { map, legs: @published_legs(map, day), clocks: clock_change(map.zone, day), group }
}

// The same groups have trips as before, and each has only changed as an update may change it.
spec fn State.has_followed(self, before: State, map: Resort, now: LocalMinute) -> Bool {
  every key: GroupKey {
    match before.trips.row(key) {
      some(was) => @trips.row(key) is some(trip)
        and @reports.row(key) is some(report)
        and was.may_become(trip, now, @conditions_on(map, was.day, report.group))
      none => @trips.row(key) is none
    }
  }
}

// The harm that mustn't happen: a group that has set off can't get home as it was told, and the
// operators don't know. This holds at any time, even one to which the clock has been set back.
pub proof fn nobody_is_lost(state: State, map: Resort, key: GroupKey, now: LocalMinute) {
  require state.is_followed(map)
  claim if state.trips.row(key) is some(trip)
      and state.reports.row(key) is some(report)
      and clock_change(map.zone, trip.day) returns _ {
    today = state.conditions_on(map, trip.day, report.group)
    minute = trip.minute_at(now)
    if trip.is_cut_off {
      // Nor is there a false alarm on its day, unless a way opened while the date was wrong.
      trip.day != now.day or trip.is_stale or trip.is_stranded_in(minute, today)
    } else {
      trip.is_overdue(now) or (trip.day == now.day and trip.works_in(minute, today))
    }
  }

  if state.trips.row(key) is some(trip)
      and not trip.is_stale
      and state.reports.row(key) is some(report) {
    on = state.conditions_on(map, trip.day, report.group)
    stays_right(trip, trip.as_of, trip.minute_at(now), on)
  }
}

// ## Being cut off

// Whether a group that's out has no way home left on those legs, or wasn't reported today. No plan
// is read.
spec fn is_stranded(report: Report, map: Resort, legs: [Leg], now: LocalMinute) -> Bool {
  query = report.group.spec_query(map, clock_change(map.zone, report.day)) else return true
  if query.from == query.goal.home { return false }
  now.day != report.day or not has_way_home(legs, query, now.minute)
}

spec fn State.strands(self, key: GroupKey, map: Resort, legs: [Leg], now: LocalMinute) -> Bool {
  @reports.row(key) is some(report) and is_stranded(report, map, legs, now)
}

spec fn is_out_of_time(deadline: Int?, now: LocalMinute) -> Bool {
  deadline is some(rank) and (rank < now.rank() or rank >= now.rank_of_next_day())
}

// A cut-off group as it was reported, but at the end of its trip if it has one.
spec fn State.located(self, key: GroupKey) -> Group? {
  group = try @reports.row(key)?.group
  trip = @trips.row(key) else return group
  Group { ..group, position: trip.spec_place_after(trip.rides.size) }
}

spec fn names(groups: [(GroupKey, Group)], key: GroupKey) -> Bool {
  any listed in groups { listed.0 == key }
}

// A guide is told CUTOFF just when the group has no way home left.
pub proof fn advice_is_cut_off_only_if_stranded(
  dated: DatedPlan,
  report: Report,
  map: Resort,
  legs: [Leg],
  now: LocalMinute,
) {
  require is_right(dated, report, map, legs)
  claim (dated.advice(now) is :no_route) == is_stranded(report, map, legs, now)
}

// The harm that mustn't happen: a group that sets off now on its advice meets a closure, a slope
// that's too hard for it, or a lift that has stopped.
pub proof fn advice_is_safe(state: State, map: Resort, key: GroupKey, now: LocalMinute) {
  require state.is_planned(map)
  claim if state.plans.row(key)?.advice(now) is some(:route(_, route)) {
    state.reports.row(key) is some(Report { group, .. })
      and (every id in route {
        map.legs.get(id) is some(leg)
          and state.closures.row(leg.name) is none
          and may_use(Leg { ..leg, is_open: true }, group.level)
      })
      and group.spec_query(map, clock_change(map.zone, now.day)) is some(query)
      and works(state.published_legs(map, now.day), query, route, now.minute)
  }

  legs = state.published_legs(map, now.day)
  if state.plans.row(key) is some(dated)
      and dated.advice(now) is :route(leave_by, route)
      and state.reports.row(key)?.group.spec_query(map, dated.clocks) is some(query) {
    every_leg_is_usable(legs, route, query.from, query.goal, leave_by)
    earlier_works_too(legs, route, query.from, query.goal, leave_by, now.minute)
  }
}

// ## Who is coming

// Whether the trip or the route in a group's notice has that boarding of that name still ahead.
spec fn State.is_ahead(
  self,
  boarding: Boarding,
  map: Resort,
  name: Name,
  now: LocalMinute,
) -> Bool {
  match (@trips.row(boarding.key), @plans.row(boarding.key)?.advice(now)) {
    (some(trip), _) => boarding.is_on_trip(name, trip, now)
    (none, some(:route(leave_by, route))) =>
      boarding.is_on_route(map, @published_legs(map, now.day), name, route, leave_by)
    else => false
  }
}

pub spec fn State.is_coming(
  self,
  boarding: Boarding,
  map: Resort,
  name: Name,
  now: LocalMinute,
) -> Bool {
  @reports.row(boarding.key) is not none and @is_ahead(boarding, map, name, now)
}

// How many boardings of that name the trip or the route in a group's notice still has ahead.
spec fn State.count_ahead(self, key: GroupKey, map: Resort, name: Name, now: LocalMinute) -> Int {
  match (@trips.row(key), @plans.row(key)?.advice(now)) {
    (some(trip), _) => count_on_trip(name, trip, now)
    (none, some(:route(_, route))) => count_on_route(@published_legs(map, now.day), name, route)
    else => 0
  }
}

// How long the list is for one guide's groups, or for all.
pub spec fn State.count_coming(
  self,
  map: Resort,
  name: Name,
  only_guide: Name?,
  now: LocalMinute,
) -> Int {
  match only_guide {
    some(guide) => @reports.all().under(guide).keys().sum(key => @count_ahead(key, map, name, now))
    none => @reports.all().keys().sum(key => @count_ahead(key, map, name, now))
  }
}

// The harm that mustn't happen: an operator stops a lift, and a group that wasn't on the list can't
// get home as it was told.
pub proof fn nobody_is_missed(
  state: State,
  map: Resort,
  name: Name,
  key: GroupKey,
  moment: Moment,
) {
  require state.is_planned(map), state.is_followed(map)
  claim if local_minute(map.zone, moment) returns now
      and clock_change(map.zone, now.day) returns clocks
      and state.coming(map, name, none, now) returns listed
      and (every boarding in listed { boarding.key != key })
      and state.reports.row(key) is some(Report { group, .. }) {
    legs = state.legs_after(map, name, :close, moment, now.day)
    match (state.trips.row(key), state.plans.row(key)?.advice(now)) {
      (some(trip), _) => trip.is_cut_off
        or trip.is_overdue(now)
        or trip.works_in(trip.minute_at(now), Conditions { map, legs, clocks, group })
      (none, some(:route(leave_by, route))) =>
        group.spec_query(map, clocks) is some(query) and works(legs, query, route, leave_by)
      else => true
    }
  }

  if local_minute(map.zone, moment) returns now
      and clock_change(map.zone, now.day) returns clocks
      and state.coming(map, name, none, now) returns listed
      and (every boarding in listed { boarding.key != key })
      and state.reports.row(key) is some(Report { group, .. }) {
    before = Conditions { map, legs: state.published_legs(map, now.day), clocks, group }
    after = state.legs_after(map, name, :close, moment, now.day)
    prove differ_only_in(name, before.legs, after)
    prove every boarding: Boarding {
      boarding.key != key or not state.is_ahead(boarding, map, name, now)
    }

    nobody_is_lost(state, map, key, now)
    if state.trips.row(key) is some(trip) {
      if not trip.is_cut_off and not trip.is_overdue(now) {
        trip_does_without(name, key, trip, now, before, after)
      }
    } else if state.plans.row(key)?.advice(now) is some(:route(leave_by, route))
        and group.spec_query(map, clocks) is some(query) {
      route_does_without(name, key, map, before.legs, after, route, query, leave_by)
    }
  }
}
