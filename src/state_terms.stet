// The terms in which the state's claims are stated. They read the tables for themselves, and share
// no code with the methods that they judge.
part of state

// ## Lifts and slopes

// One of the map's legs, with what has been published about it.
spec fn State.published(self, map: Resort, leg: Leg) -> Leg {
  start = map.places.get(leg.from) else return leg
  is_open = @closures.row(leg.name) is none
  times = @times.row((leg.name, start.name)) else return Leg { ..leg, is_open, wait: 0 }
  Leg { ..leg, is_open, wait: times.wait, last: times.last else leg.last }
}

spec fn State.published_legs(self, map: Resort) -> [Leg] {
  map.legs.map(leg => @published(map, leg))
}

spec fn applies_to(update: Update, name: Name, map: Resort, leg: Leg) -> Bool {
  leg.name == name and match update {
    :wait(_, some(from)) | :last(_, some(from)) => map.places.get(leg.from)?.name == from
    else => true
  }
}

// What an update makes of a leg.
spec fn updated(update: Update, name: Name, map: Resort, leg: Leg) -> Leg {
  if not applies_to(update, name, map, leg) { return leg }
  match update {
    :close => Leg { ..leg, is_open: false }
    :open => Leg { ..leg, is_open: true }
    :wait(wait, _) => Leg { ..leg, wait }
    :last(last, _) => Leg { ..leg, last }
  }
}

spec fn State.has_put_times(
  self,
  before: State,
  name: Name,
  starts: [Name],
  wait: Wait?,
  last: Minute?,
) -> Bool {
  identical(@closures, before.closures)
    and identical(@reports, before.reports)
    and every key: (Name, Name) {
      was = before.times.row(key)
      @times.row(key)
        == if key.0 == name and starts.has(key.1) {
          some(Times { wait: wait else was?.wait else 0, last: last else was?.last })
        } else {
          was
        }
    }
}

spec fn State.has_published_same_as(self, other: State) -> Bool {
  identical(@closures, other.closures) and identical(@times, other.times)
}

// ## Groups

spec fn State.has_room_for(self, key: GroupKey) -> Bool {
  @reports.row(key) is not none
    or (@reports.count_in(:all) < 10_000 and @reports.count_in(:under(key.0)) < 100)
}

// Nothing that's published has changed, and nor has any other group's report or plan.
spec fn State.changes_only_group(self, before: State, key: GroupKey) -> Bool {
  @has_published_same_as(before) and every other: GroupKey {
    if other != key {
      @reports.row(other) == before.reports.row(other)
        and @plans.row(other) == before.plans.row(other)
    }
  }
}

// ## Plans

// Whether a plan is for the report's day, and is right for its group on those legs.
spec fn is_right(dated: DatedPlan, report: Report, map: Resort, legs: [Leg]) -> Bool {
  dated.day == report.day
    and dated.clocks == clock_change(map.zone, report.day)
    and match report.group.trip_on(map, dated.clocks) {
      some(trip) => dated.plan.is_right_for(legs, trip)
      none => dated.plan is :no_route
    }
}

// Every group has a plan that's right for what's now published, and there are no other plans.
spec fn State.is_planned(self, map: Resort) -> Bool {
  every key: GroupKey {
    match @reports.row(key) {
      some(report) =>
        @plans.row(key) is some(dated) and is_right(dated, report, map, @published_legs(map))
      none => @plans.row(key) is none
    }
  }
}

// Each plan is for a subscribed group, and for the day of its report. That's true of no plans too.
spec fn State.has_no_stray_plan(self, map: Resort) -> Bool {
  every key: GroupKey {
    if @plans.row(key) is some(dated) {
      @reports.row(key)?.day == dated.day and dated.clocks == clock_change(map.zone, dated.day)
    }
  }
}
