// Brings every plan and trip up to date, after an update or a restart.
part of state

fn State.plan_afresh(edit self, map: Resort) {
  claim @has_published_same_as(old self) and identical(@reports, old @reports)
  claim identical(@trips, old @trips)
  claim @is_planned(map)

  @plans.clear()
  @replan(map)
}

// Only the plans that change are written, so other groups' connections aren't woken.
fn State.replan(edit self, map: Resort) {
  claim @has_published_same_as(old self) and identical(@reports, old @reports)
  claim identical(@trips, old @trips)
  claim if (old self).has_no_stray_plan(map) { @is_planned(map) }
  claim @keeps_right_plans(old self, map)

  var planners = Planners { late_days: @late_days(map) }
  for row in @reports.all() {
    invariant planners.are_for(self, map)
    invariant if (old self).has_no_stray_plan(map) { @has_no_stray_plan(map) }
    invariant if (old self).has_no_stray_plan(map) {
      every done: GroupKey {
        if @reports.row(done) is some(report)
            and @trips.row(done) is none
            and not _rest.rows_left().has(done) {
          @plans.row(done) is some(dated)
            and is_right(dated, report, map, @published_legs(map, report.day))
        }
      }
    }

    key = row.key()
    if @trips.has(key) { continue }
    Report { group, day } = row.value()
    clocks = clock_change(map.zone, day)
    told = @plans.get(key)?.plan
    edit routes = planners.for_day(day, self, map)

    // No way is known for a group whose position or village has been taken off the map.
    plan = routes.plan(group.query(map, clocks), told) catch Rejection(_) { Plan.no_route }
    if told != plan { @plans.put(key, DatedPlan { day, clocks, plan }) }
  }
}

// Only the trips that change are written.
fn State.follow_trips(edit self, map: Resort, now: LocalMinute) {
  claim identical(self, State { ..old self, trips: @trips })
  claim @is_followed(map) and @has_followed(old self, map, now)

  var planners = Planners { late_days: @late_days(map) }
  before = copy @trips
  for row in before.all() {
    invariant planners.are_for(self, map)
    invariant every done: GroupKey {
      match before.row(done) {
        some(was) if not _rest.rows_left().has(done) => @trips.row(done) is some(trip)
          and @reports.row(done) is some(report)
          and trip.is_right(@conditions_on(map, trip.day, report.group))
          and was.may_become(trip, now, @conditions_on(map, was.day, report.group))
        else => @trips.row(done) == before.row(done)
      }
    }

    (key, trip) = (row.key(), row.value())
    group = @reports.get(key)?.group else panic("each trip has a report")
    day = trip.day
    edit routes = planners.for_day(day, self, map)
    updated = trip.after_update(map, edit routes, group, clock_change(map.zone, day), now)
    if updated != trip { @trips.put(key, updated) }
  }
}

// ## Planners

// The planners that one pass over the groups has needed so far. The days on which nothing runs late
// have the same legs, so they share the one that's under none.
type Planners { late_days: Set<time.Date>, made: Map<time.Date?, Planner> = Map() }

fn Planners.key_of(self, day: time.Date) -> time.Date? {
  if @late_days.has(day) { day } else { none }
}

fn Planners.for_day(edit self, day: time.Date, state: State, map: Resort) -> edit Planner {
  key = @key_of(day)
  @made.get_or_insert_by(key, () => state.planner(map, day))
}

fn State.late_days(self, map: Resort) -> Set<time.Date> {
  claim every one: time.Date {
    every other: time.Date {
      result.has(one)
        or result.has(other)
        or @published_legs(map, one) == @published_legs(map, other)
    }
  }

  Set.of(map.legs.filter_map(leg => @leg_times(map, leg).late_day(map, leg)))
}

fn State.planner(self, map: Resort, day: time.Date) -> Planner {
  Planner(map.places.size, @legs_on(map, day))
}
