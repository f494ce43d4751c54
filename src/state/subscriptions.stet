// The changes that are about one group: reporting it, setting it off and ending it.
part of state

const max_groups = 10_000
const max_groups_per_guide = 100

// Subscribes a group, or replaces what was known about it.
pub fn State.report(edit self, map: Resort, key: GroupKey, group: Group, today: time.Date) {
  // A report is refused only if it's off the map, or is for a new group when there's no room.
  claim succeeds
    == (group.spec_query(map, ClockChange {}) is not none and (old self).has_room_for(key))

  // The reason says nothing of other groups, except that the server is full.
  claim if fails {
    if group.query(map, ClockChange {}) fails reason {
      fails reason
    } else {
      fails :too_many_groups
    }
  }

  claim if succeeds {
    @reports.row(key) == Report { group, day: today } and @trips.row(key) is none
  }

  claim @changes_only_group(old self, key)
  claim if (old self).is_planned(map) { @is_planned(map) }
  claim if (old self).is_followed(map) { @is_followed(map) }

  clocks = clock_change(map.zone, today)
  query = group.query(map, clocks)
  is_full = @reports.size() >= max_groups or @reports.count_under(key.0) >= max_groups_per_guide
  if is_full and not @reports.has(key) { fail Rejection.too_many_groups }

  var routes = @planner(map, today)
  @reports.put(key, Report { group, day: today })
  @plans.put(key, DatedPlan { day: today, clocks, plan: routes.plan(query) })
  @trips.remove(key)
}

// Sets a group off from its reported position, unless it has set off already.
fn State.set_off(edit self, map: Resort, key: GroupKey, now: LocalMinute) {
  // It's refused only if there's no such group, or it has neither a route nor a trip.
  claim succeeds == (old self).may_go(key, now)
  claim if fails {
    if @reports.row(key) is none { fails :no_such_group } else { fails :no_route }
  }

  // A new trip begins here and now, and gets home.
  claim if succeeds {
    @trips.row(key) is some(trip) and match (old @trips).row(key) {
      some(was) => trip == was
      none => (trip.day, trip.set_off, trip.as_of) == (now.day, now.minute, now.minute)
        and @reports.row(key)?.group.position == trip.start
        and if (old self).is_planned(map) { not trip.is_cut_off and not trip.is_stale }
    }
  }

  claim @changes_only_group(old self, key) and identical(@reports, old @reports)
  claim if (old self).is_planned(map) { @is_planned(map) }
  claim if (old self).is_followed(map) { @is_followed(map) }

  report = @reports.get(key) else fail Rejection.no_such_group
  if @trips.has(key) { return }
  dated = @plans.get(key) else panic("a group without a trip has a plan")
  if dated.advice(now) is not :route(_, _) { fail Rejection.no_route }

  proof if @is_planned(map) { advice_is_safe(self, map, key, now) }
  var routes = @planner(map, now.day)
  clocks = clock_change(map.zone, now.day)
  @trips.put(key, Trip.begin(map, edit routes, report.group, clocks, now))
  @plans.remove(key)
}

pub fn State.remove_group(edit self, key: GroupKey) {
  claim succeeds == ((old @reports).row(key) is not none)
  claim if fails { fails :no_such_group }  // whether or not another guide has one of that name
  claim @reports.row(key) is none and if succeeds { @trips.row(key) is none }
  claim @changes_only_group(old self, key)
  claim every map: Resort {
    (if (old self).is_planned(map) { @is_planned(map) })
      and if (old self).is_followed(map) { @is_followed(map) }
  }

  if not @reports.has(key) { fail Rejection.no_such_group }
  @reports.remove(key)
  @plans.remove(key)
  @trips.remove(key)
}
