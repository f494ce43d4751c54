// Which groups are cut off or overdue, and which an update would cut off.
part of state

// Returns the groups that have no way home any more, in the order of their keys.
pub fn State.cut_off(self, now: LocalMinute) -> List<(GroupKey, Group)> {
  claim every key: GroupKey {
    names(result, key)
      == (@plan_of(key)?.advice(now) is some(:no_route) or @trip_of(key)?.is_cut_off == true)
  }

  // That's true of the lifts and slopes themselves, and not only of the plans.
  claim every map: Resort {
    if @is_planned(map) {
      every key: GroupKey {
        if @trip_of(key) is none {
          names(result, key) == @strands(key, map, @published_legs(map, now.day), now)
        }
      }
    }
  }

  claim every (key, group) in result { @located(key) == group }

  too_late = out_of_time(@plans.all_by(it => it.deadline), now)
  prove every key: GroupKey {
    too_late.has(key) == is_out_of_time(@plans.row(key)?.deadline(), now)
  }

  prove every key: GroupKey {
    too_late.has(key) == (@plan_of(key)?.advice(now) is some(:no_route))
  }

  stopped = @trips.all_by(it => it.cut_off_on).keys()
  prove every key: GroupKey { stopped.has(key) == (@trip_of(key)?.is_cut_off == true) }
  keys = (too_late + stopped).sorted()
  keys.map(key => (key, @locate(key)))
}

// Returns a cut-off group as it was reported, but at the place where it's waiting.
fn State.locate(self, key: GroupKey) -> Group {
  group = @reports.get(key)?.group else panic("each plan and trip has a report")
  trip = @trips.get(key) else return group
  Group { ..group, position: trip.place_after(trip.rides.size) }
}

// Returns the trips of the groups that are overdue, in the order of their keys.
pub fn State.overdue(self, now: LocalMinute) -> List<(GroupKey, Trip)> {
  claim every (key, trip) in result { @trip_of(key) == trip and trip.is_overdue(now) }
  claim every key: GroupKey {
    if @trip_of(key) is some(trip) and trip.is_overdue(now) {
      any listed in result { listed.0 == key }
    }
  }

  keys = out_of_time(@trips.all_by(it => it.deadline), now)
  prove every key: GroupKey {
    keys.has(key) == is_out_of_time(@trips.row(key)?.deadline(), now)
  }

  keys.sorted().map(key => (key, @trips.get(key) else panic("it's in the index")))
}

// Returns the keys of the plans or the trips whose deadline has passed. One that's after today
// counts too, since the server's date must have been set back.
fn out_of_time<V: Copy + Owned>(
  by_deadline: store.Iter<GroupKey, V, any store.Place<V>, store.ByIndex<Int>>,
  now: LocalMinute,
) -> List<GroupKey> {
  by_deadline.before(now.rank()).keys() + by_deadline.from(now.rank_of_next_day()).keys()
}

// Returns the groups that have a way home now, and wouldn't if the update were published now.
pub fn State.would_cut_off(
  self,
  map: Resort,
  name: Name,
  update: Update,
  moment: Moment,
) -> List<(GroupKey, Group)> {
  claim succeeds == any leg in map.legs { applies_to(update, name, map, leg) }
  claim if succeeds and @is_planned(map) {
    now = local_minute(map.zone, moment)
    every key: GroupKey {
      if @trip_of(key) is none {
        names(result, key)
          == (not @strands(key, map, @published_legs(map, now.day), now)
            and @strands(key, map, @legs_after(map, name, update, moment, now.day), now))
      }
    }
  }

  // A group that has set off is named if it would be stranded, and not if it could go on.
  claim if succeeds and @is_planned(map) {
    now = local_minute(map.zone, moment)
    every key: GroupKey {
      if @trip_of(key) is some(trip)
          and @reports.row(key) is some(report)
          and clock_change(map.zone, trip.day) returns clocks {
        legs = @legs_after(map, name, update, moment, trip.day)
        any after: Trip {
          trip.may_become(after, now, Conditions { map, legs, clocks, group: report.group })
            and names(result, key) == (after.is_cut_off and not trip.is_cut_off)
        }
      }
    }
  }

  // A group that has set off is named with its position.
  claim if succeeds and @is_planned(map) {
    now = local_minute(map.zone, moment)
    every (key, group) in result {
      @reports.row(key) is some(report) and match @trip_of(key) {
        none => group == report.group
        some(trip) => group == Group { ..report.group, position: trip.place_at(now) }
      }
    }
  }

  now = local_minute(map.zone, moment)
  already = Set.of(@cut_off(now).map(((key, _)) => key))
  var draft = copy self

  // allow(lost-edit): this is a dry run.
  draft.publish(map, name, update, moment)
  newly = draft.cut_off(now).filter(((key, _)) => not already.has(key))
  prove if @is_planned(map) {
    every key: GroupKey {
      if @trip_of(key) is some(trip) {
        draft.trip_of(key) is some(after)
          and names(newly, key) == (after.is_cut_off and not trip.is_cut_off)
      }
    }
  }

  prove every key: GroupKey {
    if @trip_of(key) is some(trip)
        and @reports.row(key) is some(report)
        and clock_change(map.zone, trip.day) returns clocks {
      legs = @legs_after(map, name, update, moment, trip.day)
      draft.trip_of(key) is some(after)
        and trip.may_become(after, now, Conditions { map, legs, clocks, group: report.group })
    }
  }

  newly
}
