// What the broker has been told: its tables, their rules and the way in for every change. A change
// that fails leaves it as it was. The parts in state/ have the methods, by subject.
part state/alarms, state/coming, state/publishing, state/replanning, state/startup
part state/subscriptions, state/terms

import time
import server/rules
import server/saved_state
import server/store
import ./boardings {
  Boarding, count_on_route, count_on_trip, differ_only_in, route_does_without, trip_does_without,
}
import ./groups { DatedPlan, Group, GroupKey }
import ./minutes { clock_change, ClockChange, local_day, local_minute, LocalMinute, Minute, Wait }
import ./planner { has_way_home, Plan, Planner, works }
import ./rejection { Rejection }
import ./resort { Leg, Name, Resort }
import ./skiing { earlier_works_too, every_leg_is_usable, may_use }
import ./trips { Conditions, stays_right, Trip }

data Closure {}

// What has been published about one leg. Without a `last`, the map's applies.
data Times {
  wait: Wait = 0,
  last: Minute? = none,
  last_given_at: Moment? = none,  // An old row may have a `last` without this.
}

fn Times.is_blank(self) -> Bool { @wait == 0 and @last is none }

// A guide's latest word on a group.
data Report { group: Group, day: time.Date }

data PlanIndexes { deadline: store.Index<Int> }

PlanIndexes is store.Indexes<GroupKey, DatedPlan> {
  fn add_keys(edit self, _key: GroupKey, plan: DatedPlan) {
    if plan.deadline() is some(deadline) { @deadline.add(deadline) }
  }
}

data TripIndexes { deadline: store.Index<Int>, cut_off_on: store.Index<time.Date> }

TripIndexes is store.Indexes<GroupKey, Trip> {
  fn add_keys(edit self, _key: GroupKey, trip: Trip) {
    match trip.deadline() {
      some(deadline) => @deadline.add(deadline)
      none => @cut_off_on.add(trip.day)
    }
  }
}

// Saved rows use names and not positions, since the map may be edited between runs.
pub type State {
  closures: store.Table<Name, Closure> = store.Table(),
  times: store.Table<(Name, Name), Times> = store.Table(),  // by a leg's name and its start
  reports: store.Table<GroupKey, Report> = store.Table(),

  // A group that has set off has a trip, and any other has a plan. Each is updated in the same
  // change as whatever affects it.
  trips: store.Table<GroupKey, Trip, store.InMemory, TripIndexes> = store.Table(),

  // Plans hold positions in the map, so they aren't saved, and each run plans afresh.
  plans: store.Table<GroupKey, DatedPlan, store.Unsaved, PlanIndexes> = store.Table(),
}

// The table of trips is saved under the name that it first had.
pub State is store.Tables { trips as "journeys" }

pub State is saved_state.Stored {
  // A change that breaks one of these is refused, and it's proved that none can. They don't have
  // the map, so the rule that each plan is right is on `State.apply`.
  fn rules(before: State, after: State, edit tx: saved_state.Tx) {
    State { closures, times, reports, trips, plans } = after

    // A group that has been reported again, or has ended, is no longer on its trip.
    have_plans = reports.all_changes(before.reports, (key, _, report) => {
      plans.get(key)?.day == report?.day and not trips.has(key)
    })

    kept_have_plans = tx.keeps_rule("a report and its plan come and go together", have_plans)
    proved require kept_have_plans

    has_published = not closures.all_changes(before.closures, (_, _, _) => false)
      or not times.all_changes(before.times, (_, _, _) => false)
    keeps_groups = not has_published or reports.all_changes(before.reports, (_, _, _) => false)
    kept_groups = tx.keeps_rule("no change both publishes and alters a subscription", keeps_groups)
    proved require kept_groups

    within_quota = reports.all_changes(before.reports, (key, was, _) => {
      was is not none
        or (reports.size() <= max_groups and reports.count_under(key.0) <= max_groups_per_guide)
    })

    kept_quota = tx.keeps_rule("a new group is within the quotas", within_quota)
    proved require kept_quota
  }
}

pub const database = saved_state.Database<State>.new()

pub fn State.new() -> State { State {} }

// ## Changes
// These two functions make every change, so the plans are right from the start of a run to its end.

pub fn start(map: Resort, forget: [Name]) {
  database.change(rules.no_caller(), (state, tx) => state.begin_run(map, forget, tx.now))
}

pub type Change =
  | publish(name: Name, update: Update)
  | report(key: GroupKey, group: Group)
  | go(key: GroupKey)
  | remove(key: GroupKey)

// Returns once the change is on disk. `map` is the one that `start` was given.
pub fn save(map: Resort, change: Change) {
  database.change(rules.no_caller(), (state, tx) => {
    if change is :publish(_, _) { tx.allow_when_full() }
    state.apply(map, change, tx.now)
  })
}

fn State.apply(edit self, map: Resort, change: Change, now: Moment) {
  // A change is refused only if it's invalid.
  claim if change is :publish(name, update) {
    succeeds == any leg in map.legs { applies_to(update, name, map, leg) }
  }

  claim if change is :report(key, group) {
    succeeds == (group.spec_query(map, ClockChange {}) is not none and (old self).has_room_for(key))
  }

  claim if change is :go(key) {
    succeeds == (old self).may_go(key, local_minute(map.zone, now))
  }

  claim if change is :remove(key) { succeeds == ((old @reports).row(key) is not none) }

  claim if succeeds and (old self).is_planned(map) { @is_planned(map) }
  claim if succeeds and (old self).is_followed(map) { @is_followed(map) }
  claim if succeeds {
    match change {
      :publish(name, update) => identical(@reports, old @reports)
        and @has_followed(old self, map, local_minute(map.zone, now))
        and every day: time.Date {
          @published_legs(map, day) == (old self).legs_after(map, name, update, now, day)
        }
      :report(key, group) => @changes_only_group(old self, key)
        and @reports.row(key) == Report { group, day: local_day(map.zone, now) }
        and @trips.row(key) is none
      :go(key) => @changes_only_group(old self, key)
        and identical(@reports, old @reports)
        and @trips.row(key) is some(trip)
        and if (old @trips).row(key) is some(was) { trip == was }
      :remove(key) => @changes_only_group(old self, key) and @reports.row(key) is none
    }
  }

  match change {
    :publish(name, update) => @publish(map, name, update, now)
    :report(key, group) => @report(map, key, group, local_day(map.zone, now))
    :go(key) => @set_off(map, key, local_minute(map.zone, now))
    :remove(key) => @remove_group(key)
  }
}

// ## Looking groups up

pub fn State.plans_of(self, guide: Name) -> List<(GroupKey, DatedPlan)> {
  claim every (key, dated) in result { key.0 == guide and @plan_of(key) == dated }
  claim every key: GroupKey {
    if key.0 == guide and @plan_of(key) is not none {
      any listed in result { listed.0 == key }
    }
  }

  @plans.all().under(guide).to_list()
}

pub fn State.trips_of(self, guide: Name) -> List<(GroupKey, Trip)> {
  claim every (key, trip) in result { key.0 == guide and @trip_of(key) == trip }
  claim every key: GroupKey {
    if key.0 == guide and @trip_of(key) is not none {
      any listed in result { listed.0 == key }
    }
  }

  @trips.all().under(guide).to_list()
}

pub fn State.has_group(self, key: GroupKey) -> Bool { @reports.has(key) }
