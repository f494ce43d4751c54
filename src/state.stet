// What the broker has been told. A change that fails leaves it as it was.
part state_terms

import time
import server/rules
import server/saved_state
import server/store
import ./boardings {
  Boarding, count_on_trip, count_on_route, differ_only_in, trip_does_without, route_does_without,
}
import ./groups { DatedPlan, Group, GroupKey }
import ./trips { Conditions, Trip, stays_right }
import ./minutes { clock_change, ClockChange, local_day, local_minute, LocalMinute, Minute, Wait }
import ./planner { has_way_home, Plan, Planner, works }
import ./rejection { Rejection }
import ./resort { Leg, Name, Resort }
import ./skiing { earlier_works_too, every_leg_is_usable, may_use }

const max_groups = 10_000
const max_groups_per_guide = 100
const max_boardings_listed = 200_000

data Closure {}

// What has been published about one leg. Without a `last`, the map's applies.
data Times {
  wait: Wait = 0,
  last: Minute? = none,
  last_given_at: Moment? = none,  // An old row may have a `last` without this.
}

fn Times.is_blank(self) -> Bool { @wait == 0 and @last is none }

// The one day on which this leg runs later than the map says, if there is one.
fn Times.late_day(self, map: Resort, leg: Leg) -> time.Date? {
  if (try @last) > leg.last { local_day(map.zone, try @last_given_at) } else { none }
}

// A guide's latest word on a group.
data Report { group: Group, day: time.Date }

data PlanIndexes { deadline: store.Index<Int> }

PlanIndexes is store.Indexes<GroupKey, DatedPlan> {
  fn add_keys(edit self, _key: GroupKey, plan: DatedPlan) {
    if plan.deadline() is some(deadline) { @deadline.add(deadline) }
  }
}

data TripIndexes { deadline: store.Index<Int>, cut_off_on: store.Index<time.Date> }

TripIndexes is store.Indexes<GroupKey, Trip> {
  fn add_keys(edit self, _key: GroupKey, trip: Trip) {
    match trip.deadline() {
      some(deadline) => @deadline.add(deadline)
      none => @cut_off_on.add(trip.day)
    }
  }
}

// Saved rows use names and not positions, since the map may be edited between runs.
pub type State {
  closures: store.Table<Name, Closure> = store.Table(),
  times: store.Table<(Name, Name), Times> = store.Table(),  // by a leg's name and its start
  reports: store.Table<GroupKey, Report> = store.Table(),

  // A group that has set off has a trip, and any other has a plan. Each is updated in the same
  // change as whatever affects it.
  trips: store.Table<GroupKey, Trip, store.InMemory, TripIndexes> = store.Table(),

  // Plans hold positions in the map, so they aren't saved, and each run plans afresh.
  plans: store.Table<GroupKey, DatedPlan, store.Unsaved, PlanIndexes> = store.Table(),
}

// The table of trips is saved under the name that it first had.
pub State is store.Tables { trips as "journeys" }

pub State is saved_state.Stored {
  // A change that breaks one of these is refused, and it's proved that none can. They don't have
  // the map, so the rule that each plan is right is on `State.apply`.
  fn rules(before: State, after: State, edit tx: saved_state.Tx) {
    State { closures, times, reports, trips, plans } = after

    // A group that has been reported again, or has ended, is no longer on its trip.
    have_plans = reports.all_changes(before.reports, (key, _, report) => {
      plans.get(key)?.day == report?.day and not trips.has(key)
    })

    kept_have_plans = tx.keeps_rule("a report and its plan come and go together", have_plans)
    proved require kept_have_plans

    has_published = not closures.all_changes(before.closures, (_, _, _) => false)
      or not times.all_changes(before.times, (_, _, _) => false)
    keeps_groups = not has_published or reports.all_changes(before.reports, (_, _, _) => false)
    kept_groups = tx.keeps_rule("no change both publishes and alters a subscription", keeps_groups)
    proved require kept_groups

    within_quota = reports.all_changes(before.reports, (key, was, _) => {
      was is not none
        or (reports.size() <= max_groups and reports.count_under(key.0) <= max_groups_per_guide)
    })

    kept_quota = tx.keeps_rule("a new group is within the quotas", within_quota)
    proved require kept_quota
  }
}

pub const database = saved_state.Database<State>.new()

pub fn State.new() -> State { State {} }

// ## Changes
// These two functions make every change, so the plans are right from the start of a run to its end.

pub fn start(map: Resort, forget: [Name]) {
  database.change(rules.no_caller(), (state, tx) => state.begin_run(map, forget, tx.now))
}

fn State.begin_run(edit self, map: Resort, forget: [Name], now: Moment) {
  // A run never begins with something published that has no effect on its map.
  claim if succeeds {
    (every name: Name { not @has_lost_closure(map, name) })
      and every key: (Name, Name) { not @has_lost_times(map, key) }
  }

  // Nothing is dropped unless it's off the map and was asked for by name.
  claim every name: Name {
    @closures.row(name) == (old @closures).row(name)
      or (@closures.row(name) is none and forget.has(name) and not has_name(map, name))
  }

  claim every key: (Name, Name) {
    @times.row(key) == (old @times).row(key)
      or (@times.row(key) is none and forget.has(key.0) and not has_leg(map, key))
  }

  // It's refused only over something that wasn't asked for, and then it changes nothing.
  claim if fails {
    (any name: Name { @has_lost_closure(map, name) and not forget.has(name) })
      or any key: (Name, Name) { @has_lost_times(map, key) and not forget.has(key.0) }
  }

  claim if fails { identical(self, old self) }
  claim identical(@reports, old @reports)
  claim if succeeds { @is_planned(map) and @is_followed(map) }
  claim if succeeds { @has_followed(old self, map, local_minute(map.zone, now)) }

  unmatched = @unmatched(map)
  may_drop = unmatched.closures.all(name => forget.has(name))
    and unmatched.times.all(((name, _)) => forget.has(name))
  if not may_drop { fail unmatched }

  for name in unmatched.closures { @closures.remove(name) }
  for key in unmatched.times { @times.remove(key) }
  @plan_afresh(map)
  @follow_trips(map, local_minute(map.zone, now))
}

pub type Change =
  | publish(name: Name, update: Update)
  | report(key: GroupKey, group: Group)
  | go(key: GroupKey)
  | remove(key: GroupKey)

// Returns once the change is on disk. `map` is the one that `start` was given.
pub fn save(map: Resort, change: Change) {
  database.change(rules.no_caller(), (state, tx) => {
    if change is :publish(_, _) { tx.allow_when_full() }
    state.apply(map, change, tx.now)
  })
}

fn State.apply(edit self, map: Resort, change: Change, now: Moment) {
  // A change is refused only if it's invalid.
  claim if change is :publish(name, update) {
    succeeds == any leg in map.legs { applies_to(update, name, map, leg) }
  }

  claim if change is :report(key, group) {
    succeeds == (group.spec_query(map, ClockChange {}) is not none and (old self).has_room_for(key))
  }

  claim if change is :go(key) {
    succeeds == (old self).may_go(key, local_minute(map.zone, now))
  }

  claim if change is :remove(key) { succeeds == ((old @reports).row(key) is not none) }

  claim if succeeds and (old self).is_planned(map) { @is_planned(map) }
  claim if succeeds and (old self).is_followed(map) { @is_followed(map) }
  claim if succeeds {
    match change {
      :publish(name, update) => identical(@reports, old @reports)
        and @has_followed(old self, map, local_minute(map.zone, now))
        and every day: time.Date {
          @published_legs(map, day) == (old self).legs_after(map, name, update, now, day)
        }
      :report(key, group) => @changes_only_group(old self, key)
        and @reports.row(key) == Report { group, day: local_day(map.zone, now) }
        and @trips.row(key) is none
      :go(key) => @changes_only_group(old self, key)
        and identical(@reports, old @reports)
        and @trips.row(key) is some(trip)
        and if (old @trips).row(key) is some(was) { trip == was }
      :remove(key) => @changes_only_group(old self, key) and @reports.row(key) is none
    }
  }

  match change {
    :publish(name, update) => @publish(map, name, update, now)
    :report(key, group) => @report(map, key, group, local_day(map.zone, now))
    :go(key) => @set_off(map, key, local_minute(map.zone, now))
    :remove(key) => @remove_group(key)
  }
}

// ## Lifts and slopes

// What an operator can publish about a lift or a slope. It applies to all of its legs, or to the
// one that leaves `from` a place.
pub type Update =
  | close
  | open
  | wait(minutes: Wait, from: Name?)
  | last(minute: Minute, from: Name?)

pub fn State.publish(edit self, map: Resort, name: Name, update: Update, now: Moment) {
  // An update is refused only if it applies to no leg.
  claim succeeds == any leg in map.legs { applies_to(update, name, map, leg) }

  // It changes one thing about the legs that it applies to, and nothing about any other.
  claim if succeeds {
    every day: time.Date {
      @published_legs(map, day) == (old self).legs_after(map, name, update, now, day)
    }
  }

  claim identical(@reports, old @reports)
  claim if succeeds and (old self).is_planned(map) { @is_planned(map) }
  claim if succeeds { @keeps_right_plans(old self, map) }
  claim if succeeds {
    @is_followed(map) and @has_followed(old self, map, local_minute(map.zone, now))
  }

  starts = map.legs.filter(leg => leg.name == name).map(leg => map.places[leg.from].name)
  if starts.is_empty() { fail Rejection.no_such_lift_or_slope }
  match update {
    :close => @closures.put(name, Closure {})
    :open => @closures.remove(name)
    :wait(wait, from) => @put_times(name, chosen_starts(starts, from), wait: wait)
    :last(last, from) => @put_times(name, chosen_starts(starts, from), last: last, given_at: now)
  }

  @replan(map)
  @follow_trips(map, local_minute(map.zone, now))
}

// Changes the times that are given, and keeps the other.
fn State.put_times(
  edit self,
  name: Name,
  starts: [Name],
  wait: Wait? = none,
  last: Minute? = none,
  given_at: Moment? = none,
) {
  claim @has_put_times(old self, name, starts, wait, last, given_at)
  claim identical(@plans, old @plans) and identical(@trips, old @trips)

  for done, start in starts {
    invariant @has_put_times(old self, name, starts[..done], wait, last, given_at)

    before = @times_of(name, start)
    @times.put((name, start), Times {
      wait: wait else before.wait,
      last: last else before.last,
      last_given_at: given_at else before.last_given_at,
    })
  }
}

fn chosen_starts(starts: [Name], from: Name?) -> List<Name> {
  start = from else return starts
  if starts.has(start) { [start] } else { fail Rejection.no_such_leg }
}

fn State.times_of(self, name: Name, start: Name) -> Times {
  @times.get((name, start)) else Times {}
}

fn State.leg_times(self, map: Resort, leg: Leg) -> Times {
  @times_of(leg.name, map.places[leg.from].name)
}

// Returns the map's legs, in its order, with what has been published as it applies on that day.
pub fn State.legs_on(self, map: Resort, day: time.Date) -> List<Leg> {
  claim result == @published_legs(map, day)

  // A closure covers every leg of that name.
  claim result.size == map.legs.size
  claim every id, leg in map.legs { result[id].is_open == not @closures.has(leg.name) }

  // Nobody is promised a later time than the map's, unless it was published on that very day.
  claim every id, leg in map.legs {
    result[id].last <= leg.last
      or (@times.row((leg.name, map.places[leg.from].name))?.last_given_at is some(moment)
        and local_day(map.zone, moment) == day)
  }

  map.legs.map(leg => {
    times = @leg_times(map, leg)
    given = times.last else leg.last
    last = if times.late_day(map, leg) == day { given } else { min(given, leg.last) }
    Leg { ..leg, wait: times.wait, last, is_open: not @closures.has(leg.name) }
  })
}

// The keys of what was published and matches nothing on the map, as after a lift is renamed.
pub data Unmatched { closures: List<Name>, times: List<(Name, Name)> }

fn State.unmatched(self, map: Resort) -> Unmatched {
  claim every name: Name { result.closures.has(name) == @has_lost_closure(map, name) }
  claim every key: (Name, Name) { result.times.has(key) == @has_lost_times(map, key) }

  names_on_map = Set.of(map.legs.map(leg => leg.name))
  legs_on_map = Set.of(map.legs.map(leg => (leg.name, map.places[leg.from].name)))
  Unmatched {
    closures: @closures.all().keys().filter(name => not names_on_map.has(name)),
    times: @times.all()
      .keys()
      .filter(key => not legs_on_map.has(key) and not @times_of(key.0, key.1).is_blank()),
  }
}

// ## Groups

// Subscribes a group, or replaces what was known about it.
pub fn State.report(edit self, map: Resort, key: GroupKey, group: Group, today: time.Date) {
  // A report is refused only if it's off the map, or is for a new group when there's no room.
  claim succeeds
    == (group.spec_query(map, ClockChange {}) is not none and (old self).has_room_for(key))

  // The reason says nothing of other groups, except that the server is full.
  claim if fails {
    if group.query(map, ClockChange {}) fails reason {
      fails reason
    } else {
      fails :too_many_groups
    }
  }

  claim if succeeds {
    @reports.row(key) == Report { group, day: today } and @trips.row(key) is none
  }

  claim @changes_only_group(old self, key)
  claim if (old self).is_planned(map) { @is_planned(map) }
  claim if (old self).is_followed(map) { @is_followed(map) }

  clocks = clock_change(map.zone, today)
  query = group.query(map, clocks)
  is_full = @reports.size() >= max_groups or @reports.count_under(key.0) >= max_groups_per_guide
  if is_full and not @reports.has(key) { fail Rejection.too_many_groups }

  var routes = @planner(map, today)
  @reports.put(key, Report { group, day: today })
  @plans.put(key, DatedPlan { day: today, clocks, plan: routes.plan(query) })
  @trips.remove(key)
}

// Sets a group off from its reported position, unless it has set off already.
fn State.set_off(edit self, map: Resort, key: GroupKey, now: LocalMinute) {
  // It's refused only if there's no such group, or it has neither a route nor a trip.
  claim succeeds == (old self).may_go(key, now)
  claim if fails {
    if @reports.row(key) is none { fails :no_such_group } else { fails :no_route }
  }

  // A new trip begins here and now, and gets home.
  claim if succeeds {
    @trips.row(key) is some(trip) and match (old @trips).row(key) {
      some(was) => trip == was
      none => (trip.day, trip.set_off, trip.as_of) == (now.day, now.minute, now.minute)
        and @reports.row(key)?.group.position == trip.start
        and if (old self).is_planned(map) { not trip.is_cut_off and not trip.is_stale }
    }
  }

  claim @changes_only_group(old self, key) and identical(@reports, old @reports)
  claim if (old self).is_planned(map) { @is_planned(map) }
  claim if (old self).is_followed(map) { @is_followed(map) }

  report = @reports.get(key) else fail Rejection.no_such_group
  if @trips.has(key) { return }
  dated = @plans.get(key) else panic("a group without a trip has a plan")
  if dated.advice(now) is not :route(_, _) { fail Rejection.no_route }

  proof if @is_planned(map) { advice_is_safe(self, map, key, now) }
  var routes = @planner(map, now.day)
  clocks = clock_change(map.zone, now.day)
  @trips.put(key, Trip.begin(map, edit routes, report.group, clocks, now))
  @plans.remove(key)
}

pub fn State.remove_group(edit self, key: GroupKey) {
  claim succeeds == ((old @reports).row(key) is not none)
  claim if fails { fails :no_such_group }  // whether or not another guide has one of that name
  claim @reports.row(key) is none and if succeeds { @trips.row(key) is none }
  claim @changes_only_group(old self, key)
  claim every map: Resort {
    (if (old self).is_planned(map) { @is_planned(map) })
      and if (old self).is_followed(map) { @is_followed(map) }
  }

  if not @reports.has(key) { fail Rejection.no_such_group }
  @reports.remove(key)
  @plans.remove(key)
  @trips.remove(key)
}

pub fn State.plans_of(self, guide: Name) -> List<(GroupKey, DatedPlan)> {
  claim every (key, dated) in result { key.0 == guide and @plan_of(key) == dated }
  claim every key: GroupKey {
    if key.0 == guide and @plan_of(key) is not none {
      any listed in result { listed.0 == key }
    }
  }

  @plans.all().under(guide).to_list()
}

pub fn State.trips_of(self, guide: Name) -> List<(GroupKey, Trip)> {
  claim every (key, trip) in result { key.0 == guide and @trip_of(key) == trip }
  claim every key: GroupKey {
    if key.0 == guide and @trip_of(key) is not none {
      any listed in result { listed.0 == key }
    }
  }

  @trips.all().under(guide).to_list()
}

pub fn State.has_group(self, key: GroupKey) -> Bool { @reports.has(key) }

// Returns the groups that have no way home any more, in the order of their keys.
pub fn State.cut_off(self, now: LocalMinute) -> List<(GroupKey, Group)> {
  claim every key: GroupKey {
    names(result, key)
      == (@plan_of(key)?.advice(now) is some(:no_route) or @trip_of(key)?.is_cut_off == true)
  }

  // That's true of the lifts and slopes themselves, and not only of the plans.
  claim every map: Resort {
    if @is_planned(map) {
      every key: GroupKey {
        if @trip_of(key) is none {
          names(result, key) == @strands(key, map, @published_legs(map, now.day), now)
        }
      }
    }
  }

  claim every (key, group) in result { @located(key) == group }

  stopped = @trips.all_by(it => it.cut_off_on).keys()
  keys = (@past_deadline(now) + @due_after_today(now) + stopped).sorted()
  keys.map(key => (key, @locate(key)))
}

// Returns a cut-off group as it was reported, but at the place where it's waiting.
fn State.locate(self, key: GroupKey) -> Group {
  group = @reports.get(key)?.group else panic("each plan and trip has a report")
  trip = @trips.get(key) else return group
  Group { ..group, position: trip.place_after(trip.rides.size) }
}

fn State.past_deadline(self, now: LocalMinute) -> List<GroupKey> {
  claim every key: GroupKey {
    result.has(key) == (@plans.row(key)?.deadline() is some(deadline) and deadline < now.rank())
  }

  @plans.all_by(it => it.deadline).before(now.rank()).keys()
}

fn State.due_after_today(self, now: LocalMinute) -> List<GroupKey> {
  claim every key: GroupKey {
    result.has(key)
      == (@plans.row(key)?.deadline() is some(deadline) and deadline >= now.rank_of_next_day())
  }

  @plans.all_by(it => it.deadline).from(now.rank_of_next_day()).keys()
}

// Returns the trips of the groups that are overdue, in the order of their keys.
pub fn State.overdue(self, now: LocalMinute) -> List<(GroupKey, Trip)> {
  claim every (key, trip) in result { @trip_of(key) == trip and trip.is_overdue(now) }
  claim every key: GroupKey {
    if @trip_of(key) is some(trip) and trip.is_overdue(now) {
      any listed in result { listed.0 == key }
    }
  }

  keys = (@trips_past_deadline(now) + @trips_after_today(now)).sorted()
  keys.map(key => (key, @trips.get(key) else panic("it's in the index")))
}

fn State.trips_past_deadline(self, now: LocalMinute) -> List<GroupKey> {
  claim every key: GroupKey {
    result.has(key) == (@trips.row(key)?.deadline() is some(deadline) and deadline < now.rank())
  }

  @trips.all_by(it => it.deadline).before(now.rank()).keys()
}

fn State.trips_after_today(self, now: LocalMinute) -> List<GroupKey> {
  claim every key: GroupKey {
    result.has(key)
      == (@trips.row(key)?.deadline() is some(deadline) and deadline >= now.rank_of_next_day())
  }

  @trips.all_by(it => it.deadline).from(now.rank_of_next_day()).keys()
}

// Returns the groups that have a way home now, and wouldn't if the update were published now.
pub fn State.would_cut_off(
  self,
  map: Resort,
  name: Name,
  update: Update,
  moment: Moment,
) -> List<(GroupKey, Group)> {
  claim succeeds == any leg in map.legs { applies_to(update, name, map, leg) }
  claim if succeeds and @is_planned(map) {
    now = local_minute(map.zone, moment)
    every key: GroupKey {
      if @trip_of(key) is none {
        names(result, key)
          == (not @strands(key, map, @published_legs(map, now.day), now)
            and @strands(key, map, @legs_after(map, name, update, moment, now.day), now))
      }
    }
  }

  // A group that has set off is named if it would be stranded, and not if it could go on.
  claim if succeeds and @is_planned(map) {
    now = local_minute(map.zone, moment)
    every key: GroupKey {
      if @trip_of(key) is some(trip)
          and @reports.row(key) is some(report)
          and clock_change(map.zone, trip.day) returns clocks {
        legs = @legs_after(map, name, update, moment, trip.day)
        any after: Trip {
          trip.may_become(after, now, Conditions { map, legs, clocks, group: report.group })
            and names(result, key) == (after.is_cut_off and not trip.is_cut_off)
        }
      }
    }
  }

  // A group that has set off is named with its position.
  claim if succeeds and @is_planned(map) {
    now = local_minute(map.zone, moment)
    every (key, group) in result {
      @reports.row(key) is some(report) and match @trip_of(key) {
        none => group == report.group
        some(trip) => group == Group { ..report.group, position: trip.place_at(now) }
      }
    }
  }

  now = local_minute(map.zone, moment)
  already = Set.of(@cut_off(now).map(((key, _)) => key))
  var draft = copy self

  // allow(lost-edit): this is a dry run.
  draft.publish(map, name, update, moment)
  newly = draft.cut_off(now).filter(((key, _)) => not already.has(key))
  prove if @is_planned(map) {
    every key: GroupKey {
      if @trip_of(key) is some(trip) {
        draft.trip_of(key) is some(after)
          and names(newly, key) == (after.is_cut_off and not trip.is_cut_off)
      }
    }
  }

  prove every key: GroupKey {
    if @trip_of(key) is some(trip)
        and @reports.row(key) is some(report)
        and clock_change(map.zone, trip.day) returns clocks {
      legs = @legs_after(map, name, update, moment, trip.day)
      draft.trip_of(key) is some(after)
        and trip.may_become(after, now, Conditions { map, legs, clocks, group: report.group })
    }
  }

  newly
}

// Returns the boardings of that name that are still ahead, for one guide's groups or for all.
pub fn State.coming(
  self,
  map: Resort,
  name: Name,
  only_guide: Name?,
  now: LocalMinute,
) -> List<Boarding> {
  // A list is refused just when it would be too long, and is otherwise complete.
  claim succeeds == (@count_coming(map, name, only_guide, now) <= 200_000)
  claim if succeeds { result.size == @count_coming(map, name, only_guide, now) }
  claim if succeeds {
    every boarding: Boarding {
      result.has(boarding)
        == ((only_guide is none or only_guide == boarding.key.0)
          and @is_coming(boarding, map, name, now))
    }
  }

  // The earliest comes first, and ties go by the guide's name and then the group's.
  claim if succeeds {
    every i in 1..result.size {
      (result[i - 1].minute, result[i - 1].key) <= (result[i].minute, result[i].key)
    }
  }

  keys = match only_guide {
    some(guide) => @reports.all().under(guide).keys()
    none => @reports.all().keys()
  }

  legs = @legs_on(map, now.day)
  prove every key: GroupKey {
    keys.has(key) == (@reports.row(key) is not none and (only_guide is none or only_guide == key.0))
  }

  var found = List<Boarding>()
  for done, key in keys {
    invariant every boarding: Boarding {
      found.has(boarding)
        == (keys[..done].has(boarding.key) and @is_ahead(boarding, map, name, now))
    }

    invariant found.size == keys[..done].sum(listed => @count_ahead(listed, map, name, now))
    invariant found.size <= max_boardings_listed

    found.append(@boardings_of(key, map, legs, name, now))
    if found.size > max_boardings_listed { fail Rejection.too_many_lines }
  }

  found.sort()
  found
}

fn State.boardings_of(
  self,
  key: GroupKey,
  map: Resort,
  legs: [Leg],
  name: Name,
  now: LocalMinute,
) -> List<Boarding> {
  claim if legs == @published_legs(map, now.day) {
    every boarding: Boarding {
      result.has(boarding) == (boarding.key == key and @is_ahead(boarding, map, name, now))
    }
  }

  claim if legs == @published_legs(map, now.day) {
    result.size == @count_ahead(key, map, name, now)
  }

  if @trips.get(key) is some(trip) { return boardings.on_trip(name, key, trip, now) }
  some(:route(leave_by, route)) = @plans.get(key)?.advice(now) else return []
  boardings.on_route(map, legs, name, key, route, leave_by)
}

fn State.plan_afresh(edit self, map: Resort) {
  claim @has_published_same_as(old self) and identical(@reports, old @reports)
  claim identical(@trips, old @trips)
  claim @is_planned(map)

  @plans.clear()
  @replan(map)
}

// Only the plans that change are written, so other groups' connections aren't woken.
fn State.replan(edit self, map: Resort) {
  claim @has_published_same_as(old self) and identical(@reports, old @reports)
  claim identical(@trips, old @trips)
  claim if (old self).has_no_stray_plan(map) { @is_planned(map) }
  claim @keeps_right_plans(old self, map)

  // The days on which nothing runs late have the same legs, so they share the planner under none.
  late_days = @late_days(map)
  var planners = Map<time.Date?, Planner>()
  for row in @reports.all() {
    invariant every day: time.Date {
      if planners.get(if_listed(day, late_days)) is some(routes) {
        routes.legs == @published_legs(map, day)
      }
    }

    invariant if (old self).has_no_stray_plan(map) { @has_no_stray_plan(map) }
    invariant if (old self).has_no_stray_plan(map) {
      every done: GroupKey {
        if @reports.row(done) is some(report)
            and @trips.row(done) is none
            and not _rest.rows_left().has(done) {
          @plans.row(done) is some(dated)
            and is_right(dated, report, map, @published_legs(map, report.day))
        }
      }
    }

    key = row.key()
    if @trips.has(key) { continue }
    Report { group, day } = row.value()
    clocks = clock_change(map.zone, day)
    told = @plans.get(key)?.plan
    edit routes = planners.get_or_insert_by(if_listed(day, late_days), () => @planner(map, day))

    // No way is known for a group whose position or village has been taken off the map.
    plan = routes.plan(group.query(map, clocks), told) catch Rejection(_) { Plan.no_route }
    if told != plan { @plans.put(key, DatedPlan { day, clocks, plan }) }
  }
}

// Only the trips that change are written.
fn State.follow_trips(edit self, map: Resort, now: LocalMinute) {
  claim identical(self, State { ..old self, trips: @trips })
  claim @is_followed(map) and @has_followed(old self, map, now)

  late_days = @late_days(map)
  var planners = Map<time.Date?, Planner>()
  before = copy @trips
  for row in before.all() {
    invariant every day: time.Date {
      if planners.get(if_listed(day, late_days)) is some(routes) {
        routes.legs == @published_legs(map, day)
      }
    }

    invariant every done: GroupKey {
      match before.row(done) {
        some(was) if not _rest.rows_left().has(done) => @trips.row(done) is some(trip)
          and @reports.row(done) is some(report)
          and trip.is_right(@conditions_on(map, trip.day, report.group))
          and was.may_become(trip, now, @conditions_on(map, was.day, report.group))
        else => @trips.row(done) == before.row(done)
      }
    }

    (key, trip) = (row.key(), row.value())
    group = @reports.get(key)?.group else panic("each trip has a report")
    day = trip.day
    edit routes = planners.get_or_insert_by(if_listed(day, late_days), () => @planner(map, day))
    updated = trip.after_update(map, edit routes, group, clock_change(map.zone, day), now)
    if updated != trip { @trips.put(key, updated) }
  }
}

fn State.late_days(self, map: Resort) -> Set<time.Date> {
  claim every one: time.Date {
    every other: time.Date {
      result.has(one)
        or result.has(other)
        or @published_legs(map, one) == @published_legs(map, other)
    }
  }

  Set.of(map.legs.filter_map(leg => @leg_times(map, leg).late_day(map, leg)))
}

fn if_listed(day: time.Date, days: Set<time.Date>) -> time.Date? {
  if days.has(day) { day } else { none }
}

fn State.planner(self, map: Resort, day: time.Date) -> Planner {
  Planner(map.places.size, @legs_on(map, day))
}
