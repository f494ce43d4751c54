// Words every line that the server sends. A refusal's explanation is in rejection.stet's table.
import error
import ./boardings { Boarding }
import ./groups { Group, GroupKey }
import ./minutes { ClockChange, Elapsed, format_time, LocalMinute, time_on_clocks }
import ./planner { Plan }
import ./rejection { Rejection }
import ./resort { Leg, Name, Resort }
import ./trips { Trip }

// ## Replies

pub const ok_line = "OK\n"

pub fn signed_in_line(user: Name) -> Text { "OK {user}\n" }

pub fn refusal_line(reason: Rejection) -> Text { "ERR {reason.name} {reason.explanation}\n" }

pub fn failed_save_line(failure: error.Error) -> Text {
  if failure.had_no_effect() {
    "ERR not_saved nothing was changed, so send it again\n"
  } else {
    "ERR unsure it may not have been saved, so send it again\n"
  }
}

pub fn leg_line(map: Resort, leg: Leg) -> Text {
  ends = "{map.places[leg.from].name} {map.places[leg.to].name}"
  status = if leg.is_open { "open" } else { "closed" }
  "LEG {leg.name} {ends} {status} wait {leg.wait} last {format_time(leg.last)}\n"
}

pub fn coming_line(boarding: Boarding, clocks: ClockChange) -> Text {
  (guide, group) = boarding.key
  notice = if boarding.has_set_off { "trip" } else { "route" }
  "COMING {guide} {group} {boarding.from} {time_in_day(clocks, boarding.minute)} {notice}\n"
}

pub fn would_cut_off_line(key: GroupKey, group: Group) -> Text {
  "WOULD_CUTOFF {describe_group(key, group)}\n"
}

pub type Goodbye = full | idle | too_long | shutdown | replaced

pub fn goodbye_line(why: Goodbye) -> Text { "BYE {why.name}\n" }

// ## Notices to a guide

pub fn advice_line(map: Resort, group: Name, advice: Plan, clocks: ClockChange) -> Text {
  match advice {
    :at_home => "HOME {group}\n"
    :no_route => "CUTOFF {group}\n"
    :route(leave_by, legs) => {
      steps = legs.map(id => "{map.legs[id].name} {map.places[map.legs[id].to].name}")
      "ROUTE {group} {time_in_day(clocks, leave_by)} {steps.join(" ")}\n"
    }
  }
}

pub fn trip_line(map: Resort, group: Name, trip: Trip, now: LocalMinute) -> Text {
  if trip.is_cut_off { return "CUTOFF {group}\n" }
  if trip.is_overdue(now) { return "OVERDUE {group}\n" }
  "TRIP {group} {describe_trip(map, trip)}\n"
}

pub fn own_group_gone_line(group: Name) -> Text { "GONE {group}\n" }

// ## Notices to an operator

pub fn cut_off_line(key: GroupKey, group: Group) -> Text { "CUTOFF {describe_group(key, group)}\n" }

pub fn overdue_line(map: Resort, key: GroupKey, trip: Trip) -> Text {
  (guide, name) = key
  "OVERDUE {guide} {name} {describe_trip(map, trip)}\n"
}

pub fn clear_line(guide: Name, group: Name) -> Text { "CLEAR {guide} {group}\n" }

pub fn gone_line(guide: Name, group: Name) -> Text { "GONE {guide} {group}\n" }

// ## Parts of lines

fn describe_group(key: GroupKey, group: Group) -> Text {
  (guide, name) = key
  "{guide} {name} {group.position} {group.home} {group.level.name}"
}

fn describe_trip(map: Resort, trip: Trip) -> Text {
  midnight = map.zone.start_of_day(trip.day)
  var words = "{trip.start} {time_on_any_day(map, midnight, trip.set_off)}"
  for ride in trip.rides {
    words.add(" {ride.leg} {ride.to} {time_on_any_day(map, midnight, ride.ends)}")
  }

  words
}

// A deadline or a boarding is never after a last departure, so it's inside its own day. That day's
// clock change is then enough, which spares each line of a long list a search of the zone.
fn time_in_day(clocks: ClockChange, minute: Elapsed) -> Text {
  format_time(clocks.time_shown(minute))
}

// A ride may end on the next day, when the clocks may change too, so a trip has to ask the zone.
fn time_on_any_day(map: Resort, midnight: Moment, minutes_later: Int) -> Text {
  format_time(time_on_clocks(map.zone, midnight + 1m * minutes_later))
}
