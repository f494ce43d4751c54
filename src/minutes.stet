// Times on the resort's clocks, to the minute.
import time
import zone { Zone }

pub const minutes_per_day = 24 * 60

pub type Minute = Int where 0 <= it < minutes_per_day  // a time of day, as the clocks show it
pub type Wait = Int where 0 <= it < minutes_per_day    // how long a queue takes
pub type Travel = Int where 1 <= it < minutes_per_day  // how long a ride or a descent takes

// The minutes that have passed since a day began. It's what the clocks show until they change.
pub type Elapsed = Int where 0 <= it < 2 * minutes_per_day

// On one day, the clocks jump by `shift` minutes once `at` have passed. Most days have no shift.
pub data ClockChange { at: Elapsed = 0, shift: Int = 0 } where shift.abs() < minutes_per_day

pub fn clock_change(resort_zone: Zone, day: time.Date) -> ClockChange {
  start = resort_zone.start_of_day(day)
  end = resort_zone.start_of_day(day.plus_days(1) else panic("the calendar has ended"))
  shift = minutes_per_day - (end - start).seconds() / 60
  if shift == 0 { return ClockChange {} }

  // A jump at midnight is the day's first moment.
  jump = resort_zone.next_change(start - 1s) else panic("only a jump changes a day's length")
  ClockChange { at: (jump - start).seconds() / 60, shift }
}

pub fn ClockChange.time_shown(self, minute: Elapsed) -> Minute {
  if minute < @at { minute } else { minute + @shift }
}

// Returns the minute in which the clocks first show that time, or the one before they skip it.
pub fn ClockChange.minute_of(self, shown: Minute) -> Int {
  if shown < @at { shown } else { max(shown - @shift, @at - 1) }
}

pub data LocalMinute { day: time.Date, minute: Elapsed }

// A later minute has a higher rank.
pub fn LocalMinute.rank(self) -> Int { @day.day_number() * 2 * minutes_per_day + @minute }

// The rank of the next day's first minute.
pub fn LocalMinute.rank_of_next_day(self) -> Int {
  LocalMinute { day: @day, minute: 0 }.rank() + 2 * minutes_per_day
}

pub fn local_day(resort_zone: Zone, moment: Moment) -> time.Date {
  resort_zone.to_local(moment).date
}

pub fn local_minute(resort_zone: Zone, moment: Moment) -> LocalMinute {
  day = local_day(resort_zone, moment)
  LocalMinute { day, minute: (moment - resort_zone.start_of_day(day)).seconds() / 60 }
}

pub fn time_on_clocks(resort_zone: Zone, moment: Moment) -> Minute {
  shown = resort_zone.to_local(moment).time
  shown.hour * 60 + shown.minute
}

pub fn start_of_next_minute(moment: Moment) -> Moment {
  Moment.from_seconds((moment.seconds().floor_div(60) + 1) * 60)
}

// Reads a time such as 09:30. Both digits of the hour are needed, since 4:30 may mean 16:30.
pub fn parse_time(text: Str) -> Minute? {
  (hours, rest) = text.cut(':')
  minutes = try rest
  if hours.size != 2 or minutes.size != 2 { return none }
  hour = try hours.parse_digits(10)
  minute = try minutes.parse_digits(10)
  if hour < 24 and minute < 60 { Minute.of(hour * 60 + minute) } else { none }
}

pub fn format_time(minute: Minute) -> Text {
  "{(minute / 60).zero_pad(2)}:{(minute % 60).zero_pad(2)}"
}

expect parse_time("16:05") == 965
expect parse_time(each("", "4:30", "24:00", "12:60", "+1:00", "12:5", "12:00:00", "1200")) is none

test "every time reads back as it was written" {
  for minute in 0..minutes_per_day { expect parse_time(format_time(minute)) == minute }
}
