// Times on the resort's clocks, to the minute.
import time
import zone { Zone }

pub const minutes_per_day = 24 * 60

pub type Minute = Int where 0 <= it < minutes_per_day  // a time of day, counted from midnight
pub type Wait = Int where 0 <= it < minutes_per_day    // how long a queue takes
pub type Travel = Int where 1 <= it < minutes_per_day  // how long a ride or a descent takes

pub data LocalMinute { day: time.Date, minute: Minute }

pub LocalMinute is Ordered

pub fn local_minute(resort_zone: Zone, moment: Moment) -> LocalMinute {
  local = resort_zone.to_local(moment)
  LocalMinute { day: local.date, minute: local.time.hour * 60 + local.time.minute }
}

pub fn start_of_next_minute(moment: Moment) -> Moment {
  Moment.from_seconds((moment.seconds().floor_div(60) + 1) * 60)
}

// Reads a time such as 09:30. Both digits of the hour are needed, since 4:30 may mean 16:30.
pub fn parse_time(text: Str) -> Minute? {
  (hours, rest) = text.cut(':')
  minutes = try rest
  if hours.size != 2 or minutes.size != 2 { return none }
  hour = try hours.parse_digits(10)
  minute = try minutes.parse_digits(10)
  if hour < 24 and minute < 60 { Minute.of(hour * 60 + minute) } else { none }
}

pub fn format_time(minute: Minute) -> Text {
  "{(minute / 60).zero_pad(2)}:{(minute % 60).zero_pad(2)}"
}

expect parse_time("16:05") == 965
expect parse_time(each("", "4:30", "24:00", "12:60", "+1:00", "12:5", "12:00:00", "1200")) is none

test "every time reads back as it was written" {
  for minute in 0..minutes_per_day { expect parse_time(format_time(minute)) == minute }
}
