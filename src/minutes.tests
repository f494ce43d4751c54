import tzdata

test "every minute of a day on which the clocks change agrees with the zone's own clock" {
  (name, date, length) = each(
    ("Europe/Zurich", "2027-03-27", 1440),
    ("Europe/Zurich", "2027-03-28", 1380),
    ("Europe/Zurich", "2027-10-31", 1500),
    ("America/Santiago", "2027-04-03", 1500),  // Its last hour comes twice.
    ("America/Santiago", "2027-04-04", 1440),
    ("America/Santiago", "2027-09-04", 1440),
    ("America/Santiago", "2027-09-05", 1380),  // It has no midnight.
    ("America/Nuuk", "2027-03-27", 1380),      // It has no last hour.
    ("America/Havana", "2027-11-07", 1500),    // It has two midnights.
    ("Australia/Lord_Howe", "2027-10-03", 1410),
    ("Antarctica/Troll", "2027-10-31", 1560),
  )
  resort_zone = tzdata.load(name) else panic("no such zone")
  day = time.Date.parse(date) else panic("no such date")
  change = clock_change(resort_zone, day)
  start = resort_zone.start_of_day(day)
  expect local_minute(resort_zone, start + 1m * length)
    == LocalMinute { day: day.plus_days(1) else panic("no next day"), minute: 0 }

  var latest_shown = -1
  for minute in 0..length {
    moment = start + 1m * minute + 59s
    expect local_minute(resort_zone, moment) == LocalMinute { day, minute }
    shown = change.time_shown(minute)
    expect format_time(shown) == resort_zone.format("%H:%M", moment)

    for skipped in latest_shown + 1..shown { expect change.minute_of(skipped) == minute - 1 }
    if shown > latest_shown { expect change.minute_of(shown) == minute }
    latest_shown = max(latest_shown, shown)
  }

  for skipped in latest_shown + 1..minutes_per_day {
    expect change.minute_of(skipped) == length - 1
  }
}
