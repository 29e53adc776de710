import tzdata

fn day_in(name: Str, at: Str) -> Day {
  day_at(tzdata.load(name) else panic("that's a zone"), time.parse(at) else panic("that's a time"))
}

test "a day ends at the station's own midnight" {
  expect "{day_in("America/Denver", "2026-01-02T06:59:00Z").date}" == "2026-01-01"
  expect "{day_in("America/Denver", "2026-01-02T07:00:00Z").date}" == "2026-01-02"
}

test "a day is shorter or longer when the clocks change" {
  expect day_in("Europe/Oslo", "2026-03-28T12:00:00Z").minutes() == 24 * 60
  expect day_in("Europe/Oslo", "2026-03-29T12:00:00Z").minutes() == 23 * 60
  expect day_in("Europe/Oslo", "2026-10-25T12:00:00Z").minutes() == 25 * 60
}

test "a day doesn't start again when the clocks go back across midnight" {
  // Newfoundland's went from 00:01 back to 23:01.
  expect "{day_in("America/St_Johns", "2010-11-06T23:30:00-03:30").date}" == "2010-11-07"
}

// In these years, they skipped or repeated a midnight, moved by half an hour, or skipped a date.
test "every moment is in just one day, however the clocks change" {
  name = each(
    "America/Sao_Paulo",
    "America/Havana",
    "America/St_Johns",
    "Australia/Lord_Howe",
    "Pacific/Apia",
  )
  local = tzdata.load(name) else panic("that's a zone")
  var last = day_in(name, "2010-01-01T12:00:00Z")
  began = last.start
  for half_hours in 0..750 * 48 {
    moment = began + 30m * half_hours
    day = day_at(local, moment)
    expect day.start <= moment < day.end and day == day_on(local, day.date)
    expect day == last or (day.start == last.end and day.date > last.date)
    last = day
  }
}
