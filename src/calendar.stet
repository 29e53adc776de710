// A station's days, which run from one of its local midnights to the next.
import time { Date }
import tzdata
import zone { Zone }

pub const first_year = 1900

// A date that the service deals in. The bounds leave room for any arithmetic on it.
pub type KnownDate = Date where first_year <= it.year <= 9000

pub fn shift(date: Date, days: Int) -> Date {
  date.plus_days(days) else panic("dates near the calendar's ends are refused as they come in")
}

pub fn stored_zone(name: Str) -> Zone {
  tzdata.load(name) else panic("the zone was checked when it was stored")
}

pub data Day { date: Date, start: Moment, end: Moment }

pub fn day_on(local: Zone, date: Date) -> Day {
  Day { date, start: local.start_of_day(date), end: local.start_of_day(shift(date, 1)) }
}

pub fn day_at(local: Zone, moment: Moment) -> Day {
  claim if 0 < local.to_local(moment).date.year < 9999 { result.start <= moment }

  day = day_on(local, local.to_local(moment).date)

  // Where clocks go back just after midnight, they show the old date again for a while.
  if moment < day.end { day } else { day_on(local, shift(day.date, 1)) }
}

// The last week is today and the seven days before it.
pub fn start_of_last_week(local: Zone, now: Moment) -> Moment {
  local.start_of_day(shift(day_at(local, now).date, -7))
}

pub fn Day.minutes_until(self, moment: Moment) -> Int { (moment - @start).seconds() / 60 }
pub fn Day.minutes(self) -> Int { @minutes_until(@end) }
