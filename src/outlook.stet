// How soon frost and rain followed the matches, and how soon they usually do at that time of year.
import json { Json }
import time { DayNumber }
import ./aftermath { Tally, Thresholds, frost_in, rain_in }
import ./history { History, recorded_after }
import ./weather { DayWeather }

// What followed the matches, and what followed all of the season's stretches.
pub data Outlook is Json { within_days: Int, matches: Tally, season: Tally }

// Whether it counts once, for each of `lasts`, what followed within that many days of it.
pub spec fn is_tally_after(
  found: Tally,
  days: [DayWeather],
  lasts: [DayNumber],
  within_days: Int,
  thresholds: Thresholds,
) -> Bool {
  opaque
  aftermath.are_counts_of(
    found.frost,
    lasts.map(last => frost_in(recorded_after(days, last, within_days), thresholds)),
  )
    and aftermath.are_counts_of(
      found.rain,
      lasts.map(last => rain_in(recorded_after(days, last, within_days), thresholds)),
    )
}

// `matches` and `season` have the last day of each of their stretches.
pub fn outlook_after(
  history: History,
  matches: [DayNumber],
  season: [DayNumber],
  after_days: Size,
  thresholds: Thresholds,
) -> List<Outlook> {
  after_matches = tally_by_day(history, matches, after_days, thresholds)
  after_season = tally_by_day(history, season, after_days, thresholds)
  List.filled_by(after_days, i => Outlook {
    within_days: i + 1,
    matches: after_matches[i],
    season: after_season[i],
  })
}

// Counts what followed within one day of each of `lasts`, within two, and so on.
fn tally_by_day(
  history: History,
  lasts: [DayNumber],
  after_days: Size,
  thresholds: Thresholds,
) -> List<Tally> {
  claim result.size == after_days and every i, found in result {
    is_tally_after(found, history.days, lasts, i + 1, thresholds)
  }

  answers =
    lasts.map(last => aftermath.day_by_day(history.weather_after(last, after_days), thresholds))
  List.filled_by(after_days, i => {
    prove every last in lasts {
      recorded_after(history.days, last, after_days)[..i + 1]
        == recorded_after(history.days, last, i + 1)
    }

    within = answers.map(by_day => by_day[i])
    prove within.map(one => one.frost)
      == lasts.map(last => frost_in(recorded_after(history.days, last, i + 1), thresholds))
    prove within.map(one => one.rain)
      == lasts.map(last => rain_in(recorded_after(history.days, last, i + 1), thresholds))
    aftermath.tally(within)
  })
}
