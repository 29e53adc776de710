// What happened in the days after a stretch.
import json { Json }
import sql { Row }
import ./units { Amount, Celsius }
import ./weather { Answer, DayWeather }

pub type FrostThreshold = Amount where -20 <= it <= 20
pub type RainThreshold = Amount where 0 <= it <= 500

// Frost is a reading at or below `frost_c`, and rain is a total of more than `rain_mm`.
pub data Thresholds is Json, Row { frost_c: FrostThreshold, rain_mm: RainThreshold }

pub data Aftermath {
  frost: Answer,
  rain: Answer,
  low_c: Celsius?,  // Each of these two is none if its measure has a gap.
  rain_mm: Amount?,
  days: List<DayWeather>,
}

pub Aftermath is Json { writes_null = true }

// ## What it has to say

spec fn has_every_temperature(days: [DayWeather]) -> Bool {
  every day in days {
    day.weather.temperature_c is not none and day.weather.seen.low_c is not none
  }
}

spec fn has_all_rain(days: [DayWeather]) -> Bool {
  every day in days {
    day.weather.rain_mm is not none and day.weather.seen.rain_mm is not none
  }
}

// In thousandths.
spec fn rainfall(days: [DayWeather]) -> Int {
  days.sum(day => day.weather.seen.rain_mm?.units else 0)
}

// What was seen is enough for a yes, and it takes every minute to make a no.
pub spec fn frost_in(days: [DayWeather], thresholds: Thresholds) -> Answer {
  if any day in days {
    day.weather.seen.low_c is some(low) and low <= thresholds.frost_c
  } {
    return :yes
  }

  if has_every_temperature(days) { :no } else { :unknown }
}

pub spec fn rain_in(days: [DayWeather], thresholds: Thresholds) -> Answer {
  if rainfall(days) > thresholds.rain_mm.units { return :yes }
  if has_all_rain(days) { :no } else { :unknown }
}

spec fn is_lowest(least: Celsius, days: [DayWeather]) -> Bool {
  (any day in days { day.weather.seen.low_c == least })
    and every day in days { day.weather.seen.low_c is some(low) and least <= low }
}

pub spec fn is_true_to_its_days(after: Aftermath, thresholds: Thresholds) -> Bool {
  after.frost == frost_in(after.days, thresholds)
    and after.rain == rain_in(after.days, thresholds)
    and (after.low_c is not none) == (after.days.size > 0 and has_every_temperature(after.days))
    and (after.rain_mm is not none) == has_all_rain(after.days)
    and (if after.low_c is some(least) { is_lowest(least, after.days) })
    and (if after.rain_mm is some(total) { total.units == rainfall(after.days) })
}

// ## Judging the days

pub fn of(days: [DayWeather], thresholds: Thresholds) -> Aftermath {
  claim result.days == days and is_true_to_its_days(result, thresholds)

  lows = days.filter_map(day => day.weather.seen.low_c)
  Aftermath {
    frost: judge_frost(days, thresholds),
    rain: judge_rain(days, thresholds),
    low_c: if days.all(day => day.weather.saw_every_temperature()) { lows.min() } else { none },
    rain_mm: if days.all(day => day.weather.saw_all_rain()) { rain_seen(days) } else { none },
    days,
  }
}

pub data Answers { frost: Answer, rain: Answer }

// Returns the answers within one day, within two, and so on.
pub fn day_by_day(days: [DayWeather], thresholds: Thresholds) -> List<Answers> {
  claim result.size == days.size and every i, one in result {
    one.frost == frost_in(days[..i + 1], thresholds)
      and one.rain == rain_in(days[..i + 1], thresholds)
  }

  List.filled_by(days.size, i => Answers {
    frost: judge_frost(days[..i + 1], thresholds),
    rain: judge_rain(days[..i + 1], thresholds),
  })
}

fn judge_frost(days: [DayWeather], thresholds: Thresholds) -> Answer {
  claim result == frost_in(days, thresholds)

  froze = days.any(day => day.weather.seen.low_c is some(low) and low <= thresholds.frost_c)
  weather.answer(froze, days.all(day => day.weather.saw_every_temperature()))
}

fn judge_rain(days: [DayWeather], thresholds: Thresholds) -> Answer {
  claim result == rain_in(days, thresholds)

  weather.answer(rain_seen(days) > thresholds.rain_mm, days.all(day => day.weather.saw_all_rain()))
}

fn rain_seen(days: [DayWeather]) -> Amount {
  claim result.units == rainfall(days)

  var total: Amount = 0
  for day in days {
    if day.weather.seen.rain_mm is some(fallen) { total += fallen }
  }

  total
}

// ## Counting the answers

pub data Counts { yes: Int, no: Int, unknown: Int }
pub data Tally { frost: Counts, rain: Counts }
pub Tally is Json

// Each answer is counted as what it is, so an unknown is never counted as a no.
pub spec fn are_counts_of(counts: Counts, answers: [Answer]) -> Bool {
  counts.yes == answers.count_of(:yes)
    and counts.no == answers.count_of(:no)
    and counts.unknown == answers.count_of(:unknown)
}

pub fn tally(all: [Answers]) -> Tally {
  claim are_counts_of(result.frost, all.map(one => one.frost))
  claim are_counts_of(result.rain, all.map(one => one.rain))

  Tally { frost: count(all.map(one => one.frost)), rain: count(all.map(one => one.rain)) }
}

fn count(answers: [Answer]) -> Counts {
  claim result.yes + result.no + result.unknown == answers.size

  Counts {
    yes: answers.count(answer => answer is :yes),
    no: answers.count(answer => answer is :no),
    unknown: answers.count(answer => answer is :unknown),
  }
}

// ## The outlook

// What followed the matches, and what followed all of the season's stretches.
pub data Outlook is Json { within_days: Int, matches: Tally, season: Tally }
