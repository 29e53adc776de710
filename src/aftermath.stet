// What happened in the days after a stretch.
part aftermath_proofs

import json { Json }
import sql { Row }
import ./units { Amount, Celsius }
import ./weather { Answer, DayLog, DayWeather, Sensor, Weather }

pub type FrostThreshold = Amount where -20 <= it <= 20
pub type RainThreshold = Amount where 0 <= it <= 500

// Frost is a reading at or below `frost_c`, and rain is a total of more than `rain_mm`.
pub data Thresholds is Json, Row { frost_c: FrostThreshold, rain_mm: RainThreshold }

pub data Aftermath {
  frost: Answer,
  rain: Answer,
  low_c: Celsius?,  // Each of these two is none if its measure has a gap.
  rain_mm: Amount?,
  days: List<DayWeather>,
}

pub Aftermath is Json { writes_null = true }

// ## What it has to say

spec fn has_every_temperature(days: [Weather]) -> Bool {
  every day in days { day.temperature_c is not none and day.seen.low_c is not none }
}

spec fn has_all_rain(days: [Weather]) -> Bool {
  every day in days { day.rain_mm is not none and day.seen.rain_mm is not none }
}

// In thousandths.
spec fn rainfall(days: [Weather]) -> Int { days.sum(day => day.seen.rain_mm?.units else 0) }

// What was seen is enough for a yes, and it takes every minute to make a no.
pub spec fn frost_in(days: [Weather], thresholds: Thresholds) -> Answer {
  opaque
  if any day in days { day.seen.low_c is some(low) and low <= thresholds.frost_c } { return :yes }

  if has_every_temperature(days) { :no } else { :unknown }
}

pub spec fn rain_in(days: [Weather], thresholds: Thresholds) -> Answer {
  opaque
  if rainfall(days) > thresholds.rain_mm.units { return :yes }
  if has_all_rain(days) { :no } else { :unknown }
}

spec fn is_lowest(least: Celsius, days: [Weather]) -> Bool {
  (any day in days { day.seen.low_c == least })
    and every day in days { day.seen.low_c is some(low) and least <= low }
}

pub spec fn is_true_to_its_days(after: Aftermath, thresholds: Thresholds) -> Bool {
  days = after.days.map(day => day.weather)
  after.frost == frost_in(days, thresholds)
    and after.rain == rain_in(days, thresholds)
    and (after.low_c is not none) == (days.size > 0 and has_every_temperature(days))
    and (after.rain_mm is not none) == has_all_rain(days)
    and (if after.low_c is some(least) { is_lowest(least, days) })
    and (if after.rain_mm is some(total) { total.units == rainfall(days) })
}

// ## Judging the days

pub fn of(dated: [DayWeather], thresholds: Thresholds) -> Aftermath {
  claim result.days == dated and is_true_to_its_days(result, thresholds)

  days = dated.map(day => day.weather)
  lows = days.filter_map(day => day.seen.low_c)
  Aftermath {
    frost: judge_frost(days, thresholds),
    rain: judge_rain(days, thresholds),
    low_c: if days.all(day => day.saw_every_temperature()) { lows.min() } else { none },
    rain_mm: if days.all(day => day.saw_all_rain()) { rain_seen(days) } else { none },
    days: dated,
  }
}

pub data Answers { frost: Answer, rain: Answer }

// Returns the answers within one day, within two, and so on.
pub fn day_by_day(days: [Weather], thresholds: Thresholds) -> List<Answers> {
  claim result.size == days.size and every i, one in result {
    one.frost == frost_in(days[..i + 1], thresholds)
      and one.rain == rain_in(days[..i + 1], thresholds)
  }

  List.filled_by(days.size, i => Answers {
    frost: judge_frost(days[..i + 1], thresholds),
    rain: judge_rain(days[..i + 1], thresholds),
  })
}

fn judge_frost(days: [Weather], thresholds: Thresholds) -> Answer {
  claim result == frost_in(days, thresholds)

  froze = days.any(day => day.seen.low_c is some(low) and low <= thresholds.frost_c)
  weather.answer(froze, days.all(day => day.saw_every_temperature()))
}

fn judge_rain(days: [Weather], thresholds: Thresholds) -> Answer {
  claim result == rain_in(days, thresholds)

  weather.answer(rain_seen(days) > thresholds.rain_mm, days.all(day => day.saw_all_rain()))
}

fn rain_seen(days: [Weather]) -> Amount {
  claim result.units == rainfall(days)

  var total: Amount = 0
  for day in days {
    if day.seen.rain_mm is some(fallen) { total += fallen }
  }

  total
}

// ## Counting the answers

pub data Counts { yes: Int, no: Int, unknown: Int }
pub data Tally { frost: Counts, rain: Counts }
pub Tally is Json

// Each answer is counted as what it is, so an unknown is never counted as a no.
pub spec fn are_counts_of(counts: Counts, answers: [Answer]) -> Bool {
  counts.yes == answers.count_of(:yes)
    and counts.no == answers.count_of(:no)
    and counts.unknown == answers.count_of(:unknown)
}

pub fn tally(all: [Answers]) -> Tally {
  claim are_counts_of(result.frost, all.map(one => one.frost))
  claim are_counts_of(result.rain, all.map(one => one.rain))

  Tally { frost: count(all.map(one => one.frost)), rain: count(all.map(one => one.rain)) }
}

fn count(answers: [Answer]) -> Counts {
  claim result.yes + result.no + result.unknown == answers.size

  Counts {
    yes: answers.count(answer => answer is :yes),
    no: answers.count(answer => answer is :no),
    unknown: answers.count(answer => answer is :unknown),
  }
}
