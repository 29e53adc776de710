// Compares two days, one measure at a time.
import json { Json }
import sql { Row }
import ./compass
import ./units { Amount }
import ./weather { DayLog, Weather, Wind }

pub type Measure = temperature_c | pressure_trend_hpa | wind_deg | rain_mm

pub type Tolerance = Amount where 0 <= it <= 10_000

// A measure with no tolerance isn't compared at all, as when a station has no vane.
pub data Tolerances is Row {
  temperature_c: Tolerance? = none,
  pressure_trend_hpa: Tolerance? = none,
  wind_deg: Tolerance? = none,
  rain_mm: Tolerance? = none,
}

pub Tolerances is Json { writes_null = true }

pub fn Tolerances.get(self, measure: Measure) -> Tolerance? {
  match measure {
    :temperature_c => @temperature_c
    :pressure_trend_hpa => @pressure_trend_hpa
    :wind_deg => @wind_deg
    :rain_mm => @rain_mm
  }
}

pub type Verdict = agrees | differs | missing

pub data Winds { now: Wind, then: Wind }

// One measure of a past day, set beside the day that it's being matched with.
pub data Comparison {
  measure: Measure,
  now: Amount?,
  then: Amount?,
  winds: Winds?,        // Only the wind's comparison has these.
  difference: Amount?,  // Positive if the past day's was higher, or further clockwise.
  tolerance: Tolerance,
  verdict: Verdict,
}

// ## What a comparison has to say

spec fn lacks(day: Weather, measure: Measure) -> Bool {
  match measure {
    :temperature_c => day.temperature_c is none
    :pressure_trend_hpa => day.pressure_trend_hpa is none
    :wind_deg => day.wind is :unknown
    :rain_mm => day.rain_mm is none
  }
}

// Whether going from `now` by `by` reaches `then`. Wind goes the short way around.
spec fn is_difference(by: Amount, now: Amount, then: Amount, measure: Measure) -> Bool {
  if measure is not :wind_deg { return now + by == then }
  -180 < by <= 180 and (now + by == then or now + by == then + 360 or now + by == then - 360)
}

// Winds that were measured and aren't both directions are 0° or 180° apart.
pub spec fn thousandths_apart(one: Comparison) -> Int? {
  if one.difference is some(by) { return max(by.units, -by.units) }

  Winds { now, then } = try one.winds
  if now is :unknown or then is :unknown { return none }
  if now == then { 0 } else { 180_000 }
}

// Whether its difference and its verdict follow from the values and the winds that it shows.
spec fn is_judged_fairly(one: Comparison) -> Bool {
  (if one.now is some(now) and one.then is some(then) {
    one.difference is some(by) and is_difference(by, now, then, one.measure)
  } else {
    one.difference is none
  })
    and match thousandths_apart(one) {
      none => one.verdict is :missing
      some(by) => one.verdict == if by <= one.tolerance.units { :agrees } else { :differs }
    }
}

spec fn shows_winds(one: Comparison, now: Wind, then: Wind) -> Bool {
  if one.measure is not :wind_deg { return one.winds is none }
  one.winds == Winds { now, then }
}

// Whether the measure is compared once, with just these values, or not at all if it has no
// tolerance.
spec fn compares(
  all: [Comparison],
  measure: Measure,
  now: Amount?,
  then: Amount?,
  tolerance: Tolerance?,
) -> Bool {
  all.count(one => one.measure == measure) == Int(tolerance is not none) and every one in all {
    if one.measure == measure {
      one.now == now and one.then == then and tolerance == one.tolerance
    }
  }
}

// This names each field itself, so that a slip in `value_of` or `Tolerances.get` can't hide in it.
pub spec fn are_comparisons_of(
  all: [Comparison],
  now: Weather,
  then: Weather,
  allowed: Tolerances,
) -> Bool {
  compares(all, :temperature_c, now.temperature_c, then.temperature_c, allowed.temperature_c)
    and compares(
      all, :pressure_trend_hpa, now.pressure_trend_hpa, then.pressure_trend_hpa,
      allowed.pressure_trend_hpa,
    )
    and compares(all, :wind_deg, now.wind_deg, then.wind_deg, allowed.wind_deg)
    and compares(all, :rain_mm, now.rain_mm, then.rain_mm, allowed.rain_mm)
    and every one in all {
      shows_winds(one, now.wind, then.wind) and is_judged_fairly(one)
    }
}

// ## Comparing

pub fn compare_days(now: Weather, then: Weather, tolerances: Tolerances) -> List<Comparison> {
  claim are_comparisons_of(result, now, then, tolerances)

  // What either day lacks is reported as missing, and isn't filled in or passed over.
  claim every one in result {
    (one.verdict is :missing) == (lacks(now, one.measure) or lacks(then, one.measure))
  }

  claim result.size == Measure.all.count(measure => tolerances.get(measure) is not none)

  Measure.all.filter_map(measure => compare(now, then, measure, try tolerances.get(measure)))
}

fn compare(now: Weather, then: Weather, measure: Measure, tolerance: Tolerance) -> Comparison {
  // A value that's missing on either side, or on both, has no difference and doesn't agree.
  claim (result.difference is none) == (result.now is none or result.then is none)
  claim (result.verdict is :missing) == (lacks(now, measure) or lacks(then, measure))
  claim (result.verdict is :agrees)
    == (thousandths_apart(result) is some(by) and by <= tolerance.units)

  claim if measure is not :wind_deg and result.now is some(a) and result.then is some(b) {
    result.difference is some(by) and a + by == b
  }

  claim if measure is :wind_deg and now.wind_deg is some(a) and then.wind_deg is some(b) {
    result.difference == compass.turn(a, b)
  }

  winds = if measure is :wind_deg { Winds { now: now.wind, then: then.wind } } else { none }
  difference = subtract(now, then, measure)
  Comparison {
    measure,
    now: value_of(now, measure),
    then: value_of(then, measure),
    winds,
    difference,
    tolerance,
    verdict: judge(amount_apart(difference, winds), tolerance),
  }
}

// In the measure's own unit, or none if either side has a gap. This decides both the verdict and
// the ranking.
pub fn amount_apart(difference: Amount?, winds: Winds?) -> Amount? {
  if difference is some(by) { return by.abs() }

  Winds { now, then } = try winds
  if now is :unknown or then is :unknown { none } else if now == then { 0 } else { 180 }
}

fn judge(apart: Amount?, tolerance: Tolerance) -> Verdict {
  by = apart else return :missing
  if by <= tolerance { :agrees } else { :differs }
}

fn value_of(day: Weather, measure: Measure) -> Amount? {
  match measure {
    :temperature_c => day.temperature_c
    :pressure_trend_hpa => day.pressure_trend_hpa
    :wind_deg => day.wind_deg
    :rain_mm => day.rain_mm
  }
}

fn subtract(now: Weather, then: Weather, measure: Measure) -> Amount? {
  if measure is :wind_deg { return compass.turn(try now.wind_deg, try then.wind_deg) }
  (try value_of(then, measure)) - (try value_of(now, measure))
}

// ## What a verdict says about the readings

spec fn was_measured_all_day(log: DayLog, measure: Measure) -> Bool {
  match measure {
    :temperature_c => weather.has_no_gap(log, :thermometer)
    :pressure_trend_hpa => weather.has_no_gap(log, :barometer)
    :wind_deg => weather.has_no_gap(log, :vane)
    :rain_mm => weather.has_no_gap(log, :gauge)
  }
}

// Whatever the weather was, a comparison is missing just when a day's readings have a gap in it.
pub proof fn only_a_gap_is_missing(now: DayLog, then: DayLog, tolerances: Tolerances) {
  claim if weather.summarize(now) returns a
      and weather.summarize(then) returns b
      and compare_days(a, b, tolerances) returns all {
    every one in all {
      (one.verdict is not :missing)
        == (was_measured_all_day(now, one.measure) and was_measured_all_day(then, one.measure))
    }
  }
}

pub proof fn what_was_measured_agrees_with_its_twin(log: DayLog, tolerances: Tolerances) {
  claim if weather.summarize(log) returns day and compare_days(day, day, tolerances) returns all {
    every one in all {
      (one.verdict is :agrees) == was_measured_all_day(log, one.measure)
    }
  }
}

// ## A comparison in a reply

// Whatever's missing is null, but the winds are left out of any other measure's comparison.
pub data ComparisonJson {
  measure: Measure,
  now: Amount?,
  then: Amount?,
  now_wind: Wind??,
  then_wind: Wind??,
  difference: Amount?,
  tolerance: Tolerance,
  verdict: Verdict,
}

pub ComparisonJson is Json { writes_null = true }

pub Comparison is StandIn {
  fn stand_in(self) -> ComparisonJson {
    ComparisonJson {
      measure: @measure,
      now: @now,
      then: @then,
      now_wind: @winds.map(winds => some(winds.now)),
      then_wind: @winds.map(winds => some(winds.then)),
      difference: @difference,
      tolerance: @tolerance,
      verdict: @verdict,
    }
  }

  // A comparison is only ever sent, so there's none to read.
  fn from_stand_in(take _: ComparisonJson) -> Comparison? { none }
}
