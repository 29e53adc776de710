// Sums up one day's readings. A day only has a value for a measure if that was measured in every
// minute of it, since anything else would be a guess about the gap. What its readings did show is
// kept apart, in `seen`.
import json { Json }
import sql { Row }
import time { Date }
import ./compass { Breeze }
import ./units { Amount, Celsius, Degrees, Hectopascals, Millimeters }

// What the sensors said. A value that's none wasn't measured.
pub data Values is Row {
  temperature_c: Celsius? = none,
  pressure_hpa: Hectopascals? = none,
  wind_deg: Degrees? = none,
  calm: Bool = false,  // The vane was working, and there was no wind to have a direction.
  rain_mm: Millimeters? = none,
}

pub Values is Json { writes_null = true }

// A reading, placed in its day by the minutes since the day began.
pub data Sample { from: Int, to: Int, values: Values } where 0 <= from < to

pub type Answer = yes | no | unknown
pub Answer is Json
pub Answer is Row

// A variable wind is one whose directions cancel out, and an unknown one has a gap.
pub type Wind = unknown | calm | variable | prevailing
pub Wind is Json
pub Wind is Row

// What a day's readings showed, whatever gaps they have. A value is none if no reading had it.
pub data Seen {
  low_c: Celsius? = none,
  high_c: Celsius? = none,
  rain_mm: Amount? = none,
  temperature_minutes: Int = 0,
  rain_minutes: Int = 0,
}

pub Seen is Json { writes_null = true }
pub Seen is Row { rain_mm as "seen_rain_mm" }

// The defaults are those of a day with no readings.
pub data Weather is Row {
  temperature_c: Amount? = none,       // The mean.
  pressure_trend_hpa: Amount? = none,  // The last reading less the first.
  wind: Wind = :unknown,
  wind_deg: Degrees? = none,  // The prevailing direction.
  rain_mm: Amount? = none,    // The total.
  frost: Answer = :unknown,
  rain: Answer = :unknown,
  seen: Seen = Seen {},
} where (wind is :prevailing) == (wind_deg is not none)

pub Weather is Json { writes_null = true }

// A mean or a total shows that there was no gap, however long the day was. But a day that an
// upgrade had to leave as it was can have those with nothing seen, and it counts as unmeasured.
pub fn Weather.saw_every_temperature(self) -> Bool {
  @temperature_c is not none and @seen.low_c is not none
}

pub fn Weather.saw_all_rain(self) -> Bool { @rain_mm is not none and @seen.rain_mm is not none }

pub data DayWeather is Json, Row { date: Date, weather: Weather }

// A day's samples, in order and with no minute in two of them. A day isn't always 1,440 minutes
// long, since clocks change.
pub data DayLog { minutes: Int, samples: List<Sample> } where fits(minutes, samples)

pub fn fits(minutes: Int, samples: [Sample]) -> Bool {
  minutes > 0
    and samples.all(sample => sample.to <= minutes)
    and every i in 1..samples.size { samples[i - 1].to <= samples[i].from }
}

// So no minute's rain is in a day's total twice.
pub proof fn no_minute_is_in_two_samples(log: DayLog) {
  claim every j in 0..log.samples.size {
    every i in 0..j { log.samples[i].to <= log.samples[j].from }
  }
}

pub type Sensor = thermometer | barometer | vane | gauge

fn Values.has(self, sensor: Sensor) -> Bool {
  match sensor {
    :thermometer => @temperature_c is not none
    :barometer => @pressure_hpa is not none
    :vane => @wind_deg is not none or @calm
    :gauge => @rain_mm is not none
  }
}

// This is kept apart from `Values.has`, so that a slip there can't change what the claims say.
pub spec fn is_silent(sensor: Sensor, values: Values) -> Bool {
  match sensor {
    :thermometer => values.temperature_c is none
    :barometer => values.pressure_hpa is none
    :vane => values.wind_deg is none and not values.calm
    :gauge => values.rain_mm is none
  }
}

pub spec fn was_measured(samples: [Sample], sensor: Sensor, minute: Int) -> Bool {
  any sample in samples {
    sample.from <= minute < sample.to and not is_silent(sensor, sample.values)
  }
}

pub spec fn has_no_gap(log: DayLog, sensor: Sensor) -> Bool {
  every minute in 0..log.minutes { was_measured(log.samples, sensor, minute) }
}

spec fn was_calm(samples: [Sample], minute: Int) -> Bool {
  any sample in samples {
    sample.from <= minute < sample.to and sample.values.calm and sample.values.wind_deg is none
  }
}

fn DayLog.is_complete(self, sensor: Sensor) -> Bool {
  claim result == has_no_gap(self, sensor)
  claim if result {
    every sample in @samples { sample.values.has(sensor) }
  }

  claim if result { @samples.sum(sample => sample.to - sample.from) == @minutes }

  var reached = 0
  for at, sample in @samples {
    invariant 0 <= reached <= @minutes and every i in 0..at { @samples[i].to <= reached }
    invariant reached == if at == 0 { 0 } else { @samples[at - 1].to }
    invariant every minute in 0..reached { was_measured(@samples, sensor, minute) }

    if sample.from != reached or not sample.values.has(sensor) { return false }

    reached = sample.to
  }

  reached == @minutes
}

// These two are in thousandths, and leave out a sample that lacks the value.
spec fn degree_minutes(samples: [Sample]) -> Int {
  samples.sum(sample => (sample.values.temperature_c?.units else 0) * (sample.to - sample.from))
}

pub spec fn rainfall(samples: [Sample]) -> Int {
  samples.sum(sample => sample.values.rain_mm?.units else 0)
}

spec fn is_lowest(low: Celsius?, samples: [Sample]) -> Bool {
  least = low else return every sample in samples { sample.values.temperature_c is none }
  (any sample in samples { sample.values.temperature_c == least }) and every sample in samples {
    if sample.values.temperature_c is some(celsius) { least <= celsius }
  }
}

spec fn is_highest(high: Celsius?, samples: [Sample]) -> Bool {
  most = high else return every sample in samples { sample.values.temperature_c is none }
  (any sample in samples { sample.values.temperature_c == most }) and every sample in samples {
    if sample.values.temperature_c is some(celsius) { celsius <= most }
  }
}

spec fn minutes_with(samples: [Sample], sensor: Sensor) -> Int {
  samples.sum(sample => if is_silent(sensor, sample.values) { 0 } else { sample.to - sample.from })
}

spec fn is_seen_in(seen: Seen, samples: [Sample]) -> Bool {
  is_lowest(seen.low_c, samples)
    and is_highest(seen.high_c, samples)
    and (seen.rain_mm is none) == (every sample in samples { sample.values.rain_mm is none })
    and (seen.rain_mm?.units else 0) == rainfall(samples)
    and seen.temperature_minutes == minutes_with(samples, :thermometer)
    and seen.rain_minutes == minutes_with(samples, :gauge)
}

// This is all that the judging of what followed a stretch relies on.
pub spec fn shows_what_was_seen(day: Weather, log: DayLog) -> Bool {
  is_seen_in(day.seen, log.samples)
    and (day.temperature_c is not none and day.seen.low_c is not none)
      == has_no_gap(log, :thermometer)
    and (day.rain_mm is not none and day.seen.rain_mm is not none) == has_no_gap(log, :gauge)
}

pub fn summarize(log: DayLog) -> Weather {
  // A gap never passes for a measurement.
  claim if result.temperature_c is not none or result.frost is :no { has_no_gap(log, :thermometer) }
  claim if result.pressure_trend_hpa is not none { has_no_gap(log, :barometer) }
  claim if result.wind is not :unknown { has_no_gap(log, :vane) }
  claim if result.rain_mm is not none or result.rain is :no { has_no_gap(log, :gauge) }

  // A day without gaps gets its answers.
  claim if has_no_gap(log, :thermometer) { result.frost is not :unknown }
  claim if has_no_gap(log, :vane) { result.wind is not :unknown }
  claim if has_no_gap(log, :gauge) { result.rain is not :unknown }

  // It gets its values too. The mean is over its minutes, to the nearest thousandth.
  claim if has_no_gap(log, :thermometer) {
    result.temperature_c is some(mean)
      and 2 * (mean.units * log.minutes - degree_minutes(log.samples)).abs() <= log.minutes
  }

  claim if has_no_gap(log, :barometer) {
    log.samples.first()?.values.pressure_hpa is some(first)
      and log.samples.last()?.values.pressure_hpa is some(last)
      and result.pressure_trend_hpa is some(trend)
      and first + trend == last
  }

  claim if has_no_gap(log, :vane) { result.wind_deg == compass.prevailing(log.breezes()) }
  claim (result.wind is :calm) == every minute in 0..log.minutes { was_calm(log.samples, minute) }

  claim if has_no_gap(log, :gauge) {
    result.rain_mm is some(total) and total.units == rainfall(log.samples)
  }

  // A day never contradicts itself, by being dry with some rain or frost-free with a freezing mean.
  claim if result.rain_mm is some(total) { (result.rain is :no) == (total == 0) }
  claim if result.frost is :no { result.temperature_c is some(mean) and mean > 0 }

  // Frost and rain are reported just when they were seen, even on a day with gaps.
  claim (result.frost is :yes) == any sample in log.samples {
    sample.values.temperature_c is some(celsius) and celsius <= 0
  }

  claim (result.rain is :yes)
    == any sample in log.samples { sample.values.rain_mm is some(fallen) and fallen > 0 }

  claim shows_what_was_seen(result, log)

  froze = log.samples.any(sample => sample.values.temperature_c is some(celsius) and celsius <= 0)
  rained = log.samples.any(sample => sample.values.rain_mm is some(fallen) and fallen > 0)
  wind_deg = log.prevailing_wind()
  seen = log.seen()
  Weather {
    temperature_c: log.mean_temperature(),
    pressure_trend_hpa: log.pressure_trend(),
    wind: log.wind(has_direction: wind_deg is not none),
    wind_deg,
    rain_mm: if log.is_complete(:gauge) { seen.rain_mm } else { none },
    frost: answer(froze, log.is_complete(:thermometer)),
    rain: answer(rained, log.is_complete(:gauge)),
    seen,
  }
}

pub table answer(was_seen: Bool, is_complete: Bool) -> Answer {
  true  | _     => :yes
  false | true  => :no
  false | false => :unknown
}

fn Sample.minutes(self) -> Int { @to - @from }

fn DayLog.mean_temperature(self) -> Amount? {
  claim (result is not none) == has_no_gap(self, :thermometer)
  claim if result is some(mean) {
    2 * (mean.units * @minutes - degree_minutes(@samples)).abs() <= @minutes
  }

  if not @is_complete(:thermometer) { return none }

  var total: Amount = 0
  for sample in @samples {
    total += (try sample.values.temperature_c) * sample.minutes()
  }

  total.div(@minutes, :half_even)
}

fn DayLog.pressure_trend(self) -> Amount? {
  if not @is_complete(:barometer) { return none }

  pressures = @samples.filter_map(sample => sample.values.pressure_hpa)
  (try pressures.last()) - (try pressures.first())
}

fn DayLog.prevailing_wind(self) -> Degrees? {
  if not @is_complete(:vane) { return none }

  compass.prevailing(@breezes())
}

fn DayLog.wind(self, has_direction: Bool) -> Wind {
  claim (result is :unknown) == not has_no_gap(self, :vane)
  claim (result is :calm) == every minute in 0..@minutes { was_calm(@samples, minute) }

  if not @is_complete(:vane) { return :unknown }

  if @samples.first_where(sample => sample.values.wind_deg is not none) is some(windy) {
    proof no_minute_is_in_two_samples(self)
    prove not was_calm(@samples, windy.from)
    return if has_direction { :prevailing } else { :variable }
  }

  :calm
}

fn DayLog.breezes(self) -> List<Breeze> {
  // Each direction counts for as long as it was read, so a calm isn't a wind from the north.
  claim every direction: Degrees {
    result.sum(breeze => if breeze.direction == direction { breeze.minutes } else { 0 })
      == @samples.sum(sample => if sample.values.wind_deg == direction {
        sample.to - sample.from
      } else {
        0
      })
  }

  @samples.filter_map(sample => {
    sample.values.wind_deg.map(direction => Breeze { direction, minutes: sample.minutes() })
  })
}

fn DayLog.seen(self) -> Seen {
  claim is_seen_in(result, @samples)

  temperatures = @samples.filter_map(sample => sample.values.temperature_c)
  Seen {
    low_c: temperatures.min(),
    high_c: temperatures.max(),
    rain_mm: @rain_seen(),
    temperature_minutes: @minutes_measured(:thermometer),
    rain_minutes: @minutes_measured(:gauge),
  }
}

fn DayLog.rain_seen(self) -> Amount? {
  if not @samples.any(sample => sample.values.has(:gauge)) { return none }

  var total: Amount = 0
  for sample in @samples {
    if sample.values.rain_mm is some(fallen) { total += fallen }
  }

  total
}

fn DayLog.minutes_measured(self, sensor: Sensor) -> Int {
  @samples.sum(sample => if sample.values.has(sensor) { sample.minutes() } else { 0 })
}
