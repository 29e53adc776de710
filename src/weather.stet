// Sums up one day's readings. A day only has a value for a measure if that was measured in every
// minute of it, since anything else would be a guess about the gap.
import json { Json }
import sql { Row }
import time { Date }
import ./compass { Breeze }
import ./units { Amount, Celsius, Degrees, Hectopascals, Millimeters }

// What the sensors said. A value that's none wasn't measured.
pub data Values is Row {
  temperature_c: Celsius? = none,
  pressure_hpa: Hectopascals? = none,
  wind_deg: Degrees? = none,
  calm: Bool = false,  // The vane was working, and there was no wind to have a direction.
  rain_mm: Millimeters? = none,
}

pub Values is Json { writes_null = true }

// A reading, placed in its day by the minutes since the day began.
pub data Sample { from: Int, to: Int, values: Values } where 0 <= from < to

pub type Answer = yes | no | unknown
pub Answer is Json
pub Answer is Row

// The defaults are those of a day with no readings.
pub data Weather is Row {
  temperature_c: Amount? = none,       // The mean.
  pressure_trend_hpa: Amount? = none,  // The last reading less the first.
  wind_deg: Degrees? = none,           // The prevailing direction.
  rain_mm: Amount? = none,             // The total.
  frost: Answer = :unknown,
  rain: Answer = :unknown,
}

pub Weather is Json { writes_null = true }

pub data DayWeather is Json, Row { date: Date, weather: Weather }

// A day's samples, in order and with no minute in two of them. A day isn't always 1,440 minutes
// long, since clocks change.
pub data DayLog { minutes: Int, samples: List<Sample> } where fits(minutes, samples)

pub fn fits(minutes: Int, samples: [Sample]) -> Bool {
  minutes > 0
    and samples.all(sample => sample.to <= minutes)
    and every i in 1..samples.size { samples[i - 1].to <= samples[i].from }
}

type Sensor = thermometer | barometer | vane | gauge

fn Values.has(self, sensor: Sensor) -> Bool {
  match sensor {
    :thermometer => @temperature_c is not none
    :barometer => @pressure_hpa is not none
    :vane => @wind_deg is not none or @calm
    :gauge => @rain_mm is not none
  }
}

spec fn was_measured(samples: [Sample], sensor: Sensor, minute: Int) -> Bool {
  any sample in samples {
    sample.from <= minute < sample.to and sample.values.has(sensor)
  }
}

spec fn has_no_gap(log: DayLog, sensor: Sensor) -> Bool {
  every minute in 0..log.minutes { was_measured(log.samples, sensor, minute) }
}

fn DayLog.is_complete(self, sensor: Sensor) -> Bool {
  claim result == has_no_gap(self, sensor)

  var reached = 0
  for at, sample in @samples {
    invariant 0 <= reached <= @minutes and every i in 0..at { @samples[i].to <= reached }
    invariant reached == if at == 0 { 0 } else { @samples[at - 1].to }
    invariant every minute in 0..reached { was_measured(@samples, sensor, minute) }

    if sample.from != reached or not sample.values.has(sensor) { return false }

    reached = sample.to
  }

  reached == @minutes
}

pub fn summarize(log: DayLog) -> Weather {
  // A gap never passes for a measurement.
  claim if result.temperature_c is not none or result.frost is :no { has_no_gap(log, :thermometer) }
  claim if result.pressure_trend_hpa is not none { has_no_gap(log, :barometer) }
  claim if result.wind_deg is not none { has_no_gap(log, :vane) }
  claim if result.rain_mm is not none or result.rain is :no { has_no_gap(log, :gauge) }

  // A day without gaps gets its answers.
  claim if has_no_gap(log, :thermometer) { result.frost is not :unknown }
  claim if has_no_gap(log, :gauge) { result.rain is not :unknown }

  // Frost and rain are reported just when they were seen, even on a day with gaps.
  claim (result.frost is :yes) == any sample in log.samples {
    sample.values.temperature_c is some(celsius) and celsius <= 0
  }

  claim (result.rain is :yes)
    == any sample in log.samples { sample.values.rain_mm is some(fallen) and fallen > 0 }

  froze = log.samples.any(sample => sample.values.temperature_c is some(celsius) and celsius <= 0)
  rained = log.samples.any(sample => sample.values.rain_mm is some(fallen) and fallen > 0)
  Weather {
    temperature_c: log.mean_temperature(),
    pressure_trend_hpa: log.pressure_trend(),
    wind_deg: log.prevailing_wind(),
    rain_mm: log.total_rain(),
    frost: answer(froze, log.is_complete(:thermometer)),
    rain: answer(rained, log.is_complete(:gauge)),
  }
}

table answer(was_seen: Bool, is_complete: Bool) -> Answer {
  true  | _     => :yes
  false | true  => :no
  false | false => :unknown
}

fn Sample.minutes(self) -> Int { @to - @from }

fn DayLog.mean_temperature(self) -> Amount? {
  if not @is_complete(:thermometer) { return none }

  var total: Amount = 0
  for sample in @samples {
    total += (try sample.values.temperature_c) * sample.minutes()
  }

  total.div(@minutes, :half_even)
}

fn DayLog.pressure_trend(self) -> Amount? {
  if not @is_complete(:barometer) { return none }

  pressures = @samples.filter_map(sample => sample.values.pressure_hpa)
  (try pressures.last()) - (try pressures.first())
}

fn DayLog.prevailing_wind(self) -> Degrees? {
  if not @is_complete(:vane) { return none }

  compass.prevailing(@samples.filter_map(sample => {
    sample.values.wind_deg.map(direction => Breeze { direction, minutes: sample.minutes() })
  }))
}

fn DayLog.total_rain(self) -> Amount? {
  if not @is_complete(:gauge) { return none }

  var total: Amount = 0
  for sample in @samples { total += try sample.values.rain_mm }
  total
}
