// What a station sends, and the checks that turn it into readings.
import error
import json { Json }
import sql { Row }
import time
import zone { Zone }
import ./calendar { Day }
import ./units { Amount, Celsius, Degrees, Hectopascals, Millimeters }
import ./weather { Values }

// A reading is about the `minutes` that end at `at`, so its rain is what fell in those.
pub data Reading is Json, Row { at: Moment, minutes: Int, values: Values }

// A longer reading could miss a night's frost.
type Interval = Int where 1 <= it <= 60

// These are floats because a station that converts its units sends many decimal places.
data Sent {
  at: Moment,
  temperature_c: F64? = none,
  pressure_hpa: F64? = none,
  wind_deg: F64? = none,
  calm: Bool? = none,
  rain_mm: F64? = none,
}

const max_readings = 10_000
const max_days = 500
const max_clock_error = 10m

type Batch = List<Sent> where it.size <= max_readings

pub data Upload { interval_minutes: Interval, readings: Batch }
pub Upload is Json

// The readings, and each day that has one of them.
pub data Checked { readings: List<Reading>, days: List<Day> }

spec fn is_rounded_from(value: Amount?, sent: F64?) -> Bool {
  match sent {
    none => value is none
    some(number) => value is not none and value == Amount.from_float(number, :half_even)
  }
}

spec fn are_values_of(values: Values, sent: Sent) -> Bool {
  is_rounded_from(values.temperature_c, sent.temperature_c)
    and is_rounded_from(values.pressure_hpa, sent.pressure_hpa)
    and is_rounded_from(values.wind_deg, sent.wind_deg)
    and is_rounded_from(values.rain_mm, sent.rain_mm)
    and values.calm == (sent.calm is some(true))
}

pub fn Upload.check(self, local: Zone, now: Moment) -> Checked {
  // Each reading is the one that was sent, so what it left out is missing and isn't zero.
  claim if succeeds {
    result.readings.size == @readings.size and every i, reading in result.readings {
      reading.at == @readings[i].at
        and reading.minutes == @interval_minutes
        and are_values_of(reading.values, @readings[i])
    }
  }

  // Only the listed days are summed up again, so a reading outside them would leave a stale
  // summary. And one that crossed midnight would have minutes in two days.
  claim if succeeds {
    every reading in result.readings {
      any day in result.days {
        day.start <= reading.at - 1m * reading.minutes < reading.at <= day.end
      }
    }
  }

  var readings = List<Reading>(), times = Set<Moment>(), days = Set<Day>()
  for index, sent in @readings {
    field = "readings[{index}]"
    if times.has(sent.at) {
      fail refusal("{field}.at", "is the time of another reading too")
    }

    times.add(sent.at)
    days.add(day_of(sent.at, @interval_minutes, local, now, "{field}.at"))
    readings.push(Reading { at: sent.at, minutes: @interval_minutes, values: sent.values(field) })
  }

  if days.size > max_days {
    fail refusal("readings", "must be on at most {max_days} days")
  }

  Checked { readings, days: days.keys() }
}

// Keeps the readings at those times, and the days that have one of them.
pub fn Checked.only_at(self, times: Set<Moment>) -> Checked {
  claim every reading in result.readings { @readings.has(reading) and times.has(reading.at) }
  claim every reading in @readings {
    if times.has(reading.at) { result.readings.has(reading) }
  }

  // No summary goes stale, and no day is counted if nothing is saved in it.
  claim every day in result.days { @days.has(day) }
  claim every day in @days {
    result.days.has(day) == any reading in result.readings { day.start < reading.at <= day.end }
  }

  readings = @readings.filter(reading => times.has(reading.at))
  days = @days.filter(day => readings.any(reading => day.start < reading.at <= day.end))
  Checked { readings, days }
}

fn refusal(field: Str, take reason: error.Sentence) -> error.Error {
  error.with_field(error.bad_request(reason), field)
}

fn day_of(at: Moment, minutes: Interval, local: Zone, now: Moment, field: Str) -> Day {
  claim if succeeds { result.start <= at - 1m * minutes < at <= result.end }

  if at > now + max_clock_error { fail refusal(field, "is in the future") }

  start = at - 1m * minutes
  if local.to_local(start).date.year < calendar.first_year {
    fail refusal(field, "is before {calendar.first_year}")
  }

  day = calendar.day_at(local, start)
  late = at - (day.start + 1m * day.minutes_until(at))
  if late != 0s {
    fail refusal(field, not_a_whole_minute(local.to_local(at).time, late))
  }

  // There would be no telling on which day its rain fell.
  if at > day.end {
    fail refusal(field, "ends an interval that crosses the station's midnight")
  }

  day
}

// `late` is how long after one of its day's whole minutes the time is.
fn not_a_whole_minute(clock: time.TimeOfDay, late: Duration) -> error.Sentence {
  var shown: error.Sentence =
    "{two_digits(clock.hour)}:{two_digits(clock.minute)}:{two_digits(clock.second)}"
  if late != late.round_down(1s) { shown = "{shown} and a fraction of a second" }
  rule: error.Sentence = "must be a whole minute by the station's clock, which read {shown}"

  // A day's minutes count from its start, whatever happens to the clock.
  second = (clock.second - late.seconds()).floor_mod(60)
  if second == 0 { return rule }
  "{rule}, but the clock moved by part of a minute, so that day's minutes end at second {second}"
}

// A Sentence can't take the Text that `zero_pad` makes.
fn two_digits(number: Int) -> error.Sentence { "{number / 10}{number % 10}" }

fn Sent.values(self, field: Str) -> Values {
  calm = @calm else false
  if calm and @wind_deg is not none { fail refusal("{field}.wind_deg", "can't go with a calm") }

  Values {
    temperature_c: rounded(@temperature_c, "{field}.temperature_c", amount => Celsius.of(amount)),
    pressure_hpa: rounded(@pressure_hpa, "{field}.pressure_hpa", amount => Hectopascals.of(amount)),
    wind_deg: rounded(@wind_deg, "{field}.wind_deg", amount => Degrees.of(amount)),
    calm,
    rain_mm: rounded(@rain_mm, "{field}.rain_mm", amount => Millimeters.of(amount)),
  }
}

fn rounded<T: Plain>(sent: F64?, field: Str, in_range: fn(Amount) -> T?) -> T? {
  // What's missing stays missing, and a bad value is refused and not dropped.
  claim if succeeds { (result is none) == (sent is none) }

  if Amount.from_float(try sent, :half_even) is some(amount) and in_range(amount) is some(value) {
    return value
  }

  fail refusal(field, "is out of range, so leave it out if it wasn't measured")
}
