// What the answers mean in terms of the readings, and why a gap can't reverse one.
part of aftermath

// A day that isn't on record has a log with no samples.
spec fn are_summaries_of(days: [Weather], logs: [DayLog]) -> Bool {
  days.size == logs.size and every i, log in logs { weather.shows_what_was_seen(days[i], log) }
}

pub proof fn a_day_off_record_has_no_readings(log: DayLog) {
  require log.samples.is_empty()
  claim weather.shows_what_was_seen(Weather {}, log)
}

spec fn fell_to(logs: [DayLog], limit: Amount) -> Bool {
  any log in logs {
    any sample in log.samples {
      sample.values.temperature_c is some(celsius) and celsius <= limit
    }
  }
}

spec fn all_rain(logs: [DayLog]) -> Int { logs.sum(log => weather.rainfall(log.samples)) }

spec fn have_no_gap(logs: [DayLog], sensor: Sensor) -> Bool {
  every log in logs { weather.has_no_gap(log, sensor) }
}

pub proof fn answers_follow_from_the_readings(
  days: [Weather],
  logs: [DayLog],
  thresholds: Thresholds,
) {
  require are_summaries_of(days, logs)
  claim has_every_temperature(days) == have_no_gap(logs, :thermometer)
  claim has_all_rain(days) == have_no_gap(logs, :gauge)
  claim rainfall(days) == all_rain(logs)

  claim (frost_in(days, thresholds) is :yes) == fell_to(logs, thresholds.frost_c)
  claim (frost_in(days, thresholds) is :no)
    == (not fell_to(logs, thresholds.frost_c) and have_no_gap(logs, :thermometer))
  claim (rain_in(days, thresholds) is :yes) == (all_rain(logs) > thresholds.rain_mm.units)
  claim (rain_in(days, thresholds) is :no)
    == (all_rain(logs) <= thresholds.rain_mm.units and have_no_gap(logs, :gauge))
}

// Whether a sample is gone, or has been replaced by one that lacks the sensor's value.
spec fn has_lost(left: DayLog, had: DayLog, at: Size, sensor: Sensor) -> Bool {
  if at >= had.samples.size or left.minutes != had.minutes { return false }
  if left.samples == had.samples.without(at) { return true }

  blank = left.samples.get(at) else return false
  left.samples == had.samples.with_item_at(at, blank) and weather.is_silent(sensor, blank.values)
}

proof fn a_loss_leaves_a_gap(left: DayLog, had: DayLog, at: Size, sensor: Sensor) {
  require has_lost(left, had, at, sensor)
  claim not weather.has_no_gap(left, sensor)

  // No other sample covers the lost one's first minute.
  weather.no_minute_is_in_two_samples(had)
  prove not weather.was_measured(left.samples, sensor, had.samples[at].from)
}

spec fn is_same_or_unknown(now: Answer, before: Answer) -> Bool { now == before or now is :unknown }

// An unknown stays unknown, so the same goes for losing any number of readings.
pub proof fn losing_a_reading_never_reverses_an_answer(
  before: [Weather],
  now: [Weather],
  logs: [DayLog],
  day: Size,
  left: DayLog,
  at: Size,
  thresholds: Thresholds,
) {
  require day < logs.size
  require are_summaries_of(before, logs), are_summaries_of(now, logs.with_item_at(day, left))
  claim if has_lost(left, logs[day], at, :thermometer) {
    is_same_or_unknown(frost_in(now, thresholds), frost_in(before, thresholds))
  }

  claim if has_lost(left, logs[day], at, :gauge) {
    is_same_or_unknown(rain_in(now, thresholds), rain_in(before, thresholds))
  }

  spec rest = logs.with_item_at(day, left)
  answers_follow_from_the_readings(before, logs, thresholds)
  answers_follow_from_the_readings(now, rest, thresholds)
  if has_lost(left, logs[day], at, :thermometer) {
    a_loss_leaves_a_gap(left, logs[day], at, :thermometer)
  }

  if has_lost(left, logs[day], at, :gauge) { a_loss_leaves_a_gap(left, logs[day], at, :gauge) }
}
