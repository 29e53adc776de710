const mild = Values { temperature_c: 10, pressure_hpa: 1000, wind_deg: 270, rain_mm: 0 }

fn hourly() -> List<Sample> {
  List.filled_by(24, hour => Sample { from: hour * 60, to: hour * 60 + 60, values: mild })
}

fn summary(take samples: List<Sample>) -> Weather { summarize(DayLog { minutes: 1440, samples }) }

fn mild_for(temperature_minutes: Int, rain_minutes: Int) -> Seen {
  Seen { low_c: 10, high_c: 10, rain_mm: 0, temperature_minutes, rain_minutes }
}

test "a whole day has a mean, a trend, a prevailing wind and a total" {
  var samples = hourly()
  samples[0].values = Values { temperature_c: 22, pressure_hpa: 1004.5, calm: true, rain_mm: 0.254 }
  samples[9].values.rain_mm = 2
  expect summary(samples) == Weather {
    temperature_c: 10.5,
    pressure_trend_hpa: -4.5,
    wind: :prevailing,
    wind_deg: 270,
    rain_mm: 2.254,
    frost: :no,
    rain: :yes,
    seen: Seen { ..mild_for(1440, 1440), high_c: 22, rain_mm: 2.254 },
  }
}

test "a temperature counts for as long as its reading lasted" {
  var samples = hourly()
  samples[0].from = 12
  samples.insert(0, Sample { from: 0, to: 12, values: Values { ..mild, temperature_c: 22 } })
  expect summary(samples).temperature_c == 10.1
}

test "a day that lacks any one reading isn't dry or free of frost" {
  var samples = hourly()
  _ = samples.remove(each(0..24))
  expect summary(samples) == Weather { seen: mild_for(1380, 1380) }
  expect summary([]) == Weather {}
}

test "one sensor's gap leaves the others' values" {
  whole = summary(hourly())
  (values, expected) = each(
    (
      Values { ..mild, temperature_c: none },
      Weather { ..whole, temperature_c: none, frost: :unknown, seen: mild_for(1380, 1440) },
    ),
    (Values { ..mild, pressure_hpa: none }, Weather { ..whole, pressure_trend_hpa: none }),
    (Values { ..mild, wind_deg: none }, Weather { ..whole, wind: :unknown, wind_deg: none }),
    (
      Values { ..mild, rain_mm: none },
      Weather { ..whole, rain_mm: none, rain: :unknown, seen: mild_for(1440, 1380) },
    ),
  )

  var samples = hourly()
  samples[5].values = values
  expect whole != expected and summary(samples) == expected
}

// Each hour has its direction, or else was calm.
fn with_winds(directions: [Degrees?]) -> List<Sample> {
  var samples = hourly()
  for hour, edit sample in samples {
    wind_deg = directions[hour % directions.size]
    sample.values = Values { ..mild, wind_deg, calm: wind_deg is none }
  }

  samples
}

test "a day that was calm throughout, or whose winds cancel out, has no wind direction" {
  whole = summary(hourly())
  expect summary(with_winds([none])) == Weather { ..whole, wind: :calm, wind_deg: none }
  expect summary(with_winds([90, 270])) == Weather { ..whole, wind: :variable, wind_deg: none }
  expect summary(with_winds([90, none, 270])).wind == :variable
}

test "one minute of wind ends a calm, and prevails" {
  var samples = with_winds([none])
  samples[0].from = 1
  samples.insert(0, Sample { from: 0, to: 1, values: mild })
  expect summary(samples) == summary(hourly())
}

test "a wind that lacks any one minute is neither calm nor variable" {
  var samples = if each(false, true) { with_winds([none]) } else { with_winds([90, 270]) }
  hour = each(0..24)
  if each(false, true) { samples[hour].from += 1 } else { samples[hour].to -= 1 }
  expect summary(samples).wind == :unknown
}

test "frost and rain that were seen count despite gaps" {
  sleet = Sample { from: 300, to: 305, values: Values { temperature_c: 0, rain_mm: 0.001 } }
  seen = Seen { low_c: 0, high_c: 0, rain_mm: 0.001, temperature_minutes: 5, rain_minutes: 5 }
  expect summary([sleet]) == Weather { frost: :yes, rain: :yes, seen }
}

test "24 hours of readings don't fill a day of 25" {
  expect summarize(DayLog { minutes: 1500, samples: hourly() })
    == Weather { seen: mild_for(1440, 1440) }
}

test "samples that overlap, or run past the day's end, don't fit" {
  var samples = hourly()
  expect fits(1440, samples) and not fits(1380, samples)
  samples[3].to += 1
  expect not fits(1440, samples)
}
