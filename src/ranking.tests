import ./likeness { compare_days }
import ./units { Amount }

const usual = Tolerances { temperature_c: 2, pressure_trend_hpa: 4, wind_deg: 2, rain_mm: 0 }

const zeros = Weather {
  temperature_c: 0,
  pressure_trend_hpa: 0,
  wind: :prevailing,
  wind_deg: 0,
  rain_mm: 0,
}

fn against_zeros(then: Weather) -> Score { score(compare_days(zeros, then, usual), usual) }

test "a missing value agrees neither with zero nor with another missing one" {
  (now, then) = each((zeros, Weather {}), (Weather {}, zeros), (Weather {}, Weather {}))
  found = score(compare_days(now, then, usual), usual)
  expect found.missing == 4 and not found.reaches(1)
}

test "a measure without a tolerance isn't compared" {
  only_rain = Tolerances { rain_mm: 1 }
  found = compare_days(zeros, Weather { rain_mm: 0 }, only_rain)
  expect found.map(one => one.measure) == [:rain_mm] and score(found, only_rain).reaches(100)
}

test "a missing value counts against the share that agrees" {
  found = against_zeros(Weather { ..zeros, rain_mm: none })
  expect found.reaches(75) and not found.reaches(76)
}

test "differences are weighed by their tolerances, and a missing value is worse than any" {
  closest_first = [
    zeros,
    Weather { ..zeros, pressure_trend_hpa: -1.5 },
    Weather { ..zeros, temperature_c: 1 },
    Weather { ..zeros, temperature_c: 2, pressure_trend_hpa: 4, wind_deg: 358 },
    Weather { ..zeros, temperature_c: 2.1 },
    Weather { ..zeros, temperature_c: 60 },
    Weather { ..zeros, temperature_c: none },
  ]

  at = each(1..7)
  expect against_zeros(closest_first[at - 1]).rank() < against_zeros(closest_first[at]).rank()
}

// The longest day has 47 hours, and each of its minutes may have 500 mm.
test "a thousandth still counts in the wettest month, with the widest or the narrowest tolerances" {
  allowed = Tolerances {
    temperature_c: 10_000,
    pressure_trend_hpa: 9_999.999,
    wind_deg: 9_999.997,
    rain_mm: Amount(each(0, 10_000)),
  }

  flood = Weather { ..zeros, rain_mm: 1_410_000 }
  month = List.filled(30, flood).flat_map(day => compare_days(zeros, day, allowed))
  closer = month + compare_days(zeros, flood, allowed)
  further = month + compare_days(zeros, Weather { ..flood, temperature_c: 0.001 }, allowed)
  expect score(closer, allowed).rank() < score(further, allowed).rank()
}
