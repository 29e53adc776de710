test "a difference is the past less the present, and agrees up to its tolerance" {
  now = Weather {
    temperature_c: 0.1,
    pressure_trend_hpa: 2,
    wind: :prevailing,
    wind_deg: 359,
    rain_mm: 1,
  }

  then = Weather {
    temperature_c: 2.1,
    pressure_trend_hpa: -2.001,
    wind: :prevailing,
    wind_deg: 1,
    rain_mm: 1,
  }

  allowed = Tolerances { temperature_c: 2, pressure_trend_hpa: 4, wind_deg: 2, rain_mm: 0 }
  found = compare_days(now, then, allowed)
  expect found.filter_map(one => one.difference) == [2, -4.001, 2, 0]
  expect found.map(one => one.verdict) == [:agrees, :differs, :agrees, :agrees]
}
