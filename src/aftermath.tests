import time { Date }
import ./weather { DayLog, Sample, Values }

const zeros = Thresholds { frost_c: 0, rain_mm: 0 }

// Each day is given as its readings, which last an hour each and fill it.
fn after(days: [List<Values>], thresholds: Thresholds = zeros) -> Aftermath {
  summaries = days.map(day => {
    samples =
      List.filled_by(day.size, i => Sample { from: i * 60, to: i * 60 + 60, values: day[i] })
    DayWeather {
      date: Date.from_day_number(0),
      weather: weather.summarize(DayLog { minutes: day.size * 60, samples }),
    }
  })

  of(summaries, thresholds)
}

const mild = Values { temperature_c: 10 }
const dry = Values { rain_mm: 0 }
const wet = Values { rain_mm: 2 }

test "a gap leaves the answer unknown, unless another day settles it" {
  found = after([[mild], [wet]])
  expect found.frost == :unknown and found.rain == :yes
  expect found.low_c is none and found.rain_mm is none
}

test "rain adds up across days, including those with gaps" {
  days: List<List<Values>> = [[wet, mild], [wet, dry]]
  expect after(days, Thresholds { ..zeros, rain_mm: 3.999 }).rain == :yes
  expect after(days, Thresholds { ..zeros, rain_mm: 4 }).rain == :unknown
}

test "an unknown is counted apart from a no" {
  all: List<(Answer, Answer)> = [(:yes, :no), (:unknown, :no), (:unknown, :yes)]
  expect tally(all.map(((frost, rain)) => Answers { frost, rain })) == Tally {
    frost: Counts { yes: 1, no: 0, unknown: 2 },
    rain: Counts { yes: 1, no: 2, unknown: 0 },
  }
}

test "losing any readings never gives the opposite answer, or another low or total" {
  thresholds = Thresholds { frost_c: each(-1.001, -1), rain_mm: each(0, 3.999, 4) }
  had: List<List<Values>> = [
    [Values { ..wet, temperature_c: 5 }, Values { ..dry, temperature_c: -1 }],
    [Values { ..dry, temperature_c: 2 }, Values { ..wet, temperature_c: 9 }],
  ]

  var left = copy had
  for edit day in left {
    for edit values in day {
      if each(false, true) { values.temperature_c = none }
      if each(false, true) { values.rain_mm = none }
    }
  }

  (before, now) = (after(had, thresholds), after(left, thresholds))
  expect now.frost == before.frost or now.frost == :unknown
  expect now.rain == before.rain or now.rain == :unknown
  expect now.low_c == before.low_c or now.low_c is none
  expect now.rain_mm == before.rain_mm or now.rain_mm is none
}
