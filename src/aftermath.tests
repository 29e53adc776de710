import time { Date }
import ./weather { Weather }

// Each day is given as whether it had frost, and whether it had rain.
fn after(days: [(Answer, Answer)]) -> Aftermath {
  of(days.map(((frost, rain)) => DayWeather {
    date: Date.from_day_number(0),
    weather: Weather { frost, rain },
  }))
}

test "a gap leaves the answer unknown, unless another day settles it" {
  found = after([(:no, :unknown), (:unknown, :yes)])
  expect found.frost == :unknown and found.rain == :yes
}

test "an unknown is counted apart from a no" {
  expect tally([after([(:yes, :no)]), after([(:unknown, :no)]), after([(:unknown, :yes)])])
    == Tally {
      frost: Counts { yes: 1, no: 0, unknown: 2 },
      rain: Counts { yes: 1, no: 2, unknown: 0 },
    }
}
