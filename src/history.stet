// A station's record of days, in which a day that isn't there has nothing measured.
import time { Date, DayNumber }
import ./stretches { Stretch }
import ./weather { DayWeather, Seen, Weather }

// ## What it has to say

// Everything about a day that isn't on record is missing or unknown.
pub spec fn recorded(days: [DayWeather], number: Int) -> Weather {
  days.last_where(day => day.date.day_number() == number)?.weather else Weather {
    temperature_c: none,
    pressure_trend_hpa: none,
    wind: :unknown,
    wind_deg: none,
    rain_mm: none,
    frost: :unknown,
    rain: :unknown,
    seen: Seen {
      low_c: none,
      high_c: none,
      rain_mm: none,
      temperature_minutes: 0,
      rain_minutes: 0,
    },
  }
}

// Whether `shown` is the `count` days from `first` on.
pub spec fn are_days_from(shown: [DayWeather], days: [DayWeather], first: Int, count: Int) -> Bool {
  shown.size == count and every i, day in shown {
    day.date.day_number() == first + i and day.weather == recorded(days, first + i)
  }
}

pub spec fn recorded_after(days: [DayWeather], last: Int, count: Int) -> [Weather] {
  range_list(0, count).map(offset => recorded(days, last + 1 + offset))
}

// ## Looking days up

// `days` is the record that it was made from, which only claims read.
pub type History { by_day: Map<DayNumber, Weather>, pub readonly days: ProofOnly<List<DayWeather>> }
  claim every day in @days { @by_day.has(day.date.day_number()) }
  claim every number: DayNumber {
    (@by_day.get(number) else Weather {}) == recorded(@days, number)
  }

pub fn History.new(days: [DayWeather]) -> History {
  claim result.days == days

  var by_day = Map<DayNumber, Weather>()
  for at, day in days {
    invariant every number: DayNumber {
      (by_day.get(number) else Weather {}) == recorded(days[..at], number)
    }

    by_day[day.date.day_number()] = day.weather
  }

  History { by_day, days: proof_only(days) }
}

pub fn History.first_day(self) -> DayNumber? { @by_day.keys().min() }

fn History.weather_on(self, number: DayNumber) -> Weather { @by_day.get(number) else Weather {} }

pub fn History.days_of(self, stretch: Stretch) -> List<DayWeather> {
  claim are_days_from(result, @days, stretch.first, stretch.last - stretch.first + 1)

  List.filled_by(stretch.days(), offset => DayWeather {
    date: Date.from_day_number(stretch.first + offset),
    weather: @weather_on(stretch.first + offset),
  })
}

pub fn History.weather_after(self, last: DayNumber, count: Size) -> List<Weather> {
  claim result == recorded_after(@days, last, count)

  List.filled_by(count, offset => @weather_on(last + 1 + offset))
}
