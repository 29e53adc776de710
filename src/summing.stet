// Places a day's stored readings between its midnights, for weather.stet to sum up.
import ./calendar { Day }
import ./upload { Reading }
import ./weather { DayLog, DayWeather, Sample }

// Takes the readings oldest first. Returns none if one shares a minute with another or with the day
// before, since its rain would be counted twice.
pub fn sum_up(day: Day, readings: [Reading]) -> DayWeather? {
  var samples = List<Sample>()
  for reading in readings {
    to = day.minutes_until(reading.at)
    if to < reading.minutes { return none }
    samples.push(Sample { from: to - reading.minutes, to, values: reading.values })
  }

  if not weather.fits(day.minutes(), samples) { return none }
  DayWeather {
    date: day.date,
    weather: weather.summarize(DayLog { minutes: day.minutes(), samples }),
  }
}
