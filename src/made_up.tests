// Made-up readings for `scenes.send`, each as the JSON that a station would write.
import json { Json }
import time
import ./units { Amount }
import ./weather { Values }

pub const ordinary = Values { temperature_c: 10, pressure_hpa: 1012, wind_deg: 90, rain_mm: 0 }

// Nothing was measured, so the reading has only its time.
pub const blank = Values {}

// These are ordinary but for one value.
pub fn at_celsius(degrees: Amount) -> Values { Values { ..ordinary, temperature_c: degrees } }
pub fn with_rain(mm: Amount) -> Values { Values { ..ordinary, rain_mm: mm } }

pub fn moment(text: Str) -> Moment { time.parse(text) else panic("that's a time") }

// Unlike Values, this leaves out what wasn't measured.
data Written is Json {
  at: Moment,
  temperature_c: Amount?,
  pressure_hpa: Amount?,
  wind_deg: Amount?,
  calm: Bool?,
  rain_mm: Amount?,
}

pub fn reading_at(at: Str, values: Values = ordinary) -> Text {
  json.encode(Written {
    at: moment(at),
    temperature_c: values.temperature_c,
    pressure_hpa: values.pressure_hpa,
    wind_deg: values.wind_deg,
    calm: if values.calm { true } else { none },
    rain_mm: values.rain_mm,
  })
}

// Returns a reading for each of `count` hours from `start`. Each has the time that its hour ends.
pub fn hours(start: Str, count: Size, values: Values = ordinary) -> List<Text> {
  first = moment(start)
  List.filled_by(count, hour => reading_at("{first + 1h * (hour + 1)}", values))
}

// The hour on the clock at which a reading is taken. A day's last is at 24.
pub type Hour = Int where 1 <= it <= 24

// How one reading differs from the rest of its day.
pub type Oddity = at(Hour, Values) | lost(Hour)

// Returns a day's 24 hourly readings, by a clock that's `offset` from UTC.
pub fn whole_day(
  date: Str,
  values: Values = ordinary,
  except: [Oddity] = [],
  offset: Str = "Z",
) -> List<Text> {
  var by_hour = List.filled(24, some(values))
  for oddity in except {
    match oddity {
      :at(hour, instead) => by_hour[hour - 1] = instead
      :lost(hour) => by_hour[hour - 1] = none
    }
  }

  midnight = moment("{date}T00:00:00{offset}")
  var readings = List<Text>()
  for i, measured in by_hour {
    readings.push(reading_at("{midnight + 1h * (i + 1)}", measured else continue))
  }

  readings
}
