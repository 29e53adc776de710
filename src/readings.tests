import json
import keys
import tasks
import time
import server/scenarios { Reply, anonymous, kill, start }
import ./made_up { at_celsius, blank, hours, moment, ordinary, reading_at, whole_day }
import ./scenes {
  add_station, fake_keys, invite, owner, record, send, set_clock, with_server, with_summaries,
}
import ./units { Amount }
import ./weather { DayWeather, Seen, Values, Weather }

with scenarios
with Keys, keys.KeyChecks = fake_keys()

const may_day: Str = "2026-05-01"
const drizzle = Values { rain_mm: 0.5 }

fn first_day(name: Str) -> Text {
  owner().get("/stations/1/days").json_at("items.0.weather.{name}")
}

test "a day gets its values when its last reading arrives, and keeps them after a restart" {
  with_server(() => {
    (station, readings) = (add_station(), whole_day(may_day))
    expect send(station, readings[1..].reversed()).body == `{"readings":23,"days":1,"skipped":0}`
    expect first_day("rain_mm") == "null" and first_day("frost") == `"unknown"`

    expect send(station, readings[..1]).status() == 200
    kill()
    start([])
    expect first_day("rain_mm") == "0.000" and first_day("rain") == `"no"`
    expect first_day("temperature_c") == "10.000" and first_day("frost") == `"no"`
    expect first_day("wind_deg") == "90.000" and first_day("pressure_trend_hpa") == "0.000"
  })
}

test "a station that sends null for a broken vane keeps its other measures" {
  with_server(() => {
    no_wind = `"temperature_c":-2,"wind_deg":null,"calm":null`
    first = moment("{may_day}T01:00:00Z")
    readings = List.filled_by(24, hour => "\{\"at\":\"{first + 1h * hour}\",{no_wind}}")
    expect send(add_station(), readings).status() == 200
    expect first_day("frost") == `"yes"` and first_day("wind_deg") == "null"
  })
}

test "the day that the clocks go back takes 25 hours of readings" {
  with_server(() => {
    station = add_station(time_zone: "Europe/Oslo")
    readings = hours("2026-10-25T00:00:00+02:00", 25, drizzle)
    expect send(station, readings[..24]).status() == 200 and first_day("rain_mm") == "null"
    expect send(station, readings[24..]).status() == 200 and first_day("rain_mm") == "12.500"
  })
}

test "a minute is whole by the station's clock, and a refusal says what that read" {
  (time_zone, refused, clock, accepted) = each(
    ("Europe/Amsterdam", "1930-01-15T09:00:00Z", "09:19:32", "1930-01-15T09:00:28Z"),
    ("Africa/Monrovia", "1971-01-15T09:00:00Z", "08:15:30", "1971-01-15T09:00:30Z"),
  )

  with_server(() => {
    _ = add_station(time_zone: time_zone)
    reply = send(owner(), [reading_at(refused, Values { temperature_c: 5 })])
    expect reply.status() == 400 and reply.text_at("field") == "readings[0].at"
    expect reply.text_at("error")
      == "readings[0].at: must be a whole minute by the station's clock, which read {clock}"
    expect send(owner(), [reading_at(accepted, Values { temperature_c: 5 })]).status() == 200
  })
}

test "an upload's interval has to be 1 to 60 minutes" {
  with_server(() => {
    _ = add_station()
    for minutes in [0, 61] {
      reply = send(owner(), [reading_at("2025-10-20T12:00:00Z")], minutes)
      expect reply.status() == 400 and reply.text_at("field") == "interval_minutes"
    }
  })
}

test "a fall in pressure between one day's last reading and the next's first is in neither trend" {
  with_server(() => {
    _ = add_station()
    record(whole_day("2025-10-20"))
    record(whole_day("2025-10-21", Values { ..ordinary, pressure_hpa: 1009 }))
    listed = owner().get("/stations/1/days")
    for i in 0..2 {
      expect listed.json_at("items.{i}.weather.pressure_trend_hpa") == "0.000"
    }
  })
}

test "days are listed in order, from a date" {
  with_server(() => {
    expect send(add_station(), hours("{may_day}T00:00:00Z", 72)).int_at("days") == 3
    listed = invite("ann").get("/stations/1/days?from=2026-05-02")
    expect listed.int_at("items.size") == 2 and listed.text_at("items.0.date") == "2026-05-02"
    expect owner().get("/stations/2/days").status() == 404
  })
}

test "an upload that's sent again doesn't count its rain twice, whatever became of the first" {
  set_time_limit(2m)
  date = each(may_day, "2027-02-28")
  with_server(() => {
    (station, readings) = (add_station(), whole_day(date, drizzle))
    _ = simulate(() => send(station, readings))
    expect send(station, readings).status() == 200
    expect first_day("rain_mm") == "12.000"
  })
}

test "an upload that overlaps stored readings is refused whole" {
  with_server(() => {
    station = add_station()
    _ = send(station, whole_day(may_day, drizzle))
    readings = [reading_at("2026-05-02T01:00:00Z"), reading_at("2026-05-01T04:30:00Z", drizzle)]
    expect send(station, readings, minutes: 5).text_at("code") == "overlap"
    expect first_day("rain_mm") == "12.000"
    expect owner().get("/stations/1/days").int_at("items.size") == 1
  })
}

test "a refusal names a reading by its place in what was sent, and nothing is stored" {
  with_server(() => {
    spoiled: Text = `{"at":"2026-05-01T01:00:00Z","rain_mm":-999}`
    newest_first = hours("2026-05-02T00:00:00Z", 2).reversed() + [spoiled]
    expect send(add_station(), newest_first).text_at("field") == "readings[2].rain_mm"
    expect owner().get("/stations/1/days").int_at("items.size") == 0
  })
}

test "parts of a day that arrive at once add up to the whole day" {
  with_server(() => {
    (station, readings) = (add_station(), whole_day(may_day, drizzle))
    statuses = tasks.map_index(4, i => send(station, readings[i * 6..i * 6 + 6]).status())
    expect statuses == [200, 200, 200, 200]
    expect first_day("rain_mm") == "12.000"
  })
}

test "only the station itself or the owner uploads to it" {
  with_server(() => {
    (yard, roof, readings) = (add_station(), add_station("roof"), whole_day(may_day))
    expect send(anonymous(), readings).status() == 401
    expect send(invite("ann"), readings).status() == 403
    expect send(roof, readings).status() == 403
    expect send(owner(), readings, station: 3).status() == 404

    // Another station's readings don't fill this one's gap.
    expect send(owner(), readings[12..], station: 2).status() == 200
    expect send(yard, readings[..12]).status() == 200
    expect first_day("rain_mm") == "null"
    expect owner().get("/stations/1/days").int_at("items.size") == 1
  })
}

test "a day's readings can be looked at, and a corrected one replaces the old one whole" {
  with_server(() => {
    set_clock("2026-05-03T12:00:00Z")
    station = add_station()
    _ = send(station, hours("2026-04-30T00:00:00Z", 72))
    _ = send(station, [reading_at("{may_day}T01:00:00Z", drizzle)])

    listed = invite("ann").get("/stations/1/days/2026-05-01/readings")
    expect listed.int_at("size") == 24
    expect listed.text_at("0.at").starts_with("2026-05-01T01:00:00")
    expect listed.json_at("0.values")
      == `{"temperature_c":null,"pressure_hpa":null,"wind_deg":null,"calm":false,"rain_mm":0.500}`
  })
}

test "removing a day leaves the days beside it, and other stations" {
  with_server(() => {
    (yard, roof, readings) = (add_station(), add_station("roof"), hours("{may_day}T00:00:00Z", 72))
    expect send(yard, readings).status() == 200 and send(roof, readings, station: 2).status() == 200

    path = "/stations/1/days/2026-05-02"
    expect invite("ann").delete(path).status() == 403 and roof.delete(path).status() == 403
    expect owner().delete(path).status() == 204
    expect owner().delete(path).status() == 404

    counts =
      [1, 2, 3].map(day => owner().get("/stations/1/days/2026-05-0{day}/readings").int_at("size"))
    expect counts == [24, 0, 24]
    expect owner().get("/stations/1/days").int_at("items.size") == 2
    expect owner().get("/stations/2/days").int_at("items.size") == 3
    expect owner().get("/stations/2/days/2026-05-02/readings").int_at("size") == 24
    expect owner().delete("/stations/1/days/9999-12-31").status() == 404
  })
}

// ## A station's past

const october_12: Str = "2026-10-12"

// Returns the date and the mean temperature of each day on record.
fn means() -> List<Text> {
  listed = owner().get("/stations/1/days")
  List.filled_by(listed.int_at("items.size"), i => {
    "{listed.text_at("items.{i}.date")} {listed.json_at("items.{i}.weather.temperature_c")}"
  })
}

test "a station can replace the last week's readings, and no older ones" {
  with_server(() => {
    set_clock("2026-10-20T12:00:00Z")
    station = add_station()
    first = send(station, hours("{october_12}T00:00:00Z", 48))
    second = send(station, hours("{october_12}T00:00:00Z", 48, at_celsius(11)))
    expect means() == ["2026-10-12 10.000", "2026-10-13 11.000"]
    expect first.body == `{"readings":48,"days":2,"skipped":0}`
    expect second.body == `{"readings":24,"days":1,"skipped":24}`

    stored = owner().get("/stations/1/days/2026-10-12/readings")
    expect stored.text_at("23.at").starts_with("2026-10-13T00:00:00")
    expect stored.json_at("23.values.temperature_c") == "10.000"

    blanks = whole_day(october_12, blank)
    expect send(station, blanks + whole_day("2026-10-19")).body
      == `{"readings":24,"days":1,"skipped":24}`
    expect send(station, [reading_at("2026-10-12T05:30:00Z", blank)]).status() == 409
    expect send(station, [`{"at":"2026-10-12T05:00:00Z","temperature_c":-999}`]).status() == 400
    expect owner().get("/stations/1/days/2026-10-12/readings").body == stored.body
    expect means() == ["2026-10-12 10.000", "2026-10-13 11.000", "2026-10-19 10.000"]
  })
}

test "only the owner can remove a day, or replace an old one" {
  with_server(() => {
    set_clock("2026-10-20T12:00:00Z")
    station = add_station()
    _ = send(station, whole_day(october_12) + whole_day("2026-10-19"))
    expect station.delete("/stations/1/days/2026-10-12").status() == 403
    expect station.delete("/stations/1/days/2026-10-19").status() == 403
    expect means() == ["2026-10-12 10.000", "2026-10-19 10.000"]

    expect send(owner(), whole_day(october_12, at_celsius(11))).body
      == `{"readings":24,"days":1,"skipped":0}`
    expect means() == ["2026-10-12 11.000", "2026-10-19 10.000"]
    expect owner().delete("/stations/1/days/2026-10-12").status() == 204
    expect means() == ["2026-10-19 10.000"]
  })
}

test "a station can fill an old day's gap, and a skipped reading's interval doesn't matter" {
  with_server(() => {
    (station, whole) = (add_station(), whole_day(may_day, drizzle))
    _ = send(station, whole[..23])
    _ = send(station, [reading_at("2026-05-01T23:30:00Z", drizzle)] + whole[23..], minutes: 30)
    expect first_day("rain_mm") == "12.500"

    // The last of these would overlap the reading at 23:30, if it were saved.
    expect send(station, whole).body == `{"readings":0,"days":0,"skipped":24}`
    expect send(owner(), whole).status() == 409

    // And this one would make room for the other.
    halves = [reading_at("2026-05-01T04:30:00Z")] + whole[4..5]
    expect send(station, halves, minutes: 30).status() == 409
    expect first_day("rain_mm") == "12.500"
  })
}

test "a day is sealed at the station's own midnight, even for an upload that's on its way" {
  with_server(() => {
    // The clocks go back during this week, so it's an hour longer than most.
    set_clock("2026-10-27T23:59:50+01:00")
    (station, readings) =
      (add_station(time_zone: "Europe/Oslo"), hours("2026-10-20T00:00:00+02:00", 48))
    expect send(station, readings).int_at("skipped") == 0
    expect send(station, readings).int_at("skipped") == 0
    expect send(station.with_slow_body(20s), readings).body
      == `{"readings":24,"days":1,"skipped":24}`
  })
}

// No day since 1900 was longer than this one at Kwajalein, which moved across the date line.
fn minutes_of_longest_day(values: fn(Int) -> Values) -> List<Text> {
  began = moment("1969-09-30T00:00:00+11:00")
  List.filled_by(47 * 60, i => reading_at("{began + 1m * (i + 1)}", values(i)))
}

test "whether a station can fill the longest day doesn't depend on the rain that's stored in it" {
  stored = each(0, 500)
  with_server(() => {
    station = add_station(time_zone: "Pacific/Kwajalein")
    minutes = minutes_of_longest_day(i => {
      fallen = if i == 0 { stored } else if i < 2000 { 500 } else { 0 }
      Values { rain_mm: Amount(fallen) }
    })

    expect send(owner(), minutes[..1], minutes: 1).status() == 200
    expect send(station, minutes[1..], minutes: 1).status() == 200
    expect first_day("rain_mm") == "{999_500 + stored}.000"
  })
}

// Otherwise a refusal would depend on the values that are stored.
test "the most extreme summaries that valid readings can have are all stored" {
  least = Values { temperature_c: -95, pressure_hpa: 300, wind_deg: 0, rain_mm: 0 }
  most = Values { temperature_c: 70, pressure_hpa: 1150, wind_deg: 359.999, rain_mm: 500 }
  (first, rest) = (each(least, most), each(least, most))
  with_server(() => {
    minutes = minutes_of_longest_day(i => if i == 0 { first } else { rest })
    expect send(add_station(time_zone: "Pacific/Kwajalein"), minutes, minutes: 1).status() == 200
    expect first_day("rain_mm") != "null"
  })
}

// ## An upload's summaries

fn load(readings: [Text]) -> Reply { send(owner(), readings, query: with_summaries) }

fn entries(reply: Reply) -> List<DayWeather> {
  json.decode<List<DayWeather>>(reply.json_at("summaries"))
}

fn noon(date: Str, values: Values = ordinary) -> List<Text> {
  [reading_at("{date}T12:00:00Z", values)]
}

fn ordinary_for(minutes: Int) -> Seen {
  Seen { low_c: 10, high_c: 10, rain_mm: 0, temperature_minutes: minutes, rain_minutes: minutes }
}

const ordinary_weather: Text =
  `{"temperature_c":10.000,"pressure_trend_hpa":0.000,"wind":"prevailing","wind_deg":90.000,`
    + `"rain_mm":0.000,"frost":"no","rain":"no","seen":{"low_c":10.000,"high_c":10.000,`
    + `"rain_mm":0.000,"temperature_minutes":1440,"rain_minutes":1440}}`

test "an upload's reply has summaries only if they're asked for" {
  with_server(() => {
    _ = add_station()
    readings = whole_day("2025-10-21")
    expect load(readings).body
      == `{"readings":24,"days":1,"skipped":0,"summaries":[{"date":"2025-10-21","weather":`
        + ordinary_weather
        + `}]}`
    expect load([]).body == `{"readings":0,"days":0,"skipped":0,"summaries":[]}`

    for query in ["?summaries=false", "", "?other=true"] {
      expect send(owner(), readings, query: query).body == `{"readings":24,"days":1,"skipped":0}`
    }
  })
}

test "an upload's summary shows a gap, and then the whole day once that's patched" {
  with_server(() => {
    _ = add_station()
    expect entries(load(whole_day("2025-10-23", except: [:lost(12)]))).map(day => day.weather)
      == [Weather { seen: ordinary_for(1380) }]

    patched = load(noon("2025-10-23", Values { ..ordinary, temperature_c: -2, rain_mm: 1.5 }))
    expect patched.int_at("readings") == 1 and patched.int_at("summaries.size") == 1
    whole = entries(patched)[0].weather
    expect whole.temperature_c == 9.5 and whole.rain_mm == 1.5
    expect whole.frost is :yes and whole.rain is :yes
    expect whole.seen == Seen { ..ordinary_for(1440), low_c: -2, rain_mm: 1.5 }

    expect load(noon("2025-10-23")).json_at("summaries.0.weather") == ordinary_weather
  })
}

test "an upload's summaries are oldest first, and leave out the days between" {
  with_server(() => {
    _ = send(add_station(), whole_day("2025-10-21") + whole_day("2025-10-23"))
    reply = load(noon("2025-10-25") + noon("2025-10-20"))
    expect entries(reply).map(day => "{day.date}") == ["2025-10-20", "2025-10-25"]
    expect entries(reply).all(day => day.weather.seen == ordinary_for(60))

    listed = owner().get("/stations/1/days")
    expect reply.json_at("summaries.0") == listed.json_at("items.0")
    expect reply.json_at("summaries.1") == listed.json_at("items.3")
  })
}

test "an upload is refused if its `summaries` is anything but true or false" {
  with_server(() => {
    for client in [add_station(), owner()] {
      for value in ["maybe", "", "1", "0", "on", "yes", "TRUE", "true%20", "true&summaries=false"] {
        reply = send(client, noon("2025-10-27"), query: "?summaries={value}")
        expect reply.status() == 400 and reply.text_at("field") == "summaries"
      }
    }

    expect owner().get("/stations/1/days").int_at("items.size") == 0
    expect owner().get("/stations/1/days/2025-10-27/readings").body == "[]"
  })
}

test "an upload that's refused shows no summaries" {
  with_server(() => {
    _ = send(add_station(), whole_day("2025-10-21"))
    reply = load([reading_at("2025-10-21T12:30:00Z")])
    expect reply.status() == 409 and not reply.body.contains("summaries")
    expect owner().get("/stations/1/days").json_at("items.0.weather") == ordinary_weather
  })
}

test "an upload's summaries go by the station's midnights" {
  with_server(() => {
    _ = add_station(time_zone: "America/New_York")
    days = entries(load([
      reading_at("2025-10-21T05:00:00Z", Values { temperature_c: 3 }),
      reading_at("2025-10-21T04:00:00Z", Values { temperature_c: 5 }),
    ]))

    expect days.map(day => "{day.date}") == ["2025-10-20", "2025-10-21"]
    expect days[0].weather.seen == Seen { low_c: 5, high_c: 5, temperature_minutes: 60 }
    expect days[1].weather.seen == Seen { low_c: 3, high_c: 3, temperature_minutes: 60 }
  })
}

test "an upload's summaries come whole, even for 500 days" {
  first = time.Date.parse("2024-01-01") else panic("that's a date")
  dates = List.filled_by(500, i => "{first.plus_days(i) else panic("that's in range")}")
  with_server(() => {
    _ = add_station()
    shown = entries(load(dates.flat_map(date => noon(date)))).map(day => "{day.date}")
    expect shown == dates and shown[499] == "2025-05-14"
  })
}

test "a station that asks for summaries has its readings saved, and is only shown the counts" {
  date = each("2025-10-21", "2027-02-28")
  with_server(() => {
    expect send(add_station(), whole_day(date), query: with_summaries).body
      == `{"readings":24,"days":1,"skipped":0}`
    expect owner().get("/stations/1/days").json_at("items.0.weather") == ordinary_weather
  })
}
