// A search reads only the stored summaries. These check that each stays true to its day's readings,
// against a model that's written from the rules and calls none of the program's functions.
import format { Flat }
import json { Json }
import keys
import random { Rng }
import tasks
import time { Date }
import server/scenarios { TestClient, kill, start }
import ./scenes { add_station, fake_keys, owner, send, set_clock, with_server, with_summaries }
import ./units { Amount }
import ./upload { Reading }
import ./weather { Answer, DayWeather, Seen, Values, Weather }

with scenarios
with Keys, keys.KeyChecks = fake_keys()

// ## Two stations, and three days

const dates: List<Text> = ["2026-10-24", "2026-10-25", "2026-10-26"]

// Each station's midnights, in hours from the first date's in UTC. Oslo's second day has 25 hours.
const midnights = [[-2, 22, 47, 71], [0, 24, 48, 72]]

// It's November 2 in Oslo and still the 1st in UTC, so the last week begins on these days.
const now: Str = "2026-11-01T23:30:00Z"
const first_open_day = [2, 1]

fn add_stations() -> List<Model> {
  set_clock(now)
  [
    Model { station: 1, client: add_station("yard", "Europe/Oslo") },
    Model { station: 2, client: add_station("roof", "UTC") },
  ]
}

fn date_of(day: Int) -> Date { Date.parse(dates[day]) else panic("that's a date") }

fn midnight(station: Int, day: Int) -> Moment {
  date_of(0).start_of_day() + 1h * midnights[station - 1][day]
}

// ## The model

data Batch {
  minutes: Int,
  readings: List<Reading>,
  is_spoiled: Bool = false,
  is_by_station: Bool = false,
  wants_summaries: Bool = false,
}

type Change = upload(Batch) | remove(Int) | remove_as_station(Int)

// One station's readings, in order of time.
data Model { station: Int, client: TestClient, readings: List<Reading> = [] }

fn Model.on(self, day: Int) -> List<Reading> {
  @readings.filter(one => midnight(@station, day) < one.at <= midnight(@station, day + 1))
}

fn Model.past(self) -> List<Reading> {
  @readings.filter(one => one.at <= midnight(@station, first_open_day[@station - 1]))
}

fn Model.not_skipped(self, batch: Batch) -> List<Reading> {
  past = @past()
  batch.readings.filter(new => not (batch.is_by_station and past.any(one => one.at == new.at)))
}

fn Model.reply_to(self, batch: Batch) -> Text {
  saved = Model { ..copy self, readings: @not_skipped(batch) }
  touched = [0, 1, 2].filter(day => not saved.on(day).is_empty()).map(date_of)
  counts = json.object()
    .put("readings", saved.readings.size)
    .put("days", touched.size)
    .put("skipped", batch.readings.size - saved.readings.size)
  if batch.is_by_station or not batch.wants_summaries { return counts.finish() }

  var once_saved = copy self
  _ = once_saved.apply(:upload(batch))
  counts.put("summaries", once_saved.shown().summaries.filter(day => touched.has(day.date)))
    .finish()
}

// Returns the status that the change should get.
fn Model.apply(edit self, change: Change) -> Int {
  match change {
    :upload(batch) => {
      if batch.is_spoiled { return 400 }
      saved = @not_skipped(batch)
      kept = @readings.filter(one => not saved.any(new => new.at == one.at))
      all = (kept + saved).sorted_by(one => one.at)
      if any i in 1..all.size { all[i].at - 1m * all[i].minutes < all[i - 1].at } { return 409 }
      @readings = all
      200
    }
    :remove(day) => {
      gone = @on(day)
      @readings.retain(one => not gone.has(one))
      if gone.is_empty() { 404 } else { 204 }
    }
    :remove_as_station(_) => 403
  }
}

fn answer(was_seen: Bool, is_whole: Bool) -> Answer {
  if was_seen { :yes } else if is_whole { :no } else { :unknown }
}

// The wind here only blows from due east or due west, so it takes no trigonometry.
fn sum_up(readings: [Reading], length: Int) -> Weather {
  var temperatures = List<Int>(), pressures = List<Int>(), eastward = List<Int>()
  var rain = 0, gauged = 0
  for one in readings {
    if one.values.rain_mm is some(fallen) {
      rain += fallen.units
      gauged += one.minutes
    }

    for _ in 0..one.minutes {
      if one.values.temperature_c is some(celsius) { temperatures.push(celsius.units) }
      if one.values.pressure_hpa is some(pressure) { pressures.push(pressure.units) }
      if one.values.wind_deg is some(from) {
        eastward.push(if from == 270 { 1 } else { -1 })
      }

      if one.values.calm { eastward.push(0) }
    }
  }

  var day = Weather {
    frost: answer(temperatures.any(units => units <= 0), temperatures.size == length),
    rain: answer(rain > 0, gauged == length),
    seen: Seen {
      low_c: if temperatures.min() is some(units) { Amount.units(units) } else { none },
      high_c: if temperatures.max() is some(units) { Amount.units(units) } else { none },
      rain_mm: if gauged > 0 { Amount.units(rain) } else { none },
      temperature_minutes: temperatures.size,
      rain_minutes: gauged,
    },
  }

  if temperatures.size == length {
    day.temperature_c = Amount.units(temperatures.sum()).div(length, :half_even)
  }

  if pressures.size == length {
    day.pressure_trend_hpa = Amount.units(pressures[length - 1] - pressures[0])
  }

  if eastward.size == length {
    if eastward.all(way => way == 0) {
      day.wind = :calm
    } else if eastward.sum().abs() * 10 <= eastward.count(way => way != 0) {
      day.wind = :variable
    } else {
      day = Weather {
        ..day,
        wind: :prevailing,
        wind_deg: if eastward.sum() > 0 { 270 } else { 90 },
      }
    }
  }

  if gauged == length { day.rain_mm = Amount.units(rain) }
  day
}

// All that can be read of a station.
data Shown { summaries: List<DayWeather>, readings: List<List<Reading>> }

fn Model.shown(self) -> Shown {
  readings = List.filled_by(dates.size, day => @on(day))
  var summaries = List<DayWeather>()
  for day, its_readings in readings {
    if its_readings.is_empty() { continue }
    length = (midnight(@station, day + 1) - midnight(@station, day)).seconds() / 60
    summaries.push(DayWeather { date: date_of(day), weather: sum_up(its_readings, length) })
  }

  Shown { summaries, readings }
}

// ## The server

fn shown_by_server(station: Int) -> Shown {
  path = "/stations/{station}/days"
  Shown {
    summaries: json.decode<List<DayWeather>>(owner().get(path).json_at("items")),
    readings: dates.map(
      date => json.decode<List<Reading>>(owner().get("{path}/{date}/readings").body)
    ),
  }
}

// A reading that has null for whatever wasn't measured.
data WithNulls is Json { at: Moment, values: Flat<Values> }

fn request(to: Model, change: Change) -> scenarios.Reply {
  match change {
    :upload(batch) => {
      var sent =
        batch.readings.map(one => json.encode(WithNulls { at: one.at, values: Flat(one.values) }))
      if batch.is_spoiled { sent.push(`{"at":"2026-10-28T12:00:00Z","rain_mm":-999}`) }
      send(
        if batch.is_by_station { copy to.client } else { owner() },
        sent,
        batch.minutes,
        to.station,
        if batch.wants_summaries { with_summaries } else { "" },
      )
    }
    :remove(day) => owner().delete("/stations/{to.station}/days/{dates[day]}")
    :remove_as_station(day) => to.client.delete("/stations/{to.station}/days/{dates[day]}")
  }
}

// ## Random changes

const skies: List<Values> = [
  Values { temperature_c: 10.5, pressure_hpa: 1000, wind_deg: 270, rain_mm: 0 },
  Values { temperature_c: -3, pressure_hpa: 1021.25, wind_deg: 90, rain_mm: 0 },
  Values { temperature_c: 7, pressure_hpa: 985, wind_deg: 90, rain_mm: 0.254 },
  Values { temperature_c: 0, pressure_hpa: 1010, calm: true, rain_mm: 2 },
  Values { temperature_c: 4, wind_deg: 270 },
  Values { pressure_hpa: 990, rain_mm: 0 },
]

fn steady(from: Moment, to: Moment, values: Values, minutes: Int = 60) -> Batch {
  count = (to - from).seconds() / 60 / minutes
  Batch {
    minutes,
    readings: List.filled_by(count, i => Reading {
      at: from + 1m * minutes * (i + 1),
      minutes,
      values,
    }),
  }
}

fn random_change(edit rng: Rng, station: Int) -> Change {
  day = rng.below(dates.size)
  if rng.below(5) == 0 { return :remove(day) }
  if rng.below(15) == 0 { return :remove_as_station(day) }

  (began, ended) = (midnight(station, day), midnight(station, day + 1))
  spans = [
    (began, ended),
    (began, began + 12h),
    (began + 12h, ended),
    (began, began + 1h),
    (ended - 1h, ended),
    (began + 12h, midnight(station, dates.size)),
    (midnight(station, 0), ended),
    (began, began),
  ]

  (from, to) = spans[rng.below(spans.size)]
  var batch = steady(from, to, skies[rng.below(skies.size)], [60, 60, 60, 30][rng.below(4)])
  batch.is_spoiled = rng.below(10) == 0
  batch.is_by_station = rng.below(2) == 0
  batch.wants_summaries = rng.below(2) == 0
  rng.shuffle(edit batch.readings)
  :upload(batch)
}

test "summaries stay true through uploads, replacements, refusals, removals and restarts" {
  set_time_limit(2m)
  var rng = random.new(u64(each(0..6)))
  with_server(() => {
    var models = add_stations(), statuses = Set<Int>()
    for _ in 0..80 {
      station = 1 + rng.below(2)
      change = random_change(edit rng, station)
      reply = request(models[station - 1], change)
      if change is :upload(batch) and reply.status() == 200 {
        expect reply.body == models[station - 1].reply_to(batch)
      }

      expect reply.status() == models[station - 1].apply(change)
      statuses.add(reply.status())

      if rng.below(20) == 0 {
        kill()
        start([])
      }

      for model in models { expect shown_by_server(model.station) == model.shown() }
    }

    expect statuses.keys().sorted() == [200, 204, 400, 403, 404, 409]
  })
}

// This only looks at what the server shows, so it doesn't share the model's rule about skipping.
test "whatever a station sends, each reading from before the last week stays as it is" {
  set_time_limit(2m)
  var rng = random.new(u64(each(0..4)))
  with_server(() => {
    var model = copy add_stations()[rng.below(2)]
    for _ in 0..40 {
      change: Change = match random_change(edit rng, model.station) {
        :upload(batch) => :upload(Batch { ..batch, is_by_station: true })
        :remove(day) | :remove_as_station(day) => :remove_as_station(day)
      }

      past = model.past()
      _ = request(model, change)
      model.readings = shown_by_server(model.station).readings.flat_map(day => day)
      expect past.all(one => model.readings.has(one))
    }

    expect not model.past().is_empty()
  })
}

// ## Races and failures

// Leaves the yard with the first half of its first day.
fn after_a_wet_morning() -> Model {
  var model = copy add_stations()[0]
  expect request(model, on_first_day(0, 12)).status() == model.apply(on_first_day(0, 12))
  model
}

fn on_first_day(
  from_hour: Int,
  to_hour: Int,
  minutes: Int = 60,
  values: Values = skies[2],
  is_by_station: Bool = false,
) -> Change {
  batch = steady(midnight(1, 0) + 1h * from_hour, midnight(1, 0) + 1h * to_hour, values, minutes)
  :upload(Batch { ..batch, is_by_station })
}

fn asking(take change: Change, wants_summaries: Bool) -> Change {
  if change is :upload(batch) { :upload(Batch { ..batch, wants_summaries }) } else { change }
}

// Applies the change, and says whether that's the reply that it should get.
fn Model.explains(edit self, change: Change, reply: scenarios.Reply) -> Bool {
  if change is :upload(batch) and reply.status() == 200 and reply.body != @reply_to(batch) {
    return false
  }

  @apply(change) == reply.status()
}

const orders = [[0, 1, 2], [0, 2, 1], [1, 0, 2], [1, 2, 0], [2, 0, 1], [2, 1, 0]]

test "changes to one day that arrive at once end as if they had taken turns" {
  set_time_limit(2m)
  racing: List<Change> = each(
    [on_first_day(12, 18), on_first_day(18, 24), :remove(0)],
    [
      on_first_day(12, 24),
      on_first_day(0, 1, values: skies[1]),
      on_first_day(6, 7, values: skies[4]),
    ],
    [on_first_day(12, 24), on_first_day(12, 13, minutes: 25), on_first_day(23, 24, minutes: 45)],
    [
      on_first_day(6, 24, values: skies[1], is_by_station: true),
      on_first_day(12, 18),
      on_first_day(15, 24, values: skies[4], is_by_station: true),
    ],
    [on_first_day(6, 18, values: skies[1], is_by_station: true), on_first_day(12, 24), :remove(0)],
  )

  wants_summaries = each(false, true)
  changes = racing.map(change => asking(change, wants_summaries))
  with_server(() => {
    before = after_a_wet_morning()
    replies = simulate(only: [], () => tasks.map(changes, change => request(before, change)))
    found = shown_by_server(1)
    expect orders.any(order => {
      var model = copy before
      order.all(i => model.explains(changes[i], replies[i])) and model.shown() == found
    })
  })
}

test "a change that's interrupted is saved whole or not at all, and whole if it was answered" {
  set_time_limit(2m)
  frosty = on_first_day(6, 30, values: skies[1])
  change: Change = each(copy frosty, asking(frosty, true), :remove(0))
  with_server(() => {
    var model = after_a_wet_morning()
    before = model.shown()
    status = model.apply(change)

    reply = simulate(() => request(model, change))
    found = shown_by_server(1)
    expect found == model.shown() or (found == before and reply.end != :status(status))
  })
}
