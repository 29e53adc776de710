// Stores readings. A search only reads each day's summary, so the transaction that changes a day's
// readings also sums that day up again. Each locks its readings oldest first, and then its
// summaries oldest first, so that no two can deadlock.
import error
import json { Json }
import sql { Row }
import time { Date }
import server/db { Page, Tx }
import server/http
import server/owned
import server/verbs { Verbs }
import ./access { HeldStation, Owner, Person, Readings, Uploader }
import ./calendar { Day, KnownDate }
import ./stations
import ./upload { Reading, Upload }
import ./weather { DayLog, DayWeather, Sample }

pub fn add_routes(edit router: http.Router<access.Caller>) {
  router.with(http.Options { max_body: 4 << 20, cpu: 2s }, group => {
    group.change("POST /stations/:id/readings", store)
  })

  router.query("GET /stations/:id/days", list_days)
  router.query("GET /stations/:id/days/:date/readings", list_readings)
  router.change("DELETE /stations/:id/days/:date", remove_day)
}

data SummaryRow is Row { station_id: Int, day: DayWeather }

// A Bool would also take the likes of 1, on and TRUE.
type Flag = Text where it == "true" or it == "false", "must be true or false"

data Wanted is http.Query { summaries: Flag = "false" }

data Stored is Json { readings: Int, days: Int, skipped: Int, summaries: List<DayWeather>? }

// A reading replaces the one with the same time, or is skipped if that's sealed. Either way, it's
// safe to send it again.
fn store(uploader: Uploader, edit tx: Tx, wanted: Wanted, sent: Upload) -> Stored {
  claim if succeeds {
    (result.summaries is not none) == (wanted.summaries == "true" and uploader.is_owner())
  }

  claim if succeeds and result.summaries is some(shown) {
    shown.size == result.days and every i in 1..shown.size { shown[i - 1].date <= shown[i].date }
  }

  // The reply shows just what was given to the database.
  claim if succeeds and result.summaries is some(shown) {
    any save_summaries(_, _, days) returned _ { is_permutation(shown, days) }
  }

  station = access.hold_for_upload(uploader, edit tx)
  checked = sent.check(station.local, Clock.now())
  saved = checked.only_at(Set.of(save_readings(station, edit tx, checked.readings)))
  summaries = saved.days.map(day => {
    sum_up(station, edit tx, day) else fail error.conflict(
      "readings overlap in the day that starts at {day.start}",
      code: "overlap",
    )
  })

  save_summaries(station, edit tx, summaries)
  shows_summaries = wanted.summaries == "true" and uploader.may_see_weather()
  Stored {
    readings: saved.readings.size,
    days: saved.days.size,
    skipped: checked.readings.size - saved.readings.size,
    summaries: if shows_summaries { summaries.sorted_by(day => day.date) } else { none },
  }
}

// Returns the times of those that were saved. `insert_all` would only count them, and looking for
// sealed readings first makes uploads that run side by side conflict.
fn save_readings(station: HeldStation, edit tx: Tx, sent: [Reading]) -> List<Moment> {
  readings = sent.sorted_by(reading => reading.at)
  values = readings.map(reading => reading.values)
  tx.execute_all<Moment>("""
    insert into {access.own_readings(station)}
      (station_id, at, minutes, temperature_c, pressure_hpa, wind_deg, calm, rain_mm)
    select {station.id}::bigint, * from unnest(
      {readings.map(reading => reading.at)}::timestamptz[],
      {readings.map(reading => reading.minutes)}::bigint[],
      {values.map(one => one.temperature_c)}::numeric[],
      {values.map(one => one.pressure_hpa)}::numeric[],
      {values.map(one => one.wind_deg)}::numeric[],
      {values.map(one => one.calm)}::boolean[],
      {values.map(one => one.rain_mm)}::numeric[])
    on conflict (station_id, at) do update set
      minutes = excluded.minutes, temperature_c = excluded.temperature_c,
      pressure_hpa = excluded.pressure_hpa, wind_deg = excluded.wind_deg, calm = excluded.calm,
      rain_mm = excluded.rain_mm
    returning at
    """)
}

// Sums up again each day that a migration has listed. It goes a batch at a time, so a start that's
// interrupted leaves the rest to the next one.
pub fn refresh_summaries() {
  while db.transaction(tx => refresh_batch(edit tx)) {}
}

// Returns false if there was nothing left to do.
fn refresh_batch(edit tx: Tx) -> Bool {
  station = access.hold_outdated_station(edit tx) else return false
  outdated = access.own_outdated_days(station)
  dates = tx.all<Date>("select date from {outdated} order by date limit 100")

  // A day's readings only fail to fit if its zone has been corrected. It then keeps its summary.
  summaries =
    dates.filter_map(date => sum_up(station, edit tx, calendar.day_on(station.local, date)))
  save_summaries(station, edit tx, summaries)
  tx.execute("delete from {outdated} where date = any({dates}::date[])")
  true
}

fn save_summaries(station: HeldStation, edit tx: Tx, days: [DayWeather]) {
  rows = days.sorted_by(day => day.date).map(day => SummaryRow { station_id: station.id, day })
  _ = tx.insert_all(access.own_summaries(station), rows, on_conflict: """
    (station_id, date) do update set
      temperature_c = excluded.temperature_c, pressure_trend_hpa = excluded.pressure_trend_hpa,
      wind = excluded.wind, wind_deg = excluded.wind_deg, rain_mm = excluded.rain_mm,
      frost = excluded.frost, rain = excluded.rain,
      low_c = excluded.low_c, high_c = excluded.high_c, seen_rain_mm = excluded.seen_rain_mm,
      temperature_minutes = excluded.temperature_minutes, rain_minutes = excluded.rain_minutes
    """)
}

// Returns none if a reading shares a minute with another or with the day before, since its rain
// would be counted twice.
fn sum_up(station: HeldStation, edit tx: Tx, day: Day) -> DayWeather? {
  var samples = List<Sample>()
  for reading in readings_on(edit tx, access.readings_to_sum_up(station), day) {
    to = day.minutes_until(reading.at)
    if to < reading.minutes { return none }
    samples.push(Sample { from: to - reading.minutes, to, values: reading.values })
  }

  if not weather.fits(day.minutes(), samples) { return none }
  DayWeather {
    date: day.date,
    weather: weather.summarize(DayLog { minutes: day.minutes(), samples }),
  }
}

// A reading's time is the end of its interval, so the one at midnight closes the day before.
fn is_on(day: Day) -> sql.Fragment<Readings> { "at > {day.start} and at <= {day.end}" }

fn readings_on(edit tx: Tx, rows: sql.Rows<Readings>, day: Day) -> List<Reading> {
  tx.all<Reading>("select * from {rows} where {is_on(day)} order by at")
}

data Since is http.Query { from: KnownDate? = none }

fn list_days(
  person: Person,
  edit tx: Tx,
  id: Int,
  since: Since,
  paging: owned.Wanted<366>,
) -> Page<DayWeather> {
  _ = stations.zone_of(edit tx, access.stations(person), id)
  var rows = access.summaries(person, id)
  if since.from is some(first) { rows = rows.where("date >= {first}") }
  tx.page<DayWeather>(rows, "date", paging.page())
}

fn list_readings(person: Person, edit tx: Tx, id: Int, date: KnownDate) -> List<Reading> {
  day = calendar.day_on(stations.zone_of(edit tx, access.stations(person), id), date)
  readings_on(edit tx, access.readings(person, id), day)
}

fn remove_day(owner: Owner, edit tx: Tx, id: Int, date: KnownDate) {
  station = access.hold_for_owner(owner, edit tx, id)
  day = calendar.day_on(station.local, date)
  readings = access.own_readings(station)

  // A delete would lock them in whatever order it found them.
  tx.execute("select at from {readings} where {is_on(day)} order by at for update")
  tx.execute("delete from {readings} where {is_on(day)}")
  tx.must_change("delete from {access.own_summaries(station)} where date = {date}")
}
