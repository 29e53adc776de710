// The tables of readings and of their days' summaries. Each change here keeps two rules:
// - It sums up again each day whose readings it changes, since a search only reads the summaries.
// - It locks its readings oldest first, and then its summaries oldest first, so that no two changes
//   can deadlock. locks.tests checks that.
import error
import sql { Row }
import time { Date }
import server/db { Page, Tx }
import server/owned
import ./access { HeldStation, Readings, Summaries }
import ./calendar { Day }
import ./summing
import ./upload { Checked, Reading }
import ./weather { DayWeather }

// ## Changes

// The readings that weren't skipped, and the new summary of each day that has one of them.
pub data Saved { readings: List<Reading>, summaries: List<DayWeather> }

pub fn save(station: HeldStation, edit tx: Tx, checked: Checked) -> Saved {
  changed = checked.only_at(Set.of(save_readings(station, edit tx, checked.readings)))
  summaries = changed.days.map(day => {
    sum_up_stored(station, edit tx, day) else fail error.conflict(
      "readings overlap in the day that starts at {day.start}",
      code: "overlap",
    )
  })

  save_summaries(station, edit tx, summaries)
  Saved { readings: changed.readings, summaries }
}

// Fails with 404 if the day isn't on record.
pub fn remove_day(station: HeldStation, edit tx: Tx, date: Date) {
  delete_readings(station, edit tx, calendar.day_on(station.local, date))
  delete_summary(station, edit tx, date)
}

// A day's readings only fail to fit if its zone has been corrected. It then keeps its summary.
pub fn sum_up_again(station: HeldStation, edit tx: Tx, dates: [Date]) {
  summaries =
    dates.filter_map(date => sum_up_stored(station, edit tx, calendar.day_on(station.local, date)))
  save_summaries(station, edit tx, summaries)
}

fn sum_up_stored(station: HeldStation, edit tx: Tx, day: Day) -> DayWeather? {
  summing.sum_up(day, readings_on(edit tx, access.readings_to_sum_up(station), day))
}

// ## The table of readings

// A reading's time is the end of its interval, so the one at midnight closes the day before.
fn is_on(day: Day) -> sql.Fragment<Readings> { "at > {day.start} and at <= {day.end}" }

pub fn readings_on(edit tx: Tx, rows: sql.Rows<Readings>, day: Day) -> List<Reading> {
  tx.all<Reading>("select * from {rows} where {is_on(day)} order by at")
}

// Returns the times of those that were saved. `insert_all` would only count them, and looking for
// sealed readings first makes uploads that run side by side conflict.
fn save_readings(station: HeldStation, edit tx: Tx, sent: [Reading]) -> List<Moment> {
  // Postgres locks the rows in the order given, so without this sort two uploads can deadlock.
  readings = sent.sorted_by(reading => reading.at)
  values = readings.map(reading => reading.values)
  tx.execute_all<Moment>("""
    insert into {access.own_readings(station)}
      (station_id, at, minutes, temperature_c, pressure_hpa, wind_deg, calm, rain_mm)
    select {station.id}::bigint, * from unnest(
      {readings.map(reading => reading.at)}::timestamptz[],
      {readings.map(reading => reading.minutes)}::bigint[],
      {values.map(one => one.temperature_c)}::numeric[],
      {values.map(one => one.pressure_hpa)}::numeric[],
      {values.map(one => one.wind_deg)}::numeric[],
      {values.map(one => one.calm)}::boolean[],
      {values.map(one => one.rain_mm)}::numeric[])
    on conflict (station_id, at) do update set
      minutes = excluded.minutes, temperature_c = excluded.temperature_c,
      pressure_hpa = excluded.pressure_hpa, wind_deg = excluded.wind_deg, calm = excluded.calm,
      rain_mm = excluded.rain_mm
    returning at
    """)
}

fn delete_readings(station: HeldStation, edit tx: Tx, day: Day) {
  readings = access.own_readings(station)

  // By itself, the delete would lock them in whatever order it found them, and could deadlock.
  tx.execute("select at from {readings} where {is_on(day)} order by at for update")
  tx.execute("delete from {readings} where {is_on(day)}")
}

// ## The table of summaries

data SummaryRow is Row { station_id: Int, day: DayWeather }

pub fn summaries_from(
  edit tx: Tx,
  take rows: sql.Rows<Summaries>,
  first: Date?,
  paging: owned.Wanted<366>,
) -> Page<DayWeather> {
  if first is some(date) { rows = rows.where("date >= {date}") }
  tx.page<DayWeather>(rows, "date", paging.page())
}

fn save_summaries(station: HeldStation, edit tx: Tx, days: [DayWeather]) {
  // As with readings, without this sort two uploads can deadlock.
  rows = days.sorted_by(day => day.date).map(day => SummaryRow { station_id: station.id, day })
  _ = tx.insert_all(access.own_summaries(station), rows, on_conflict: """
    (station_id, date) do update set
      temperature_c = excluded.temperature_c, pressure_trend_hpa = excluded.pressure_trend_hpa,
      wind = excluded.wind, wind_deg = excluded.wind_deg, rain_mm = excluded.rain_mm,
      frost = excluded.frost, rain = excluded.rain,
      low_c = excluded.low_c, high_c = excluded.high_c, seen_rain_mm = excluded.seen_rain_mm,
      temperature_minutes = excluded.temperature_minutes, rain_minutes = excluded.rain_minutes
    """)
}

fn delete_summary(station: HeldStation, edit tx: Tx, date: Date) {
  tx.must_change("delete from {access.own_summaries(station)} where date = {date}")
}
