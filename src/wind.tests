// How days without a prevailing wind are shown and matched. Each day here is an October 20, and is
// ordinary apart from its wind.
import keys
import sql
import server/scenarios { Reply, kill, start, wait }
import server/test_db
import ./made_up { ordinary, whole_day }
import ./scenes {
  add_station, fake_keys, owner, record, start_serving, with_old_database, with_server,
}
import ./units { Degrees }
import ./weather { Values }

with scenarios
with Keys, keys.KeyChecks = fake_keys()

const unmeasured = Values { ..ordinary, wind_deg: none }
const calm = Values { ..unmeasured, calm: true }

fn from(direction: Degrees) -> Values { Values { ..ordinary, wind_deg: direction } }

fn variable_on(date: Str) -> List<Text> {
  whole_day(date, from(90))[..12] + whole_day(date, from(270))[12..]
}

fn search(more: Str = "") -> Reply {
  owner().get("/stations/1/matches?until=2026-10-20&days=1&season_days=0{more}")
}

fn years(report: Reply) -> List<Text> {
  List.filled_by(report.int_at("matches.size"), i => copy report.text_at("matches.{i}.first")[..4])
}

// 2026 and 2025 were calm, 2024 was variable, 2023 was from 90°, and 2022 was calm but for a gap.
fn expect_the_answers_for_five_years() {
  listed = owner().get("/stations/1/days")
  expect List.filled_by(5, i => listed.text_at("items.{4 - i}.weather.wind"))
    == ["calm", "calm", "variable", "prevailing", "unknown"]
  expect List.filled_by(5, i => listed.json_at("items.{4 - i}.weather.wind_deg"))
    == ["null", "null", "null", "90.000", "null"]

  plain = search()
  expect years(plain) == ["2025"] and plain.int_at("matches.0.agrees") == 4
  expect plain.int_at("stretches_searched") == 4 and plain.int_at("stretches_with_gaps") == 1
  expect plain.text_at("period.0.weather.wind") == "calm"
  expect plain.text_at("matches.0.after.days.0.weather.wind") == "unknown"
  expect plain.json_at("matches.0.days.0.comparisons.2")
    == `{"measure":"wind_deg","now":null,"then":null,"now_wind":"calm","then_wind":"calm","difference":null,"tolerance":70.000,"verdict":"agrees"}`
  expect plain.json_at("matches.0.days.0.comparisons.3")
    == `{"measure":"rain_mm","now":0.000,"then":0.000,"difference":0.000,"tolerance":6.000,"verdict":"agrees"}`

  lenient = search("&agreement=75")
  expect years(lenient) == ["2025", "2024", "2023", "2022"]
  expect List.filled_by(4, i => lenient.text_at("matches.{i}.days.0.comparisons.2.verdict"))
    == ["agrees", "differs", "differs", "missing"]
  expect lenient.json_at("matches.2.days.0.comparisons.2")
    == `{"measure":"wind_deg","now":null,"then":90.000,"now_wind":"calm","then_wind":"prevailing","difference":null,"tolerance":70.000,"verdict":"differs"}`

  expect owner().put("/tolerances", `{"wind_deg":180}`).status() == 200
  expect years(search()) == ["2025", "2024", "2023"]
  expect owner().put("/tolerances", `{"wind_deg":179.999}`).status() == 200
  expect years(search()) == ["2025"]
}

test "a calm day matches another, and is opposite to any other wind that was measured" {
  with_server(() => {
    _ = add_station()
    record(whole_day("2026-10-20", calm))
    record(whole_day("2025-10-20", calm))
    record(variable_on("2024-10-20"))
    record(whole_day("2023-10-20", from(90)))
    record(whole_day("2022-10-20", calm, except: [:at(1, unmeasured)]))
    expect_the_answers_for_five_years()
  })
}

test "a calm ranks behind a wind that's 170° off, and a variable day matches another" {
  with_server(() => {
    _ = add_station()
    record(whole_day("2026-10-20", from(90)))
    record(whole_day("2025-10-20", calm))
    record(whole_day("2024-10-20", from(260)))
    expect years(search("&agreement=75")) == ["2024", "2025"]

    record(variable_on("2026-10-20"))
    record(variable_on("2025-10-20"))
    expect years(search()) == ["2025"]
  })
}

// ## Days that were stored before a summary had the kind of its wind

// The yard has the five years above. The hill is nine hours ahead of UTC, and has 250 calm days.
// On the roof's one day, the winds cancel out to exactly a tenth, and it was given a direction.
const old_rows: Sql = """
  insert into station (name, time_zone, token_hash)
  values ('yard', 'UTC', '1'), ('hill', 'Asia/Tokyo', '2'), ('roof', 'UTC', '3');

  insert into reading
  select 1, make_timestamptz(year, 10, 20, 0, 0, 0, 'UTC') + hour * interval '1 hour', 60, 10, 1012,
    case when year = 2024 and hour > 12 then 270 when year in (2023, 2024) then 90 end,
    year > 2024 or (year = 2022 and hour <> 7), 0
  from generate_series(2022, 2026) year, generate_series(1, 24) hour;
  insert into day_summary
  select 1, make_date(year, 10, 20), 10, 0, case when year = 2023 then 90 end, 0, 'no', 'no'
  from generate_series(2022, 2026) year;

  insert into reading (station_id, at, minutes, calm)
  select 2, timestamptz '2026-01-01 00:00+09' + hour * interval '1 hour', 60, true
  from generate_series(1, 250 * 24) hour;
  insert into day_summary (station_id, date, frost, rain)
  select 2, date '2026-01-01' + day, 'unknown', 'unknown' from generate_series(0, 249) day;

  insert into reading (station_id, at, minutes, wind_deg, calm)
  select 3, timestamptz '2026-01-01 00:00Z' + n * interval '36 minutes', 36,
    case when n <= 22 then 90 else 270 end, false
  from generate_series(1, 40) n;
  insert into day_summary (station_id, date, wind_deg, frost, rain)
  values (3, '2026-01-01', 90, 'unknown', 'unknown')
  """

fn winds_at(station: Int) -> List<Text> {
  listed = owner().get("/stations/{station}/days?limit=366")
  List.filled_by(listed.int_at("items.size"), i => listed.text_at("items.{i}.weather.wind"))
}

test "days that were already stored have their winds once the server has started" {
  with_old_database(:before_wind, [old_rows], () => {
    start_serving()
    expect_the_answers_for_five_years()
    expect winds_at(2) == List.filled(250, "calm")
    expect winds_at(3) == ["variable"]
    expect owner().get("/stations/3/days").json_at("items.0.weather.wind_deg") == "null"
    expect test_db.rows("select date from outdated_day").is_empty()
  })
}

// This also works before there's a column for the wind.
fn calm_days() -> Int {
  test_db.rows("select date from day_summary one where to_jsonb(one) ->> 'wind' = 'calm'").size
}

test "a start that's interrupted leaves the rest of the old days to the next" {
  with_old_database(:before_wind, [old_rows], () => {
    start([])
    while calm_days() < 100 { wait(5ms) }
    kill()
    expect calm_days() < 250

    start_serving()
    expect winds_at(1) == ["unknown", "prevailing", "variable", "calm", "calm"]
    expect winds_at(2) == List.filled(250, "calm") and winds_at(3) == ["variable"]
  })
}

test "a day whose midnight has moved keeps its summary, and doesn't stop the server starting" {
  moved: Sql = "update station set time_zone = 'Asia/Kolkata' where name = 'hill'"
  with_old_database(:before_wind, [old_rows, moved], () => {
    start_serving()
    expect winds_at(2) == List.filled(250, "unknown") and winds_at(3) == ["variable"]
  })
}
