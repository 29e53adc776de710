// How cold and how wet it was, on each day and after a stretch, as the server shows it.
import keys
import sql
import server/scenarios { Reply, TestClient }
import ./made_up { Oddity, at_celsius, hours, reading_at, whole_day, with_rain }
import ./scenes {
  add_station, fake_keys, invite, owner, record, send, start_serving, with_old_database,
  with_server,
}
import ./weather { Values }

with scenarios
with Keys, keys.KeyChecks = fake_keys()

const the_search: Str = "/stations/1/matches?until=2026-10-20&days=1&season_days=0&after_days=2"

const showery: List<Oddity> = [
  :at(5, at_celsius(2)),
  :at(8, with_rain(1.5)),
  :at(9, with_rain(1.5)),
  :at(15, at_celsius(18)),
]

// ## What was seen each day

const seen_when_showery: Str =
  `{"low_c":2.000,"high_c":18.000,"rain_mm":3.000,"temperature_minutes":1440,"rain_minutes":1440}`

const nothing_seen: Str =
  `{"low_c":null,"high_c":null,"rain_mm":null,"temperature_minutes":0,"rain_minutes":0}`

fn listed(date: Str, field: Str) -> Text {
  owner().get("/stations/1/days?from={date}").json_at("items.0.weather.{field}")
}

test "a day shows what was seen, even if it has gaps" {
  with_server(() => {
    _ = add_station()
    record(whole_day("2026-10-18", except: showery))
    expect listed("2026-10-18", "seen") == seen_when_showery

    record(whole_day("2026-10-19", except: showery + [Oddity.lost(12)]))
    expect listed("2026-10-19", "seen") == seen_when_showery.replace("1440", "1380")
    expect listed("2026-10-19", "temperature_c") == "null"
    expect listed("2026-10-19", "rain_mm") == "null"

    record([reading_at("2026-10-20T01:00:00Z", Values { pressure_hpa: 1012 })])
    expect listed("2026-10-20", "seen") == nothing_seen
  })
}

test "the day that the clocks go back has 1,500 minutes to measure" {
  with_server(() => {
    station = add_station(time_zone: "America/New_York")
    expect send(station, hours("2025-11-02T00:00:00-04:00", 25)).int_at("days") == 1
    expect listed("2025-11-02", "seen.temperature_minutes") == "1500"
    expect listed("2025-11-02", "seen.rain_minutes") == "1500"
  })
}

test "a search shows what was seen, which is nothing on a day that isn't on record" {
  with_server(() => {
    _ = add_station()
    for date in ["2026-10-20", "2025-10-20", "2025-10-21"] {
      record(whole_day(date, except: showery))
    }

    report = owner().get(the_search)
    expect report.json_at("period.0.weather.seen") == seen_when_showery
    expect report.json_at("matches.0.after.days.0.weather.seen") == seen_when_showery
    expect report.json_at("matches.0.after.days.1.weather.seen") == nothing_seen
  })
}

// ## What followed

fn record_four_octobers() {
  _ = add_station()
  for date in ["2026-10-20", "2025-10-20", "2024-10-20", "2023-10-21", "2023-10-22"] {
    record(whole_day(date))
  }

  record(whole_day("2023-10-20", at_celsius(20)))
  record(whole_day("2025-10-21", except: showery))
  record(whole_day("2025-10-22", except: [:at(8, with_rain(2))]))
  record(whole_day("2024-10-21", except: [:lost(12)]))
  record(whole_day("2024-10-22", except: [:at(5, at_celsius(-1)), :at(8, with_rain(6))]))
}

// Returns each match's year, and the frost, rain, low_c and rain_mm after it.
fn afters(report: Reply) -> List<Text> {
  List.filled_by(report.int_at("matches.size"), i => {
    fields =
      ["frost", "rain", "low_c", "rain_mm"].map(name => report.json_at("matches.{i}.after.{name}"))
    "{report.text_at("matches.{i}.first")[..4]} {fields.join(" ").replace(`"`, "")}"
  })
}

// Returns the counts of frost and then of rain, each as yes/no/unknown.
fn counts(report: Reply, path: Str) -> Text {
  ["frost", "rain"]
    .map(
      kind => ["yes", "no", "unknown"]
        .map(answer => report.json_at("{path}.{kind}.{answer}"))
        .join("/")
    )
    .join(" ")
}

fn outlook(report: Reply, side: Str) -> List<Text> {
  List.filled_by(report.int_at("outlook.size"), i => {
    expect report.int_at("outlook.{i}.within_days") == i + 1
    counts(report, "outlook.{i}.{side}")
  })
}

fn expect_the_usual_answers(report: Reply) {
  expect report.json_at("thresholds") == `{"frost_c":0.000,"rain_mm":0.000}`
  expect report.int_at("stretches_searched") == 3
  expect afters(report) == ["2025 no yes 2.000 5.000", "2024 yes yes null null"]
  expect counts(report, "followed_by") == "1/1/0 2/0/0"
  expect report.json_at("outlook.0")
    == `{"within_days":1,"matches":{"frost":{"yes":0,"no":1,"unknown":1},"rain":{"yes":1,"no":0,"unknown":1}},"season":{"frost":{"yes":0,"no":2,"unknown":1},"rain":{"yes":1,"no":1,"unknown":1}}}`
  expect outlook(report, "matches") == ["0/1/1 1/0/1", "1/1/0 2/0/0"]
  expect outlook(report, "season") == ["0/2/1 1/1/1", "1/2/0 2/1/0"]
}

fn search_with(neighbor: TestClient, thresholds: Str) -> Reply {
  owners = owner().get(the_search).body
  saved = neighbor.put("/thresholds", thresholds)
  expect owner().get(the_search).body == owners

  report = neighbor.get(the_search)
  expect report.json_at("thresholds") == saved.body
  report
}

fn expect_answers_by_thresholds() {
  ann = invite("ann")
  for person in [owner(), copy ann] { expect_the_usual_answers(person.get(the_search)) }

  level = search_with(ann, `{"frost_c":2,"rain_mm":5}`)
  expect afters(level) == ["2025 yes no 2.000 5.000", "2024 yes yes null null"]
  expect counts(level, "followed_by") == "2/0/0 1/1/0"
  expect level.text_at("matches.0.after.days.0.weather.frost") == "no"
  expect level.text_at("matches.0.after.days.0.weather.rain") == "yes"

  just_under = search_with(ann, `{"frost_c":1.999,"rain_mm":4.999}`)
  expect afters(just_under) == ["2025 no yes 2.000 5.000", "2024 yes yes null null"]
  expect just_under.json_at("outlook.0.matches.rain") == `{"yes":0,"no":1,"unknown":1}`

  expect afters(search_with(ann, `{"frost_c":-2,"rain_mm":6}`))
    == ["2025 no no 2.000 5.000", "2024 unknown unknown null null"]
}

test "what followed a match goes by the caller's own thresholds" {
  with_server(() => {
    record_four_octobers()
    expect_answers_by_thresholds()
  })
}

fn expect_answers_by_query() {
  closest = owner().get("{the_search}&limit=1")
  expect outlook(closest, "matches") == ["0/1/0 1/0/0", "0/1/0 1/0/0"]
  expect outlook(closest, "season") == ["0/2/1 1/1/1", "1/2/0 2/1/0"]

  longer = owner().get(the_search.replace("after_days=2", "after_days=3"))
  expect outlook(longer, "matches") == ["0/1/1 1/0/1", "1/1/0 2/0/0", "1/0/1 2/0/0"]
  expect outlook(longer, "season") == ["0/2/1 1/1/1", "1/2/0 2/1/0", "1/0/2 2/0/1"]
  expect afters(longer) == ["2025 unknown yes null null", "2024 yes yes null null"]

  unmatched = owner().get("/stations/1/matches?until=2026-10-21&days=1&season_days=0&after_days=1")
  expect afters(unmatched).is_empty() and outlook(unmatched, "matches") == ["0/0/0 0/0/0"]
  expect outlook(unmatched, "season") == ["1/2/0 2/1/0"]
}

test "the season takes in every stretch that was searched, whichever of them match" {
  with_server(() => {
    record_four_octobers()
    expect_answers_by_query()
  })
}

test "a station with no readings still has an outlook" {
  with_server(() => {
    _ = add_station()
    expect outlook(owner().get(the_search), "season") == ["0/0/0 0/0/0", "0/0/0 0/0/0"]
  })
}

test "filling a gap or correcting a reading changes what followed, one measure at a time" {
  with_server(() => {
    record_four_octobers()
    record([reading_at("2024-10-21T12:00:00Z", Values { temperature_c: 10 })])
    expect afters(owner().get(the_search))[1] == "2024 yes yes -1.000 null"

    record([reading_at("2024-10-22T05:00:00Z")])
    corrected = owner().get(the_search)
    expect afters(corrected)[1] == "2024 no yes 10.000 null"
    expect outlook(corrected, "season")[1] == "0/3/0 2/1/0"
  })
}

test "a date that the station's zone skipped is a gap in what followed" {
  with_server(() => {
    _ = add_station(time_zone: "Pacific/Apia")
    record(whole_day("2011-12-29", offset: "-10:00"))
    for date in ["2011-12-31", "2012-12-29"] { record(whole_day(date, offset: "+14:00")) }

    report = owner().get("/stations/1/matches?until=2012-12-29&days=1&season_days=0&after_days=2")
    expect afters(report) == ["2011 unknown unknown null null"]
    expect report.text_at("matches.0.first") == "2011-12-29"
    expect report.int_at("matches.0.after.days.size") == 2
    expect report.text_at("matches.0.after.days.0.date") == "2011-12-30"
    expect report.text_at("matches.0.after.days.1.date") == "2011-12-31"
  })
}

// ## Days that were stored before a summary had `seen`

// One of them is still listed, from an earlier upgrade that was interrupted.
const old_rows: Sql = """
  insert into station (name, time_zone, token_hash) values ('yard', 'UTC', '1');

  insert into day_summary
  select 1, date::date, mean, 0, case when mean is not null then 90 end, total, frost, rain,
    case when mean is null then 'unknown' else 'prevailing' end
  from (values
    ('2023-10-20', 20, 0, 'no', 'no'),
    ('2023-10-21', 10, 0, 'no', 'no'),
    ('2023-10-22', 10, 0, 'no', 'no'),
    ('2024-10-20', 10, 0, 'no', 'no'),
    ('2024-10-21', null, null, 'unknown', 'unknown'),
    ('2024-10-22', 9.542, 6, 'yes', 'yes'),
    ('2025-10-20', 10, 0, 'no', 'no'),
    ('2025-10-21', 10, 3, 'no', 'yes'),
    ('2025-10-22', 10, 2, 'no', 'yes'),
    ('2026-10-20', 10, 0, 'no', 'no')) days (date, mean, total, frost, rain);
  update day_summary set pressure_trend_hpa = null where temperature_c is null;
  insert into outdated_day values (1, '2026-10-20');

  insert into reading
  select 1, (date + hour * interval '1 hour') at time zone 'UTC', 60,
    case when date = '2023-10-20' then 20 else 10 end, 1012, 90, false, 0
  from day_summary, generate_series(1, 24) hour;
  delete from reading where at = '2024-10-21 12:00Z';
  update reading set temperature_c = -1 where at = '2024-10-22 05:00Z';
  update reading set rain_mm = 6 where at = '2024-10-22 08:00Z';
  update reading set temperature_c = 2 where at = '2025-10-21 05:00Z';
  update reading set temperature_c = 18 where at = '2025-10-21 15:00Z';
  update reading set rain_mm = 1.5 where at in ('2025-10-21 08:00Z', '2025-10-21 09:00Z');
  update reading set rain_mm = 2 where at = '2025-10-22 08:00Z'
  """

test "days that were already stored give the same answers once the server has started" {
  with_old_database(:before_seen, [old_rows], () => {
    start_serving()
    expect listed("2025-10-21", "seen") == seen_when_showery
    expect listed("2024-10-21", "seen.rain_minutes") == "1380"
    expect_answers_by_thresholds()
    expect_answers_by_query()
  })
}

test "a day that an upgrade has to leave as it was has nothing seen, and counts as unmeasured" {
  // Each day now begins at 18:30 UTC, partway through a reading.
  moved: Sql = """
    update station set time_zone = 'Asia/Kolkata';
    insert into reading (station_id, at, minutes, calm)
    select 1, make_timestamptz(year, 10, 19, 19, 0, 0, 'UTC'), 60, false
    from generate_series(2023, 2026) year
    """
  with_old_database(:before_seen, [old_rows, moved], () => {
    start_serving()
    expect listed("2024-10-22", "seen") == nothing_seen
    expect listed("2024-10-22", "frost") == `"yes"` and listed("2024-10-22", "rain_mm") == "6.000"

    report = owner().get(the_search)
    expect afters(report) == ["2025 unknown unknown null null", "2024 unknown unknown null null"]
    expect outlook(report, "season") == ["0/0/3 0/0/3", "0/0/3 0/0/3"]
  })
}
