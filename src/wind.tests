// How days without a prevailing wind are shown and matched. Each day here is an October 20, and is
// ordinary apart from its wind.
import keys
import server/scenarios { Reply }
import ./scenes { add_station, fake_keys, hours, owner, send, with_server }

with scenarios
with Keys, keys.KeyChecks = fake_keys()

const calm: Str = `"calm":true`
const unmeasured: Str = `"calm":null`

fn from(degrees: Int) -> Text { "\"wind_deg\":{degrees}" }

// Uploads a day that has one wind for the first hours, and another for the rest.
fn record(year: Int, first: Str, first_hours: Size = 24, rest: Str = calm) {
  day = [first, rest].map(
    wind => hours(
      "{year}-10-20T00:00:00Z",
      24,
      "\"temperature_c\":10,\"pressure_hpa\":1012,\"rain_mm\":0,{wind}",
    )
  )
  expect send(owner(), day[0][..first_hours] + day[1][first_hours..]).status() == 200
}

fn record_variable(year: Int) { record(year, from(90), 12, from(270)) }

fn search(more: Str = "") -> Reply {
  owner().get("/stations/1/matches?until=2026-10-20&days=1&season_days=0{more}")
}

fn years(report: Reply) -> List<Text> {
  List.filled_by(report.int_at("matches.size"), i => copy report.text_at("matches.{i}.first")[..4])
}

// 2026 and 2025 were calm, 2024 was variable, 2023 was from 90°, and 2022 was calm but for a gap.
fn expect_the_answers_for_five_years() {
  listed = owner().get("/stations/1/days")
  expect List.filled_by(5, i => listed.text_at("items.{4 - i}.weather.wind"))
    == ["calm", "calm", "variable", "prevailing", "unknown"]
  expect List.filled_by(5, i => listed.json_at("items.{4 - i}.weather.wind_deg"))
    == ["null", "null", "null", "90.000", "null"]

  plain = search()
  expect years(plain) == ["2025"] and plain.int_at("matches.0.agrees") == 4
  expect plain.int_at("stretches_searched") == 4 and plain.int_at("stretches_with_gaps") == 1
  expect plain.text_at("period.0.weather.wind") == "calm"
  expect plain.text_at("matches.0.after.days.0.weather.wind") == "unknown"
  expect plain.json_at("matches.0.days.0.comparisons.2")
    == `{"measure":"wind_deg","now":null,"then":null,"now_wind":"calm","then_wind":"calm","difference":null,"tolerance":70.000,"verdict":"agrees"}`
  expect plain.json_at("matches.0.days.0.comparisons.3")
    == `{"measure":"rain_mm","now":0.000,"then":0.000,"difference":0.000,"tolerance":6.000,"verdict":"agrees"}`

  lenient = search("&agreement=75")
  expect years(lenient) == ["2025", "2024", "2023", "2022"]
  expect List.filled_by(4, i => lenient.text_at("matches.{i}.days.0.comparisons.2.verdict"))
    == ["agrees", "differs", "differs", "missing"]
  expect lenient.json_at("matches.2.days.0.comparisons.2")
    == `{"measure":"wind_deg","now":null,"then":90.000,"now_wind":"calm","then_wind":"prevailing","difference":null,"tolerance":70.000,"verdict":"differs"}`

  expect owner().put("/tolerances", `{"wind_deg":180}`).status() == 200
  expect years(search()) == ["2025", "2024", "2023"]
  expect owner().put("/tolerances", `{"wind_deg":179.999}`).status() == 200
  expect years(search()) == ["2025"]
}

test "a calm day matches another, and is opposite to any other wind that was measured" {
  with_server(() => {
    _ = add_station()
    record(2026, calm)
    record(2025, calm)
    record_variable(2024)
    record(2023, from(90))
    record(2022, unmeasured, 1, calm)
    expect_the_answers_for_five_years()
  })
}

test "a calm ranks behind a wind that's 170° off, and a variable day matches another" {
  with_server(() => {
    _ = add_station()
    record(2026, from(90))
    record(2025, calm)
    record(2024, from(260))
    expect years(search("&agreement=75")) == ["2024", "2025"]

    record_variable(2026)
    record_variable(2025)
    expect years(search()) == ["2025"]
  })
}
