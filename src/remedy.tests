// Follows README.md's remedy for a stolen station.
import json
import keys
import random
import server/scenarios
import ./made_up { blank, ordinary, reading_at, whole_day }
import ./scenes { add_station, fake_keys, owner, record, send, with_server }
import ./weather { Values }

with scenarios
with Keys, keys.KeyChecks = fake_keys()

// These are README.md's steps, so change the two together.
fn follow_remedy(date: Str, true_readings: [Text]) {
  expect owner().post("/stations/1/token", "").status() == 201
  expect owner().delete("/stations/1/days/{date}").status() == 204
  expect send(owner(), true_readings).status() == 200
}

test "after the remedy, a thief's frost and rain no longer fill a gap" {
  with_server(() => {
    thief = add_station()
    patchy = whole_day("2025-10-21", except: [:lost(12)])
    for year in [2025, 2026] { record(whole_day("{year}-10-20")) }

    record(patchy)

    storm = Values { ..ordinary, temperature_c: -5, rain_mm: 40 }
    expect send(thief, [reading_at("2025-10-21T12:00:00Z", storm)]).int_at("readings") == 1

    follow_remedy("2025-10-21", patchy)
    report = owner().get("/stations/1/matches?until=2026-10-20&season_days=0&days=1&after_days=1")
    expect report.json_at("followed_by.frost") == `{"yes":0,"no":0,"unknown":1}`
    expect report.json_at("followed_by.rain") == `{"yes":0,"no":0,"unknown":1}`
  })
}

fn shown_of(date: Str) -> List<Text> {
  [owner().get("/stations/1/days").body, owner().get("/stations/1/days/{date}/readings").body]
}

test "whatever a thief has sent, the remedy leaves the day as it was before" {
  date = each("2025-10-21", "2027-02-27")  // A thief can replace readings of the second.
  var rng = random.new(u64(each(0..4)))
  with_server(() => {
    thief = add_station()
    patchy = whole_day(date).filter(_ => rng.below(3) > 0)
    expect send(owner(), patchy).status() == 200
    before = shown_of(date)

    for _ in 0..20 {
      at = "{date}T{(1 + rng.below(23)).zero_pad(2)}:{["00", "30"][rng.below(2)]}:00Z"
      values = [Values { temperature_c: -5, rain_mm: 40 }, blank][rng.below(2)]
      _ = send(thief, [reading_at(at, values)], minutes: [1, 30, 60][rng.below(3)])
    }

    expect shown_of(date) != before
    follow_remedy(date, patchy)
    expect shown_of(date) == before
  })
}

// Returns a day's hourly readings, each with the members of its `values` beside its `at`.
fn saved_from_server(date: Str) -> List<Text> {
  listed = json.parse(owner().get("/stations/1/days/{date}/readings").body)
  listed.root().items().map(reading => {
    expect reading.at("minutes").int() == 60
    var members: List<Text> = ["\"at\":{reading.at("at").json()}"]
    for member in reading.at("values").entries() {
      members.push("\"{member.name}\":{member.value.json()}")
    }

    "\{{members.join(",")}}"
  })
}

test "readings that were saved from the server restore their day exactly, nulls included" {
  date: Str = "2025-10-20"
  with_server(() => {
    _ = add_station()
    noon = Values { pressure_hpa: 1012, calm: true, rain_mm: 6 }
    record(whole_day(date, except: [:at(12, noon)]))
    before = shown_of(date)

    saved = saved_from_server(date)
    expect saved[11].contains(`"temperature_c":null`)
    follow_remedy(date, saved)
    expect shown_of(date) == before

    listed = owner().get("/stations/1/days")
    expect listed.json_at("items.0.weather.temperature_c") == "null"
    expect listed.json_at("items.0.weather.wind_deg") == "90.000"
    expect listed.json_at("items.0.weather.rain_mm") == "6.000"
  })
}
