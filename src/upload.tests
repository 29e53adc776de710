import tzdata

fn checked(readings: Str, local: Zone = Zone.new_utc()) -> Checked {
  now = time.parse("2027-03-01T09:00:00Z") else panic("that's a time")
  json.decode_strict<Upload>("\{\"interval_minutes\":60,\"readings\":[{readings}]}")
    .check(local, now)
}

// Returns the field that's at fault, or none if the readings are accepted.
fn fault(readings: Str) -> Text? {
  _ = checked(readings) catch error.Error(e) { return copy error.field_of(e) }
  none
}

fn at_noon(members: Str) -> Text { "\{\"at\":\"2026-05-01T12:00:00Z\",{members}}" }
fn empty_at(at: Str) -> Text { json.object().put("at", at).finish() }

test "a value is rounded to three places, and one that's null or left out stays missing" {
  values = checked(at_noon(`"temperature_c":21.666666,"rain_mm":null`)).readings[0].values
  expect values == Values { temperature_c: 21.667 }
}

// The names come from Values, so this covers any measure that's added later.
test "any of a reading's values may be null, which is the same as leaving it out" {
  var reading = `{"at":"2026-05-01T12:00:00Z"`
  all = json.parse(json.encode(Values {}))
  for member in all.root().entries() {
    if each(false, true) { reading.add(",\"{member.name}\":null") }
  }

  expect checked("{reading}}").readings[0].values == Values {}
}

test "a logger's marks for no reading are refused" {
  name = each("temperature_c", "pressure_hpa", "wind_deg", "rain_mm")
  expect fault(at_noon("\"{name}\":{each("-99", "-999", "9999", "1e300")}")) == "readings[0].{name}"
}

test "a value may be at either end of its range, and no further" {
  (name, low, high) = each(
    ("temperature_c", -95.0, 70.0),
    ("pressure_hpa", 300.0, 1150.0),
    ("wind_deg", 0.0, 360.0),
    ("rain_mm", 0.0, 500.0),
  )

  for value in [low, high] { expect fault(at_noon("\"{name}\":{value}")) is none }
  for value in [low - 0.001, high + 0.001] {
    expect fault(at_noon("\"{name}\":{value}")) == "readings[0].{name}"
  }
}

test "a calm has no direction" {
  expect fault(at_noon(`"calm":true`)) is none
  expect fault(at_noon(`"calm":true,"wind_deg":0`)) == "readings[0].wind_deg"
}

test "the reading at midnight closes the day before" {
  expect checked(empty_at("2026-05-02T00:00:00Z")).days.map(day => "{day.date}") == ["2026-05-01"]
}

test "a time that can't be placed in a day is refused" {
  at = each(
    "2026-05-02T00:30:00Z",
    "2026-05-02T10:00:01Z",
    "2026-05-02T10:00:00.5Z",
    "2027-03-01T09:11:00Z",
    "9999-12-31T23:00:00Z",
    "1900-01-01T00:00:00Z",
    "0000-01-01T00:00:00Z",
  )

  expect fault(empty_at(at)) == "readings[0].at"
}

test "a station's clock may be a little fast" {
  expect fault(empty_at("2027-03-01T09:10:00Z")) is none
}

test "two readings of one instant are refused, however it's written" {
  twice = "{empty_at("2026-05-02T10:00:00Z")},{empty_at("2026-05-02T12:00:00+02:00")}"
  expect fault(twice) == "readings[1].at"
}

test "an upload may touch 500 days and no more" {
  noons = List.filled_by(501, day => empty_at("{Moment.epoch() + 12h + 24h * day}"))
  expect fault(noons[..500].join(",")) is none
  expect fault(noons.join(",")) == "readings"
}

// ## Whole minutes

// Returns what the sender is told, if that's about a whole minute.
fn complaint(at: Moment, local: Zone) -> Text? {
  _ = checked(empty_at("{at}"), local) catch error.Error(e) {
    return if e.public_message().contains("whole minute") { e.public_message() } else { none }
  }

  none
}

// The refusal has to give the clock's reading, and ask for another second, which then will do.
fn expect_truthful(told: Str, at: Moment, local: Zone) {
  clock = at + 1s * local.offset_at(at).seconds
  expect told.contains("by the station's clock, which read {"{clock}"[11..19]}")

  asked = (told.cut_text("at second ").1 else "0").to_int() else panic("that's a number")
  late = (clock.seconds() - asked).floor_mod(60)
  expect late != 0 and complaint(at - 1s * late, local) is none
}

test "a refusal tells the truth, around each time that a zone's clocks moved by part of a minute" {
  var refusals = 0
  for name in tzdata.names() {
    local = calendar.stored_zone(name)
    var after = time.parse("1900-01-04T00:00:00Z") else panic("that's a time")
    while local.next_change(after) is some(change) and local.to_local(change).date.year < 2027 {
      after = change
      if (local.offset_at(change).seconds - local.offset_at(change - 1s).seconds) % 60 == 0 {
        continue
      }

      for hours in [-30, -2, 0, 2, 22, 30] {
        for second in 0..60 {
          at = change + 1h * hours + 1s * second
          expect_truthful(complaint(at, local) else continue, at, local)
          refusals += 1
        }
      }
    }
  }

  expect refusals > 0
}

test "a refusal doesn't hide a fraction of a second" {
  at = time.parse("2026-05-02T10:00:00.{each("5", "000001")}Z") else panic("that's a time")
  expect complaint(at, Zone.new_utc()) is some(told)
    and told.ends_with("which read 10:00:00 and a fraction of a second")
}
