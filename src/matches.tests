import keys
import random { Rng }
import server/scenarios { Reply, anonymous }
import ./made_up { at_celsius, hours, ordinary, reading_at, whole_day, with_rain }
import ./scenes { add_station, fake_keys, invite, owner, record, send, with_server, with_token }
import ./units { Amount, Celsius, Degrees, Millimeters }
import ./weather { Values }

with scenarios
with Keys, keys.KeyChecks = fake_keys()

fn sky(celsius: Celsius, wind: Degrees, rain: Millimeters = 0) -> Values {
  Values { ..ordinary, temperature_c: celsius, wind_deg: wind, rain_mm: rain }
}

// The last three days were cool with a north wind. So were three spells in earlier winters, one in
// summer, and one a week ago.
fn add_station_with_history() {
  station = add_station()
  for (first, days, values) in [
    ("2027-02-26", 3, sky(celsius: 5, wind: 359)),
    ("2027-02-19", 3, sky(celsius: 5, wind: 359)),
    ("2026-07-01", 3, sky(celsius: 5, wind: 359)),
    ("2026-02-20", 5, sky(celsius: 6, wind: 1)),
    ("2026-02-25", 3, sky(celsius: -4, wind: 90)),
    ("2025-03-05", 3, sky(celsius: 5, wind: 1)),
    ("2025-03-08", 3, sky(celsius: 12, wind: 200, rain: 1)),
    ("2024-02-28", 3, sky(celsius: 2, wind: 340)),
  ] {
    expect send(station, hours("{first}T00:00:00Z", days * 24, values)).status() == 200
  }
}

fn firsts(report: Reply) -> List<Text> {
  List.filled_by(report.int_at("matches.size"), i => report.text_at("matches.{i}.first"))
}

test "a neighbor finds the closest stretches, how they differ and what followed" {
  with_server(() => {
    add_station_with_history()
    report = invite("ann").get("/stations/1/matches")
    expect report.text_at("period.0.date") == "2027-02-26" and report.int_at("period.size") == 3
    expect firsts(report) == ["2025-03-05", "2026-02-22", "2024-02-28"]
    expect report.text_at("matches.2.last") == "2024-03-01"

    expect report.text_at("matches.0.days.0.comparisons.2.measure") == "wind_deg"
    expect report.json_at("matches.0.days.0.comparisons.2.difference") == "2.000"
    expect report.json_at("matches.2.days.0.comparisons.0.difference") == "-3.000"

    expect report.text_at("matches.0.after.rain") == "yes"
    expect report.text_at("matches.1.after.frost") == "yes"
    expect report.json_at("followed_by.frost") == `{"yes":1,"no":1,"unknown":1}`
    expect report.json_at("followed_by.rain") == `{"yes":1,"no":1,"unknown":1}`
  })
}

test "a search goes by its caller's tolerances, and by its query" {
  with_server(() => {
    add_station_with_history()
    (ann, path) = (invite("ann"), "/stations/1/matches")
    _ = ann.put("/tolerances", `{"wind_deg":2}`)
    expect firsts(ann.get(path)) == ["2026-02-22", "2025-03-05"]
    _ = ann.put("/tolerances", `{"wind_deg":1.999}`)
    expect firsts(ann.get(path)).is_empty()

    expect firsts(owner().get("{path}?season_days=4")) == ["2026-02-22", "2024-02-28"]
    expect firsts(owner().get("{path}?until=2025-03-06&days=2")) == ["2024-02-29"]
    expect owner().get("{path}?limit=1").json_at("followed_by.rain")
      == `{"yes":1,"no":0,"unknown":0}`
    expect owner().get("{path}?after_days=4").int_at("followed_by.frost.unknown") == 2
  })
}

test "one lost rain reading ends a match, and ranks it last if less agreement will do" {
  with_server(() => {
    no_gauge = Values { ..sky(celsius: 5, wind: 1), rain_mm: none }
    add_station_with_history()
    record([reading_at("2025-03-06T13:00:00Z", no_gauge)])
    expect firsts(owner().get("/stations/1/matches")) == ["2026-02-22", "2024-02-28"]

    report = owner().get("/stations/1/matches?agreement=90")
    expect firsts(report) == ["2026-02-22", "2024-02-28", "2025-03-05"]
    expect report.json_at("matches.2.days.1.comparisons.3.then") == "null"
    expect report.text_at("matches.2.days.1.comparisons.3.verdict") == "missing"
  })
}

test "days without readings don't match other days without readings" {
  with_server(() => {
    add_station_with_history()
    report = owner().get("/stations/1/matches?until=2027-01-15&agreement=1")
    expect report.int_at("stretches_searched") == 86 and report.int_at("stretches_with_gaps") == 86
    expect firsts(report).is_empty()
  })
}

test "a stretch may start before the first day on record" {
  with_server(() => {
    station = add_station()
    _ = send(station, hours("2025-10-19T00:00:00Z", 48))
    _ = send(station, hours("2026-10-18T00:00:00Z", 72))

    search = "/stations/1/matches?until=2026-10-20&days=3&season_days=0&agreement=60"
    report = owner().get(search)
    expect firsts(report) == ["2025-10-18"] and report.text_at("matches.0.last") == "2025-10-20"
    expect report.int_at("matches.0.agrees") == 8 and report.int_at("matches.0.missing") == 4
    expect report.int_at("stretches_searched") == 1 and report.int_at("stretches_with_gaps") == 1

    expect send(station, [`{"at":"2020-01-01T05:00:00Z"}`]).status() == 200
    expect owner().get(search).json_at("matches") == report.json_at("matches")
  })
}

test "a search looks only at that station's own history" {
  with_server(() => {
    add_station_with_history()
    _ = add_station("roof")
    like_the_yard = sky(celsius: 5, wind: 359)
    for first in ["2027-02-26", "2023-03-01"] {
      record(hours("{first}T00:00:00Z", 72, like_the_yard), station: 2)
    }

    expect firsts(owner().get("/stations/1/matches")) == ["2025-03-05", "2026-02-22", "2024-02-28"]
    expect firsts(owner().get("/stations/2/matches")) == ["2023-03-01"]
  })
}

test "a search follows a removal or a correction at once" {
  with_server(() => {
    add_station_with_history()
    path = "/stations/1/matches"
    expect owner().get(path).json_at("followed_by.frost") == `{"yes":1,"no":1,"unknown":1}`

    expect owner().delete("/stations/1/days/2025-03-09").status() == 204
    expect owner().get(path).json_at("followed_by.frost") == `{"yes":1,"no":0,"unknown":2}`

    record(whole_day("2025-03-10", sky(celsius: -1, wind: 200)))
    expect owner().get(path).json_at("followed_by.frost") == `{"yes":2,"no":0,"unknown":1}`
  })
}

test "the period ends on the station's own yesterday" {
  with_server(() => {
    _ = add_station(time_zone: "Pacific/Honolulu")
    expect owner().get("/stations/1/matches").text_at("period.2.date") == "2027-02-27"
  })
}

test "a search needs a person, a station and a sensible query" {
  with_server(() => {
    expect add_station().get("/stations/1/matches").status() == 403
    expect anonymous().get("/stations/1/matches").status() == 401
    expect owner().get("/stations/2/matches").status() == 404
    for query in ["days=0", "days=32", "agreement=0", "until=2027-03-01", "until=0000-01-01"] {
      expect owner().get("/stations/1/matches?{query}").status() == 400
    }
  })
}

test "a number that's out of range in a search is refused by its name" {
  with_server(() => {
    _ = add_station()
    for query in [
      "season_days=-1", "season_days=91", "after_days=0", "after_days=32", "agreement=101",
      "limit=0", "limit=101",
    ] {
      reply = owner().get("/stations/1/matches?{query}")
      expect reply.status() == 400 and reply.text_at("field") == query.cut('=').0
    }
  })
}

const october_search: Str = "/stations/1/matches?until=2026-10-20&season_days=0"

// ## The names in a query

test "a search refuses a misspelled name, where an upload ignores it" {
  with_server(() => {
    station = add_station()
    record(whole_day("2026-10-20"))
    for day in 20..=23 { record(whole_day("2025-10-{day}")) }
    record(whole_day("2025-10-24", at_celsius(-2)))

    search = "{october_search}&days=1"
    expect owner().get("{search}&after_days=4&agreement=100&limit=10").json_at("followed_by.frost")
      == `{"yes":1,"no":0,"unknown":0}`

    for name in ["afterdays", "After_days", "temperature_c"] {
      reply = owner().get("{search}&{name}=4")
      expect reply.status() == 400 and reply.text_at("field") == name
    }

    expect with_token("stranger", "unknown").get("{search}&afterdays=4").status() == 401
    expect station.get("{search}&afterdays=4").status() == 403
    expect send(station, [reading_at("2027-02-28T01:00:00Z")], query: "?firmware=2").status() == 200
  })
}

const pairs: List<(Text, Text)> = [
  ("until", "2026-10-20"),
  ("days", "2"),
  ("season_days", "2"),
  ("after_days", "2"),
  ("agreement", "2"),
  ("limit", "2"),
]

// Adds, drops or changes one character.
fn misspelled(edit rng: Rng, name: Str) -> Text {
  slips: List<Text> = ["", "s", "D", "_", "-", ".", " ", "[]", ";", "&", "=", "?", "%", "#", "é"]
  at = rng.below(name.size + 1)
  name[..at] + slips[rng.below(slips.size)] + name[min(at + rng.below(2), name.size)..]
}

test "a search answers only if it knows every name in its query, and otherwise says which" {
  var rng = random.new(1)
  with_server(() => {
    _ = add_station()
    for _ in 0..200 {
      var sent = copy pairs
      rng.shuffle(edit sent)
      at = rng.below(sent.size)
      name = misspelled(edit rng, sent[at].0)
      sent[at].0 = name

      query = sent.map(((key, value)) => "{key.percent_encode()}={value}").join("&")
      reply = owner().get("/stations/1/matches?{query}")
      if pairs.any(pair => pair.0 == name) {
        expect reply.status() == 200
      } else {
        expect reply.status() == 400 and reply.text_at("field") == name
      }
    }
  })
}

test "a name in a search is used or refused, however it's written" {
  with_server(() => {
    _ = add_station()
    path = "/stations/1/matches"
    for (query, field) in [
      ("afterdays", "afterdays"),
      ("afterdays=", "afterdays"),
      ("days=0&afterdays=4", "afterdays"),
      ("?after_days=4", "?after_days"),
      ("after+days=4", "after days"),
      ("after%FFdays=4", "after\u{FFFD}days"),
      ("id=1", "id"),
      ("days=1;after_days=4", "days"),
      ("after_days=3&after_days=4", "after_days"),
    ] {
      reply = owner().get("{path}?{query}")
      expect reply.status() == 400 and reply.text_at("field") == field
    }

    expect owner().get("{path}?=4").status() == 400
    expect owner().get("{path}?").int_at("outlook.size") == 3
    expect owner().get("{path}?&after%5Fdays=4&").int_at("outlook.size") == 4
  })
}

// ## The ranking

test "a tie goes to the more recent stretch, and so does the count of frost" {
  at_once: [Amount; 2] = [3, 0]
  spread_out: [Amount; 2] = [1, 2]
  (recent, older) = each((at_once, spread_out), (spread_out, at_once))
  with_server(() => {
    _ = add_station()
    for i in 0..2 {
      record(whole_day("2026-10-{19 + i}"))
      record(whole_day("2025-10-{19 + i}", except: [:at(12, with_rain(recent[i]))]))
      record(whole_day("2024-10-{19 + i}", except: [:at(12, with_rain(older[i]))]))
    }

    record(whole_day("2025-10-21", at_celsius(-2)))
    record(whole_day("2024-10-21"))

    report = owner().get("{october_search}&days=2&after_days=1&limit=1")
    expect firsts(report) == ["2025-10-19"]
    expect report.json_at("followed_by.frost") == `{"yes":1,"no":0,"unknown":0}`
  })
}

test "a third and two thirds of a tolerance are as far as a whole one" {
  with_server(() => {
    _ = add_station()
    _ = owner().put("/tolerances", `{"temperature_c":3}`)
    for (year, first, second) in [(2026, 10, 10), (2025, 10, 13), (2024, 11, 12)] {
      record(whole_day("{year}-10-19", at_celsius(Amount(first))))
      record(whole_day("{year}-10-20", at_celsius(Amount(second))))
    }

    expect firsts(owner().get("{october_search}&days=2")) == ["2025-10-19", "2024-10-19"]
  })
}

test "a stretch that's only slightly closer comes first" {
  with_server(() => {
    _ = add_station()
    _ = owner().put("/tolerances", `{"temperature_c":4,"rain_mm":3.999}`)
    record(whole_day("2026-10-20"))
    record(whole_day("2025-10-20", except: [:at(12, with_rain(0.001))]))
    record(whole_day("2024-10-20", at_celsius(10.001)))
    expect firsts(owner().get("{october_search}&days=1")) == ["2024-10-20", "2025-10-20"]
  })
}

test "a tolerance of 0 divides as 0.001 would" {
  with_server(() => {
    _ = add_station()
    _ = owner().put("/tolerances", `{"temperature_c":0,"wind_deg":70,"rain_mm":1}`)
    record(whole_day("2026-10-20"))
    record(whole_day("2025-10-20", at_celsius(10.002)))
    record(whole_day("2024-10-20", except: [:at(12, with_rain(1.999))]))
    record(whole_day("2023-10-20", except: [:at(12, with_rain(2))]))
    expect firsts(owner().get("{october_search}&days=1&agreement=60"))
      == ["2024-10-20", "2025-10-20", "2023-10-20"]
  })
}

test "a gap in the period hides that comparison for every stretch, which can change their order" {
  with_server(() => {
    _ = add_station()
    record(whole_day("2026-10-20"))
    record(whole_day("2025-10-20", except: [:at(12, with_rain(1))]))
    record(whole_day("2024-10-20", at_celsius(30)))
    search = "{october_search}&days=1"
    expect firsts(owner().get("{search}&agreement=75")) == ["2025-10-20", "2024-10-20"]

    record([reading_at("2026-10-20T12:00:00Z", Values { ..ordinary, temperature_c: none })])
    expect firsts(owner().get("{search}&agreement=75")) == ["2024-10-20", "2025-10-20"]
    expect firsts(owner().get("{search}&agreement=100")).is_empty()
  })
}
