import keys
import tasks
import server/access_test { Customer }
import server/db { Schema }
import server/scenarios { Reply, TestClient, anonymous, wait }
import server/test_db
import server/two_worlds
import ./database
import ./main
import ./made_up { blank, hours, reading_at, whole_day }
import ./scenes {
  add_station, fake_keys, invite, owner, send, with_server, with_summaries, with_token,
}
import ./weather { Values }

with scenarios
with Keys, keys.KeyChecks = fake_keys()

const yesterday: Str = "2027-02-28"

type Who = owner | neighbor | yard | roof | nobody | stranger | removed_neighbor | replaced_token

// Returns a client for each Who, in order. The yard is station 1, and has a day of readings.
fn everyone() -> List<TestClient> {
  (replaced, roof) = (add_station("yard"), add_station("roof"))
  (ann, removed) = (invite("ann"), invite("bo"))

  // Both tokens have worked, in case a sign-in is remembered.
  expect send(replaced, whole_day(yesterday)).status() == 200
  expect removed.get("/stations/1/days").status() == 200
  yard = with_token("renewed", owner().post("/stations/1/token", "").text_at("token"))
  expect owner().delete("/neighbors/2").status() == 204

  stranger = with_token("stranger", "a token that was never issued")
  [owner(), ann, yard, roof, anonymous(), stranger, removed, replaced]
}

// Each has its method, path and body, who may send it, and the status that they get.
const requests: List<(Text, Text, Text, List<Who>, Int)> = [
  ("GET", "/stations", "", [:owner, :neighbor], 200),
  ("GET", "/stations/1/days", "", [:owner, :neighbor], 200),
  ("GET", "/stations/1/days/2027-02-28/readings", "", [:owner, :neighbor], 200),
  ("GET", "/stations/1/matches", "", [:owner, :neighbor], 200),
  ("GET", "/tolerances", "", [:owner, :neighbor], 200),
  ("PUT", "/tolerances", `{"rain_mm":1}`, [:owner, :neighbor], 200),
  ("GET", "/thresholds", "", [:owner, :neighbor], 200),
  ("PUT", "/thresholds", `{"frost_c":2,"rain_mm":5}`, [:owner, :neighbor], 200),
  ("POST", "/stations/1/readings", one_reading, [:owner, :yard], 200),
  ("POST", "/stations/1/readings?summaries=true", one_reading, [:owner, :yard], 200),
  ("DELETE", "/stations/1/days/2027-02-28", "", [:owner], 204),
  ("POST", "/stations", `{"name":"shed","time_zone":"UTC"}`, [:owner], 201),
  ("POST", "/stations/1/token", "", [:owner], 201),
  ("POST", "/neighbors", `{"name":"cy"}`, [:owner], 201),
  ("GET", "/neighbors", "", [:owner], 200),
  ("DELETE", "/neighbors/1", "", [:owner], 204),
]

const one_reading: Str = `{"interval_minutes":60,"readings":[{"at":"2027-02-28T12:00:00Z"}]}`

test "each route lets in just those whom it's for, and a refusal changes nothing" {
  (method, path, body, allowed, status) = requests[each(0..requests.size)]
  chosen = allowed[each(0..allowed.size)]
  with_server(() => {
    clients = everyone()
    before = test_db.read_rows()
    for who in Who.all {
      if allowed.has(who) { continue }
      refusal = if who is :neighbor | :yard | :roof { 403 } else { 401 }
      expect clients[Int(who)].call(method, path, body).status() == refusal
    }

    expect test_db.read_rows() == before
    expect clients[Int(chosen)].call(method, path, body).status() == status
  })
}

// Takes away the access of the neighbor or of the yard.
fn shut_out(who: Who) {
  if who is :neighbor {
    expect owner().delete("/neighbors/1").status() == 204
  } else {
    expect owner().post("/stations/1/token", "").status() == 201
  }
}

test "no route serves a request whose caller was shut out while it arrived" {
  (method, path, body, allowed, _) = requests[each(0..requests.size)]
  who = allowed.first_where(one => one is not :owner) else return
  with_server(() => {
    client = everyone()[Int(who)].with_slow_body(1s)
    (reply, before) = tasks.all(
      () => client.call(method, path, if body.is_empty() { `{ }` } else { body }),
      () => {
        wait(200ms)
        shut_out(who)
        test_db.read_rows()
      },
    )

    expect reply.status() == 401 and test_db.read_rows() == before
  })
}

test "once the owner is told that a caller is shut out, no write of theirs is saved" {
  set_time_limit(2m)
  (method, path, body, allowed, status) = requests[each(0..requests.size)]
  who = allowed.first_where(one => one is not :owner) else return
  if method == "GET" { return }

  with_server(() => {
    client = everyone()[Int(who)]
    (reply, once_told) = simulate(
      only: [],
      () => tasks.all(
        () => client.call(method, path, body),
        () => {
          shut_out(who)
          test_db.read_rows()
        },
      ),
    )

    expect reply.status() == status or reply.status() == 401
    expect test_db.read_rows() == once_told
    expect test_db.rows("select person from tolerance").is_empty()
    expect test_db.rows("select person from threshold").is_empty()
  })
}

test "a station's write that has to wait for its token's replacement is then refused" {
  (method, path, body, allowed, _) = requests[each(0..requests.size)]
  if not allowed.has(:yard) { return }

  with_server(() => {
    yard = everyone()[Int(Who.yard)]
    (_, _, reply) = tasks.all(
      // This stands for a slow upload, which keeps the replacement from finishing.
      () => with db.Pool = db.new_pool(), db.Db = test_db.of_scene() {
        db.transaction_no_retry(tx => {
          _ = tx.one<Int>("select id from {Stations.rows()} where id = 1 for share")
          wait(1s)
        })
      },
      () => {
        wait(200ms)
        shut_out(:yard)
      },
      () => {
        wait(400ms)
        yard.call(method, path, body)
      },
    )

    expect reply.status() == 401
  })
}

test "the server doesn't start with an owner's token that could be guessed"
    with Keys, keys.KeyChecks = keys.FakeKeys.with_keys([
      ("DATABASE_URL", "".bytes),
      ("OWNER_TOKEN", "fifteen letters".bytes),
    ]) {
  test_db.run(main.main, database.Migrations.steps, autostart: false, () => {
    since = scenarios.checkpoint()
    scenarios.start([])
    expect since.exit_codes() == [2] and since.was_logged("OWNER_TOKEN")
  })
}

test "nothing that an outsider or a station is sent depends on the weather" {
  set_time_limit(5m)
  date = each("2027-02-28", "2027-02-21")
  warm = Values { temperature_c: 21, pressure_hpa: 1030, wind_deg: 180, rain_mm: 0 }
  cold = Values { temperature_c: -4, calm: true, rain_mm: 3 }
  two_worlds.run(with_server, worlds => {
    clients = everyone()
    _ = worlds.secretly_either(
      owner: owner(),
      outsiders: clients[Int(Who.yard)..],
      () => send(owner(), whole_day(date, warm)),
      () => send(owner(), whole_day(date, cold)),
    )

    // This one is refused for what's stored, so it's the likeliest to say too much.
    overlapping = [reading_at("{date}T04:30:00Z")]
    expect send(clients[Int(Who.yard)], overlapping).status() == 409

    // This is a right guess in one world, and a wrong one in the other.
    expect send(clients[Int(Who.yard)], [reading_at("{date}T01:00:00Z", warm)]).status() == 200
    worlds.also_get(["/stations/1/days/{date}/readings"])
  })
}

test "a station can't read a day by adding to it and asking for its summary" {
  set_time_limit(5m)
  date = each("2027-02-27", "2027-02-21")
  start = "{date}T00:00:00Z"
  two_worlds.run(with_server, worlds => {
    yard = add_station()
    _ = worlds.secretly_either(
      owner: owner(),
      outsiders: [yard],
      () => send(owner(), hours(start, 23, Values { temperature_c: 21, rain_mm: 0 })),
      () => send(owner(), hours(start, 23, Values { temperature_c: -4, rain_mm: 3 })),
    )

    last_hour = hours("{date}T23:00:00Z", 1, blank)
    expect send(yard, last_hour, query: with_summaries).int_at("days") == 1
  })
}

fn register(name: Str) -> Reply {
  owner().post("/stations", "\{\"name\":\"{name}\",\"time_zone\":\"UTC\"}")
}

fn set_up(name: Str) -> Customer {
  _ = send(owner(), whole_day(yesterday), station: register("{name}'s other").int_at("id"))

  registered = register(name)
  (id, station) =
    (registered.int_at("id"), with_token("{name}'s station", registered.text_at("token")))
  _ = send(station, hours("2027-02-27T00:00:00Z", 48), station: id)
  _ = owner().delete("/stations/{id}/days/2027-02-27")
  _ = send(station, whole_day("2027-02-21"), station: id)

  neighbor = invite(name)
  for person in [owner(), copy neighbor] {
    _ = person.put("/tolerances", `{"wind_deg":10}`)
    _ = person.put("/thresholds", `{"frost_c":2,"rain_mm":5}`)
  }

  _ = neighbor.get("/stations/{id}/days/2027-02-28/readings")
  Customer {
    people: [owner(), neighbor, station],
    refused: [(station, "GET DELETE /* except /healthz")],
    never_changes: [
      ([neighbor], "select * from reading"),
      ([neighbor], "select * from day_summary"),
      ([station], "select * from reading where station_id <> {id}"),
      ([station], "select * from day_summary where station_id <> {id}"),
      (
        [station],
        "select * from reading where at between '2027-02-21 01:00Z' and '2027-02-22 00:00Z'",
      ),
      ([neighbor, station], "select station::text from station"),
      ([neighbor, station], "select neighbor::text from neighbor"),
      ([neighbor, station], "select * from tolerance where person = 'owner'"),
      ([neighbor, station], "select * from threshold where person = 'owner'"),
    ],
  }
}

// This finds each route by itself, including any that is added later.
test "no route lets a station read, or a neighbor or a station change what isn't theirs" {
  set_time_limit(5m)
  access_test.run(with_server, set_up, [:shared("/*")], read_rows: test_db.rows)
}
