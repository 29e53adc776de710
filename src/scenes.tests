// Helpers for tests that run the real server beside an empty database, on a simulated network and
// clock. The clock starts on 2027-03-01, just after 09:00 UTC.
import json
import keys { FakeKeys }
import sql
import server/db { Schema }
import server/scenarios { Reply, TestClient, as_user, move_clock }
import server/test_db
import ./database
import ./made_up { moment }
import ./main

const owner_token: Str = "the owner's token for tests"

// The test database accepts any client, so its password is empty.
pub fn fake_keys() -> FakeKeys {
  FakeKeys.with_keys([("DATABASE_URL", "".bytes), ("OWNER_TOKEN", owner_token.bytes)])
}

pub fn with_server(scene: fn()) { test_db.run(main.main, database.Migrations.steps, scene) }

// How many of database.stet's steps an older build had run.
pub table OldSchema | steps: Size {
  before_wind       | 6  // Its last was create_tolerance.
  before_seen       | 9  // Its last was widen_day_summary_rain.
}

// The database is as that build left it, with these rows. The scene starts the server itself.
pub fn with_old_database(schema: OldSchema, rows: [Sql], scene: fn()) {
  old_steps = database.Migrations.steps[..schema.steps]
  test_db.run(main.main, old_steps, autostart: false, inserts: rows, scene)
}

pub fn with_token(name: Str, token: Str) -> TestClient {
  as_user(name).with_header("authorization", "Bearer {token}")
}

pub fn owner() -> TestClient { with_token("owner", owner_token) }

pub fn start_serving() {
  scenarios.start([])
  scenarios.wait_for(1m, () => owner().get("/healthz").end is :status(200))
}

// Stations get the ids 1, 2 and so on.
pub fn add_station(name: Str = "yard", time_zone: Str = "UTC") -> TestClient {
  body = json.object().put("name", name).put("time_zone", time_zone).finish()
  with_token(name, owner().post("/stations", body).text_at("token"))
}

// Neighbors get the ids 1, 2 and so on.
pub fn invite(name: Str) -> TestClient {
  body = json.object().put("name", name).finish()
  with_token(name, owner().post("/neighbors", body).text_at("token"))
}

pub fn set_clock(to: Str) { move_clock(moment(to) - Clock.now()) }

pub const with_summaries: Str = "?summaries=true"

pub fn send(
  client: TestClient,
  readings: [Text],
  minutes: Int = 60,
  station: Int = 1,
  query: Str = "",
) -> Reply {
  body = "\{\"interval_minutes\":{minutes},\"readings\":[{readings.join(",")}]}"
  client.post("/stations/{station}/readings{query}", body)
}

// The owner uploads hourly readings, which have to be accepted.
pub fn record(readings: [Text], station: Int = 1) {
  expect send(owner(), readings, station: station).status() == 200
}
