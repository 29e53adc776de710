// This finds each route by itself, including any that is added later.
import keys
import server/access_test { Customer }
import server/request_search
import server/scenarios
import ./made_up { whole_day }
import ./scenes { fake_keys, invite, owner, send, with_server }

with scenarios
with Keys, keys.KeyChecks = fake_keys()

fn set_up(name: Str) -> Customer {
  station = owner().post("/stations", "\{\"name\":\"{name}\",\"time_zone\":\"UTC\"}").int_at("id")
  for year in [2026, 2027] {
    _ = send(owner(), whole_day("{year}-02-28"), station: station)
  }

  neighbor = invite(name)
  _ = neighbor.put("/tolerances", `{"wind_deg":10}`)
  _ = neighbor.put("/thresholds", `{"frost_c":2,"rain_mm":5}`)
  _ = neighbor.get("/stations/{station}/matches?days=1")
  _ = neighbor.get("/stations/{station}/days/2027-02-28/readings")
  Customer { people: [owner(), neighbor] }
}

test "no request makes the server panic or fail" (seed: request_search.Seed) {
  set_time_limit(5m)
  request_search.run(with_server, seed, set_up)
}
