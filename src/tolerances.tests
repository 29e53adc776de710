import keys
import server/scenarios
import server/test_db
import ./scenes { add_station, fake_keys, invite, owner, with_server }

with scenarios
with Keys, keys.KeyChecks = fake_keys()

const defaults: Str =
  `{"temperature_c":4.000,"pressure_trend_hpa":8.000,"wind_deg":70.000,"rain_mm":6.000}`

test "each person's tolerances are their own, and a new choice replaces all of the last" {
  with_server(() => {
    (ann, bo) = (invite("ann"), invite("bo"))
    expect ann.put("/tolerances", `{"temperature_c":1,"rain_mm":2}`).status() == 200
    expect ann.put("/tolerances", `{"pressure_trend_hpa":1.5,"wind_deg":0}`).status() == 200
    expect owner().put("/tolerances", `{"wind_deg":10}`).status() == 200

    expect ann.get("/tolerances").body
      == `{"temperature_c":null,"pressure_trend_hpa":1.500,"wind_deg":0.000,"rain_mm":null}`
    expect bo.get("/tolerances").body == defaults
    expect add_station().get("/tolerances").status() == 403
  })
}

test "tolerances can't be empty, negative or misspelled" {
  with_server(() => {
    for body in [`{}`, `{"rain_mm":null}`, `{"rain_mm":-1}`, `{"rain_mm":1,"wind":5}`] {
      expect owner().put("/tolerances", body).status() == 400
    }
  })
}

test "a removed neighbor's tolerances go with them" {
  with_server(() => {
    for person in [invite("ann"), owner()] { _ = person.put("/tolerances", `{"wind_deg":10}`) }
    expect owner().delete("/neighbors/1").status() == 204
    expect test_db.rows("select person from tolerance").size == 1
    expect owner().get("/tolerances").json_at("wind_deg") == "10.000"
  })
}

test "the widest tolerance outlasts refusals, but not being removed and invited again" {
  with_server(() => {
    ann = invite("ann")
    expect ann.put("/tolerances", `{"rain_mm":10000}`).status() == 200
    for body in [`{"rain_mm":10000.001}`, `{"rain_mm":0.0001}`] {
      reply = ann.put("/tolerances", body)
      expect reply.status() == 400 and reply.text_at("field") == "rain_mm"
      expect ann.get("/tolerances").json_at("rain_mm") == "10000.000"
    }

    expect owner().delete("/neighbors/1").status() == 204
    expect invite("ann").get("/tolerances").body == defaults
  })
}
