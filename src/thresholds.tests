import keys
import tasks
import server/scenarios { kill, start }
import server/test_db
import ./scenes { fake_keys, invite, owner, with_server }

with scenarios
with Keys, keys.KeyChecks = fake_keys()

const zeros: Str = `{"frost_c":0.000,"rain_mm":0.000}`

test "thresholds outlast refusals, a change of tolerances and a restart" {
  with_server(() => {
    ann = invite("ann")
    expect ann.get("/thresholds").body == zeros
    expect ann.put("/thresholds", `{"frost_c":-20,"rain_mm":500}`).body
      == `{"frost_c":-20.000,"rain_mm":500.000}`
    expect ann.put("/thresholds", `{"frost_c":20,"rain_mm":0}`).status() == 200

    refused = [
      `{}`,
      `{"frost_c":2}`,
      `{"rain_mm":2}`,
      `{"frost_c":null,"rain_mm":1}`,
      `{"frost_c":20.001,"rain_mm":1}`,
      `{"frost_c":-20.001,"rain_mm":1}`,
      `{"frost_c":1.0001,"rain_mm":1}`,
      `{"frost_c":"2","rain_mm":1}`,
      `{"frost_c":2,"rain_mm":-1}`,
      `{"frost_c":2,"rain_mm":500.001}`,
      `{"frost_c":2,"rain_mm":0.0001}`,
      `{"frost_c":2,"rain_mm":1,"wind_deg":5}`,
      `[2,1]`,
    ]
    for body in refused { expect ann.put("/thresholds", body).status() == 400 }

    expect ann.put("/tolerances", `{"rain_mm":3}`).status() == 200
    kill()
    start([])
    expect ann.get("/thresholds").body == `{"frost_c":20.000,"rain_mm":0.000}`
  })
}

test "saving thresholds leaves tolerances alone, whether or not they were chosen" {
  with_server(() => {
    _ = owner().put("/tolerances", `{"rain_mm":3}`)
    for person in [owner(), invite("ann")] {
      before = person.get("/tolerances").body
      expect person.put("/thresholds", `{"frost_c":2,"rain_mm":5}`).status() == 200
      expect person.get("/tolerances").body == before
    }
  })
}

test "people who save thresholds at once each keep a pair of their own" {
  with_server(() => {
    (ann, bo) = (invite("ann"), invite("bo"))
    people = [owner(), copy ann, copy ann]
    pairs = [1, 2, 3].map(n => zeros.replace("0.", "{n}."))
    replies =
      simulate(only: [], () => tasks.map_index(3, i => people[i].put("/thresholds", pairs[i]).body))

    expect replies == pairs
    expect owner().get("/thresholds").body == pairs[0] and bo.get("/thresholds").body == zeros
    expect pairs[1..].has(ann.get("/thresholds").body)
  })
}

test "a removed neighbor's thresholds go with them" {
  with_server(() => {
    for person in [invite("ann"), owner()] {
      expect person.put("/thresholds", `{"frost_c":2,"rain_mm":5}`).status() == 200
    }

    expect owner().delete("/neighbors/1").status() == 204
    expect test_db.rows("select person from threshold").size == 1
    expect owner().get("/thresholds").json_at("frost_c") == "2.000"
    expect invite("ann").get("/thresholds").body == zeros
  })
}
