import json
import keys
import tasks
import server/scenarios { anonymous, wait }
import ./made_up { whole_day }
import ./scenes { add_station, fake_keys, owner, send, with_server, with_token }

with scenarios
with Keys, keys.KeyChecks = fake_keys()

test "the owner registers a station, with a name of its own and a real time zone" {
  with_server(() => {
    yard = `{"name":"yard","time_zone":"Europe/Oslo"}`
    expect anonymous().post("/stations", yard).status() == 401
    expect owner().post("/stations", yard).int_at("id") == 1
    expect owner().post("/stations", yard).text_at("code") == "name_taken"

    on_mars = owner().post("/stations", `{"name":"rover","time_zone":"Mars/Gale"}`)
    expect on_mars.status() == 400 and on_mars.text_at("field") == "time_zone"
  })
}

test "a station's or a neighbor's name has 1 to 100 characters, and the two may share one" {
  with_server(() => {
    for (length, status) in [(100, 201), (101, 400), (0, 400)] {
      name = "\u{E9}".repeat(length)
      for reply in [
        owner().post("/stations", json.object().put("name", name).put("time_zone", "UTC").finish()),
        owner().post("/neighbors", json.object().put("name", name).finish()),
      ] {
        expect reply.status() == status
        if status == 400 { expect reply.text_at("field") == "name" }
      }
    }
  })
}

test "a station's token can't read, and a new token ends the last one" {
  with_server(() => {
    station = add_station()
    expect station.get("/stations").status() == 403
    expect station.post("/stations/1/token", "").status() == 403

    renewed = with_token("renewed", owner().post("/stations/1/token", "").text_at("token"))
    expect station.get("/stations").status() == 401
    expect renewed.get("/stations").status() == 403
    expect owner().post("/stations/2/token", "").status() == 404
  })
}

test "an upload that's still arriving when its token is replaced isn't saved" {
  with_server(() => {
    station = add_station().with_slow_body(1s)
    (upload, replacement) = tasks.all(
      () => send(station, whole_day("2027-02-28")),
      () => {
        wait(500ms)
        owner().post("/stations/1/token", "")
      },
    )

    expect replacement.status() == 201 and upload.status() == 401
    expect owner().get("/stations/1/days").int_at("items.size") == 0
  })
}
