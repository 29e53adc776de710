import keys
import server/scenarios { anonymous }
import ./scenes { add_station, fake_keys, invite, owner, with_server, with_token }

with scenarios
with Keys, keys.KeyChecks = fake_keys()

test "a neighbor sees the stations for as long as they're invited" {
  with_server(() => {
    _ = add_station()
    ann = invite("ann")
    expect ann.get("/stations").text_at("items.0.name") == "yard"
    expect anonymous().get("/stations").status() == 401
    expect with_token("stranger", "a token that was never issued").get("/stations").status() == 401

    expect owner().delete("/neighbors/1").status() == 204
    expect ann.get("/stations").status() == 401
    expect owner().delete("/neighbors/1").status() == 404
  })
}

test "only the owner manages neighbors and stations" {
  with_server(() => {
    for other in [invite("ann"), add_station()] {
      expect other.post("/neighbors", `{"name":"bo"}`).status() == 403
      expect other.get("/neighbors").status() == 403
      expect other.delete("/neighbors/1").status() == 403
      expect other.post("/stations", `{"name":"roof","time_zone":"UTC"}`).status() == 403
      expect other.post("/stations/1/token", "").status() == 403
    }

    expect owner().post("/neighbors", `{"name":"ann"}`).text_at("code") == "name_taken"
    expect owner().get("/neighbors").json_at("items") == `[{"id":1,"name":"ann"}]`
  })
}
