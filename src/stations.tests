import keys
import server/scenarios { anonymous }
import ./scenes { fake_keys, owner, with_server }

with scenarios
with Keys, keys.KeyChecks = fake_keys()

test "the owner registers a station, with a name of its own and a real time zone" {
  with_server(() => {
    yard = `{"name":"yard","time_zone":"Europe/Oslo"}`
    expect anonymous().post("/stations", yard).status() == 401
    expect owner().post("/stations", yard).int_at("id") == 1
    expect owner().post("/stations", yard).text_at("code") == "name_taken"

    on_mars = owner().post("/stations", `{"name":"rover","time_zone":"Mars/Gale"}`)
    expect on_mars.status() == 400 and on_mars.text_at("field") == "time_zone"
  })
}
