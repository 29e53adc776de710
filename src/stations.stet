// The owner registers stations, and hands each the token that it uploads with.
import error
import json { Json }
import sql { Row }
import tzdata
import zone
import server/auth
import server/db { Page, Tx }
import server/http
import server/owned
import server/verbs { Verbs }
import ./access { Owner, Person }
import ./calendar

pub fn add_routes(edit router: http.Router<access.Caller>) {
  router.change("POST /stations", register)
  router.read("GET /stations", list)
  router.change("POST /stations/:id/token", replace_token)
}

type Name = Text where 1 <= it.char_count() <= 100

data NewStation is Json { name: Name, time_zone: Text }
data Station is Json, Row { id: Int, name: Text, time_zone: Text }

fn register(owner: Owner, edit tx: Tx, new: NewStation) -> http.Response {
  _ = error.check_field("time_zone", tzdata.load(new.time_zone), "must be a name like Europe/Oslo")

  token = auth.new_token()
  station = tx.execute_one<Station>("""
    insert into {access.managed_stations(owner)} (name, time_zone, token_hash)
    values ({new.name}, {new.time_zone}, {token.hash})
    on conflict (name) do nothing returning *
    """)
    else fail error.conflict("a station already has that name", code: "name_taken")

  http.json(201, json.encode(station)).with_token("token", token)
}

fn list(person: Person, paging: owned.Wanted<100>) -> Page<Station> {
  db.page<Station>(access.stations(person), "id", paging.page())
}

// The station's last token stops working.
fn replace_token(owner: Owner, edit tx: Tx, id: Int) -> http.Response {
  access.pause_uploads(owner, edit tx, id)
  token = auth.new_token()
  tx.must_change(
    "update {access.managed_stations(owner)} set token_hash = {token.hash} where id = {id}"
  )
  http.json_with_token(201, "token", token)
}

// Fails with 404 if there's no such station.
pub fn zone_of(edit tx: Tx, stations: sql.Rows<access.Stations>, id: Int) -> zone.Zone {
  calendar.stored_zone(error.found(tx.find<Station>(stations, id)).time_zone)
}
