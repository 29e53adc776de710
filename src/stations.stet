// The owner registers stations, and hands each the token that it uploads with.
import error
import json { Json }
import sql { Row }
import tzdata
import server/auth
import server/db { Tx }
import server/http
import server/verbs { Verbs }
import ./access { Owner }

pub fn add_routes(edit router: http.Router<Text>) { router.change("POST /stations", register) }

type Name = Text where 1 <= it.char_count() <= 100

data NewStation is Json { name: Name, time_zone: Text }
data Station is Json, Row { id: Int, name: Text, time_zone: Text }

fn register(owner: Owner, edit tx: Tx, new: NewStation) -> http.Response {
  _ = error.check_field("time_zone", tzdata.load(new.time_zone), "must be a name like Europe/Oslo")

  token = auth.new_token()
  station = tx.execute_one<Station>("""
    insert into {access.managed_stations(owner)} (name, time_zone, token_hash)
    values ({new.name}, {new.time_zone}, {token.hash})
    on conflict (name) do nothing returning *
    """)
    else fail error.conflict("a station already has that name", code: "name_taken")

  http.json(201, json.encode(station)).with_token("token", token)
}
