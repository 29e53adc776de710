// Each person chooses what counts as frost and as rain after the stretches that they search.
import error
import json
import server/db { Tx }
import server/http
import server/verbs { Verbs }
import ./access { Person }
import ./aftermath { Thresholds }

pub fn add_routes(edit router: http.Router<access.Caller>) {
  router.query("GET /thresholds", chosen_by)
  router.change("PUT /thresholds", choose)
}

const until_chosen = Thresholds { frost_c: 0, rain_mm: 0 }

pub fn chosen_by(person: Person, edit tx: Tx) -> Thresholds {
  tx.one<Thresholds>("select * from {access.own_thresholds(person)}") else until_chosen
}

fn choose(person: Person, edit tx: Tx, body: http.Later<json.Doc>, new: Thresholds) -> Thresholds {
  // The library also reads a decimal from a string, such as "2".
  sent = body.read()
  for field in ["frost_c", "rain_mm"] {
    if sent.at(field).value() is not :number(_) {
      fail error.with_field(error.bad_request("must be a number"), field)
    }
  }

  tx.execute("""
    insert into {access.own_thresholds(person)} (person, frost_c, rain_mm)
    values ({person.id}, {new.frost_c}, {new.rain_mm})
    on conflict (person) do update set frost_c = excluded.frost_c, rain_mm = excluded.rain_mm
    """)
  new
}
