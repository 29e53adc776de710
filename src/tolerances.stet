// Each person chooses the tolerances that their own searches use.
import error
import server/db { Tx }
import server/http
import server/verbs { Verbs }
import ./access { Person }
import ./likeness { Tolerances }

pub fn add_routes(edit router: http.Router<access.Caller>) {
  router.query("GET /tolerances", chosen_by)
  router.change("PUT /tolerances", choose)
}

const until_chosen = Tolerances {
  temperature_c: 4,
  pressure_trend_hpa: 8,
  wind_deg: 70,
  rain_mm: 6,
}

pub fn chosen_by(person: Person, edit tx: Tx) -> Tolerances {
  tx.one<Tolerances>("select * from {access.own_tolerances(person)}") else until_chosen
}

fn choose(person: Person, edit tx: Tx, new: Tolerances) -> Tolerances {
  // With nothing to compare, even days with no readings would match.
  if new == Tolerances {} { fail error.bad_request("give at least one tolerance") }

  tx.execute("""
    insert into {access.own_tolerances(person)}
      (person, temperature_c, pressure_trend_hpa, wind_deg, rain_mm)
    values
      ({person.id}, {new.temperature_c}, {new.pressure_trend_hpa}, {new.wind_deg}, {new.rain_mm})
    on conflict (person) do update set
      temperature_c = excluded.temperature_c, pressure_trend_hpa = excluded.pressure_trend_hpa,
      wind_deg = excluded.wind_deg, rain_mm = excluded.rain_mm
    """)
  new
}
