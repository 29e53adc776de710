// A backyard station's service, which finds past stretches of weather like the last few days and
// says what followed them. NOTES.md lists the rules that must always hold.

import cores
import keys
import settings
import server/config
import server/db { Db }
import server/http
import ./access { Role }
import ./database
import ./matches
import ./neighbors
import ./readings
import ./stations
import ./thresholds
import ./tolerances
import ./upgrade

// Only these change readings or summaries. Add any other route to the model in summaries.tests.
claim never uses access.own_readings except [readings.store, readings.remove_day]

claim never uses access.own_summaries except [
  readings.store,
  readings.remove_day,
  upgrade.refresh_summaries,
]

fn add_routes(edit router: http.Router<access.Caller>) {
  // Every write has a natural key, such as a name or a reading's time, so a retry adds nothing.
  router.ignore_idempotency_keys()

  stations.add_routes(edit router)
  neighbors.add_routes(edit router)
  readings.add_routes(edit router)
  tolerances.add_routes(edit router)
  thresholds.add_routes(edit router)
  matches.add_routes(edit router)
  router.health("/healthz", () => true)
}

// HOSTS lists the names that the server answers to, and DATABASE_URL names the database.
pub fn main() {
  host = settings.host("HOST") else "127.0.0.1"
  port = settings.port("PORT") else 8080
  owner_token = Keys.get("OWNER_TOKEN") else fail config.invalid("OWNER_TOKEN", "it isn't set")
  if not keys.has_min_size(owner_token, 16) {
    fail config.invalid("OWNER_TOKEN", "it's under 16 bytes, so it could be guessed")
  }

  http_config = http.Config { max_body: 65_536, staff_role: Int(Role.owner) }

  // Check the settings first, since a migration can't be undone.
  http_config.validate(host)

  var opened = db.open_from_settings(db.all_serializable())
  opened.migrate<database.Migrations>()
  with Db = opened { upgrade.refresh_summaries() }

  cores.each(config.core_count(port), _ => {
    with Db = opened {
      http.serve(
        host,
        port,
        http_config,
        request => access.sign_in(request, owner_token),
        http.json_errors,
        add_routes,
      )
    }
  })
}
