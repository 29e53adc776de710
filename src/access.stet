// Who is calling, and which rows they may reach. A statement can only take a table from one of
// these functions.

import keys
import sql
import server/auth
import server/http
import server/tables

// ## Callers

// In order of rank, since the library knows a role by its number.
pub type Role = station | neighbor | owner

pub type Owner = http.Staff<Text>

pub fn sign_in(request: http.SignInRequest, owner_token: keys.Key) -> auth.SignIn<Text> {
  proof = auth.verify_key("OWNER_TOKEN", request.bearer(), owner_token) catch e {
    return auth.key_unavailable(e)
  }

  auth.by_proof_lookup(proof, _ => :found("owner", Int(Role.owner)))
}

// ## Tables

pub type Stations {}

// Every stored day was cut at this zone's midnights, so it can't change.
Stations is tables.Shared {
  name = "station"
  fixed = ["time_zone"]
}

pub fn managed_stations(_: Owner) -> sql.Writable<Stations, sql.Everyone> { Stations.rows() }
