// Who is calling, and which rows they may reach. A statement can only take a table from one of
// these functions.

import error
import keys
import sql
import server/auth
import server/http { SignedIn }
import server/tables
import server/verbs

// ## Callers

// In order of rank, since the library knows a role by its number.
pub type Role = station | neighbor | owner

pub type Owner = http.Staff<Text>

// The owner or a neighbor. A station's token sits in a box outdoors, so it can't read anything.
pub check Person { pub id: Text }

pub Person is verbs.Caller<Text> {
  checks = ["person"]
  role = Int(Role.neighbor)
  fn admit(take by: SignedIn<Text>, _given: (), edit _tx: verbs.NoDatabase) -> Person {
    Person { id: by.id }
  }
}

// The station in the path, or the owner, who may be importing its old records.
pub check Uploader { pub station_id: Int }

pub data StationPath { id: Int }

pub Uploader is verbs.Caller<Text> {
  checks = ["uploader"]
  fn admit(take by: SignedIn<Text>, given: StationPath, edit _tx: verbs.NoDatabase) -> Uploader {
    claim succeeds == (by.role == Int(Role.owner) or by.id == "station:{given.id}")
    claim if succeeds { result.station_id == given.id }

    if by.role != Int(Role.owner) and by.id != station_caller(given.id) { fail error.forbidden() }
    Uploader { station_id: given.id }
  }
}

fn station_caller(id: Int) -> Text { "station:{id}" }
fn neighbor_caller(id: Int) -> Text { "neighbor:{id}" }

data TokenHolder is sql.Row { id: Int }

// The owner's token is a setting. Every other is stored, as its hash.
pub fn sign_in(request: http.SignInRequest, owner_token: keys.Key) -> auth.SignIn<Text> {
  proof = auth.verify_key("OWNER_TOKEN", request.bearer(), owner_token) catch e {
    return auth.key_unavailable(e)
  }

  if proof is not none {
    return auth.by_proof_lookup(proof, _ => :found("owner", Int(Role.owner)))
  }

  auth.by_hash(request.bearer(), hash => {
    if Stations.whole().find_by_token<TokenHolder>("token_hash", hash) is some(station) {
      return :found(station_caller(station.id), Int(Role.station))
    }

    neighbor = Neighbors.whole().find_by_token<TokenHolder>("token_hash", hash) else return :unknown
    :found(neighbor_caller(neighbor.id), Int(Role.neighbor))
  })
}

// ## Tables

pub type Stations {}

// Every stored day was cut at this zone's midnights, so it can't change.
Stations is tables.Shared {
  name = "station"
  fixed = ["time_zone"]
}

pub fn managed_stations(_: Owner) -> sql.Writable<Stations, sql.Everyone> { Stations.rows() }
pub fn stations(_: Person) -> sql.Rows<Stations> { Stations.rows().read_only() }

pub fn own_station(uploader: Uploader) -> sql.Rows<Stations> {
  Stations.rows().where("id = {uploader.station_id}").read_only()
}

pub type Neighbors {}
Neighbors is tables.Shared { name = "neighbor" }

pub fn neighbors(_: Owner) -> sql.Writable<Neighbors, sql.Everyone> { Neighbors.rows() }

pub type Readings {}
Readings is tables.Shared { name = "reading" }

pub fn own_readings(uploader: Uploader) -> sql.Writable<Readings, sql.Everyone> {
  Readings.rows().restrict_to("station_id = {uploader.station_id}")
}

pub fn readings(_: Person, station_id: Int) -> sql.Rows<Readings> {
  Readings.rows().where("station_id = {station_id}").read_only()
}

pub type Summaries {}
Summaries is tables.Shared { name = "day_summary" }

pub fn own_summaries(uploader: Uploader) -> sql.Writable<Summaries, sql.Everyone> {
  Summaries.rows().restrict_to("station_id = {uploader.station_id}")
}

pub fn summaries(_: Person, station_id: Int) -> sql.Rows<Summaries> {
  Summaries.rows().where("station_id = {station_id}").read_only()
}

pub type SavedTolerances {}
SavedTolerances is tables.Shared { name = "tolerance" }

pub fn own_tolerances(person: Person) -> sql.Writable<SavedTolerances, sql.Everyone> {
  SavedTolerances.rows().restrict_to("person = {person.id}")
}

pub fn forget_tolerances(_: Owner, neighbor_id: Int) -> sql.Statement {
  "delete from {SavedTolerances.rows()} where person = {neighbor_caller(neighbor_id)}"
}
