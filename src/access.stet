// Who is calling, and which rows they may reach. A statement can only take a table from one of
// these functions.

import error
import keys
import sql
import zone { Zone }
import server/auth
import server/db { Tx }
import server/http { SignedIn }
import server/tables
import server/verbs
import ./calendar

// ## Callers

// In order of rank, since the library knows a role by its number.
pub type Role = station | neighbor | owner

// Whose token a request came with.
pub type Caller = owner | neighbor(id: Int) | station(id: Int, token_hash: [u8; 32])

// Tolerances and thresholds are stored under these names, so they can't change.
fn Caller.account(self) -> Text {
  match self {
    :owner => "owner"
    :neighbor(id) => "neighbor:{id}"
    :station(id, _) => "station:{id}"
  }
}

pub type Owner = http.Staff<Caller>

// The owner or a neighbor. A station's token sits in a box outdoors, so it can't read anything.
pub check Person { pub id: Text }

pub Person is verbs.Caller<Caller> {
  checks = ["person"]
  role = Int(Role.neighbor)
  fn admit(take by: SignedIn<Caller>, _given: (), edit tx: Tx) -> Person {
    // A neighbor may have been removed while their request waited.
    if by.id is :neighbor(id) and tx.find<TokenHolder>(Neighbors.rows(), id) is none {
      fail token_ended()
    }

    Person { id: by.id.account() }
  }
}

// The station in the path, or the owner, who may be importing its old records.
pub check Uploader { caller: Caller, station_id: Int }

pub data StationPath { id: Int }

pub Uploader is verbs.Caller<Caller> {
  checks = ["uploader"]
  fn admit(take by: SignedIn<Caller>, given: StationPath, edit _tx: verbs.NoDatabase) -> Uploader {
    claim succeeds == (by.id is :owner or (by.id is :station(id, _) and id == given.id))
    claim if succeeds { result.caller == by.id and result.station_id == given.id }

    match by.id {
      :owner => {}
      :station(id, _) if id == given.id => {}
      else => fail error.forbidden()
    }

    Uploader { caller: by.id, station_id: given.id }
  }
}

// A day's summary would tell a station about readings that it didn't just send.
pub fn Uploader.may_see_weather(self) -> Bool { @caller is :owner }

// This is kept apart from `may_see_weather`, so that a slip there can't change what the claims say.
pub spec fn Uploader.is_owner(self) -> Bool { @caller is :owner }

// A station whose token can't be replaced until the transaction ends.
pub check HeldStation {
  pub id: Int,
  pub local: Zone,
  // The holder can't change a reading from this time or before.
  pub readonly sealed_until: Moment?,
}

data StationRow is sql.Row { id: Int, time_zone: Text, token_hash: List<u8> }

// Fails if the uploader's token has been replaced since it signed in. This isn't part of `admit`,
// which also runs before the body is read, in a snapshot that can't lock a row.
pub fn hold_for_upload(uploader: Uploader, edit tx: Tx) -> HeldStation {
  claim if succeeds { result.id == uploader.station_id }
  claim if succeeds { (result.sealed_until is none) == (uploader.caller is :owner) }

  current = lock_station(edit tx, uploader.station_id)
  if uploader.caller is :station(_, hash) and hash[..] != current.token_hash { fail token_ended() }

  local = calendar.stored_zone(current.time_zone)
  week_began = calendar.start_of_last_week(local, Clock.now())
  HeldStation {
    id: uploader.station_id,
    local,
    sealed_until: if uploader.caller is :owner { none } else { week_began },
  }
}

pub fn hold_for_owner(_: Owner, edit tx: Tx, id: Int) -> HeldStation {
  claim if succeeds { result.id == id and result.sealed_until is none }

  current = lock_station(edit tx, id)
  HeldStation { id, local: calendar.stored_zone(current.time_zone), sealed_until: none }
}

// Returns a station with days that a migration has listed to be summed up again. No token is
// involved, and there's none once the server is serving.
pub fn hold_outdated_station(edit tx: Tx) -> HeldStation? {
  station = try tx.one<StationRow>("""
    select * from {Stations.rows()} where id = (select min(station_id) from {OutdatedDays.rows()})
    """)
  HeldStation { id: station.id, local: calendar.stored_zone(station.time_zone), sealed_until: none }
}

// Waits for any replacement of the station's token. Fails with 404 if there's no such station.
fn lock_station(edit tx: Tx, id: Int) -> StationRow {
  tx.execute("select pg_advisory_xact_lock_shared(hashtextextended(current_schema(), {id}))")

  // Without `for share`, this would see the token as it was before the wait.
  error.found(tx.one<StationRow>("select * from {Stations.rows()} where id = {id} for share"))
}

// Waits for those who hold the station, and makes any others wait for this transaction. A row's
// lock won't do, since new sharers go ahead of a waiting writer, and could keep it waiting forever.
pub fn pause_uploads(_: Owner, edit tx: Tx, station_id: Int) {
  tx.execute("select pg_advisory_xact_lock(hashtextextended(current_schema(), {station_id}))")
}

fn token_ended() -> error.Error { error.new(401, "the token no longer works") }

data TokenHolder is sql.Row { id: Int }

// The owner's token is a setting. Every other is stored, as its hash.
pub fn sign_in(request: http.SignInRequest, owner_token: keys.Key) -> auth.SignIn<Caller> {
  proof = auth.verify_key("OWNER_TOKEN", request.bearer(), owner_token) catch e {
    return auth.key_unavailable(e)
  }

  if proof is not none {
    return auth.by_proof_lookup_with_id(
      proof,
      _ => :found(Caller.owner, Int(Role.owner)),
      Caller.account,
    )
  }

  auth.by_hash_with_id(request.bearer(), find_holder, Caller.account)
}

fn find_holder(take hash: [u8; 32]) -> auth.LookupResult<Caller> {
  if Stations.whole().find_by_token<TokenHolder>("token_hash", hash) is some(station) {
    return :found(:station(station.id, hash), Int(Role.station))
  }

  neighbor = Neighbors.whole().find_by_token<TokenHolder>("token_hash", hash) else return :unknown
  :found(:neighbor(neighbor.id), Int(Role.neighbor))
}

// ## Tables

pub type Stations {}

// Every stored day was cut at this zone's midnights, so it can't change.
Stations is tables.Shared {
  name = "station"
  fixed = ["time_zone"]
}

pub fn managed_stations(_: Owner) -> sql.Writable<Stations, sql.Everyone> { Stations.rows() }
pub fn stations(_: Person) -> sql.Rows<Stations> { Stations.rows().read_only() }

pub type Neighbors {}
Neighbors is tables.Shared { name = "neighbor" }

pub fn neighbors(_: Owner) -> sql.Writable<Neighbors, sql.Everyone> { Neighbors.rows() }

pub type Readings {}
Readings is tables.Shared { name = "reading" }

// A reading of any age can be added to these, but no statement can change or remove a sealed one.
pub fn own_readings(station: HeldStation) -> sql.Writable<Readings, sql.Everyone> {
  own = Readings.rows().restrict_to("station_id = {station.id}")
  if station.sealed_until is some(last) { own.where("at > {last}") } else { own }
}

pub fn readings_to_sum_up(station: HeldStation) -> sql.Rows<Readings> {
  Readings.rows().where("station_id = {station.id}").read_only()
}

pub fn readings(_: Person, station_id: Int) -> sql.Rows<Readings> {
  Readings.rows().where("station_id = {station_id}").read_only()
}

pub type Summaries {}
Summaries is tables.Shared { name = "day_summary" }

pub fn own_summaries(station: HeldStation) -> sql.Writable<Summaries, sql.Everyone> {
  Summaries.rows().restrict_to("station_id = {station.id}")
}

pub fn summaries(_: Person, station_id: Int) -> sql.Rows<Summaries> {
  Summaries.rows().where("station_id = {station_id}").read_only()
}

pub type OutdatedDays {}
OutdatedDays is tables.Shared { name = "outdated_day" }

pub fn own_outdated_days(station: HeldStation) -> sql.Writable<OutdatedDays, sql.Everyone> {
  OutdatedDays.rows().restrict_to("station_id = {station.id}")
}

pub type SavedTolerances {}
SavedTolerances is tables.Shared { name = "tolerance" }

pub fn own_tolerances(person: Person) -> sql.Writable<SavedTolerances, sql.Everyone> {
  SavedTolerances.rows().restrict_to("person = {person.id}")
}

pub fn forget_tolerances(_: Owner, neighbor_id: Int) -> sql.Statement {
  "delete from {SavedTolerances.rows()} where person = {Caller.neighbor(neighbor_id).account()}"
}

pub type SavedThresholds {}
SavedThresholds is tables.Shared { name = "threshold" }

pub fn own_thresholds(person: Person) -> sql.Writable<SavedThresholds, sql.Everyone> {
  SavedThresholds.rows().restrict_to("person = {person.id}")
}

pub fn forget_thresholds(_: Owner, neighbor_id: Int) -> sql.Statement {
  "delete from {SavedThresholds.rows()} where person = {Caller.neighbor(neighbor_id).account()}"
}
