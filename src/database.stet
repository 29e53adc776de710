// The tables.
import server/db

pub type Migrations {}

// At startup the server runs any of these that it hasn't run before. To change a table, add a step
// at the end, and never edit one that has run.
pub Migrations is db.Schema {
  steps = [
    db.app_id("77a7a2186112a7a8"),
    db.step(
      "create_station",
      """
        create table station (
          id bigserial primary key,
          name text not null unique,
          time_zone text not null,
          token_hash bytea not null unique)
        """,
    ),
    db.step(
      "create_neighbor",
      """
        create table neighbor (
          id bigserial primary key,
          name text not null unique,
          token_hash bytea not null unique)
        """,
    ),
  ]
}
