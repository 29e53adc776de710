// The tables.
import server/db

pub type Migrations {}

// At startup the server runs any of these that it hasn't run before. To change a table, add a step
// at the end, and never edit one that has run.
pub Migrations is db.Schema {
  steps = [
    db.app_id("77a7a2186112a7a8"),
    db.step(
      "create_station",
      """
        create table station (
          id bigserial primary key,
          name text not null unique,
          time_zone text not null,
          token_hash bytea not null unique)
        """,
    ),
    db.step(
      "create_neighbor",
      """
        create table neighbor (
          id bigserial primary key,
          name text not null unique,
          token_hash bytea not null unique)
        """,
    ),
    db.step(
      "create_reading",
      """
        create table reading (
          station_id bigint not null references station,
          at timestamptz not null,
          minutes integer not null check (minutes > 0),
          temperature_c numeric(9, 3),
          pressure_hpa numeric(9, 3),
          wind_deg numeric(9, 3),
          calm boolean not null,
          rain_mm numeric(9, 3),
          primary key (station_id, at))
        """,
    ),
    db.step(
      "create_day_summary",
      """
        create table day_summary (
          station_id bigint not null references station,
          date date not null,
          temperature_c numeric(9, 3),
          pressure_trend_hpa numeric(9, 3),
          wind_deg numeric(9, 3),
          rain_mm numeric(9, 3),
          frost text not null,
          rain text not null,
          primary key (station_id, date))
        """,
    ),
    db.step(
      "create_tolerance",
      """
        create table tolerance (
          person text primary key,
          temperature_c numeric(9, 3),
          pressure_trend_hpa numeric(9, 3),
          wind_deg numeric(9, 3),
          rain_mm numeric(9, 3))
        """,
    ),
    // With no default, an older build that's still serving can't save a summary that lacks a wind.
    db.step(
      "add_day_summary_wind",
      """
        alter table day_summary add column wind text not null default 'unknown';
        alter table day_summary alter column wind drop default;
        update day_summary set wind = 'prevailing' where wind_deg is not null
        """,
    ).block_rollback(),
    // The server sums these days up again before it serves. Postgres can't, since its time zones
    // may not be the server's. Whenever the rules of a summary change, list the days here again.
    db.step(
      "create_outdated_day",
      """
        create table outdated_day (
          station_id bigint not null,
          date date not null,
          primary key (station_id, date),
          foreign key (station_id, date) references day_summary on delete cascade);
        insert into outdated_day select station_id, date from day_summary
        """,
    ),
    db.step(
      "widen_day_summary_rain",
      "alter table day_summary alter column rain_mm type numeric(12, 3)",
    ),
    // As with the wind, there's no default for an older build to save. Some days may still be
    // listed from an earlier step.
    db.step(
      "add_day_summary_seen",
      """
        alter table day_summary
          add column low_c numeric(9, 3),
          add column high_c numeric(9, 3),
          add column seen_rain_mm numeric(12, 3),
          add column temperature_minutes integer not null default 0,
          add column rain_minutes integer not null default 0;
        alter table day_summary
          alter column temperature_minutes drop default,
          alter column rain_minutes drop default;
        insert into outdated_day select station_id, date from day_summary on conflict do nothing
        """,
    ).block_rollback(),
    db.step(
      "create_threshold",
      """
        create table threshold (
          person text primary key,
          frost_c numeric(9, 3) not null,
          rain_mm numeric(9, 3) not null)
        """,
    ),
  ]
}
