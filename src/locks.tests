// Changes that lock the same rows in different orders deadlock, and keep their connections from
// everyone else meanwhile. So each has to lock a station's readings oldest first, and then its
// summaries oldest first.
import keys
import random
import tasks
import time { Date }
import server/db { Tx }
import server/scenarios { wait }
import server/test_db
import ./scenes { add_station, fake_keys, hours, owner, send, with_server }

with scenarios
with Keys, keys.KeyChecks = fake_keys()

type Row = reading(Moment) | summary(Date)

fn rows_in_order(edit tx: Tx) -> List<Row> {
  tx.all<Moment>("select at from reading order by at").map(at => Row.reading(at))
    + tx.all<Date>("select date from day_summary order by date").map(date => Row.summary(date))
}

// Returns false if another transaction has the row.
fn lock(edit tx: Tx, row: Row) -> Bool {
  found = match row {
    :reading(at) => tx.one<Int>("select 1 from reading where at = {at} for update skip locked")
    :summary(date) =>
      tx.one<Int>("select 1 from day_summary where date = {date} for update skip locked")
  }

  found is not none
}

type Change = owners_upload | stations_upload | removal

test "a change that waits for a row has locked no later one, in whatever order readings came" {
  set_time_limit(2m)
  change = each(Change.all)
  date = each("2027-02-25", "2025-10-20")  // A station's readings replace others, or are skipped.
  var rng = random.new(u64(each(0..2)))
  with_server(() => {
    station = add_station()

    // Four readings on the first day, and one on each of the next two.
    var readings = hours("{date}T20:00:00Z", 29)
    readings.remove_range(5, 28)

    for held in 0..readings.size + 3 {
      // They're stored one at a time, so that they lie in the table in any order.
      rng.shuffle(edit readings)
      for one in readings { expect send(owner(), [one]).status() == 200 }

      // Once Postgres knows that the table is small, it scans that and not its sorted index.
      with db.Pool = db.new_pool(), db.Db = test_db.of_scene() { _ = db.execute("analyze reading") }

      rng.shuffle(edit readings)
      (taken_early, reply) = tasks.all(
        () => with db.Pool = db.new_pool(), db.Db = test_db.of_scene() {
          db.transaction_no_retry(tx => {
            rows = rows_in_order(edit tx)
            expect lock(edit tx, rows[held])
            wait(1s)
            rows[held + 1..].filter(row => not lock(edit tx, row))
          })
        },
        () => {
          wait(200ms)
          match change {
            :owners_upload => send(owner(), readings)
            :stations_upload => send(station, readings)
            :removal => owner().delete("/stations/1/days/{date}")
          }
        },
      )

      expect taken_early == []
      expect reply.status() == if change is :removal { 204 } else { 200 }
    }
  })
}
