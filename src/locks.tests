// Changes that lock the same rows in different orders deadlock, and keep their connections from
// everyone else meanwhile. So each has to lock a station's readings oldest first, and then its
// summaries oldest first.
import keys
import random
import tasks
import time { Date }
import server/db { Tx }
import server/scenarios { wait }
import server/test_db
import ./made_up { hours }
import ./scenes { add_station, fake_keys, owner, send, with_server }

with scenarios
with Keys, keys.KeyChecks = fake_keys()

type Row = reading(Moment) | summary(Date)

fn rows_in_order(edit tx: Tx) -> List<Row> {
  tx.all<Moment>("select at from reading order by at").map(at => Row.reading(at))
    + tx.all<Date>("select date from day_summary order by date").map(date => Row.summary(date))
}

// Returns false if another transaction has the row.
fn lock(edit tx: Tx, row: Row) -> Bool {
  found = match row {
    :reading(at) => tx.one<Int>("select 1 from reading where at = {at} for update skip locked")
    :summary(date) =>
      tx.one<Int>("select 1 from day_summary where date = {date} for update skip locked")
  }

  found is not none
}

// Makes the change while one row is held, and returns the later rows that it has locked meanwhile.
fn locked_past(held: Size, change: fn()) -> List<Row> {
  rows = db.snapshot(tx => rows_in_order(edit tx))
  (_, _, locked) = tasks.all(
    () => db.transaction_no_retry(tx => {
      expect lock(edit tx, rows[held])
      wait(1s)
    }),
    () => {
      wait(200ms)
      change()
    },
    () => {
      wait(600ms)
      db.transaction(tx => {
        left = rows_in_order(edit tx)
        rows[held + 1..].filter(row => left.has(row) and not lock(edit tx, row))
      })
    },
  )

  locked
}

type Change = owners_upload | stations_upload | removal

test "a change that waits for a row has locked no later one, in whatever order readings came" {
  set_time_limit(2m)
  change = each(Change.all)
  month = each("2027-02", "2025-10")  // A station's readings replace others, or are skipped.
  var rng = random.new(u64(each(0..3)))
  var readings = [25, 26, 27].flat_map(day => hours("{month}-{day}T00:00:00Z", 2))

  with_server(() => with db.Pool = db.new_pool(), db.Db = test_db.of_scene() {
    station = add_station()
    for held in 0..readings.size + 3 {
      // Stored one at a time, they lie in the table in any order. Once Postgres knows that the
      // table is small, it scans that and not its sorted index.
      rng.shuffle(edit readings)
      for one in readings { expect send(owner(), [one]).status() == 200 }
      _ = db.execute("analyze reading")

      rng.shuffle(edit readings)
      too_soon = locked_past(held, () => match change {
        :owners_upload => expect send(owner(), readings).status() == 200
        :stations_upload => expect send(station, readings).status() == 200
        :removal => expect owner().delete("/stations/1/days/{month}-26").status() == 204
      })

      expect too_soon == []
    }
  })
}
