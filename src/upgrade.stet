// The part of an upgrade that a migration can't do. It runs at startup, before the server listens.
import time { Date }
import server/db { Tx }
import ./access
import ./storage

// Sums up again each day that a migration has listed. It goes a batch at a time, so a start that's
// interrupted leaves the rest to the next one.
pub fn refresh_summaries() {
  while db.transaction(tx => refresh_batch(edit tx)) {}
}

// Returns false if there was nothing left to do.
fn refresh_batch(edit tx: Tx) -> Bool {
  station = access.hold_outdated_station(edit tx) else return false
  outdated = access.own_outdated_days(station)
  dates = tx.all<Date>("select date from {outdated} order by date limit 100")
  storage.sum_up_again(station, edit tx, dates)
  tx.execute("delete from {outdated} where date = any({dates}::date[])")
  true
}
