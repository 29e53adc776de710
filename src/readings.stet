// The routes that upload, show and remove a station's readings.
import json { Json }
import server/db { Page, Tx }
import server/http
import server/owned
import server/verbs { Verbs }
import ./access { Owner, Person, Uploader }
import ./calendar { KnownDate }
import ./stations
import ./storage
import ./upload { Reading, Upload }
import ./weather { DayWeather }

pub fn add_routes(edit router: http.Router<access.Caller>) {
  router.with(http.Options { max_body: 4 << 20, cpu: 2s }, group => {
    group.change("POST /stations/:id/readings", store)
  })

  router.query("GET /stations/:id/days", list_days)
  router.query("GET /stations/:id/days/:date/readings", list_readings)
  router.change("DELETE /stations/:id/days/:date", remove_day)
}

// A Bool would also take the likes of 1, on and TRUE.
type Flag = Text where it == "true" or it == "false", "must be true or false"

data Wanted is http.Query { summaries: Flag = "false" }

data Stored is Json { readings: Int, days: Int, skipped: Int, summaries: List<DayWeather>? }

// A reading replaces the one with the same time, or is skipped if that's sealed. Either way, it's
// safe to send it again.
fn store(uploader: Uploader, edit tx: Tx, wanted: Wanted, sent: Upload) -> Stored {
  claim if succeeds {
    (result.summaries is not none) == (wanted.summaries == "true" and uploader.is_owner())
  }

  claim if succeeds and result.summaries is some(shown) {
    shown.size == result.days and every i in 1..shown.size { shown[i - 1].date <= shown[i].date }
  }

  // The reply shows just what was given to the database.
  claim if succeeds and result.summaries is some(shown) {
    any storage.save_summaries(_, _, days) returned _ { is_permutation(shown, days) }
  }

  station = access.hold_for_upload(uploader, edit tx)
  checked = sent.check(station.local, Clock.now())
  saved = storage.save(station, edit tx, checked)
  shows_summaries = wanted.summaries == "true" and uploader.may_see_weather()
  Stored {
    readings: saved.readings.size,
    days: saved.summaries.size,
    skipped: checked.readings.size - saved.readings.size,
    summaries: if shows_summaries { saved.summaries.sorted_by(day => day.date) } else { none },
  }
}

data Since is http.Query { from: KnownDate? = none }

fn list_days(
  person: Person,
  edit tx: Tx,
  id: Int,
  since: Since,
  paging: owned.Wanted<366>,
) -> Page<DayWeather> {
  _ = stations.zone_of(edit tx, access.stations(person), id)
  storage.summaries_from(edit tx, access.summaries(person, id), since.from, paging)
}

fn list_readings(person: Person, edit tx: Tx, id: Int, date: KnownDate) -> List<Reading> {
  day = calendar.day_on(stations.zone_of(edit tx, access.stations(person), id), date)
  storage.readings_on(edit tx, access.readings(person, id), day)
}

fn remove_day(owner: Owner, edit tx: Tx, id: Int, date: KnownDate) {
  station = access.hold_for_owner(owner, edit tx, id)
  storage.remove_day(station, edit tx, date)
}
