// The search's route.
import error
import format
import time { Date }
import url
import server/db { Tx }
import server/http
import server/verbs { Verbs }
import ./access { Person }
import ./calendar { KnownDate }
import ./ranking { Percent }
import ./search { Question, Report }
import ./stations
import ./stretches { Stretch }
import ./thresholds
import ./tolerances
import ./weather { DayWeather }

pub fn add_routes(edit router: http.Router<access.Caller>) {
  router.read("GET /stations/:id/matches", find)
}

// With these bounds, last year's latest stretch and the days after it end before the period begins.
type Days = Int where 1 <= it <= 31
type SeasonDays = Int where 0 <= it <= 90

type Limit = Int where 1 <= it <= 100

data Wanted is http.Query {
  until: KnownDate? = none,  // The period's last day, which is otherwise the station's yesterday.
  days: Days = 3,
  season_days: SeasonDays = 21,
  after_days: Days = 3,
  agreement: Percent = 100,
  limit: Limit = 10,
}

const known_names = format.names_of<Wanted, http.InQuery>()

// The library would ignore a misspelled name, and the search would answer another question.
fn refuse_unknown_names(request: http.Request) {
  query = request.target().cut('?').1 else return
  for pair in url.parse_query(query) {
    if not known_names.has(pair.name) {
      fail error.with_field(error.bad_request("isn't a name that a search takes"), pair.name)
    }
  }
}

fn find(person: Person, request: http.Request, id: Int, query: http.Later<Wanted>) -> Report {
  refuse_unknown_names(request)
  wanted = query.read()
  (question, chosen, days) = db.snapshot(tx => {
    asked = wanted.question(person, edit tx, id)
    (
      asked,
      thresholds.chosen_by(person, edit tx),
      tx.all<DayWeather>("select * from {access.summaries(person, id)}"),
    )
  })

  request.compute(() => search.run(days, question, chosen))
}

fn Wanted.question(self, person: Person, edit tx: Tx, station_id: Int) -> Question {
  local = stations.zone_of(edit tx, access.stations(person), station_id)
  Question {
    period: @period(today: calendar.day_at(local, Clock.now()).date),
    tolerances: tolerances.chosen_by(person, edit tx),
    agreement: @agreement,
    season_days: @season_days,
    after_days: @after_days,
    limit: @limit,
  }
}

fn Wanted.period(self, today: Date) -> Stretch {
  last = @until else calendar.shift(today, -1)
  if last >= today {
    fail error.with_field(error.bad_request("must be a day that has ended at the station"), "until")
  }

  stretches.starting(last.day_number() - @days + 1, @days)
}
