# Weather Like This Before

An HTTP service on Postgres that finds past stretches of weather like the last few days at a backyard station. It says how each one differs, and how many were followed by frost or rain.

## Running it

Set `DATABASE_URL` to a database on Postgres 14 or later. The server makes its own tables, and listens on 127.0.0.1:8080 unless you set `HOST` and `PORT`. If it's called by a domain name, list that in `HOSTS`.

    stet build
    export OWNER_TOKEN=$(openssl rand -hex 16)
    tmp/main &

## Trying it

Register a station and invite a neighbor. Each token is shown only once.

```sh
api() { bearer=$1 route=$2; shift 2; curl -s "127.0.0.1:8080$route" -H "Authorization: Bearer $bearer" "$@"; }
token() { sed 's/.*"token":"\([^"]*\)".*/\1/'; }
YARD=$(api $OWNER_TOKEN /stations --json '{"name": "yard", "time_zone": "UTC"}' | token)
ANN=$(api $OWNER_TOKEN /neighbors --json '{"name": "ann"}' | token)
```

Upload three days of hourly readings, and search as the neighbor.

```sh
day() {  # its date, the next date, temperature, wind
  for at in $(seq -f "$1T%02g" 1 23) "$2T00"; do
    api $YARD /stations/1/readings -o /dev/null --json '{"interval_minutes": 60, "readings": [
      {"at": "'$at':00:00Z", "temperature_c": '$3', "pressure_hpa": 1012, "wind_deg": '$4', "rain_mm": 0}]}'
  done
}
day 2025-10-18 2025-10-19 6 1
day 2025-10-19 2025-10-20 -2 90
day 2026-10-20 2026-10-21 5 359

api $ANN /tolerances -X PUT --json '{"temperature_c": 2, "pressure_trend_hpa": 4, "wind_deg": 30, "rain_mm": 1}'
api $ANN '/stations/1/matches?until=2026-10-20&days=1&after_days=1'
```

That finds October 18, 2025, which was 1 °C warmer, had its wind 2° further clockwise, and was followed by frost.

## The API

| Route | Who | What it does |
|-|-|-|
| `POST /stations` | owner | Registers a station from its `name` and IANA `time_zone`, and returns its token |
| `POST /stations/:id/token` | owner | Replaces that token |
| `POST /neighbors`, `GET /neighbors`, `DELETE /neighbors/:id` | owner | Invites, lists and removes neighbors |
| `POST /stations/:id/readings` | that station, owner | Stores up to 10,000 readings from up to 500 days, all or none |
| `DELETE /stations/:id/days/:date` | that station, owner | Removes a day's readings |
| `GET /stations` | owner, neighbors | Lists the stations |
| `GET /stations/:id/days?from=DATE` | owner, neighbors | Lists each day's summary |
| `GET /stations/:id/days/:date/readings` | owner, neighbors | Shows a day's readings |
| `GET /tolerances`, `PUT /tolerances` | owner, neighbors | The caller's own tolerances. A measure that's left out isn't compared |
| `GET /stations/:id/matches` | owner, neighbors | Searches |
| `GET /healthz` | anyone | Says whether the server is ready |

Lists of stations, neighbors and days come in pages. Pass a page's `next` as `after` to get the next one.

**Readings.** Each covers the `interval_minutes` (1 to 60) that end at `at`, and its `rain_mm` is what fell in those. `at` is a whole minute, and the interval can't cross the station's midnight. Leave out what wasn't measured, or send null. When there's no wind, send `"calm": true` in place of `wind_deg`. A reading replaces one with the same time.

**Days** run between the station's local midnights. A day has a mean temperature, a pressure trend (its last reading less its first), a prevailing wind and a total of rain. Each is null unless it was measured for the whole day.

**A search** takes these in its query:

| Name | Default | Meaning |
|-|-|-|
| `until` | yesterday | The last day of the period to match |
| `days` | 3 | The period's length, up to 31 |
| `season_days` | 21 | How far a stretch may start from the period's anniversary, up to 90 |
| `after_days` | 3 | How many days after a stretch to look for frost and rain, up to 31 |
| `agreement` | 100 | The percentage of a stretch's comparisons that must be within tolerance |
| `limit` | 10 | The most matches to return, up to 100 |

The reply has the `period`, and the `matches` with the closest first. A match has a comparison for each day and measure, with `now`, `then`, their `difference`, and a `verdict` of `agrees`, `differs` or `missing`. Its `after` says whether frost and rain followed, as `yes`, `no` or `unknown`, and `followed_by` counts those answers over the matches. If there are few matches, `stretches_with_gaps` says how many of the `stretches_searched` lacked a value on either side. A lower `agreement` lets some of those in.

## What's proved, and what's tested

Proved, for any input:
- No two matches in a report share a day, and none shares a day with the period.
- Summing up a day gives it a value, or calls it dry or free of frost, only if that was measured in every minute. Frost and rain are reported exactly when a reading showed them.
- The days after a stretch count as dry or free of frost only if each of them was.
- A value that either day lacks is compared as missing, and never agrees. A stretch whose comparisons go missing ranks as further away, and doesn't become a match.
- Two wind directions are compared by the shortest turn between them, so 359° and 1° are exactly 2° apart.
- Picking among the stretches that qualify puts the best ranked first. It passes one over only if that overlaps the period or a pick that ranks as well, or if the list is full of such picks.

Only tested: which days are in season, the weights in the ranking and the counts of frost and rain (all against a slow model); a day's averages and totals; time zones; storing and reading back; uploads that are repeated, concurrent or interrupted; and who may do what.

Checked on every upload: that no two readings cover the same minute, so that no rain is counted twice.

With 126 years of hourly readings, a usual search took 0.07 s and the widest 0.2 s.
