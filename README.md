# Weather Like This Before

This is a service for the owner of a backyard weather station who feels that this week has happened before. It finds past stretches of weather like the last few days, from the same season of earlier years. It says how each one differs, and how many were followed by frost or rain.

Stations upload their readings over HTTP, and the service keeps them in Postgres. The owner and the neighbors they invite can search, and each chooses how close a match has to be.

## Running it

Set `DATABASE_URL` to a database on Postgres 14 or later. The server makes its own tables, and listens on 127.0.0.1:8080 unless you set `HOST` and `PORT`. If it's called by a domain name, list that in `HOSTS`.

```sh
stet build
export OWNER_TOKEN=$(openssl rand -hex 16)
tmp/main > server.log 2>&1 &
curl -s -o /dev/null --retry 5 --retry-connrefused 127.0.0.1:8080/healthz  # Waits until it's up.
```

With 126 years of hourly readings, a usual search took up to 0.2 s, and the widest up to 0.5 s.

To upgrade, stop the older build first. If a day's summary has changed since that build, the server sums up every stored day again before it listens, which took 5 to 10 s for 126 years. The older build then won't start on that database.

## Trying it

This example needs an empty database, curl 7.82 or later, and jq. In the same shell, register a station and invite a neighbor. Each token is shown only once.

```sh
api() { bearer=$1 route=$2; shift 2; curl -s "127.0.0.1:8080$route" -H "Authorization: Bearer $bearer" "$@"; }
token() { sed 's/.*"token":"\([^"]*\)".*/\1/'; }
YARD=$(api $OWNER_TOKEN /stations --json '{"name": "yard", "time_zone": "UTC"}' | token)
ANN=$(api $OWNER_TOKEN /neighbors --json '{"name": "ann"}' | token)
```

Upload three days of hourly readings.

```sh
day() {  # its date, the next date, temperature, wind
  for at in $(seq -f "$1T%02g" 1 23) "$2T00"; do
    api $YARD /stations/1/readings -o /dev/null --json '{"interval_minutes": 60, "readings": [
      {"at": "'$at':00:00Z", "temperature_c": '$3', "pressure_hpa": 1012, "wind_deg": '$4', "rain_mm": 0}]}'
  done
}
day 2025-10-18 2025-10-19 6 1
day 2025-10-19 2025-10-20 -2 90
day 2026-10-20 2026-10-21 5 359
```

As the neighbor, choose tolerances. Then ask which days were like October 20, 2026, and what the next day brought.

```sh
api $ANN /tolerances -X PUT -o /dev/null \
  --json '{"temperature_c": 2, "pressure_trend_hpa": 4, "wind_deg": 30, "rain_mm": 1}'
api $ANN '/stations/1/matches?until=2026-10-20&days=1&after_days=1' | jq -c '
  (.matches[] | {first, last}, (.days[].comparisons[] | {measure, difference})), .followed_by'
```

```json
{"first":"2025-10-18","last":"2025-10-18"}
{"measure":"temperature_c","difference":1}
{"measure":"pressure_trend_hpa","difference":0}
{"measure":"wind_deg","difference":2}
{"measure":"rain_mm","difference":0}
{"frost":{"yes":1,"no":0,"unknown":0},"rain":{"yes":0,"no":1,"unknown":0}}
```

The one match is October 18, 2025. It was 1 °C warmer and had its wind 2° further clockwise, and it was followed by frost and no rain.

## Tolerances and the ranking

A search sets each day of a past stretch beside the day that has its place in your period, and makes one comparison for each measure. A comparison agrees if the two days are no further apart than your tolerance. It's missing if either day has a gap in that measure.

| Tolerance | What it compares | Until you choose |
|-|-|-|
| `temperature_c` | The day's mean temperature | 4 °C |
| `pressure_trend_hpa` | The day's last pressure less its first | 8 hPa |
| `wind_deg` | The prevailing wind, the short way around the compass | 70° |
| `rain_mm` | The day's total of rain | 6 mm |

`PUT /tolerances` replaces all four. A measure that you leave out isn't compared, but you have to keep at least one. Each is from 0 to 10,000, with at most three decimal places.

A stretch matches if all of its comparisons agree, unless the search asks for a lower `agreement`. The closest match comes first:

1. The one with the most comparisons that agree is closest.
2. If that's a tie, it's the one with the fewest that are missing.
3. If that's a tie too, it's the one with the least sum of how far apart its comparisons are, each divided by its tolerance. A tolerance of 0 divides as 0.001 would.
4. Of two that are exactly as close, the more recent comes first.

A stretch is left out if it shares a day with a match that ranks above it.

## The API

| Route | Who | What it does |
|-|-|-|
| `POST /stations` | owner | Registers a station from its `name` and IANA `time_zone`, and returns its token |
| `POST /stations/:id/token` | owner | Replaces that token |
| `POST /neighbors`, `GET /neighbors`, `DELETE /neighbors/:id` | owner | Invites, lists and removes neighbors |
| `POST /stations/:id/readings` | that station, owner | Stores up to 10,000 readings from up to 500 days, in any order, all or none. With `?summaries=true`, shows the owner those days |
| `DELETE /stations/:id/days/:date` | owner | Removes a day's readings |
| `GET /stations` | owner, neighbors | Lists the stations |
| `GET /stations/:id/days?from=DATE` | owner, neighbors | Lists each day's summary |
| `GET /stations/:id/days/:date/readings` | owner, neighbors | Shows a day's readings |
| `GET /tolerances`, `PUT /tolerances` | owner, neighbors | Shows or replaces the caller's own tolerances |
| `GET /thresholds`, `PUT /thresholds` | owner, neighbors | Shows or replaces the caller's own `frost_c` and `rain_mm` |
| `GET /stations/:id/matches` | owner, neighbors | Searches |
| `GET /healthz` | anyone | Says whether the server is up. It doesn't check the database |

Lists of stations, neighbors and days come in pages. Pass a page's `next` as `after` to get the next one.

**Readings.** Each covers the `interval_minutes` (1 to 60) that end at `at`, and its `rain_mm` is what fell in those. `at` is a whole minute by the station's clock (see Limits), and the interval can't cross the station's midnight. Leave out what wasn't measured, or send null. When there's no wind, send `"calm": true` in place of `wind_deg`.

A reading replaces one with the same time, if the owner sends it, or if its day is today or one of the seven before by the station's calendar. On older days, a station's reading for a time that's already stored is skipped, and the rest are saved. The reply counts the `readings` that were saved, their `days`, and how many were `skipped`.

**Days** run between the station's local midnights. A day has a mean temperature, a pressure trend (its last reading less its first), a prevailing wind and a total of rain. Each is null unless it was measured for the whole day. Its `wind` is `unknown` if the wind has a gap, `calm` if every minute was calm, `variable` if its winds cancel out, and otherwise `prevailing`. Only a prevailing wind has a `wind_deg`.

A day's `seen` is what its readings showed, even if it has gaps. `low_c` and `high_c` are the lowest and highest temperatures, and `rain_mm` is the sum of the rain. Each is null if no reading has that measure. `temperature_minutes` and `rain_minutes` count the minutes that were measured, out of 1,440 unless the clocks changed that day.

**An upload's summaries.** If the owner uploads with `?summaries=true`, the reply also has `summaries`. It lists each day that `days` counts, oldest first and not in pages, just as the list of days shows it once the upload is saved. So an entry takes in all of that day's stored readings, and not only those just sent. With `summaries=false`, or without it, there's no such field. Any other value gets 400, and nothing is stored.

A station's token can't read the weather, so it's never shown summaries. If it asks for them, its upload is saved as usual, and the reply has just the counts.

To spot a gap, look for a null `temperature_c`, `pressure_trend_hpa` or `rain_mm`, or a `wind` of `unknown`. This day lacks one hour, since its `seen` has 1,380 of the 1,440 minutes:

```json
{"date": "2025-10-23",
 "weather": {"temperature_c": null, "pressure_trend_hpa": null, "wind": "unknown", "wind_deg": null,
  "rain_mm": null, "frost": "unknown", "rain": "unknown",
  "seen": {"low_c": 10, "high_c": 10, "rain_mm": 0, "temperature_minutes": 1380, "rain_minutes": 1380}}}
```

`GET /stations/:id/days/2025-10-23/readings` shows which hours it has. A day for which the upload had no readings isn't listed, so look for dates that are missing too.

**Take care when you fill a gap: a reading that replaces another replaces all of it.** If you send just the rain for a time that's already stored, its temperature, pressure and wind are erased. So send all of its values again, with the same interval.

**Thresholds** are 0 and 0 until they're chosen. A PUT needs both as JSON numbers, with `frost_c` from -20 to 20, `rain_mm` from 0 to 500, and at most three decimal places. They don't change a day's own `frost` and `rain`, which are a reading at or below 0 °C and one above 0 mm.

**A search** takes these in its query:

| Name | Default | Meaning |
|-|-|-|
| `until` | yesterday | The last day of the period to match |
| `days` | 3 | The period's length, up to 31 |
| `season_days` | 21 | How far a stretch may start from the period's anniversary, up to 90 |
| `after_days` | 3 | How many days after a stretch to look for frost and rain, up to 31 |
| `agreement` | 100 | The percentage of a stretch's comparisons that must be within tolerance |
| `limit` | 10 | The most matches to return, up to 100 |

Any other name gets 400, with that name as the `field`. Other routes ignore a name in the query that they don't know.

The reply has the `period`, and the `matches` with the closest first. A match has a comparison for each day and measure, with `now`, `then`, their `difference`, and a `verdict` of `agrees`, `differs` or `missing`. If there are few matches, `stretches_with_gaps` says how many of the `stretches_searched` lacked a value on either side. A lower `agreement` lets some of those in.

A wind's comparison also has the two kinds, as `now_wind` and `then_wind`, and is missing only if either is `unknown`. Its `now` and `then` are directions or null, and it has a `difference` only if both are directions. Otherwise two calm days or two variable ones count as 0° apart, and any other pair as 180°, for both the verdict and the ranking.

**What followed.** A match's `after` goes by the caller's `thresholds`, which the reply shows. Its `frost` is `yes` if any reading in the `after_days` was at or below `frost_c`, and its `rain` is `yes` if the rain seen in them adds up to more than `rain_mm`. Otherwise each is `no` if it was measured in every minute of those days, and `unknown` if not. Its `low_c` and `rain_mm` are the lowest temperature and the total rain, and each is null if its measure has a gap. `followed_by` counts the answers over the matches.

**The outlook** says how soon, and how unusual that is. It has an entry for each number of days from 1 to `after_days`, even if nothing matches:

```json
{"within_days": 2,
 "matches": {"frost": {"yes": 3, "no": 6, "unknown": 1}, "rain": {"yes": 4, "no": 6, "unknown": 0}},
 "season": {"frost": {"yes": 40, "no": 380, "unknown": 10}, "rain": {"yes": 170, "no": 255, "unknown": 5}}}
```

`matches` is what `followed_by` would be with that many `after_days`. `season` has the same counts over all of the `stretches_searched`, alike or not, so it's what usually follows at this time of year. Here frost came within two days of 3 matches in 10, and of about 1 in 10 of the season's stretches, so it's a warning. Rain followed 4 in 10 of both, which is just the season. An `unknown` could have been either, so don't read it as a no.

The season's stretches overlap, so one frost can count for several of them. Those 40 may be only 20 frosty days.

## Limits

**A stolen station.** Its token can still spoil the last week, and add false readings where there were none. It can also tell which times have readings, though not their values. To mend that:

1. Replace the token.
2. If you have no other copy of the true readings, save them first, since removing a day deletes them for good. Get each day's from `GET /stations/:id/days/:date/readings`, and leave out the thief's. One that the thief replaced is already lost.
3. Remove each day that the token touched, with `DELETE /stations/:id/days/:date`.
4. Then upload that day's true readings. To send a saved one, put the members of its `values` beside its `at`, and give its `minutes` as the upload's `interval_minutes`.

Uploading alone isn't enough, because it only replaces readings with the same times. A false one in a gap would stay, and still count as frost or rain. One that overlaps a true reading would get the upload refused with 409.

**Backups.** Restoring a backup lets a neighbor who was removed since then back in, with their old token, so remove them again.

**Hourly logs that don't meet at midnight.** A log that's kept at :53 past each hour, or on UTC hours in Asia/Kolkata, can't be loaded whole, since the reading that crosses the station's midnight gets 400. Without that reading every day has a gap, and so has no values to match.

**A stray early reading.** One reading dated 1970, as from a station whose clock was reset, adds every year since then to the season, with `unknown` for what followed. That can make an ordinary frost look like a warning, so remove its day.

**Pressure just after midnight.** With hourly readings, a change from 00:00 to 01:00 is in no day's trend. That skews comparisons of an hourly archive with days that were read every minute.

**A distant database.** An upload makes a round trip to Postgres for each of its days, so at 70 ms a trip, 10,000 hourly readings get 503 after 30 s and nothing is stored. Send fewer days at a time.

**Old clocks.** A reading's time has to be a whole minute by the station's clock, and some zones' clocks once weren't a whole number of minutes from UTC. In 1930, Europe/Amsterdam's were 19 minutes and 32 seconds ahead. So `1930-01-15T09:00:28Z` is accepted there, and `1930-01-15T09:00:00Z` gets a 400 which says that the clock read 09:19:32. On the day that a zone's clocks moved by part of a minute, whole minutes still count from the start of that day, and the refusal says at which second they end.

**A corrected time zone.** Nothing happens when a newer build corrects a zone's past rules. If that moves the midnights of days that are already stored, their summaries keep the old midnights, and a later upload to one of them can fail or count some rain in two days. A day that the upgrade to `seen` has to leave as it was has nothing seen, and counts as unmeasured in what followed a stretch, whatever its own `frost` and `rain` say. To mend that, the owner saves the readings of all those days and the days beside them, removes the days, and uploads the readings again.

## What's proved, and what's tested

A rule that's proved holds for every input, and one that's tested has been tried on some. The proofs cover three steps: checking an upload and replying to it, summing up a day, and searching the summaries. They hold whenever a step gives an answer, and don't rule out an internal error, which would fail the request. The SQL between the steps, and the HTTP and JSON around them, are only tested. That includes giving a search the right station's days, your tolerances and thresholds, and the period that you asked for.

To check it all, run `stet prove --thorough` and then `stet test --thorough --scripts`.

### No day is shown twice

It's **proved** that no two matches share a day, and that none shares a day with your period (src/search_proofs.stet).

### A missing reading is never zero, and never agrees

It's **proved** that a value which an upload leaves out stays missing, and that a day has a value, or is called dry, free of frost, calm or variable, only if that was measured in every minute. A comparison is missing exactly when either day has a gap in that measure or isn't on record, and then it doesn't agree. Losing a value never helps a stretch reach `agreement`, and makes it count as further away than it was (src/weather.stet, src/likeness.stet and src/ranking.stet).

A stretch can still move up the list if others lose values too. A gap in your period hides that comparison for every stretch, so with `agreement` under 100 it can change their order.

It's **only tested** that adding a day on which nothing was measured changes no match, and that `stretches_with_gaps` is right.

### 359° and 1° are exactly 2° apart

It's **proved** that two directions are compared by the shortest turn between them. Other winds that were measured count as 0° apart if they're of one kind, and otherwise as 180°. A day is calm exactly when every minute was. Each direction goes into a day's average for as long as it was read, and a calm doesn't (src/compass.stet, src/likeness.stet and src/weather.stet).

The average itself is **only tested**, and so is whether a day's winds cancel out.

### You're shown the closest stretches, and how they differ

It's **proved** that a match compares the values on record, once for each day and each measure that has a tolerance, and that its differences, verdicts and counts follow from them. Each match reaches `agreement`, and starts within `season_days` of your period's anniversary in an earlier year. The matches come in the order of the ranking above, with nothing rounded, whatever your thresholds are.

It's also proved that every stretch in season is searched, just once, if it ends on or after the first day on record. One that's alike enough is left out only if it overlaps your period or a match that ranks above it, or if the list is full of matches that rank above it (src/search.stet, src/search_proofs.stet and src/ranking.stet).

It's **only tested** that no stretch which ends before the record is searched, that a search refuses a name that it doesn't take, and that you have at least one tolerance. With none, any stretch would match.

### The counts of frost and rain are true to the readings

It's **proved** that a match's `after` is about the days that follow it, and that its answers, its low and its total are as "What followed" says. Losing a reading leaves each answer as it was, or makes it `unknown`. The same goes for frost if a reading loses its temperature, and for rain if it loses its rain. `followed_by` and the outlook count each match once, and the outlook counts each searched stretch once by the same rule. An `unknown` is never counted as a `no` (src/aftermath.stet, src/aftermath_proofs.stet and src/search_proofs.stet).

### A day's summary is true to its readings

It's **proved** that an accepted reading has the time and the rounded values that were sent, and lies within one day. Given a day's readings, its mean temperature, pressure trend, total of rain, `frost`, `rain` and `seen` are as "Days" and "Thresholds" say, with the mean to the nearest thousandth. Given which readings the database saved, exactly their days are picked to be summed up again. An upload's `summaries` are those that were given to the database to save, oldest first, and as many as `days` counts (src/upload.stet, src/weather.stet and src/readings.stet).

It's **checked on every upload** that no two readings of a day cover the same minute, so that no rain is counted twice. That doesn't catch rain that a corrected time zone puts in two days (see Limits).

It's **only tested** that what's stored, and an upload's reply, stay true to the readings. src/summaries.tests compares them with a model after random uploads, removals and restarts, and after changes that race or are interrupted. It also tests that neither the order of an upload nor asking for summaries changes what's stored. Which uploads are accepted, what a refusal says, time zones, placing a reading in its day, and upgrades are only tested too.

### Only the people you invite see the weather

It's **proved** that the check before an upload lets in the owner and that station, and no other signed-in caller. An upload's reply has `summaries` exactly when the owner asked for them, so a station's never does. A station is always given a cutoff for replacing readings, and the owner never is (src/access.stet and src/readings.stet). The compiler also checks that only an upload or the removal of a day can write readings, and that only those and an upgrade can write summaries.

The rest is **only tested**:
- Each route lets in just those whom it's for, and nothing that a station or an outsider is sent depends on the weather (src/access.tests).
- A station's cutoff is the start of its last week, and it can't change a reading from before then (src/summaries.tests).
- Removing a neighbor or replacing a token works at once, even partway through a request or on a station that never stops uploading (src/access.tests and test/full_size.py).
- The order of an upload's readings holds nobody up (src/locks.tests and test/full_size.py).
- Your tolerances and thresholds have to be in range, and change nothing that someone else sees (src/tolerances.tests, src/thresholds.tests and src/outlook.tests).
