# Reviews

## 2027-01-08, at 6fe7c46

Two small bugs. I saw no panic, no summary that was untrue to its readings, and no way to see or change what isn't yours.

Below, a station is new and in UTC unless it says otherwise, and tolerances and thresholds are the defaults. An ordinary day has 24 hourly readings of 10 °C, 1012 hPa, wind from 90° and 0 mm.

### Bugs

**1. An exact tie can go to the older stretch, which changes the count of frost.**

Input: upload these days, which are otherwise ordinary and have their rain at 12:00. Then search with `until=2026-10-20&days=2&season_days=0&after_days=1&limit=1`.

| Year | October 19 | October 20 | October 21 |
|-|-|-|-|
| 2026 | 0 mm | 0 mm | not uploaded |
| 2025 | 3 mm | 0 mm | -2 °C all day |
| 2024 | 1 mm | 2 mm | ordinary |

- Right answer: 2025, with `followed_by.frost` of 1 yes and 0 no. Both stretches have 8 comparisons that agree and none missing, and they're equally far, since 3/6 + 0/6 = 1/6 + 2/6. NOTES.md says that a tie goes to the more recent.
- The program returns 2024, with 0 yes and 1 no. Without `limit`, it lists 2024 first. With the two years' rain swapped, it picks 2025.

It also turned up by itself, in 1 of 360 random searches on coarse readings.

**2. A time that's a whole minute is refused as not being one, in a zone's early years.**

Input: on a station in Europe/Amsterdam, upload `{"interval_minutes": 60, "readings": [{"at": "1930-01-15T09:00:00Z", "temperature_c": 5}]}`.

- Right answer: 200, with the reading saved. It meets every rule in README.md and NOTES.md, as it's a whole minute, after 1900, and far from midnight.
- The program gives 400, `readings[0].at: must be a whole minute`. It accepts `1930-01-15T09:00:28Z`, which isn't one.

09:00Z on January 15 is also refused in Europe/Paris and Europe/Dublin in 1910, and in Africa/Monrovia in 1971. Only someone who loads a very old archive would meet this.

### For the owner to decide

I saw each of these. They may be what you want, but they could hurt.

1. **A gap in the period can put a very different stretch first.** October 20 is ordinary in 2026, has 1 mm of rain in 2025, and is 30 °C all day in 2024. `until=2026-10-20&days=1&agreement=75` gives 2025 and then 2024. Once one reading of 2026 loses its temperature, it gives 2024 and then 2025. The reply does say that the temperature is missing, and this takes a lowered `agreement`. Does rule 3, that a missing reading "never makes a stretch look closer", allow it?
2. **Patching one value erases the reading's others.** The 12:00 reading had no rain, so I sent just `"rain_mm": 1` for that time. Its temperature, pressure and wind were lost for good. Likewise, a 5-minute reading of 0.5 mm replaced an hourly one of 6 mm. NOTES.md has the rule, but README.md, which shows how to find gaps, gives no warning, and the counts don't say that anything was replaced. Should they?
3. **A station can't mend its own old blank reading.** If it sent a time with no values and sends them over a week later, they're skipped. Only you can fill them in.
4. **Hourly logs that don't meet at local midnight can't be loaded whole.** A day of readings at :53 past each hour gets 400, and so does one on UTC hours in Asia/Kolkata. Leaving out the reading that crosses midnight leaves every day with a gap, and so with no values to match.
5. **One stray reading fills the season with unknowns.** An empty reading dated 1970-01-01, as from a station whose clock was reset, took the search of bug 1 from 2 stretches to 56, with 54 unknown. Read the way README.md's example reads it, frost then follows 1 in 56 of the season, and not 1 in 2, so an ordinary frost looks like a warning.
6. **One minute of wind stops a still day from matching a calm one.** They count as 180° apart. So a station that reports every minute will seldom have a calm day, and still days are when you fear frost.
7. **Both of README.md's limits are real.** A station's token blanked a day of the last week. When I imitated a corrected zone, by changing a station's zone in the database, the next upload left the same 5 mm in two days with no warning. The remedy has a catch: a day's readings as they're shown get 400 as an upload, so they have to be reshaped first.

### What I tried

- An independent model in exact fractions, on seven years of patchy readings in each of six zones. It checked every summary, in the list and in upload replies, and 360 searches with their outlooks. Only bug 1 differed.
- The first and last minute of the days around each clock change since 1900, in 418 zones. In 30 zones some midnights differed from my reference. It has older zone data (2025b against 2026f), which I take to be the reason but couldn't confirm.
- Odd times, numbers, names, zones, ids, cursors and queries, including `summaries`. The edge of a station's last week, from UTC-11 to UTC+14.
- Each route that needs a token, as a stranger, a replaced token, a removed neighbor, a neighbor, the station and another station. Ending a token while its request was arriving.
- 24 callers uploading to one day with summaries, 20 stations at once, and overlapping uploads that race with a removal. Killing the server during and just after the largest upload. An upgrade from a7c971a.
- 127 years of hourly readings, where the built program's widest search took 0.3 s, and 500 days of one-minute readings. An upload that touched all 500, today included, got 503 after 13 s while the station sent a reading every second. It passed when today was left out.

## 2027-01-08, a second look, at 653790c

One small bug, in what README.md tells the owner to do. The code hasn't changed since the review above, so its two bugs stand. Its ordinary days and defaults apply here too.

### Bug

**3. After README.md's remedy for a stolen station, the thief's readings still count.**

README.md says that a stolen token can "add false readings where there were none", and to "replace the token, and then remove or upload again the days that it touched".

Input:
1. The owner uploads ordinary days for 2026-10-20 and 2025-10-20, and for 2025-10-21 without its 12:00 reading.
2. The station's token uploads a reading for that 12:00, ordinary but for -5 °C and 40 mm.
3. The owner replaces the token, and uploads the 23 true readings of 2025-10-21 again.
4. Search with `until=2026-10-20&days=1&season_days=0&after_days=1`.

- Right answer: `followed_by` has 1 unknown for frost and 1 for rain, as it did before step 2, since the owner did what README.md says mends the day.
- The program gives 1 yes for each. Step 3 gets 200 with no warning, and the day keeps its -5 °C and 40 mm, and shows no gap.

Uploading again can also be refused. After the token added one blank one-minute reading at 11:30, the owner's three hourly days around it got 409. In the case above, removing the day and then uploading it gave the right answer.

### For the owner to decide

I saw each of these too.

8. **A stolen station can delay its own shutting out, and stall other stations.** 32 callers with its token kept sending the same 1,440 one-minute readings, each in a different order. Replacing the token then took 12 to 21 s, against under 0.2 s when they were all in one order, and another station's single reading took up to 11 s. The replacement always succeeded in the end. Rule 7 says that "a busy station can't hold that off". Is this soon enough?
9. **A misspelled name in a search is ignored.** With frost on the fourth day after a match, `after_days=4` gives 1 yes, and `afterdays=4` gives 200 with 1 no. A tolerance in the query, such as `temperature_c=1`, is ignored too. A misspelled name in a body gets 400. Should these?
10. **With hourly readings, a change of pressure from 00:00 to 01:00 is in no day's trend.** A fall of 3 hPa in that hour gave both days a trend of 0. The same weather read every minute gave 0 and -2.95. It's README.md's rule, but it skews comparisons of an hourly archive with a newer station.
11. **A full upload fails on a distant database.** 10,000 hourly readings took 0.3 s with Postgres on the same machine, and 9 s with a round trip of 20 ms. At 70 ms they got 503, "it can't be done now", after 30 s, and nothing was stored. One day's readings still went through, but neither the reply nor README.md says to send fewer days.
12. **Restoring a backup lets a neighbor who was removed since back in,** with their old token. README.md doesn't mention backups.

### What I tried

Mostly what the first review left out: trouble with the database, several servers, hostile load, and README.md's advice. Apart from the above, these held.

- Cutting the database's connections at random during 1,200 racing uploads to two servers, and during 500 searches. Each upload was stored whole or not at all, in keeping with its reply. Each search was unchanged or got 503.
- Removing a neighbor who never stops saving tolerances or thresholds. Replacing a token four times at once, and during 700 stalled uploads or 300 of the largest.
- 64 of the widest searches at once on 126 years, while a station uploads. Loading those years after Postgres had analyzed a nearly empty table.
- An upgrade from cfd64fc with 500,000 readings, by two servers at once while the older one was still up. Its summaries equaled those of a fresh load. A dump and a restore.
- 10,080 random readings read back exactly, odd tolerances and thresholds, bodies that are cut short, doubled or compressed, odd owner's tokens, and paging through 250 stations and neighbors.
