# Reviews

## 2027-01-08, at 6fe7c46

Two small bugs. I saw no panic, no summary that was untrue to its readings, and no way to see or change what isn't yours.

Below, a station is new and in UTC unless it says otherwise, and tolerances and thresholds are the defaults. An ordinary day has 24 hourly readings of 10 °C, 1012 hPa, wind from 90° and 0 mm.

### Bugs

**1. An exact tie can go to the older stretch, which changes the count of frost.**

Input: upload these days, which are otherwise ordinary and have their rain at 12:00. Then search with `until=2026-10-20&days=2&season_days=0&after_days=1&limit=1`.

| Year | October 19 | October 20 | October 21 |
|-|-|-|-|
| 2026 | 0 mm | 0 mm | not uploaded |
| 2025 | 3 mm | 0 mm | -2 °C all day |
| 2024 | 1 mm | 2 mm | ordinary |

- Right answer: 2025, with `followed_by.frost` of 1 yes and 0 no. Both stretches have 8 comparisons that agree and none missing, and they're equally far, since 3/6 + 0/6 = 1/6 + 2/6. NOTES.md says that a tie goes to the more recent.
- The program returns 2024, with 0 yes and 1 no. Without `limit`, it lists 2024 first. With the two years' rain swapped, it picks 2025.

It also turned up by itself, in 1 of 360 random searches on coarse readings.

**2. A time that's a whole minute is refused as not being one, in a zone's early years.**

Input: on a station in Europe/Amsterdam, upload `{"interval_minutes": 60, "readings": [{"at": "1930-01-15T09:00:00Z", "temperature_c": 5}]}`.

- Right answer: 200, with the reading saved. It meets every rule in README.md and NOTES.md, as it's a whole minute, after 1900, and far from midnight.
- The program gives 400, `readings[0].at: must be a whole minute`. It accepts `1930-01-15T09:00:28Z`, which isn't one.

09:00Z on January 15 is also refused in Europe/Paris and Europe/Dublin in 1910, and in Africa/Monrovia in 1971. Only someone who loads a very old archive would meet this.

### For the owner to decide

I saw each of these. They may be what you want, but they could hurt.

1. **A gap in the period can put a very different stretch first.** October 20 is ordinary in 2026, has 1 mm of rain in 2025, and is 30 °C all day in 2024. `until=2026-10-20&days=1&agreement=75` gives 2025 and then 2024. Once one reading of 2026 loses its temperature, it gives 2024 and then 2025. The reply does say that the temperature is missing, and this takes a lowered `agreement`. Does rule 3, that a missing reading "never makes a stretch look closer", allow it?
2. **Patching one value erases the reading's others.** The 12:00 reading had no rain, so I sent just `"rain_mm": 1` for that time. Its temperature, pressure and wind were lost for good. Likewise, a 5-minute reading of 0.5 mm replaced an hourly one of 6 mm. NOTES.md has the rule, but README.md, which shows how to find gaps, gives no warning, and the counts don't say that anything was replaced. Should they?
3. **A station can't mend its own old blank reading.** If it sent a time with no values and sends them over a week later, they're skipped. Only you can fill them in.
4. **Hourly logs that don't meet at local midnight can't be loaded whole.** A day of readings at :53 past each hour gets 400, and so does one on UTC hours in Asia/Kolkata. Leaving out the reading that crosses midnight leaves every day with a gap, and so with no values to match.
5. **One stray reading fills the season with unknowns.** An empty reading dated 1970-01-01, as from a station whose clock was reset, took the search of bug 1 from 2 stretches to 56, with 54 unknown. Read the way README.md's example reads it, frost then follows 1 in 56 of the season, and not 1 in 2, so an ordinary frost looks like a warning.
6. **One minute of wind stops a still day from matching a calm one.** They count as 180° apart. So a station that reports every minute will seldom have a calm day, and still days are when you fear frost.
7. **Both of README.md's limits are real.** A station's token blanked a day of the last week. When I imitated a corrected zone, by changing a station's zone in the database, the next upload left the same 5 mm in two days with no warning. The remedy has a catch: a day's readings as they're shown get 400 as an upload, so they have to be reshaped first.

### What I tried

- An independent model in exact fractions, on seven years of patchy readings in each of six zones. It checked every summary, in the list and in upload replies, and 360 searches with their outlooks. Only bug 1 differed.
- The first and last minute of the days around each clock change since 1900, in 418 zones. In 30 zones some midnights differed from my reference. It has older zone data (2025b against 2026f), which I take to be the reason but couldn't confirm.
- Odd times, numbers, names, zones, ids, cursors and queries, including `summaries`. The edge of a station's last week, from UTC-11 to UTC+14.
- Each route that needs a token, as a stranger, a replaced token, a removed neighbor, a neighbor, the station and another station. Ending a token while its request was arriving.
- 24 callers uploading to one day with summaries, 20 stations at once, and overlapping uploads that race with a removal. Killing the server during and just after the largest upload. An upgrade from a7c971a.
- 127 years of hourly readings, where the built program's widest search took 0.3 s, and 500 days of one-minute readings. An upload that touched all 500, today included, got 503 after 13 s while the station sent a reading every second. It passed when today was left out.
