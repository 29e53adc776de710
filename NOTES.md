# Notes

## Rules that must always hold
1. No two stretches that I'm shown share a day, and none shares a day with the period that I asked about.
2. A missing reading never counts as zero. A gap never makes a day dry, frosty or frost-free, and never makes what followed a stretch look mild or dry. Losing a reading from those days can turn a `yes` or a `no` into `unknown`, and never into the opposite answer.
3. A missing reading never counts as agreement, even with another missing one, and never makes a stretch look closer. A wind that wasn't measured all day never counts as calm or variable.
4. Wind is compared the short way around the compass, so 359° and 1° are exactly 2° apart.
5. I'm shown the closest stretches from the same season of earlier years. Of two, the closer ranks first, however small the difference, and the more recent if they're exactly as close.
6. The counts of frost and rain after the matches are about the stretches that I'm shown. The season is judged by the same rule, and every count of it takes in each searched stretch exactly once.
7. My thresholds never change which stretches I'm shown, or anything that someone else sees.
8. A search never answers while ignoring a name in its query.
9. Rain is never counted twice, however often a station sends it.
10. A day's summary is always that of all the readings that are stored for it, and a day with no readings has none. That goes for a summary in an upload's reply too, as of when the upload was saved.
11. What an accepted upload stores depends neither on the order of its readings nor on whether it asks for summaries. That order can't be used to hold up me or another station.
12. Only the owner and the neighbors who are still invited see the weather, and only a station or the owner can change its readings. Once I'm told that a token is replaced or a neighbor removed, nothing more is saved with it, and a busy station can't hold that off.
13. Nothing done with a station's token changes or removes a stored reading from before the last seven days, or reveals its values.

## Other rules
- There's one owner, and every neighbor sees every station. Nobody has a quota.
- A date that a station's zone skipped is like any other day that isn't on record, so it's a gap in the days after a stretch.
- An earlier year is counted from the period's anniversary, so a search in late December can find a stretch from January of the same calendar year. February 29 has its anniversary on the 28th.
- A search looks only at that station's own history, and its period can't include today.
- A day's winds cancel out if they add up to a tenth or less of the time that they blew. Calm minutes aren't part of that, so one minute of wind on a still day prevails.
- An upgrade that sums the stored days up again leaves a day as it was if its readings no longer fit between its midnights. If it had no direction, its wind is then unknown.
- Readings are rounded to three decimal places. An upload is refused if a value is outside -95 to 70 °C, 300 to 1,150 hPa, 0 to 360° or 0 to 500 mm, if a time is before 1900 or over ten minutes ahead, or if it has one time twice.
- An upload that would leave two readings covering the same minute gets 409. To load a day again at a longer interval, the owner removes the day first.
- A station's last week is reckoned when its upload is saved, and not when it began to send it.
- An overlap is judged on what would end up stored, so a skipped reading neither causes nor avoids one. An invalid reading refuses the whole upload even if it would be skipped, and skipped readings count toward an upload's limits.
- A name has 1 to 100 characters. No two stations share one, and no two neighbors do.
- A station can't be removed or given another time zone.
- A request that's still arriving when its token stops working gets 401. A read that has begun is finished.
- A neighbor who loses their token is removed and invited again, which resets their tolerances and thresholds.
