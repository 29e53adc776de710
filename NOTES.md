# Notes

## Rules that must always hold
1. No two stretches that I'm shown share a day, and none shares a day with the period that I asked about.
2. A missing reading never counts as zero. A gap never makes a day dry, frosty or frost-free.
3. A missing reading never counts as agreement, even with another missing one, and never makes a stretch look closer.
4. Wind is compared the short way around the compass, so 359° and 1° are exactly 2° apart.
5. I'm shown the closest stretches from the same season of earlier years, and the counts of frost and rain are about those stretches.
6. Rain is never counted twice, however often a station sends it.
7. Only the owner and the neighbors who are still invited see the weather, and only a station or the owner can change its readings. Once I'm told that a token is replaced or a neighbor removed, nothing more is saved with it, and a busy station can't hold that off.
8. A day's summary is always that of the readings that are stored for it, and a day with no readings has none.
9. A wind that wasn't measured all day never counts as calm or variable, and never agrees.
10. Nothing done with a station's token changes or removes a stored reading from before the last seven days, or reveals its values.
11. A gap never makes what followed look mild or dry. Losing a reading from the days after a stretch can turn its `yes` or `no` into `unknown`, and never into the opposite answer.
12. The matches and the season are judged by the same rule, and every count of the season takes in each searched stretch exactly once.
13. My thresholds never change which stretches I'm shown, or anything that someone else sees.
14. A summary in an upload's reply is that of all the readings stored for its day when the upload was saved, and not only of those that I just sent.
15. Asking for summaries never changes what an accepted upload stores.
16. The order of an upload's readings changes nothing that's stored, and can't be used to hold up me or another station.
17. A search never answers while ignoring a name in its query.
18. Of two stretches, the closer one ranks first, however small the difference, and the more recent one if they're exactly as close.

## Other rules
- There's one owner, and every neighbor sees every station. Nobody has a quota.
- A day's own frost is a reading at or below 0 °C, and its own rain is a reading above 0 mm. What followed a stretch goes by the caller's thresholds instead.
- A date that a station's zone skipped is like any other day that isn't on record, so it's a gap in the days after a stretch.
- An earlier year is counted from the period's anniversary, so a search in late December can find a stretch from January of the same calendar year. February 29 has its anniversary on the 28th.
- A search takes in every stretch in season whose last day is on or after the first day on record. Its days before the record are missing, like any other gap.
- A search looks only at that station's own history, and its period can't include today.
- A day's winds cancel out if they add up to a tenth or less of the time that they blew. Calm minutes aren't part of that, so one minute of wind on a still day prevails.
- An upgrade that sums the stored days up again leaves a day as it was if its readings no longer fit between its midnights. If it had no direction, its wind is then unknown. If it was stored before days had `seen`, it has nothing seen, and counts as unmeasured in what followed a stretch, whatever its own `frost` and `rain` say.
- Readings are rounded to three decimal places. An upload is refused if a value is outside -95 to 70 °C, 300 to 1,150 hPa, 0 to 360° or 0 to 500 mm, if a time is before 1900 or over ten minutes ahead, or if it has one time twice.
- An upload that would leave two readings covering the same minute gets 409. To load a day again at a longer interval, the owner removes the day first.
- A station's last week is reckoned when its upload is saved, and not when it began to send it.
- An overlap is judged on what would end up stored, so a skipped reading neither causes nor avoids one. An invalid reading refuses the whole upload even if it would be skipped, and skipped readings count toward an upload's limits.
- A reading that replaces another replaces all of it, so a value that it leaves out becomes missing.
- No two stations share a name, and no two neighbors do. A station can't be removed or given another time zone.
- A request that's still arriving when its token stops working gets 401. A read that has begun is finished.
- A neighbor who loses their token is removed and invited again, which resets their tolerances and thresholds.
