# Notes

## Open questions for the owner
- **Should a short gap spoil a day?** Today it does. If any minute of a day has no temperature, the day has no mean temperature, and likewise for the other measures. Averaging the rest would be kinder to a flaky station, but losing a cold hour could then turn a mismatch into a match.
- **Is a tolerance a hard limit?** Today it is, on every day of a stretch, unless a search asks for less than full agreement.
- **Is there one owner?** Today there is, and each invited neighbor may read and search every station.

## Rules that must always hold
1. No two stretches that I'm shown share a day, and none shares a day with the period that I asked about.
2. A missing reading never counts as zero. A gap never makes a day dry, frosty or frost-free.
3. A missing reading never counts as agreement, even with another missing one, and never makes a stretch look closer.
4. Wind is compared the short way around the compass, so 359° and 1° are exactly 2° apart.
5. I'm shown the closest stretches from the same season of earlier years, and the counts of frost and rain are about those stretches.
6. Rain is never counted twice, however often a station sends it.
7. Only the owner and the neighbors who are still invited see the weather, and only a station or the owner can change its readings.
