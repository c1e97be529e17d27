# Notes

## Open questions about the spec
None.

## Rules that must always hold
1. For every band and day that I asked about, a band is shown open in just the minutes when its frequency is at or above that minute's lowest frequency, and at or below its optimum.
2. A band's openings are in order, and no two overlap or touch. So one that runs past midnight is never split.
3. A day with no indices is shown as missing. It's never filled in, and never shown as open or as closed.
4. A search or a plan never changes my table of indices.
5. The optimum is always the same fraction of the maximum.
6. Making a path 100 m longer, in the same direction, never moves any of its limits by more than 0.1 MHz.
7. No forecast or plan is ever made from a flux outside 50 to 998, or for a band outside 1.4 to 30 MHz.
8. Each opening is listed under every local day that it reaches and no other, at its UTC times plus the offset.
9. In every minute of a suggestion, its stretch and its backups, both operators are free and a search shows that band open on that path.
10. Each suggestion is the best slot left, and there are fewer than I wanted only if none is left.
11. Adding missing days to either end of a plan's range never changes its suggestions.
12. A program that uses the package as README.md shows can be released.

## Other rules
- Ends count as opposite, or as the same, if they're within 6 mm of it.
- If a path is d km over n times 3,500 km, by either route, where n is 1 or more and d is under 500, it reports n + 1 hops. Its lowest and its maximum are each d/500 of the figure for n + 1 hops, and the rest of the figure for n equal hops at the angle of a 3,500 km one. Each of the two lowests is at least 1.4 MHz, and only the blend is rounded.
- A minute's limits are those at its first instant, rounded to a kilohertz: the lowest up, and the other two down. They may be above 30 MHz.
- The maximum follows the sunlight an hour and a half late. Above a flux of about 200, more flux adds absorption but no longer raises it.
- A day's indices hold from 00:00 to 23:59 UTC, with no smoothing between days. So a band can open or close right at midnight.
- A band that's given twice is reported twice. In a plan, a path or a band that's given twice makes its slots twice, so one is a backup of the other.
- The lookup is asked about every date even if there are no bands or paths.
- A local day is missing if none of its minutes is known, even if some of them are outside the range. It's only closed if all of them are known.
- A local opening is only ever cut off at midnight UTC.
- Listing by local days fails for a date beyond the calendar even on a missing day.
- A suggestion or a backup names its path by its position in the list given, from 0.
- A slot lies wholly on UTC days of the range that have indices, and a stretch is cut off where an opening is. A free span counts wherever it falls in the range, even if its local date is outside it.
- A free span whose last minute is just before its first is 24 hours long. An operator with no spans is never free.
- A band that's exactly at the lowest or the optimum has a margin of 0, and can be suggested.
