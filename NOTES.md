# Notes

## Open questions about the spec
None.

## Rules that must always hold
1. A band is shown open in a minute only if its frequency is at or above that minute's lowest frequency, and at or below its optimum.
2. No open minute is left out, for any band or day that I asked about.
3. A band's openings are in order, and no two overlap or touch.
4. An opening that runs past midnight is one opening, and is never split.
5. A day with no indices is shown as missing. It's never filled in, and never shown as open or as closed.
6. A search or a plan never changes my table of indices.
7. The optimum is always the same fraction of the maximum.
8. Making a path 100 m longer, in the same direction, never moves any of its limits by more than 0.1 MHz.
9. No forecast or plan is ever made from a flux under 50, or of 999 or more.
10. In every minute of a suggestion, its stretch and its backups, both operators are free and a search shows that band open on that path.
11. Each suggestion is the best slot left, and there are fewer than I wanted only if none is left.
12. An opening's local times are its UTC times plus the offset.
13. Each opening is listed under every local day that it reaches, and under no other.
14. A program that uses the package as README.md shows can be released.
15. Adding missing days to either end of a plan's range never changes its suggestions.
16. No forecast or plan is made for a band outside 1.4 to 30 MHz.

## Other rules
- An opening that runs past midnight is listed whole under each of its days, so no open day looks closed. Each band also has one list for the whole range, which has each opening once.
- An opening is cut off at a missing day or an end of the range, at 00:00 or 23:59, and the caller can ask whether it was. It's never followed past the range, since a band can stay open for good.
- A path takes the short route unless the caller asks for the long one.
- The model is this package's own, and the optimum is 85% of the maximum.
- A path gains each hop gradually, by either route. If it's d km over n times 3,500 km, where n is 1 or more and d is under 500, its lowest and its maximum are each d/500 of the figure for n + 1 hops, and the rest of the figure for n equal hops at the angle of a 3,500 km one. Each of the two lowests is at least 1.4 MHz, and only the blend is rounded. The path still reports n + 1 hops.
- A solar flux is a whole number from 50 to 998, since the sun is never quieter, and some tables write 999.9 for no reading. Checking any other number gives none, and making indices from one is a panic.
- A minute's limits are those at its first instant, rounded to a kilohertz: the lowest up, and the other two down.
- A day's indices hold from 00:00 to 23:59 UTC, with no smoothing between days. So a band can open or close right at midnight.
- A solar flux from 50 to 63 counts as a spotless sun. Above about 200, more flux adds absorption but no longer raises the maximum.
- A band that's given twice is reported twice. With no bands the result is empty, though the lookup is still asked.
- A plan says which path it means by its position in the list given, from 0. A path or a band that's given twice makes its slots twice, so one is a backup of the other.
- A plan's dates are UTC dates. A slot lies wholly on days of the range that have indices, and a stretch is cut off where an opening is. A free span counts wherever it falls in the range, even if its local date is outside it.
- A free span whose first and last minutes are the same is one minute long. One whose last is just before its first is 24 hours long.
- A band that's exactly at the lowest or the optimum is open, with a margin of 0, and can be suggested.
- A local day of which only some minutes are known is `:partial`. It has its openings, the minutes that aren't known, and why.
- A local day is missing if none of its minutes is known, even if some of them are outside the range. It's only closed if all of them are known.
- A local opening keeps its UTC opening, so the caller can still ask whether it was cut off. It's only ever cut off at midnight UTC.
- Listing by local days fails if any minute of the range has a local date beyond the calendar, even on a missing day.
