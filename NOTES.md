# Notes

## Open questions about the spec
- **Which day lists an opening that runs past midnight?** The spec lists openings by day, and also never splits one. Here every day that an opening touches lists it whole, so no open day looks closed. Each band also has one list for the whole range, which has each opening once.
- **What if the next day is outside the range, or missing?** The opening stops at 23:59, and the caller can ask whether it was cut off there. The same goes for one that starts at 00:00. Following it past the range might never end, since a band can stay open for good.
- **Does "a long path" mean the long way round the Earth?** It's read as "a distant station", so a path takes the short way unless the caller asks for the long one.
- **Which model, and which fraction?** The spec names neither. The model is this package's own, and the optimum is the customary 85% of the maximum.
- **Should the limits jump where a path gains a hop?** They do, since only the fewest hops are tried. At midday on the equator, with a flux of 150, the optimum falls from 28.3 MHz at 3,500 km to 21.9 MHz just beyond, which closes 12 m and 10 m. The alternative is to blend the two counts of hops near each multiple of 3,500 km.
- **Is a flux of 999 a reading?** Any flux above 0 is taken as one, since a flare can push it into the high hundreds. But some tables write 999.9 for no reading, and unless the lookup returns none for that, the day gets a wrong forecast and isn't shown as missing. The alternative is a ceiling on the flux, like the A index's.

## Rules that must always hold
1. A band is shown open in a minute only if its frequency is at or above that minute's lowest frequency, and at or below its optimum.
2. No open minute is left out, for any band or day that I asked about.
3. A band's openings are in order, and no two overlap or touch.
4. An opening that runs past midnight is one opening, and is never split.
5. A day with no indices is shown as missing. It's never filled in, and never shown as open or as closed.
6. A search never changes my table of indices.
7. The optimum is always the same fraction of the maximum.

## Other rules
- A minute's limits are those at its first instant, rounded to a kilohertz: the lowest up, and the other two down.
- A day's indices hold from 00:00 to 23:59 UTC, with no smoothing between days. So a band can open or close right at midnight.
- A solar flux under 64 counts as a spotless sun. Above about 200, more flux adds absorption but no longer raises the maximum.
- A band that's given twice is reported twice. With no bands the result is empty, though the lookup is still asked.
