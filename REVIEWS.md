# Reviews

## 2027-01-07, at 8024ff7
**No bug was found.**

### What was tried
- 3,000 drawn cases of `search`, `local_days` and `plan`, against a separate calculation in Python that reads every minute and lists every slot. Every line agreed, including 4,200 suggestions and 43,537 local days. The cases had poles, the date line, both routes, repeated paths and bands, empty lists, missing days, both ends of the calendar, a leap day, and the edges of each range. That calculation has the model's formulas, so it says nothing about real propagation.
- README.md's three examples, from another project. Each prints what it says, and the one that plans was released from there too.
- Lookups that edit their Map, or remove, rename, append to, update or copy over their file. None compiles. With a table in a file, a flux of 999 and a line that was cut short gave missing days, and a lost file failed the search.
- 100 m more, where the last reflection passes into the dark, as each hop is gained. The largest step in the maximum was 0.081 MHz, and 0.1 is allowed.
- Speed, on ten bands. A year's plan on both routes took 1 s, with a length of 1 or 1,440. Eleven years took 11 s to plan, 6.5 s to search over a 12-hop path, and 11 ms to list by local days.

### Gaps for the owner to decide
README.md or NOTES.md names each of these, so they aren't counted as bugs. But each could hurt a user.

1. **10 m is shown closed across the Atlantic all winter, even at solar maximum.** From London to New York through 2027, with a flux of 203 (above which the maximum stops rising) and an A index of 0, 28.2 MHz only opens from 1 March to 12 October. As I know that path, winter is its best season on 10 m, though there are no measurements here to check. An operator would stay off an open band. README.md only says that the winter anomaly is left out. Should the model have it, or README.md say what follows?
2. **A plan that's split at a clock change, as README.md advises, can lose a slot or break the gap.** Take London to New York on 3.6 MHz, with a flux of 150 and an A index of 7. One operator is always free, and the other on Saturday from 23:30 to 00:29 UTC. Ask for a gap of 1,440.
   - With a length of 60, a plan of 2027-03-13 to 2027-03-14 suggests 23:30. Neither day's own plan suggests anything. README.md doesn't warn of this half.
   - With a length of 30, the two plans suggest 23:30 and 00:00, with no gap between them. The first one's stretch ends at 23:59, with no flag like `may_end_later` to say that it was cut off.
3. **A plan spends memory on missing days.** With indices for January 2027 alone, planning to the end of 2099 on ten bands and both routes took 844 MB and 4.8 s. A search of the same dates on one route took 14 MB and 0.06 s. A caller who gives 9999-12-31 for "as far as my table goes" would need about 90 GB at that rate, which wasn't run. Should missing days cost nothing, or a long range be refused?
4. **An impossibly low flux gives a confident forecast.** A flux of 15, as from a lost digit of 150, counts as a spotless sun. From London to New York on 2027-01-07, with an A index of 7, 14.1 MHz is then closed all day, where 150 gives 11:52 to 20:27. A flux of 999 is refused for a like reason. Should one far under 64 be?
