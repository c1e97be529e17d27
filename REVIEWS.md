# Reviews

## 2027-01-07, at 55e0e0d
**One bug was found.** This review looked where the one below didn't.

### Bug: a program that calls `search` can't be released
- **Input.** Run `stet new app tool`, and in it `stet add DIR radio/bandwindow`. Put README.md's first example, unchanged, in place of the starter's sample, and run `stet release`.
- **The right answer** is a release in out/. SPEC.md asks for a package that other programs import, and this is README.md's own way to use it.
- **What happened.** Nothing was built, and the error is inside the package:

  ```text
  deps/radio.bandwindow/bandwindow.stet:238: not proved: the proof obligation on line 288 isn't proved. The search reached its limit where the function ends at line 288.
  release: FAILED: the claim at deps/radio.bandwindow/bandwindow.stet:238 isn't proved.
  ```
- All four callers of `search` that were tried failed there. They include README.md's second example, and a search of one day with no bands. Trying again, `--no-tests` and `stet prove --fresh --thorough` fail too. The third example, which only plans, is released.
- The first example is released with the package as it was at f0edf4a, and isn't at e1396d7.
- The package's own `stet prove --thorough` and `stet release` pass, as does the caller's `stet prove deps`. The caller's `stet build` works too, and prints what README.md says.

### What else was tried
All of it was from another project, and none of it showed a bug.
- 4,887 drawn cases across the whole calendar, each compared with a changed copy of itself: ends or operators swapped, the range split, bands and spans reordered, fewer suggestions wanted, and each index raised by 1. Bands were also set exactly on a minute's limits, and 1 kHz outside them. A development build agreed with an optimized one on 196 of the cases.
- 16 more lookups that could change something, by a shared or locked provider, a provider that calls another, a task, an open file or folder, standard input or another program. None compiles. Nor does a caller that alters a `Forecast` or a `RadioPath`.
- Searches in 8 tasks, in a parallel loop, inside a lookup, and after a lookup's panic. A CSV table with a flux of 999, 999.9, -1, 0 or none, read straight into `SolarFlux`, fails the search and names the line.
- One place written two ways, at a pole or on the date line, and ends under 1 cm from the same or opposite. For 100 m more from no length, through the antipode and up to a full circle, the largest step was 0.032 MHz.
- Many bands, paths and ties over a week. Searching 28,000 bands took 1.2 s, and planning them 2.4 s. Planning 340 paths took 1.9 s. Searching ten bands to 9999, with one year of indices, took 2 s and 1.6 GB.

### Gaps for the owner to decide
These follow from the model that README.md gives, so they aren't counted as bugs. What's said of real bands is from memory, as there are no measurements here.

1. **A band that the model doesn't cover is shown as closed, and not as unknown.** On 16 paths through 2027, with fluxes of 70, 150 and 203 and an A index of 4, 6 m (50.11 MHz) and 630 m (0.475 MHz) never opened. Nor did 30 m or any higher band between two places 2 km apart, which ground wave would join. README.md names VHF and the floor of 1.4 MHz, but not ground wave. Should a band outside HF be refused, and ground wave be named?
2. **Near solar minimum, nothing above 20 m opens.** From London to Cape Town, with a flux of 70 and an A index of 0, 17 m and 15 m are closed for all of 2027. With a flux of 90, 15 m still is. Paths across the equator are the ones that keep those bands at solar minimum, so an operator would stay off an open band. README.md only says that the equatorial anomaly is left out. Should it say what follows?

## 2027-01-07, at 8024ff7
**No bug was found.**

### What was tried
- 3,000 drawn cases of `search`, `local_days` and `plan`, against a separate calculation in Python that reads every minute and lists every slot. Every line agreed, including 4,200 suggestions and 43,537 local days. The cases had poles, the date line, both routes, repeated paths and bands, empty lists, missing days, both ends of the calendar, a leap day, and the edges of each range. That calculation has the model's formulas, so it says nothing about real propagation.
- README.md's three examples, from another project. Each prints what it says, and the one that plans was released from there too.
- Lookups that edit their Map, or remove, rename, append to, update or copy over their file. None compiles. With a table in a file, a flux of 999 and a line that was cut short gave missing days, and a lost file failed the search.
- 100 m more, where the last reflection passes into the dark, as each hop is gained. The largest step in the maximum was 0.081 MHz, and 0.1 is allowed.
- Speed, on ten bands. A year's plan on both routes took 1 s, with a length of 1 or 1,440. Eleven years took 11 s to plan, 6.5 s to search over a 12-hop path, and 11 ms to list by local days.

### Gaps for the owner to decide
README.md or NOTES.md names each of these, so they aren't counted as bugs. But each could hurt a user.

1. **10 m is shown closed across the Atlantic all winter, even at solar maximum.** From London to New York through 2027, with a flux of 203 (above which the maximum stops rising) and an A index of 0, 28.2 MHz only opens from 1 March to 12 October. As I know that path, winter is its best season on 10 m, though there are no measurements here to check. An operator would stay off an open band. README.md only says that the winter anomaly is left out. Should the model have it, or README.md say what follows?
2. **A plan that's split at a clock change, as README.md advises, can lose a slot or break the gap.** Take London to New York on 3.6 MHz, with a flux of 150 and an A index of 7. One operator is always free, and the other on Saturday from 23:30 to 00:29 UTC. Ask for a gap of 1,440.
   - With a length of 60, a plan of 2027-03-13 to 2027-03-14 suggests 23:30. Neither day's own plan suggests anything. README.md doesn't warn of this half.
   - With a length of 30, the two plans suggest 23:30 and 00:00, with no gap between them. The first one's stretch ends at 23:59, with no flag like `may_end_later` to say that it was cut off.
3. **A plan spends memory on missing days.** With indices for January 2027 alone, planning to the end of 2099 on ten bands and both routes took 844 MB and 4.8 s. A search of the same dates on one route took 14 MB and 0.06 s. A caller who gives 9999-12-31 for "as far as my table goes" would need about 90 GB at that rate, which wasn't run. Should missing days cost nothing, or a long range be refused?
4. **An impossibly low flux gives a confident forecast.** A flux of 15, as from a lost digit of 150, counts as a spotless sun. From London to New York on 2027-01-07, with an A index of 7, 14.1 MHz is then closed all day, where 150 gives 11:52 to 20:27. A flux of 999 is refused for a like reason. Should one far under 64 be?
