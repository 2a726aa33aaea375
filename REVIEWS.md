# Reviews

## 2027-01-08, at 6839f81
One bug was found. Unless said otherwise, each day below is the one in README.md's "A day that refuels".

### Tried, on the built server
- Odd bodies, names, dates and page numbers, the limits of a load, each role and a stranger, retries,
  a load racing seven confirmations of a refuel, and restarts after a kill.
- 600 random days on steady tracks, with new loads, late marks, stops, closing times and runs of the
  wrong length. Each gain was exact, the supplies added up, no comparison spanned a stop or a change of
  load, and each day ended on the setup that was really fastest.
- Real pauses of 31 minutes, with the refuel's minutes changed on a change, a refuel and a run.
- The largest day: 100 settings, and runs of 60 laps until it was full, each followed by new figures
  for the refuel. It took 4 seconds in all.

### Bug: the retry of a refused load is carried out, and undoes a later correction
1. At step 1, a run, send `PUT /days/:id/load` with `idempotency-key: A` and
   `{"to_ml": 12000, "minutes": 2}`. It gets 409 `run_pending`.
2. Submit three laps of 90000 ms. The engineer decides to keep the load, and sends
   `{"to_ml": 20000, "minutes": 5}` with the key `B`. It gets 200.
3. Confirm the change and the refuel, and submit the trial, three laps of 89700 ms.
4. A delayed copy of the first request arrives, with its key `A`.

**The right answer** is 409 `run_pending` again, with the day still at 20000 ml and 5 minutes. README.md
offers the key against just this: "For 24 hours, a retry then gets the first reply and changes nothing."

**The program** replied 200, and the day showed 12000 ml and 2 minutes. The comparison was lost too:
step 6 was a refuel to 12000 ml for an `opening_baseline`. A mark that first got 404, as its run wasn't
in yet, was likewise carried out on its retry, over a later mark of that lap.

### For the owner to decide
README.md or NOTES.md names each of these gaps, except the last. Each was seen, and could hurt a team.
Here n is the number of laps that the car had driven before a lap.

1. **Changing the load when README.md advises can get a slower change kept.** Laps take 90000 + 3n² ms,
   as on wearing tires, and wing 6 is 30 ms slower. Left alone, it ends `inconclusive`. With 14000 ml
   set just after the first closing baseline run, it's accepted at +117 and kept, since its comparisons
   no longer share a run. README.md names only a stop as a cause of that.
2. **Other uneven drift gets a slower change kept too.** With laps of 90000 + 3(n - 10)² ms, that wing
   is accepted at +117 on one comparison. If the track gains 300 ms while the car waits for each trial,
   on a day without `refuel`, a wing that's 50 ms slower is accepted at +100.
3. **So do laps that are left out.** With laps falling by 60 ms through each run, and the trial's first
   two missing from its sheet, a wing that's 30 ms slower is accepted at +90 with a margin of 0. Nothing
   warns that the sheet was short.
4. **Withdrawing a run doesn't free the load.** At step 1, 12000 ml gets 409 `run_pending`, which the
   ticket doesn't name. A stop with `withdraw_run` and the car's true 20000 ml proposes the run again,
   and the load is refused again. The crew has to drive it, or else report a stop with other fuel, set
   the load, and report a second stop. This bears on the open question in NOTES.md.
5. **A mistyped load outlives its correction.** On a day created with 200000 ml, setting 20000 leaves
   step 1 asking for 180000 more, and step 2 drains it. A refuel that listed 60 minutes, corrected on
   its step to 0, let a comparison span a 31-minute break. One corrected from 0 to 40 lost its comparison
   after 31 minutes.
6. **A new load discards a trial without saying so.** Set just after a trial, its reply still has the
   purpose `closing_baseline`, though the run that follows opens a new comparison.
7. **A baseline run that's submitted after a 31-minute break** is compared across that break.
8. **One line of the report mixes loads.** On a track that gains 60 ms a lap, a wing is `undecided` at
   +300 on 20000 ml, and then gains 90 twice on 12000 ml. It ends `inconclusive`, at +160 with a margin
   of 210, and isn't kept, though it's worthwhile on both loads.

## 2027-01-09, at ba776c9
Three bugs were found, all with late marks. The code hasn't changed since the review above, so its bug
is still open too.

Unless said otherwise, each day below closes years ahead and doesn't refuel. It has `lap_ms` 90000,
`fuel_per_lap_ml` 2000, 200000 ml and 100 tire laps. Its settings are wing (5 to 6, 4 minutes) and bar
(2 to 3, 10 minutes), which start at 5 and 2 and have a step of 1. Each change is confirmed when it's
asked for, and a run is five laps of the time given. To *spoil* a run, mark its laps 1 to 3 as obstructed.

### Tried, on the built server
- About 44,000 random days with uneven laps, and many marks that were made and taken back. Each
  comparison's gain matched one worked out separately. Each day ended on its report's best setup, with no
  setting left untried. These found bugs 1 and 2.
- 1,500 short days with little fuel and few tires, whose crew took just the listed times. Each comparison
  that started was finished before closing time, and no stop was in vain.
- 760 days saved by four earlier builds. Each opened with the same runs, step and crew, and played on.
- Real pauses of 20, 31 and 40 minutes, across spoiled runs, a restart and a later closing time.
- Data files that were cut short, altered, removed, linked, replaced in use or unable to grow, and 20
  kills under 12 writers who retried. The server kept each acknowledged run once, or refused to start.
- Odd decimals, misspelled and repeated fields, retries of requests that changed nothing, the limits of
  200 days and 50 people, and deleted accounts whose names were taken again.
- 496 restored trials between two baseline runs, with 100 settings. The slowest mark took 60 ms.

### Bug 1: marking a run that's in no comparison empties the best setup, and unmarking doesn't undo it
1. Run 1 is 90000. Run 2 (wing 6) is four laps of 89900 and then one of 91900. Run 3 is 90000, and run 4
   (bar 3) is 90200. Now spoil run 3.
2. The wing is tried again: runs 5 to 7 are 90000, 89700 and 90000. The bar follows on top of it: runs 8
   to 10 are 89700, 89100 and 89700. Both are accepted and kept, the total is 900, and the day finishes.
3. Spoil run 4. It's a trial of the bar, and no line of the report uses it.
4. Take those three marks back.

**The right answer** is that both changes stay accepted and kept, since no lap of theirs was marked.
README.md says that "a mark leaves the verdicts of other changes alone". NOTES.md does let a comparison
pass over run 4, but that shouldn't cost an acceptance that later runs were built on.

**The program,** at 3, added a comparison of runs 1, 2 and 5 to the wing's line, which became `undecided`
at 0. The bar left the report, the total was 0, and step 22 began to put the car back to wing 5 and bar 2.
After 4, every lap was marked as it had been at 2, and the report still had a total of 0 and no bar.

### Bug 2: a mark merges two lines of the report, and a kept change is lost
1. Runs 1 to 4 are as above, with no marks, and run 5 is 90000. Run 6 (wing 6 again) is 89700, submitted
   with laps 1 to 3 obstructed. Run 7 (wing 6) is 89700, and run 8 is 90000. The wing has two lines:
   `undecided` on runs 1, 2 and 3, and accepted at 300 on runs 5, 7 and 8.
2. Take back the mark on lap 1 of run 6, and spoil run 4. The wing's lines are as they were.
3. The bar is tried on wing 6: runs 9 to 11 are 89700, 89100 and 89700. The total is 900.
4. Spoil run 7, and then take those three marks back.

**The right answer** is still two lines for the wing, with the second accepted and the total at 900.
NOTES.md says "A mark never merges two lines of the report." While run 7 is spoiled, run 6 stands in for
it with the same times. The same day does end at 900 if run 6 is left spoiled.

**The program** merged the lines when run 7 was spoiled, into one that's `undecided` at 0. The bar left
the report, and the best setup went back to the starting one. Neither restoring run 7 nor restoring run 4
undid that.

### Bug 3: late marks let a comparison span 40 idle minutes
This day has `lap_ms` 1000, and its changes take 0 minutes.
1. Run 1 is 90000. After 20 minutes, run 2 (wing 6) is 89900 and run 3 is 89700.
2. After 20 more minutes, run 4 (bar 3) is 89430 and run 5 is 89400.
3. Spoil runs 2 and 3.

**The right answer** is no comparison for run 4, whose last usable baseline run is now 40 idle minutes
before it. README.md says that "shorter pauses add up across spoiled runs", and that "However laps are
marked, no comparison spans a stop or a long pause." When the runs in between are already spoiled at the
time, the comparison is broken off.

**The program** compared runs 1, 4 and 5, and reported the bar as `undecided` at +120. That comparison
went on counting in its line. A day that refuels did the same.

### For the owner to decide
1. **A mark can replace a stop that's under way.** With 60000 ml, and runs of 90000, 90100 and 90000,
   step 6 is a `stop`. Spoiling run 3 makes step 7 a closing baseline run. The mechanic's report of the
   stop then gets 409 `stale_step`, and for step 7 it gets `run_pending`, whose first advice is to submit
   the laps. A crew that drives that run on its new fuel would have it compared across the stop.
2. **`all_tested` can leave a direction, or a whole setting, untried.** A wing at 5, from 0 to 9, that
   loses 49 ms at 6 is never tried at 4, as NOTES.md says. A setting at 0.5, from 0 to 1 with a step of
   1, is taken without a warning, and its day finishes at step 1.
3. **The last change isn't fitted into the day.** On 106 of the 1,500 short days, the change to the best
   setup ended after closing time. No run did.
4. **A setting's values can have at most three decimals,** so a toe of 0.0625 gets 400. README.md
   doesn't give that limit.
