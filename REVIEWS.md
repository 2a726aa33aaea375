# Reviews

## 2027-01-08, at 6839f81
One bug was found. Unless said otherwise, each day below is the one in README.md's "A day that refuels".

### Tried, on the built server
- Odd bodies, names, dates and page numbers, the limits of a load, each role and a stranger, retries,
  a load racing seven confirmations of a refuel, and restarts after a kill.
- 600 random days on steady tracks, with new loads, late marks, stops, closing times and runs of the
  wrong length. Each gain was exact, the supplies added up, no comparison spanned a stop or a change of
  load, and each day ended on the setup that was really fastest.
- Real pauses of 31 minutes, with the refuel's minutes changed on a change, a refuel and a run.
- The largest day: 100 settings, and runs of 60 laps until it was full, each followed by new figures
  for the refuel. It took 4 seconds in all.

### Bug: the retry of a refused load is carried out, and undoes a later correction
1. At step 1, a run, send `PUT /days/:id/load` with `idempotency-key: A` and
   `{"to_ml": 12000, "minutes": 2}`. It gets 409 `run_pending`.
2. Submit three laps of 90000 ms. The engineer decides to keep the load, and sends
   `{"to_ml": 20000, "minutes": 5}` with the key `B`. It gets 200.
3. Confirm the change and the refuel, and submit the trial, three laps of 89700 ms.
4. A delayed copy of the first request arrives, with its key `A`.

**The right answer** is 409 `run_pending` again, with the day still at 20000 ml and 5 minutes. README.md
offers the key against just this: "For 24 hours, a retry then gets the first reply and changes nothing."

**The program** replied 200, and the day showed 12000 ml and 2 minutes. The comparison was lost too:
step 6 was a refuel to 12000 ml for an `opening_baseline`. A mark that first got 404, as its run wasn't
in yet, was likewise carried out on its retry, over a later mark of that lap.

### For the owner to decide
README.md or NOTES.md names each of these gaps, except the last. Each was seen, and could hurt a team.
Here n is the number of laps that the car had driven before a lap.

1. **Changing the load when README.md advises can get a slower change kept.** Laps take 90000 + 3n² ms,
   as on wearing tires, and wing 6 is 30 ms slower. Left alone, it ends `inconclusive`. With 14000 ml
   set just after the first closing baseline run, it's accepted at +117 and kept, since its comparisons
   no longer share a run. README.md names only a stop as a cause of that.
2. **Other uneven drift gets a slower change kept too.** With laps of 90000 + 3(n - 10)² ms, that wing
   is accepted at +117 on one comparison. If the track gains 300 ms while the car waits for each trial,
   on a day without `refuel`, a wing that's 50 ms slower is accepted at +100.
3. **So do laps that are left out.** With laps falling by 60 ms through each run, and the trial's first
   two missing from its sheet, a wing that's 30 ms slower is accepted at +90 with a margin of 0. Nothing
   warns that the sheet was short.
4. **Withdrawing a run doesn't free the load.** At step 1, 12000 ml gets 409 `run_pending`, which the
   ticket doesn't name. A stop with `withdraw_run` and the car's true 20000 ml proposes the run again,
   and the load is refused again. The crew has to drive it, or else report a stop with other fuel, set
   the load, and report a second stop. This bears on the open question in NOTES.md.
5. **A mistyped load outlives its correction.** On a day created with 200000 ml, setting 20000 leaves
   step 1 asking for 180000 more, and step 2 drains it. A refuel that listed 60 minutes, corrected on
   its step to 0, let a comparison span a 31-minute break. One corrected from 0 to 40 lost its comparison
   after 31 minutes.
6. **A new load discards a trial without saying so.** Set just after a trial, its reply still has the
   purpose `closing_baseline`, though the run that follows opens a new comparison.
7. **A baseline run that's submitted after a 31-minute break** is compared across that break.
8. **One line of the report mixes loads.** On a track that gains 60 ms a lap, a wing is `undecided` at
   +300 on 20000 ml, and then gains 90 twice on 12000 ml. It ends `inconclusive`, at +160 with a margin
   of 210, and isn't kept, though it's worthwhile on both loads.
