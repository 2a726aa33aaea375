# Notes
README.md defines the words that are used here, and says what checks each numbered rule.

## Rules that must always hold
1. A change is accepted only after it has been compared with baseline runs on both sides of it.
2. Laps marked as obstructed never count, even if they're marked afterward.
3. Every proposed run fits the whole laps of fuel and tire life that remain. On a day that refuels,
   it's proposed only with exactly the day's load on record.
4. A track that changes by the same amount each lap never makes a slower change look faster,
   whichever laps are obstructed. On a day that refuels, nor does fuel that burns steadily. So drift
   is corrected by laps driven and not by the clock, and runs on different loads are never compared.
5. The crew is never asked to put a setting outside the range that the engineer gave.
6. A run, a change or a refuel that was acknowledged is never lost. Neither those nor a stop report
   is ever taken twice, so an earlier reading of the fuel and tires never replaces a later one.
7. Only a day's crew can see it, and each of them can do only their own job. Changing the load is the
   engineer's alone.
8. Making a mark or taking one back removes a change from the report only by spoiling one of its runs,
   or by overturning an acceptance that it was tested on top of. A mark never merges two lines, and a
   mark on a trial never alters another change's gain or verdict.
9. The best setup is always one that the car has really run. It's reached only by accepted changes,
   none of which has a later line that rejects it on the same baseline.
10. A proposed run is withdrawn only by a stop report that says so. No mark replaces a stop, and a new
    closing time or load never turns one into a run, or into a change or a refuel for one.
11. Changing the load leaves the report, the recorded runs, and the fuel and tires on record as they
    were. A load that's refused changes nothing at all.
12. For 24 hours, retrying a mark or a load with the same key changes nothing, whether the first was
    taken or refused, if it was the sender's job.
13. No mark gets a trial compared with a baseline run that's over 30 idle minutes from it.

## Other rules
**Days and crews**
- An engineer can put any account on a crew by its name, without asking.
- A day keeps the engineer who created it, and is deleted with their account.
- Someone who has left a crew still gets a refusal of theirs again, if they retry it with its key.
- A null for any of a day's optional fields gets 400.
- A `to_ml` that doesn't cover five laps gets 400, before any `no_refuel` or `run_pending`.

**Steps**
- A step is planned when the one before it is reported. A change, a refuel or a run then stands until
  it's answered, even past closing time, or if the mark that caused it is taken back.
- A stop can be reported whether or not one was asked for, and each one that's taken moves the day on
  one step. Its `withdraw_run` has no effect unless the step is a run.
- A `stop` or a `finish` that's planned again gets a new number only if the plan is different.
- On a day that refuels, each run has to fit the load. The whole comparison has to fit the tires and
  the time, with its changes and each refuel that's still to be made, one after the other.
- A stop for tires is asked for only if there's time for a comparison after it. That counts a refuel
  before its first run, unless the car has the load already.
- An obstructed lap still uses fuel and tires. If the car does more laps than either was thought to
  allow, the run is recorded and the car is taken to have none left.
- A refuel that's confirmed early may leave time for a longer run, as a quick change does.
- A refuel may not be followed by the run that it named, if marks, a pause, a new load or the time
  left have changed the plan. The fuel then stays in the car for the next run, even through a change.
- A day that an earlier build saved keeps its current step, though its report follows today's rules.
  So a `finish` can have the car on a setup that's no longer the best, until a mark, a stop, a
  closing time or a new load plans it again.

**Comparisons**
- A run ends when its laps are submitted, however long ago it was driven.
- A pause is measured from the last run, from the last usable one, and between a trial and each of its
  baseline runs. A change that was made and undone since that run counts as part of the pause. A refuel
  counts once it's confirmed, for the minutes that its step listed, even if the day's have changed.
- Another `to_ml` breaks off a comparison that's under way, even if it's changed back before a run.
- If a trial has two usable runs between the same baseline runs, only the later one is compared.
- A comparison passes over a run that was ever spoiled, even once its marks are taken back, unless it's
  another change's trial that was spoiled late. A trial that was spoiled before the service began to
  note that counts as spoiled in time.
- A shared baseline run has to be at least 1 ms slower than the straight line between its two trials,
  worked out and rounded as a gain is. A line that fails only this is `undecided`, or in the end
  `inconclusive`.
- On a day that refuels, the slope is fitted by least squares. An outright win and the check on a shared
  baseline run use the moved times too.

**Lines and the search**
- Of two setups that gain as much, the best is the one whose last change was compared latest.
- When a later line rejects an accepted change on the same baseline, both keep their verdicts, and the
  changes that were tested on top of the first stay listed. No line has a say in another's verdict.
- If a late mark gets a change accepted, those that were compared on its baseline meanwhile stay listed.
- If a late mark overturns an acceptance, the changes that were tested on top of it leave the report,
  and the search goes on from the best setup that's left. Their runs stay listed. They come back if
  a mark restores that acceptance, but not if later runs get the change accepted again.
- A mark splits a line by restoring an acceptance that something was tried on top of. The repeats
  that were run after that then get a line of their own. So does a trial from one line, once spoiled
  runs have left it where it could stand in for the first trial of the next.
- An undecided change whose gain is under half its margin is repeated only when no other setting
  can be tried. If other changes were compared on its baseline meanwhile, it starts afresh, as a
  new line in the report.
- Each setting is searched once. It isn't tried again after another setting has changed, except for
  an undecided change, or an accepted one that isn't kept.
- An accepted change that isn't kept is tried again once, as a `repeat` with a new line, if its setting
  still has its `from` value in the best setup. If it's rejected there, it isn't tried yet again each
  time that the best setup moves on. One that a later line has rejected on its own baseline gets that
  try only on another best setup.
- A first step is reversed only if it lost at least `min_gain_ms`. If a late mark then leaves it
  undecided or spoils it, it's tried again, unless the reverse is kept.
