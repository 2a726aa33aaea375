# Notes

## Open questions about the spec
- **Should a comparison pass over a late-spoiled trial of its own change?** It does, since rule 17
  only protects other changes. So spoiling a wing trial that no line uses can add an older wing trial
  to the wing's line, and overturn it, and restoring the trial doesn't undo that. If it didn't pass,
  a trial would lose its comparison when the one before it and their shared baseline run are spoiled.

## Rules that must always hold
1. A change is accepted only after it has been compared with baseline runs on both sides of it.
2. Laps marked as obstructed never count, even if they're marked afterward.
3. Every proposed run fits the whole laps of fuel and tire life that remain.
4. A track that changes by the same amount each lap never makes a bad adjustment look like a good
   one. Drift is corrected by laps driven, and not by the clock.
5. The crew is never asked to put a setting outside the range that the engineer gave.
6. A run, a change or a refuel that was acknowledged is never lost, and never recorded twice.
7. Only a day's crew can see it, and each of them can do only their own job.
8. Making a mark or taking one back never removes a change from the report, unless it spoils one of
   that change's runs or overturns an acceptance that the change was tested on top of.
9. The best setup is always one that the car has really run, reached only by accepted changes.
10. A proposed run is withdrawn only by a stop report that says so.
11. No stop report is taken twice, so an earlier reading never replaces a later one.
12. A change that's kept has no later line that rejects it on the same baseline.
13. On a day that refuels, a run is proposed only with exactly the day's load on record, and it fits
    that fuel and the tires.
14. Fuel that burns steadily, on a track that changes steadily, never makes a slower change look
    faster, whichever laps are obstructed. So runs on different loads are never compared.
15. Only the engineer can change the load, and a request that's refused changes nothing.
16. Changing the load leaves the report, the recorded runs, and the fuel and tires on record as they
    were.
17. Marking a trial's laps, or taking those marks back, never alters another change's gain or verdict.
    It removes another change only by overturning an acceptance that it was tested on top of.
18. No mark merges two lines of the report.
19. No mark replaces a stop, and a new closing time or load never turns one into a run or a refuel.
20. For 24 hours, retrying a mark or a load with the same key changes nothing, whether the first was
    taken or refused, if it was the sender's job.
21. No mark gets a trial compared with a baseline run that's over 30 idle minutes from it.

## Other rules
- A run ends when its laps are submitted, however long ago it was driven.
- An obstructed lap still uses fuel and tires.
- An engineer can put any account on a crew by its name, without asking. That person can leave.
- A day keeps the engineer who created it, and is deleted with their account.
- A stop can be reported whether or not one was asked for.
- A pause is the time since a run was submitted, less the listed minutes of the change and of each
  refuel that has been confirmed since, and a typical lap's time for each lap since. It's measured
  from the last run, from the last usable one, and between a trial and each of its baseline runs. A
  change that was made and undone since that run counts as part of the pause. A refuel counts for the
  minutes that its step listed, even if the day's have changed since.
- If the car does more laps than its fuel or tires were thought to allow, the run is recorded and
  it's taken to have none left.
- If a late mark overturns an acceptance, the changes that were tested on top of it leave the report,
  and the search goes on from the best setup that's left. Their runs stay listed. They come back if
  a mark restores that acceptance, but not if later runs get the change accepted again.
- A comparison passes over a run that was ever spoiled, even once its marks are taken back, but not
  over another change's trial that was first spoiled after the next run was submitted. A trial that
  was spoiled under an earlier build counts as spoiled in time.
- If a trial has two usable runs between the same baseline runs, only the later one is compared.
- A mark splits a line by restoring an acceptance that something was tried on top of. The repeats
  that were run after that then get a line of their own. So does a trial from one line, once spoiled
  runs have left it where it could stand in for the first trial of the next.
- A step is planned when the one before it is reported. A change, a refuel or a run then stands
  until it's answered, even past closing time, since it may be under way. A run that isn't driven is
  withdrawn by reporting a stop with `withdraw_run`, and a refuel by reporting any stop.
- A new closing time or load doesn't turn a stop into a change for a run either. It can turn one into
  a finish, or into a change back to the best setup.
- A refuel that's confirmed early may leave time for a longer run, as a quick change does.
- A refuel may not be followed by the run that it named, if marks, a pause, a new load or the time
  left have changed the plan. The fuel then stays in the car for the next run, even through a change.
- Another `to_ml` breaks off a comparison that's under way, even if it's changed back before a run.
- A `to_ml` that doesn't cover five laps gets 400, before any `no_refuel` or `run_pending`.
- A stop for tires is asked for only if there's time for a comparison after it. That counts a refuel
  before its first run, unless the car has the load already.
- Someone who has left a crew still gets a refusal of theirs again, if they retry it with its key.
- `"refuel": null` gets 400, as null does for a day's other optional fields.
- A day that an earlier build saved keeps its current step, though its report follows today's rules.
  So a `finish` can have the car on a setup that's no longer the best, until a mark, a stop, a
  closing time or a new load plans it again.
- Taking a mark back doesn't withdraw a change, a refuel, a run or a stop, even one that the mark
  caused.
- An undecided change whose gain is under half its margin is repeated only when no other setting
  can be tried. If other changes were compared on its baseline meanwhile, it starts afresh, as a
  new line in the report. Its earlier line has no say against the new one.
- Each setting is searched once. It isn't tried again after another setting has changed, except for
  an undecided change, or an accepted one that isn't kept.
- An accepted change that isn't kept is tried again once. If it's rejected there, it isn't tried yet
  again each time that the best setup moves on. One that a later line has rejected on its own baseline
  gets that try only on another best setup.
- A first step is reversed only if it lost at least `min_gain_ms`. If a late mark then leaves it
  undecided or spoils it, it's tried again, unless the reverse is kept.
