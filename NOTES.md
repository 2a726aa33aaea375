# Notes

## Open questions about the spec
- **Is drift measured by laps or by the clock?** By laps driven, since fuel and tires go by the lap
  and the time of a submission says little about when a lap was run. Track grip is taken to follow
  the same straight line between two baseline runs.
- **Does an obstructed lap still use fuel and tires?** Yes. "Never count" is read as being about lap
  times, since otherwise a proposed run could need more fuel than the car has.
- **May a comparison span a stop for fuel or tires?** No, since lap times jump there. So a car that
  can't do 15 laps between stops is only ever asked to stop.
- **May the engineer confirm changes and submit laps?** Yes, so that a small team can run a day.

## Rules that must always hold
1. A change is accepted only after it has been compared with baseline runs on both sides of it.
2. Laps marked as obstructed never count, even if they're marked afterward.
3. Every proposed run fits the whole laps of fuel and tire life that remain.
4. A steadily changing track never makes a bad adjustment look like a good one.
5. The crew is never asked to put a setting outside the range that the engineer gave.
6. A run or a change that was acknowledged is never lost, and never recorded twice.
7. Only a day's crew can see it, and each of them can do only their own job.

## Other rules
- An engineer can put any account on a crew by its name, without asking. That person can leave.
- A day keeps the engineer who created it, and is deleted with their account.
- A stop can be reported at any step. It withdraws a proposed run, so laps have to be submitted
  before the stop that follows them. A change that's under way still has to be confirmed.
- A pause is the time since the last usable run was submitted, less the listed minutes of the change
  and a typical lap's time for each lap since.
- If the car does more laps than its fuel or tires were thought to allow, the run is recorded and
  it's taken to have none left.
- If a late mark overturns an acceptance, the changes that were tested on top of it leave the report,
  and the search goes on from before it. Their runs stay listed.
- A step is planned when the one before it is reported. A change or a run then stands until it's
  answered, even past closing time, since it may be under way. A run that isn't driven is withdrawn
  by reporting a stop.
- An undecided change whose gain is under half its margin is repeated only when no other setting
  can be tried. If other changes were compared meanwhile, it starts afresh, as a new line in the
  report.
- Each setting is searched once. It isn't tried again after another setting has changed.
