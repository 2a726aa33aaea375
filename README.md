# Race Test Day Guide

An HTTP service that chooses a racing car's next setup change, and inserts repeat runs to separate
real gains from a changing track. The engineer lists the settings. The service then gives the crew
one numbered step at a time, and reports what each change was worth.

## Running it
    stet build
    tmp/main

It listens on 127.0.0.1:8080 and keeps its data in data/. `HOST`, `PORT` and `DATA` change those,
and `HOSTS` lists the names that it answers to. In another shell:

```sh
url=127.0.0.1:8080
token=$(curl -s $url/join --json '{"name": "ann", "password": "a long password"}' |
  sed 's/.*"token":"\([^"]*\)".*/\1/')
call() { curl -s -w '\n' -H "Authorization: Bearer $token" "$@"; }

day=$url/days/$(call $url/days --json '{
  "name": "Spa", "closes_at": "2100-01-01T17:00:00Z", "lap_ms": 90000, "fuel_per_lap_ml": 2000,
  "supplies": {"fuel_ml": 100000, "tire_laps": 60},
  "settings": [
    {"name": "wing", "value": 5, "min": 0, "max": 9, "step": 1, "change_minutes": 4},
    {"name": "camber", "value": -3, "min": -4, "max": -2, "step": 0.25, "change_minutes": 15}
  ]}' | cut -d '"' -f 4)

call $day/next   # run the baseline
call $day/runs --json '{"step": 1, "laps": [{"time_ms": 90400}, {"time_ms": 90350}, {"time_ms": 90300}]}'
call $day/changes --json '{"step": 2}'   # the wing is now at 6
call $day/runs --json '{"step": 3, "laps": [{"time_ms": 90300}, {"time_ms": 90250}, {"time_ms": 90200},
  {"time_ms": 94000, "obstructed": true}]}'
call $day/changes --json '{"step": 4}'   # and back at 5
call $day/runs --json '{"step": 5, "laps": [{"time_ms": 89850}, {"time_ms": 89800}, {"time_ms": 89750}]}'
call $day/report
```
More wing looked 100 ms faster, but the track had gained 250. So the report rejects it with a
`gain_ms` of -150, and the next step is to reverse, and try the wing at 4.

### A day that refuels
A team that fills the car to the same load before every run says so with `refuel`:

```sh
day=$url/days/$(call $url/days --json '{
  "name": "Spa", "closes_at": "2100-01-01T17:00:00Z", "lap_ms": 90000, "fuel_per_lap_ml": 2000,
  "supplies": {"fuel_ml": 20000, "tire_laps": 100}, "refuel": {"to_ml": 20000, "minutes": 3},
  "settings": [{"name": "wing", "value": 5, "min": 5, "max": 6, "step": 1, "change_minutes": 4}]
  }' | cut -d '"' -f 4)

call $day/runs --json '{"step": 1, "laps": [{"time_ms": 89930}, {"time_ms": 89860}, {"time_ms": 89790}]}'
call $day/changes --json '{"step": 2}'   # the wing is now at 6, and the car needs 10000 ml
call $day/refuels --json '{"step": 3}'
call $day/runs --json '{"step": 4, "laps": [{"time_ms": 93000, "obstructed": true},
  {"time_ms": 89840}, {"time_ms": 89770}, {"time_ms": 89700}]}'
call $day/changes --json '{"step": 5}'
call $day/refuels --json '{"step": 6}'
call $day/runs --json '{"step": 7, "laps": [{"time_ms": 89820}, {"time_ms": 89750}, {"time_ms": 89680}]}'
call $day/report
```
The trial lies 30 ms below the line between the baseline runs, but only because its heaviest lap was
obstructed. At like fuel it's slower, so the report rejects it with a `gain_ms` of -30.

### Changing the load
The engineer can give such a day another load, or correct the minutes that a refuel takes:

```sh
call -X PUT $day/load -H 'idempotency-key: afternoon' --json '{"to_ml": 12000, "minutes": 2}'
```
From then on, refuels and runs are planned with those figures. The results so far stand, and the
search goes on from the best setup. Sending the figures that the day already has changes nothing.
- A `stop` or a `finish` is planned again at once, and moves on a step only if the plan is different.
  But a `stop` never gives way to a run, or to a change or a refuel for one.
- A `change` keeps its step. So does a `refuel`, with the figures that it had, since it may be under
  way. Confirming it records that load, and the car is refueled again before it runs. To skip it,
  report a stop with the fuel that the car has.
- On a `run`, only the minutes can change. Another `to_ml` gets 409 `run_pending`, so send it once the
  laps are in.
- Lap times jump with the load, so another `to_ml` starts any open comparison again, from a new baseline
  run. New minutes alone don't. To lose no trial, change the load just after a closing baseline run.

A day that was created without `refuel` gets 409 `no_refuel`.

## Routes
`POST /join` and `POST /login` take a `name` and a `password`, and give a token. `POST /logout` and
`DELETE /me` end a session and an account, and `GET /healthz` says that the server is up. The rest
need a token. Whoever creates a day is its engineer, and may do every job on it.

| Route | Who | Body, or what it shows |
|-|-|-|
| `POST /days` | anyone | As above. Optional: `timed_laps` per run (5), `min_gain_ms` (50), `refuel`, and a setting's `try_first` (`up` or `down`) |
| `GET /days` | anyone | Your days. Pass a page's `next` as `?from=` |
| `GET /days/:id` | crew | The day's settings, supplies and any `refuel` |
| `DELETE /days/:id` | engineer | |
| `GET /days/:id/crew` | crew | Their ids, names and roles |
| `POST /days/:id/crew` | engineer | `name`, and a `role` of `mechanic` or `timekeeper` |
| `DELETE /days/:id/crew/:member_id` | engineer, or that member | |
| `GET /days/:id/next` | crew | The current step. The next seven routes reply with it too |
| `POST /days/:id/changes` | mechanic | `step` |
| `POST /days/:id/refuels` | mechanic | `step` |
| `POST /days/:id/stops` | mechanic | `step`, and the `supplies` that the car has now. Optional: `withdraw_run` (false) |
| `POST /days/:id/runs` | timekeeper | `step`, and the timed `laps` in order, without the out lap and in lap |
| `POST /days/:id/marks` | timekeeper | `run`, `lap` and `obstructed`, to correct a lap afterward. Both count from 1 |
| `PUT /days/:id/closing` | engineer | `closes_at` |
| `PUT /days/:id/load` | engineer | `to_ml` and `minutes`, both needed, with the limits of a new day's `refuel` |
| `GET /days/:id/runs` | crew | The runs and their laps, in pages |
| `GET /days/:id/report` | crew | The best setup and its `total_gain_ms`, and each change's gain per lap, margin, verdict and `kept` |

A step's `action` is one of these. Reporting a step that has passed gets 409.
- `change`: make the `adjustments`, which take `minutes`.
- `refuel`: bring the fuel to `to_ml` by adding `add_ml`, or draining it if it's negative, which takes
  `minutes`. It has the `purpose` and `testing` of its run. On a day that refuels, it comes before
  every run and after any change for it, unless the fuel on record is exactly the load.
- `run`: drive `laps`, of which `timed_laps` are timed. Its `purpose` is `opening_baseline`, `trial`
  or `closing_baseline`. `testing` has the change, and a `decision` of `new_setting`, `continue`,
  `reverse` or `repeat`.
- `stop`: refuel or change tires, to at least `min_fuel_ml` and `min_tire_laps`. On a day that
  refuels it's only for tires, and `min_fuel_ml` is 0.
- `finish`: the car is on its best setup, and the `reason` is `all_tested`, `out_of_time`, or
  `out_of_runs` if another comparison would take the day past 500 runs.

A stop that's reported on a `run` step gets 409 `run_pending`, and changes nothing. Submit the laps
first, or send `"withdraw_run": true` if the run wasn't driven. The field has no effect on other steps.
Every stop that's taken moves the day on one step. If a change was under way, the new step asks for
that same change, which is confirmed by the new number. If a refuel was, the day is planned afresh.

A mark plans a `finish` again at once. Any other step may be under way, so it stands, and the mark counts
in the step after it. A new closing time plans a `stop` again too, just as a new load does.

Marks, closing times and loads name no step, so a delayed copy of one could undo its correction. If you
may retry one, send an `idempotency-key` header, with a new value for each request and the same value
for its retries. For 24 hours, a retry then gets the first reply and changes nothing, even across a
restart. That goes for the other writes to a day, and for refusals: after a 400, 403, 404 or 409, use a
new key to have the request judged afresh, even if you've since been given the job.
- A 429 or a 5xx isn't kept, so retry it with the same key.
- A refusal isn't kept if the server's memory is half full, or the sender has used 50,000 keys in those
  24 hours. It's forgotten if another request uses its key.

An engineer can have 200 days, and a day 50 people, 100 settings and 500 runs of 60 laps. A refuel's
`to_ml` has to cover five laps and is at most 1000000, and its `minutes` are from 0 to 1440.

## How it decides
- **A comparison is three runs:** baseline, trial, baseline. The gain is how far the trial lies below
  the straight line between the two baselines. A run with under three clean laps is done again.
- **It starts one only if all of it fits** the fuel, the tires and the time, with runs as short as
  three timed laps if need be. So the car has to be able to do 15 laps between stops. No comparison
  spans a stop or a change of load, or has over 30 idle minutes between its trial and a baseline run.
- **A change is `accepted`** if its gain reaches `min_gain_ms` and passes a margin of 2.5 standard
  errors. That takes two comparisons, unless it beat both baseline runs outright by that margin. It's
  `rejected` if a worthwhile gain is unlikely. Otherwise it's `undecided` and repeated, or after three
  comparisons `inconclusive`.
- **A baseline run that two of a line's comparisons share has to agree.** The change is accepted only
  if each such run is at least 1 ms slower than the straight line between its two trials, worked out
  and rounded as a gain is. One that fails only this is `undecided`, or in the end `inconclusive`.
- **That doesn't catch every curve.** A slower change can still be accepted on a single comparison, on
  comparisons that share no run, as when a stop comes between them, or if the drift bends first one
  way and then the other. A real gain that's smaller than the curve can be missed.
- **It continues after a gain, and reverses after a first loss.** Otherwise it tries another setting,
  the quickest to change first.
- **The best setup is the baseline.** It's the one with the largest total gain that accepted changes
  lead to from the starting setup, each tested on top of the one before. On a tie, it's the one whose
  last change was compared latest. Only those changes are `kept`, and `total_gain_ms` is their sum.
- **A later rejection overrules an acceptance.** An accepted line doesn't lead to the best setup while
  a later line for the same change, on the same baseline, is `rejected`. Both keep their verdicts, and
  changes that were tested on top of the first stay listed. No other line has a say.
- **A late mark can get a change accepted** after others were compared on the same baseline. Those
  stay in the report. An accepted change that isn't kept is tried again on the best setup, as a
  `repeat` with a new line, if its setting still has its `from` value there.
- **Spoiling a trial that no line uses can overturn a line of that same change,** since an older trial
  of it may then be compared and join the line. Restoring the trial doesn't undo that.

### On a day that refuels
- **A refuel doesn't break a comparison,** and its minutes don't count toward a pause. Each run has to
  fit the load, so five laps on a tank are enough. The whole comparison has to fit the tires and the
  time, with its changes and each refuel that's still to be made, one after the other.
- **Runs are compared at like fuel.** The car gets lighter through a run, so its mean time depends on
  which laps count. One slope is fitted to the clean laps within the three runs, by least squares, and
  each run is moved along it to the same lap since its refuel. The gain is how far the trial then lies
  below the straight line between the baselines. Beating both baseline runs outright, and the check on
  a shared one, use those moved times too. Where the same laps count in all three runs, the gain is
  the same as on any other day.
- **The margin** has the scatter of the laps about that slope, and the doubt in the slope itself. That
  grows with how far the trial's laps are from those that count in its baseline runs.
- **The correction is a straight line, and the same for both setups.** It's off if different laps
  count and the times curve through a run, as on cold tires, or if the change alters how fast they
  fall. That widens the margin, but may not be covered by it. Times are whole milliseconds, so a rate
  that isn't whole can leave a small error too. The load is taken on trust, and so is that each run's
  laps are listed from its first. So mark a bad lap as obstructed, and don't leave it out.

## What's proved
The numbers are those of the rules in NOTES.md. These hold for every call that returns. A panic fails
its request, and saves nothing. The proofs take the library's store, sign-in and JSON on trust, and
that a route passes on the values that it was sent is only tested.

A run is *usable* if it has at least three unobstructed laps, and otherwise it's *spoiled*. A *line*
is one entry in the report's `changes`. A *pause* is the time since a run's laps were submitted, less
the listed time for the change, refuel and laps that followed. So submit laps before a break.

**Comparisons**
- Each change was judged on trials that had a baseline run before and after them, with all three runs
  usable (1). Its setting, `from` and `to` are the one difference between the two setups. No trial
  counts twice in one line.
- No comparison spans a stop, a change of load (4), or a pause of over 30 minutes between one run and
  the next. However laps are marked, the pause between a trial and either of its baseline runs is at
  most 30 minutes in all (13). That a comparison isn't broken off without cause is only tested.
- No obstructed lap goes into an estimate (2). A mark changes that one lap, and leaves the other laps,
  the car, the supplies and any step but a `finish` as they were (10).
- If lap times drift by the same whole number of milliseconds each lap, a comparison gives the change's
  exact worth. So on such a track, no change is accepted unless it's really faster (4).
- On a day that refuels, that holds even if burning fuel also moves the times by a steady whole number
  of milliseconds each lap, whichever laps are obstructed and however long the runs are (4).
- The gain on any other track is only tested, and so is every margin. **A slower change can be
  accepted** if the drift curves, if it goes on while the car stands still, or if a lap is left out
  instead of being marked.
- A line's gain lies between the least and the most that its comparisons found.
- A line is never accepted if one of its own comparisons found the change no faster. Nor is it if two
  of them share a baseline run that isn't estimated to be slower than their trials. Other lines have no
  say in its verdict. That a clear gain is accepted is only tested.

**The report**
- Every usable trial that could be compared is in the report, or a later run of it is, as long as its
  baseline stands. A baseline stands if it's the starting setup, or the report shows it as accepted on
  earlier trials. A comparison can pass over runs that were done again at once, or were ever spoiled,
  unless that's another change's trial that was spoiled late. That *late* means after the next run was
  submitted is only tested. So is which line a repeat goes on, and that no mark merges two lines (8).
- Making a mark or taking one back leaves a change in the report, if one of its comparisons still has
  three usable runs and its baseline still stands (8).
- Marking a trial, or taking its marks back, leaves each other change's trials comparable with just the
  same runs (8). That their lines, gains and verdicts then stay the same is only tested.
- The best setup is the starting one, or one that the car has run. It's reached only by accepted
  changes, each tested on top of the one before (9), and none with a later line that rejects it on the
  same baseline (9). No other such chain of the report's changes gains more, or gains as much and was
  last compared later.
- The report's setup, total, lines and `kept` are those findings, under the settings' names.

**Steps**
- Every proposed run fits the whole laps of fuel and tire life on record (3), and a trial is planned
  only with enough for a baseline run after it, counting any refuel between them.
- Each submitted lap comes off that record, with the out lap and in lap. If the car drove more laps
  than the record allowed, it's left with no whole lap. That both the fuel and the tires come down in
  that case is only tested.
- On a day that refuels, a run is proposed only with exactly the load on record (3), and a stop is
  planned only with under 15 laps left in the tires. A refuel is planned only with the tires for a run
  after it, and room to record that run.
- That runs and refuels are planned to fit before closing time, and that a comparison starts whenever
  it fits, are only tested.
- A refuel asks for the load that the day had when it was planned, and its `add_ml` brings the fuel on
  record to that. Confirming it sets that load and leaves the tires alone.
- Confirming a refuel after a usable run breaks off the comparison only if there has been a pause of
  over 30 minutes. That the refuel's minutes are still allowed for when the next run is submitted, and
  that they're the minutes that its step showed, are only tested.
- A new load is taken if it covers five laps, the day refuels, and no run is proposed on another load.
  Otherwise it's refused. One that's refused (11), or that the day already has, changes nothing.
- A new load leaves the report's findings, the runs, the car, the fuel and the tires as they were (11).
  A change, a refuel or a run keeps its step. A `stop` or a `finish` moves on a step only if the plan
  is different. That it's planned again at once is only tested.
- A run is planned only if the day has room to record it, and a trial only with room for one more.
- Every value in the mechanics' `adjustments` is in its setting's range, and so are the car's setup
  and every run's (5).
- A `finish` is planned only with the car on its best setup. That a day gets there is only tested.
- A change, a refuel or a run is taken only for the current step, and moves the saved day on, so it
  can't be taken twice. No route takes a day back a step, or removes or rewrites one of its runs, other
  than by marking laps or deleting the day (6). That what's saved survives a crash is only tested.
- A stop too is taken only for the current step, and moves the day on. The fuel and tires on record
  change only as a step passes, so an earlier reading never replaces a later one (6).
- A proposed run stays the current step until a run is recorded, or a stop report withdraws it (10).
- A `stop` stays the current step until it's reported, unless a new closing time or load makes it a
  `finish`, or a change that's for no run (10).

**The crew** (7)
- A day is opened only for a caller who is on its crew. Anyone else gets one and the same refusal from
  it, whether or not the day exists. That no other reply gives a day away is only tested.
- Besides the engineer, only a mechanic can confirm a change or a refuel or report a stop, and only a
  timekeeper can submit or mark laps. Only the engineer can move the closing time, change the load
  (7), delete the day or choose the crew, though anyone else may leave. The proof about deleting and
  the crew rests on each day's having one engineer, which every route keeps true.

## What's tested, or checked as it runs
- **Tested:** the choice of the next setting, the margins, the time that a comparison needs, and the
  replies' contents. So is that acknowledged steps survive crashes, full disks and simultaneous
  reports, and that each route serves each role whose job it is. The largest day is run through the
  built server, with refuels and without.
- **Tested on random requests:** for 24 hours, and through power failures, the retry of a mark, a load
  or a time sheet gets its first reply and changes nothing, whether it was taken or refused (12).
- **Tested on random days with late marks:** a mark removes a change only by spoiling one of its runs
  or overturning an acceptance under it, and never merges two lines. Such a day still ends on its best
  setup, with each change that's undecided, or accepted and not kept, tried again where it applies.
  However laps are marked, no comparison spans a stop or a long pause. Marking a trial leaves other
  changes' lines as they were, and trials that were once on different lines never share one.
- **Tested on random tracks whose drift bends one way:** comparisons that share their baseline runs
  get a change accepted only if it's really faster.
- **Tested on 200 simulated eight-hour days,** with curved drift, traffic and 100 ms of scatter: no
  slower change was accepted, estimates were off by under 50 ms on average, and about 4 days in 5
  ended on the best setup. About 1 day in 25 kept a change that did nothing, since the margin covers
  the scatter of laps, and not the curve of the drift.
- **Tested on days that refuel:** on random laps, the gain and an outright win are the plain line's
  where the same laps count, and an outright win is exact on a steady track. Luck alone passes the
  margin about once in 70 comparisons, however far the trial is moved. On 200 simulated ten-hour
  days, no slower change was accepted, estimates were off by under 50 ms on average, and over 9 days
  in 10 ended on the best setup. About 1 day in 11 kept a change that did nothing.
- **Tested on steady days whose load changes at random:** each change gets its exact worth, though a
  heavier car is slower.
- **Checked on every write, and not proved:** the limits on days and people. The rules on who changes
  a day or its crew, and that a day keeps its runs, are checked there too.
- **Checked when a saved day is read:** its setups are in range, its runs are in order, its trials
  were run with the adjustments that they name, and a proposed run has the load if the day refuels. A
  day that fails those can't be read.
