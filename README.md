# Race Test Day Guide

This HTTP service guides a racing team through a test day. Lap times shift as fuel burns, tires wear
and the track gains grip, so a bad setup change can look like a good one. The service chooses which
change to try next, and has the crew repeat the old setup before and after it to measure that drift.
It then reports what each change was really worth.

The engineer lists the settings that can be adjusted, and the crew follows one numbered step at a
time. Mechanics confirm the changes, and timekeepers submit the laps.

## Words used here
- A **change** moves one setting by one step. The **baseline** is the best setup so far.
- A **trial** is a run with one change on top of the baseline. A **comparison** is a trial with a
  baseline run before and after it. Its **gain** is the time per lap that the change saved.
- A **line** is one entry in the report's `changes`. It has a change, the comparisons of it that are
  judged together, and a verdict. A change that's tried afresh gets another line.
- A **mark** says afterward that a lap was obstructed, or that it wasn't. A run is **usable** if it has
  at least three unobstructed laps, and otherwise it's **spoiled**. It's spoiled **late** if that first
  happens after the next run was submitted.
- A **stop** is a visit to the pits for fuel or tires, after which a mechanic reports what the car has.
- On a day that **refuels**, the car is brought to the same amount of fuel, its **load**, for every run.
- A **pause** is idle time. It's the time since a run's laps were submitted, less the listed time for
  the change, the refuels and the laps that followed. So submit laps before a break.
- A **stint** is the runs between one stop, pause of over 30 minutes or change of load and the next.

## Running a test day
Build the server and start it:

    stet build
    tmp/main

It listens on 127.0.0.1:8080 and keeps its data in data/. `HOST`, `PORT` and `DATA` change those,
and `HOSTS` lists the names that it answers to. It converts data that an earlier build saved, and that
build can't open it afterward, so take a backup before you upgrade.

In another shell, this signs up, creates a day and makes its first comparison. The reply to each
step is the next one.

```sh
url=127.0.0.1:8080
token=$(curl -s $url/join --json '{"name": "ann", "password": "a long password"}' |
  sed 's/.*"token":"\([^"]*\)".*/\1/')
call() { curl -s -w '\n' -H "Authorization: Bearer $token" "$@"; }

day=$url/days/$(call $url/days --json '{
  "name": "Spa", "closes_at": "2100-01-01T17:00:00Z", "lap_ms": 90000, "fuel_per_lap_ml": 2000,
  "supplies": {"fuel_ml": 100000, "tire_laps": 60},
  "settings": [
    {"name": "wing", "value": 5, "min": 0, "max": 9, "step": 1, "change_minutes": 4},
    {"name": "camber", "value": -3, "min": -4, "max": -2, "step": 0.25, "change_minutes": 15}
  ]}' | cut -d '"' -f 4)

call $day/next   # run the baseline
call $day/runs --json '{"step": 1, "laps": [{"time_ms": 90400}, {"time_ms": 90350}, {"time_ms": 90300}]}'
call $day/changes --json '{"step": 2}'   # the wing is now at 6
call $day/runs --json '{"step": 3, "laps": [{"time_ms": 90300}, {"time_ms": 90250}, {"time_ms": 90200},
  {"time_ms": 94000, "obstructed": true}]}'
call $day/changes --json '{"step": 4}'   # and back at 5
call $day/runs --json '{"step": 5, "laps": [{"time_ms": 89850}, {"time_ms": 89800}, {"time_ms": 89750}]}'
call $day/report
```
More wing looked 100 ms faster, but the track had gained 250. So the report rejects it with a
`gain_ms` of -150, and the next step is to reverse, and try the wing at 4. The crew goes on like this
until the step is a `finish`.

### A day that refuels
A team that fills the car to the same load before every run says so with `refuel`:

```sh
day=$url/days/$(call $url/days --json '{
  "name": "Spa", "closes_at": "2100-01-01T17:00:00Z", "lap_ms": 90000, "fuel_per_lap_ml": 2000,
  "supplies": {"fuel_ml": 20000, "tire_laps": 100}, "refuel": {"to_ml": 20000, "minutes": 3},
  "settings": [{"name": "wing", "value": 5, "min": 5, "max": 6, "step": 1, "change_minutes": 4}]
  }' | cut -d '"' -f 4)

call $day/runs --json '{"step": 1, "laps": [{"time_ms": 89930}, {"time_ms": 89860}, {"time_ms": 89790}]}'
call $day/changes --json '{"step": 2}'   # the wing is now at 6, and the car needs 10000 ml
call $day/refuels --json '{"step": 3}'
call $day/runs --json '{"step": 4, "laps": [{"time_ms": 93000, "obstructed": true},
  {"time_ms": 89840}, {"time_ms": 89770}, {"time_ms": 89700}]}'
call $day/changes --json '{"step": 5}'
call $day/refuels --json '{"step": 6}'
call $day/runs --json '{"step": 7, "laps": [{"time_ms": 89820}, {"time_ms": 89750}, {"time_ms": 89680}]}'
call $day/report
```
The trial looks 30 ms faster than its baseline runs predict, but only because its heaviest lap was
obstructed. With the same fuel it's slower, so the report rejects it with a `gain_ms` of -30.

### Changing the load
The engineer can give such a day another load, or correct the minutes that a refuel takes:

```sh
call -X PUT $day/load -H 'idempotency-key: afternoon' --json '{"to_ml": 12000, "minutes": 2}'
```
From then on, refuels and runs are planned with those figures, and the results so far stand. Sending
the figures that the day already has changes nothing. A day without `refuel` gets 409 `no_refuel`.

Lap times jump with the load, so another `to_ml` starts any open comparison again, though new minutes
alone don't. To lose no trial, change the load just after a closing baseline run. While the step is a
run, another `to_ml` gets 409 `run_pending`, so send it once the laps are in.

## Routes
`POST /join` and `POST /login` take a `name` and a `password`, and give a token. `POST /logout` ends a
session, `DELETE /me` deletes an account, and `GET /healthz` says that the server is up. The rest need
a token. Whoever creates a day is its engineer, and may do every job on it.

| Route | Who | Body, or what it shows |
|-|-|-|
| `POST /days` | anyone | As above. Optional: `timed_laps` per run (5), `min_gain_ms` (50), `refuel`, and a setting's `try_first` (`up` or `down`) |
| `GET /days` | anyone | Your days, newest first, up to a `?limit=`. Pass a page's `next` as `?from=` |
| `GET /days/:id` | crew | The day's settings, supplies and any `refuel` |
| `DELETE /days/:id` | engineer | |
| `GET /days/:id/crew` | crew | Their ids, names and roles |
| `POST /days/:id/crew` | engineer | `name`, and a `role` of `mechanic` or `timekeeper` |
| `DELETE /days/:id/crew/:member_id` | engineer, or that member | |
| `GET /days/:id/next` | crew | The current step. The next seven routes reply with it too |
| `POST /days/:id/changes` | mechanic | `step` |
| `POST /days/:id/refuels` | mechanic | `step` |
| `POST /days/:id/stops` | mechanic | `step`, and the `supplies` that the car has now. Optional: `withdraw_run` (false) |
| `POST /days/:id/runs` | timekeeper | `step`, and the timed `laps` in order, without the out lap and in lap |
| `POST /days/:id/marks` | timekeeper | `run`, `lap` and `obstructed`, to correct a lap afterward. Both count from 1 |
| `PUT /days/:id/closing` | engineer | `closes_at` |
| `PUT /days/:id/load` | engineer | `to_ml` and `minutes`, both needed, with the limits of a new day's `refuel` |
| `GET /days/:id/runs` | crew | The runs and their laps, in pages |
| `GET /days/:id/report` | crew | The best setup and its `total_gain_ms`, and each change's gain per lap, margin, verdict and `kept` |

### Steps
A step's `action` is one of these five. Reporting a step that has passed gets 409.
- `change` asks the mechanics to make the `adjustments`, which take `minutes`.
- `refuel` asks them to bring the fuel to `to_ml` by adding `add_ml`, or draining it if that's negative,
  which takes `minutes`. It comes before every run and after any change for it, unless the fuel on
  record is exactly the load. It has the `purpose` and `testing` of its run.
- `run` asks for `laps`, of which `timed_laps` are timed. Its `purpose` is `opening_baseline`, `trial`
  or `closing_baseline`. `testing` has the change, and a `decision` of `new_setting`, `continue`,
  `reverse` or `repeat`.
- `stop` asks for at least `min_fuel_ml` and `min_tire_laps`. On a day that refuels it's only for
  tires, and `min_fuel_ml` is 0.
- `finish` says that the car is on its best setup. The `reason` is `all_tested`, `out_of_time`, or
  `out_of_runs` if another comparison would take the day past 500 runs.

### What happens to a step that's under way
| The step | A mark | A new closing time or load | A stop report |
|-|-|-|-|
| `change` | It stands | It stands | It's asked for again, under the next number |
| `refuel` | It stands | It stands, with the figures that it had | The day is planned afresh |
| `run` | It stands | It stands | It gets 409 `run_pending`, unless it has `withdraw_run` |
| `stop` | It stands | It can become a `finish`, or a change back to the best setup | The day is planned afresh |
| `finish` | It's planned again | It's planned again | The day is planned afresh |

When a step stands, the news counts in the step after it. Submit a run's laps before you report a stop,
or send `"withdraw_run": true` if the run wasn't driven. If a refuel to an old load stands, the car is
refueled again before it runs. To skip the first, report a stop with the fuel that the car has.

### Retries
Marks, closing times and loads name no step, so a delayed copy of one could undo its correction. If you
may retry a write to a day, send an `idempotency-key` header, with a new value for each request and the
same value for its retries. For 24 hours, a retry then gets the first reply and changes nothing, even
across a restart. That goes for a 400, 403, 404 or 409 too, so use a new key to have a request judged
afresh, even if you've since been given the job. A 429 or a 5xx isn't kept, so retry it with its key.

## How it decides
**Comparing.** The gain is how far the trial lies below a straight line between its two baseline runs,
and a spoiled run is done again. A comparison starts only if all of it fits the fuel, the tires and the
time, with runs as short as three timed laps if need be. It never spans two stints.

**Judging.** A line is `accepted` if its gain reaches `min_gain_ms` and passes a margin of 2.5 standard
errors. That takes two comparisons, unless the trial beat both baseline runs outright by that margin.
A baseline run that two comparisons share also has to be slower than their trials predict. A line is
`rejected` if a worthwhile gain is unlikely. Otherwise it's `undecided` and repeated, or after three
comparisons `inconclusive`.

**Searching.** The service continues after a gain, and reverses after a first loss. Otherwise it tries
another setting, the quickest to change first.

**Choosing the best setup.** It's the one with the largest total gain that accepted changes lead to from
the starting setup, each tested on top of the one before. Only those changes are `kept`, and
`total_gain_ms` is their sum. A late mark can leave an accepted change that isn't kept, and the service
then tries it again on the best setup.

**Correcting for fuel.** The car gets lighter through a run, so its mean time depends on which laps
count. On a day that refuels, the service fits one slope to the laps within the three runs, and moves
each run along it to the same lap since its refuel. The margin then includes the doubt in that slope.

## Limits
**A slower change can be accepted,** since drift is corrected along a straight line.
- Drift that curves can get one accepted on a single comparison, or on comparisons that share no run,
  as when a stop or a new load comes between them. So can drift that bends first one way and then the
  other, or that goes on while the car stands still. A real gain that's smaller than the curve can be
  missed.
- So can a lap that's left out. Each run's laps are taken to be listed from its first, so mark a bad
  lap as obstructed instead.
- The correction for fuel is a straight line too, and is the same for both setups. It's off if different
  laps count and the times curve through a run, as on cold tires, or if the change alters how fast they
  fall. That widens the margin, but may not be covered by it. Times are whole milliseconds, so a rate
  that isn't whole can leave a small error too. The load is taken on trust.

**The report and the plan have gaps.**
- One line can mix comparisons from different loads.
- Spoiling a trial that no line uses can overturn a line of that same change, since an older trial may
  then be compared and join it. Restoring the trial doesn't undo that.
- The last change, to the best setup, may end after closing time.
- `all_tested` can leave a direction untried, if the first one lost less than `min_gain_ms`. It can
  leave a whole setting untried, if its step fits its range in neither direction.

**Sizes are limited.**
- An engineer can have 200 days. A day can have 50 people, 100 settings and 500 runs of 60 laps.
- A setting's values have at most three decimals.
- The car has to be able to do 15 laps between stops. On a day that refuels, that's only for its tires.
- A refuel's `to_ml` has to cover five laps and is at most 1000000. Its `minutes` are from 0 to 1440.
- A refusal isn't kept for its retries if the server's memory is half full, or the sender has used
  50,000 keys in those 24 hours. It's forgotten if another request uses its key.

## What's proved
`stet prove` shows that these hold for every call that returns. A call that panics fails its request,
and saves nothing. The proofs take the library's store, sign-in and JSON on trust. The numbers are those
of the rules in NOTES.md.

**Comparisons**
- Each line is judged on trials with a baseline run before and after them, all three usable (1). Its
  change is the one difference between the two setups, and no trial counts twice in it.
- No obstructed lap goes into an estimate (2).
- No comparison spans a stop, a change of load (4), or a pause of over 30 minutes between one run and
  the next. However laps are marked, a trial is within 30 idle minutes of both its baseline runs (13).
- If lap times drift by the same whole number of milliseconds each lap, a comparison gives the change's
  exact worth (4). On a day that refuels, burning fuel may move them by another such number too.
- A line's gain lies between the least and the most that its comparisons found. It's never accepted if
  one of them found the change no faster, or if a baseline run that two share fails its check.

**The report and marks**
- Every usable trial that could be compared is in the report, or a later run of it is, if its baseline
  is the starting setup or is shown as accepted on earlier trials.
- The best setup is the starting one, or one that the car has run. Only accepted changes lead to it, and
  none has a later line that rejects it on the same baseline (9). No other such chain gains more.
- The report shows just those findings, under the settings' names.
- A mark changes that one lap, and leaves the car, the supplies and any step but a `finish` alone (10).
- A mark leaves a change in the report if one of its comparisons still has three usable runs, and its
  baseline is still the starting setup or accepted on earlier trials. A mark on a trial leaves other
  changes' trials comparable with just the same runs (8).

**Steps**
- Every proposed run fits the whole laps of fuel and tire life on record (3), and the limit on runs. A
  trial leaves enough of each for a baseline run after it, counting any refuel.
- Each submitted lap comes off that record, with the out lap and in lap, until no whole lap is left.
- The car's setup, every run's and every value in the mechanics' `adjustments` are in range (5).
- A `finish` is planned only with the car on its best setup.
- A step can be reported only while it's current, and only once. The fuel and tires on record change
  only as a step passes. No route takes a day back a step, or removes or rewrites a run, other than by
  marking laps or deleting the day (6).
- A proposed run stands until a run is recorded, or a stop report withdraws it. A `stop` stands until
  it's reported, unless a new closing time or load makes it a `finish`, or a change for no run (10).

**Refuels and loads**
- On a day that refuels, a run is proposed only with exactly the load on record (3), a stop only with
  under 15 laps left in the tires, and a refuel only with the tires and the room for a run after it.
- A refuel brings the fuel on record to the load that the day had when it was planned. Confirming it
  after a usable run ends the stint only if there has been a pause of over 30 minutes.
- A new load is taken just if it covers five laps, the day refuels, and no run is proposed on another
  load. It leaves the findings, the runs, the car, the supplies and any change, refuel or run that's
  under way as they were. One that's refused changes nothing (11).

**The crew** (7)
- A day is opened only for a caller who is on its crew. Anyone else gets one and the same refusal from
  it, whether or not the day exists.
- Besides the engineer, only a mechanic can confirm a change or a refuel or report a stop, and only a
  timekeeper can submit or mark laps.
- Only the engineer can move the closing time, change the load, delete the day or choose the crew,
  though anyone else may leave. This rests on each day's having one engineer, which is proved too.

## What's only tested
`stet test --scripts` tries these on examples and on random days. None of them is proved.

**Estimates**
- The gain on a track that doesn't drift steadily is only tested, and so are every margin and that a
  clear gain is accepted.
- On random tracks whose drift bends one way, comparisons that share their baseline runs get a change
  accepted only if it's really faster. On steady days whose load changes, each gets its exact worth.
- On a day that refuels, the gain and an outright win are the same as on any other day if the same laps
  count in each run, and an outright win is exact on a steady track. Luck alone passes the margin about
  once in 70 comparisons, however far the trial is moved.
- On simulated days with curved drift, traffic and 100 ms of scatter, no slower change was accepted, and
  estimates were off by under 50 ms on average. Of 200 eight-hour days, about 4 in 5 ended on the best
  setup. About 1 in 25 kept a change that did nothing, since the margin covers the scatter of laps and
  not the curve of the drift. Of 200 ten-hour days that refuel, those were over 9 in 10, and 1 in 11.

**Marks**
- No mark merges two lines, and a mark on a trial leaves other changes' lines, gains and verdicts as
  they were (8). When a run counts as spoiled late, and which line a repeat goes on, are only tested too.
- After any marks, a day still ends on its best setup. Each change that's undecided, or accepted and not
  kept, is tried again where it applies.

**The plan**
- The choice of the next setting is only tested. So is that runs and refuels fit before closing time,
  that a comparison starts whenever it fits, and that a day reaches its `finish`.
- A comparison isn't broken off without cause. In particular, each refuel is taken off a pause at the
  minutes that its step showed.
- A `stop` or a `finish` is planned again as soon as there's a new load.
- If the car overruns its supplies, both the fuel and the tires come down.

**The server**
- Each route passes on the values that it was sent, serves each role whose job it is, and replies with
  the right contents. No other reply gives a day away to someone who isn't on its crew (7).
- Acknowledged steps survive crashes, full disks and simultaneous reports (6).
- For 24 hours, and through power failures, the retry of a mark, a load or a time sheet gets its first
  reply and changes nothing, whether it was taken or refused (12).
- Days that an earlier build saved open as they were.
- The largest day runs through the built server, with refuels and without.

## What's checked as it runs
Every write is checked against the limits on days and people, which aren't proved. The rules on who
changes a day or its crew, and that a day keeps its runs, are checked there too.

When a saved day is read, its setups have to be in range and its runs in order. Its trials have to have
the adjustments that they name, and a proposed run has to have the load if the day refuels. A day that
fails those checks can't be read.
