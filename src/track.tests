// Whole days on a simulated track, where the true worth of every setup is known.
import error
import random
import ./brief { Brief, LapMs, Refuel }
import ./day { Day }
import ./driving { drive, findings_of, follow_step, listed_time, prepare }
import ./runs { Lap, Laps }
import ./samples { full_supplies, refuel_brief, sample_brief, sample_day, wing, wing_day }
import ./setup { Setting, Setup }
import ./supplies { Supplies }
import ./verdict { Worth }

// The best wing is 7 and the best roll bar is 3. The third setting does nothing.
fn three_settings(length: Duration, refuel: Refuel?) -> Brief {
  settings = [
    wing(),
    Setting { ..wing(), name: "roll bar", change_minutes: 6 },
    Setting { ..wing(), name: "mirror", change_minutes: 1 },
  ]

  Brief { ..sample_brief(), settings, closes_at: Moment.epoch() + length, refuel }
}

fn true_loss_ms(setup: Setup) -> Int {
  250 * (setup[0] - 7).abs().to_int(:down) + 200 * (setup[1] - 3).abs().to_int(:down)
}

data Track {
  rng: random.Rng,
  now: Moment = Moment.epoch(),
  laps_since_stop: Int = 0,
  laps_since_refuel: Int = 0,
}

// Grip builds quickly and then levels off, 3 s faster than it began. Each lap gains 60 ms from the
// fuel that it burns, and loses more and more to the tires. One lap in ten meets traffic.
fn Track.lap(edit self, setup: Setup) -> Lap {
  hours = (@now - Moment.epoch()).float_seconds() / 3_600.0
  grip_ms = (3_000.0 * (-hours / 2.0).exp()).round().to_int() else panic("it's at most 3,000")
  stint_ms = -60 * @laps_since_refuel + @laps_since_stop.pow(2) / 3
  var time_ms = 90_000 + true_loss_ms(setup) + grip_ms + stint_ms
  for _ in 0..3 { time_ms += @rng.below(201) }  // a standard deviation of 100 ms

  obstructed = @rng.below(10) == 0
  if obstructed { time_ms += @rng.below(5_000) }
  @now += Duration.from_ms(time_ms)
  @laps_since_stop += 1
  @laps_since_refuel += 1
  Lap { time_ms, obstructed }
}

// Drives that many laps, and returns the timed ones.
fn Track.run(edit self, count: Size, setup: Setup) -> Laps {
  laps = List.filled_by(count, _ => @lap(setup))
  copy laps[1..count - 1]
}

// Does just as it's told until the day is finished.
fn Track.play(edit self, length: Duration, refuel: Refuel?) -> Day {
  var day = sample_day(three_settings(length, refuel))
  tank_laps = (refuel?.to_ml else 100_000) / 2_000
  while day.step is not :finish(_) {
    step = copy day.step
    @now += if step is :stop { 5m } else { listed_time(day) }
    if step is :stop { @laps_since_stop = 0 }
    if step is :stop | :refuel(_, _) { @laps_since_refuel = 0 }
    laps: Laps = if step is :run(count, _) { @run(count, day.progress.car) } else { [] }
    expect @laps_since_refuel <= tank_laps and @laps_since_stop <= 60
    follow_step(edit day, @now, laps)

    // No refuel is made in vain.
    if step is :refuel(_, aim) { expect day.step is :run(_, _) and day.step.aim() == aim }
  }

  day
}

// Eight hours aren't always enough for the last gain. A longer day also gives luck more repeats in
// which to pass off the setting that does nothing.
test "on a changing track, the real gains are found and no loss is accepted" {
  (length, refuels, least_best, most_useless) =
    each((8h, false, 155, 10), (14h, false, 180, 15), (10h, true, 180, 20))
  refuel = if refuels { refuel_brief().refuel } else { none }
  var found_best = 0, kept_useless = 0, error_ms = 0, changes = 0
  for seed in 0..200 {
    var track = Track { rng: random.new(u64(seed)) }
    day = track.play(length, refuel)
    found = findings_of(day)
    expect day.progress.car == found.best.setup
    for line in found.lines {
      true_gain_ms = true_loss_ms(line.baseline) - true_loss_ms(line.tried)
      if line.worth.verdict is :accepted { expect true_gain_ms >= 0 }
      error_ms += (line.worth.gain_ms - true_gain_ms).abs()
      changes += 1
    }

    if true_loss_ms(found.best.setup) == 0 { found_best += 1 }
    if found.best.setup[2] != 5 { kept_useless += 1 }
  }

  expect found_best >= least_best and kept_useless <= most_useless and error_ms / changes <= 50
}

// ## Drift that curves

// Confirms any change, and then does the proposed run. The day's lap n loses 2n² ms to the tires.
fn Day.drive_on_wearing_tires(edit self, wing_loss_ms: Int) {
  prepare(edit self)
  pace_ms = 90_000 + if @progress.car == [6] { wing_loss_ms } else { 0 }
  laps = List.filled_by(5, i => {
    Lap { time_ms: pace_ms + 2 * (7 * @progress.runs.size + i + 1).pow(2) }
  })

  drive(edit self, laps)
}

test "tires that fall off faster and faster don't get a slower wing accepted" {
  var day = wing_day()
  for _ in 0..5 { day.drive_on_wearing_tires(30) }
  expect findings_of(day).lines.map(line => line.worth)
    == [Worth { gain_ms: 68, margin_ms: 38, verdict: :undecided }]
  expect day.step.aim()?.purpose == :trial and day.step.aim()?.trial.decision == :repeat

  for _ in 0..2 { day.drive_on_wearing_tires(30) }
  expect findings_of(day).lines.map(line => line.worth)
    == [Worth { gain_ms: 68, margin_ms: 31, verdict: :inconclusive }]
  expect day.step == :finish(:all_tested) and day.progress.car == [5]
}

test "the baseline run between two trials has to be 1 ms slower than the line between them" {
  (wing_loss_ms, gain_ms, is_kept) = each((-98, 196, false), (-99, 197, true))
  var day = wing_day()
  for _ in 0..5 { day.drive_on_wearing_tires(wing_loss_ms) }
  found = findings_of(day)
  [line] = found.lines else panic("there's one line")
  expect line.worth.gain_ms == gain_ms and found.is_kept(0) == is_kept
  expect line.worth.verdict == if is_kept { :accepted } else { :undecided }
}

// The track's lap times for a day. They bend only one way, smoothly or in kinks, at random.
fn bending_times_ms(edit rng: random.Rng) -> List<Int> {
  way = if rng.below(4) == 0 { -1 } else { 1 }
  laps_per_kink = rng.between(1, 10)
  var time_ms = 90_000, ms_per_lap = rng.between(-100, 100)
  List.filled_by(100, _ => {
    if rng.below(laps_per_kink) == 0 { ms_per_lap += way * rng.below(6 * laps_per_kink) }
    time_ms += ms_per_lap
    time_ms
  })
}

// Runs have four to seven laps, and one of them may be obstructed.
fn play_on_track(edit rng: random.Rng, times_ms: [Int], wing_gain_ms: Int) -> Day {
  var day = wing_day(), driven = 0
  loop {
    prepare(edit day)
    if day.step is not :run(_, _) { return day }
    gain_ms = if day.progress.car == [6] { wing_gain_ms } else { 0 }
    blocked = rng.below(14)
    laps = List.filled_by(rng.between(4, 7), i => {
      Lap { time_ms: times_ms[driven + 1 + i] - gain_ms, obstructed: i == blocked }
    })

    driven += laps.size + 2
    drive(edit day, laps)
  }
}

test "on a track that bends one way, a repeat gets a change accepted only if it's really faster" (
  seed: u64,
) {
  var rng = random.new(seed), confirmed = 0
  for _ in 0..300 {
    wing_gain_ms = rng.between(-100, 200)
    times_ms = bending_times_ms(edit rng)
    day = play_on_track(edit rng, times_ms, wing_gain_ms)
    [line] = findings_of(day).lines else panic("there's one line")
    if line.worth.verdict is :accepted and line.comparisons.size > 1 {
      expect wing_gain_ms > 0
      confirmed += 1
    }
  }

  expect confirmed > 0
}

// ## Fuel that burns steadily

fn Day.try_load(edit self, load: Refuel, now: Moment) {
  @set_load(load, now) catch error.Error { status: 400 | 409, .. } {}
}

// Runs have 3 to 12 laps, whatever was proposed. Stops, pauses and late marks come at random, and
// on some days so do new loads. Each liter that the car goes out with costs 30 ms.
test "on a steady day that refuels, each change gets its exact worth whatever is marked" (
  seed: u64,
) {
  changes_load = each(false, true)
  var rng = random.new(seed), compared = 0
  for _ in 0..10 {
    (track_rate, fuel_rate) = (rng.between(-30, 30), rng.between(-150, 150))
    refuel = Refuel { to_ml: rng.between(10_000, 30_000), minutes: rng.below(60) }
    var day = sample_day(three_settings(1_000h, refuel)), now = Moment.epoch(), driven = 0
    for _ in 0..100 {
      run_count = day.progress.runs.size
      match rng.below(30) {
        0 => day.record_stop(day.step_number, full_supplies(), now, withdraw_run: true)
        1 => now += 1h
        2..=9 if run_count > 0 =>
          day.mark_lap(rng.between(1, run_count), rng.between(1, 3), rng.below(2) == 0, now)
        10..=11 if changes_load => {
          day.try_load(Refuel { to_ml: 10_000 * rng.between(1, 3), minutes: rng.below(60) }, now)
        }
        else => if day.step is :run(_, _) {
          laps = List.filled_by(rng.between(3, 12), i => {
            drift_ms = track_rate * (driven + i + 1) + fuel_rate * (i + 1)
            load_ms = 30 * day.progress.supplies.fuel_ml / 1_000
            time_ms = 90_000 + true_loss_ms(day.progress.car) + load_ms + drift_ms
            Lap { time_ms, obstructed: rng.below(4) == 0 }
          })

          driven += laps.size + 2
          drive(edit day, laps, now)
        } else {
          follow_step(edit day, now)
        }
      }
    }

    for line in findings_of(day).lines {
      expect line.worth.gain_ms == true_loss_ms(line.baseline) - true_loss_ms(line.tried)
      expect line.worth.margin_ms == 0
      compared += 1
    }
  }

  expect compared > 0
}

// ## Crews that don't do as they're told

type Jitter = Int where -400 <= it <= 400
type FewLaps = Int where 0 <= it <= 40
type Small = Int where 1 <= it <= 8

type Event =
  | follow(pace: Jitter, laps: Small, obstructed: u8)
  | stop(fuel_laps: FewLaps, spare_ml: u8, tire_laps: FewLaps)
  | mark(run: Small, lap: Small, obstructed: Bool)
  | pause(minutes: FewLaps)
  | close_in(minutes: u8)
  | load(laps: FewLaps, minutes: FewLaps)

// Each bit of an event's `obstructed` is one lap, and those laps all take `blocked_ms`.
fn apply(edit day: Day, edit now: Moment, event: Event, blocked_ms: LapMs) {
  match event {
    :follow(pace, count, obstructed) => {
      prepare(edit day, now)
      if day.step is not :run(_, _) { return }
      laps = List.filled_by(count + 2, i => {
        if ((Int(obstructed) >> i) & 1) == 1 {
          Lap { time_ms: blocked_ms, obstructed: true }
        } else {
          Lap { time_ms: 90_000 + pace + 7 * i }
        }
      })

      drive(edit day, laps, now)
    }
    :stop(fuel_laps, spare_ml, tire_laps) => {
      supplies = Supplies { fuel_ml: 2_000 * fuel_laps + spare_ml, tire_laps }
      day.record_stop(day.step_number, supplies, now, withdraw_run: true)
    }
    :mark(run, lap, obstructed) => {
      day.mark_lap(run, lap, obstructed, now) catch error.Error { status: 404, .. } {}
    }
    :pause(minutes) => now += 1m * minutes
    :close_in(minutes) => day.set_closing_time(now + 1m * Int(minutes), now)
    :load(laps, minutes) => day.try_load(Refuel { to_ml: 2_000 * laps, minutes }, now)
  }
}

// Each event is followed by some ordinary runs, so that the day gets somewhere.
fn events_with_runs(rounds: [(Event, [Jitter; 3])]) -> List<Event> {
  var events = List<Event>()
  for (event, paces) in rounds {
    events.push(event)
    for pace in paces { events.push(:follow(pace, 1, 0)) }
  }

  events
}

test "whatever happens, the car stays in range and a finished day is on its best setup" (
  rounds: List<(Event, [Jitter; 3])>,
) {
  narrow = Setting { ..wing(), min: 4, max: 6.5 }
  brief = each(sample_brief(), refuel_brief())
  var day = sample_day(Brief { ..brief, settings: [narrow, samples.camber()] })
  var now = Moment.epoch()
  for event in events_with_runs(rounds.first_items(60)) {
    apply(edit day, edit now, event, 99_000)
    if day.step is :change(wanted, _) {
      expect 4 <= wanted[0] <= 6.5 and -4 <= wanted[1] <= -2 and wanted != day.progress.car
    }

    if day.step is :finish(_) { expect day.progress.car == findings_of(day).best.setup }
  }
}

test "the times of obstructed laps change no step and no finding" (
  rounds: List<(Event, [Jitter; 3])>,
  blocked_ms: LapMs,
) {
  brief = each(sample_brief(), refuel_brief())
  var one = sample_day(brief)
  var other = sample_day(brief)
  var now = Moment.epoch()
  var other_now = Moment.epoch()
  for event in events_with_runs(rounds.first_items(60)) {
    if event is :mark(_, _, false) { continue }  // That lap is meant to count again.
    apply(edit one, edit now, event, 99_000)
    apply(edit other, edit other_now, event, blocked_ms)
    expect one.step == other.step and findings_of(one) == findings_of(other)
  }
}

test "a new load leaves the findings, the runs and the supplies as they were" (
  rounds: List<(Event, [Jitter; 3])>,
  load: Refuel,
) {
  var day = sample_day(refuel_brief()), now = Moment.epoch()
  for event in events_with_runs(rounds.first_items(30)) {
    apply(edit day, edit now, event, 99_000)
    var changed = copy day
    changed.try_load(load, now)
    expect findings_of(changed) == findings_of(day) and changed.progress.runs == day.progress.runs
    expect changed.progress.supplies == day.progress.supplies
  }
}
