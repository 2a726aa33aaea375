// What marking a lap afterward, or taking a mark back, does to the report and the rest of the day.
import random
import ./brief { Brief, LapMs, Refuel }
import ./chains { Chain }
import ./day { Day }
import ./findings { Change, Findings }
import ./runs { Lap, Laps, Trial }
import ./samples { sample_brief, wing }
import ./setup { Adjustment, Direction, Setting }
import ./supplies { Supplies }
import ./verdict { Verdict, Worth }

const now = Moment.epoch()
const plenty = Supplies { fuel_ml: 200_000, tire_laps: 100 }

fn bar() -> Setting {
  Setting { name: "bar", value: 2, min: 2, max: 3, step: 1, change_minutes: 10 }
}

fn new_day() -> Day {
  Day(
    Brief { ..sample_brief(), settings: [Setting { ..wing(), min: 5, max: 6 }, bar()] },
    plenty,
    now,
  )
}

fn even_laps(time_ms: LapMs) -> Laps { List.filled(5, Lap { time_ms }) }

fn Day.prepare(edit self, at: Moment = now) {
  loop {
    match copy @step {
      :change(_, _) => @confirm_change(@step_number, at)
      :refuel(_) => @confirm_refuel(@step_number, at)
      else => return
    }
  }
}

// Confirms any changes and refuels, and then does the proposed run.
fn Day.drive(edit self, take laps: Laps, at: Moment = now) {
  @prepare(at)
  @record_run(@step_number, laps, at)
}

fn Day.drive_evenly(edit self, times_ms: [LapMs]) {
  for time_ms in times_ms { @drive(even_laps(time_ms)) }
}

fn Day.found(self) -> Findings { @progress.review() }

// Each change's setting, verdict and gain.
fn Day.lines(self) -> List<(Text, Verdict, Int)> {
  @found().changes.map(change => {
    name: Text = @progress.brief.settings[change.adjustment.setting].name
    (name, change.worth.verdict, change.worth.gain_ms)
  })
}

// The wing's last lap meets traffic, which leaves it undecided, and then the bar is compared.
fn day_with_traffic(wing_ms: LapMs, bar_ms: LapMs) -> Day {
  var day = new_day()
  day.drive_evenly([90_000])
  day.drive(List.filled(4, Lap { time_ms: wing_ms }) + [Lap { time_ms: 91_900 }])
  day.drive_evenly([90_000, bar_ms, 90_000])
  day
}

fn day_with_late_mark(wing_ms: LapMs = 89_900, bar_ms: LapMs = 89_400) -> Day {
  var day = day_with_traffic(wing_ms, bar_ms)
  day.mark_lap(2, 5, true, now)
  day
}

test "a change that a late mark gets accepted doesn't displace a larger gain after it" {
  day = day_with_late_mark()
  expect day.lines() == [("wing", :accepted, 100), ("bar", :accepted, 600)]
  expect day.found().best == Chain { links: [1], setup: [5, 3], gain_ms: 600 }
}

test "taking that mark back leaves the later change kept" {
  var day = day_with_late_mark()
  day.mark_lap(2, 5, false, now)
  expect day.lines() == [("wing", :undecided, -300), ("bar", :accepted, 600)]
  expect day.found().changes[0].worth.margin_ms == 707
  expect day.found().best == Chain { links: [1], setup: [5, 3], gain_ms: 600 }
}

test "the larger of two gains on one baseline is kept, or on a tie the later" {
  larger = day_with_late_mark(wing_ms: 89_200)
  expect larger.lines() == [("wing", :accepted, 800), ("bar", :accepted, 600)]
  expect larger.found().best == Chain { links: [0], setup: [6, 2], gain_ms: 800 }

  tie = day_with_late_mark(wing_ms: 89_400)
  expect tie.lines() == [("wing", :accepted, 600), ("bar", :accepted, 600)]
  expect tie.found().best == Chain { links: [1], setup: [5, 3], gain_ms: 600 }
}

const wing_repeat = Trial {
  decision: :repeat,
  adjustment: Adjustment { setting: 0, from: 5, to: 6 },
}

const bar_repeat = Trial {
  decision: :repeat,
  adjustment: Adjustment { setting: 1, from: 2, to: 3 },
}

test "an accepted change that isn't kept is tried again on the best setup" {
  var day = day_with_late_mark()
  earlier = day.found().changes
  day.drive_evenly([89_400, 89_300, 89_400])
  expect day.progress.runs[5..].map(run => (copy run.setup, run.trial))
    == [([5, 3], none), ([6, 3], wing_repeat), ([5, 3], none)]
  expect day.found().changes[..2] == earlier and day.lines()[2..] == [("wing", :accepted, 100)]
  expect day.found().best == Chain { links: [1, 2], setup: [6, 3], gain_ms: 700 }

  var other = day_with_late_mark(wing_ms: 89_200)
  other.drive_evenly([89_200, 88_600])
  expect other.progress.runs[5..].map(run => (copy run.setup, run.trial))
    == [([6, 2], none), ([6, 3], bar_repeat)]
}

test "a rejected change stays listed when the one before it is accepted late" {
  day = day_with_late_mark(bar_ms: 90_200)
  expect day.lines() == [("wing", :accepted, 100), ("bar", :rejected, -200)]
  expect day.found().best == Chain { links: [0], setup: [6, 2], gain_ms: 100 }
}

test "a change leaves the report with the acceptance that it was tested on top of" {
  var day = new_day()
  day.drive_evenly([90_000, 89_900, 90_000, 89_900, 89_300, 89_900])
  expect day.found().best == Chain { links: [0, 1], setup: [6, 3], gain_ms: 700 }

  for lap in 1..=3 { day.mark_lap(2, lap, true, now) }
  expect day.found() == Findings { changes: [], best: Chain { setup: [5, 2] } }

  // It stays out when the wing is accepted afresh, and is back if the first acceptance is.
  day.drive_evenly([90_000, 89_800, 90_000])
  expect day.lines() == [("wing", :accepted, 200)]
  day.mark_lap(2, 3, false, now)
  expect day.lines()
    == [("wing", :accepted, 100), ("bar", :accepted, 600), ("wing", :accepted, 200)]
  expect day.found().best == Chain { links: [0, 1], setup: [6, 3], gain_ms: 700 }
}

test "the repeat of a change that a mark left undecided adds to its line, unless that's undone" {
  var day = new_day()
  day.drive_evenly([90_000])
  day.drive(List.filled(4, Lap { time_ms: 89_400 }) + [Lap { time_ms: 90_700, obstructed: true }])
  day.drive_evenly([90_000, 89_400, 89_000, 89_400])
  day.mark_lap(2, 5, false, now)
  expect day.lines() == [("wing", :undecided, 340)]
  day.drive_evenly([90_000, 89_400, 90_000])
  expect day.found().changes.map(change => change.comparisons.size) == [2]

  day.mark_lap(2, 5, true, now)
  expect day.lines()
    == [("wing", :accepted, 600), ("bar", :accepted, 400), ("wing", :accepted, 600)]
  day.mark_lap(2, 5, false, now)
  expect day.lines() == [("wing", :undecided, 340), ("wing", :accepted, 600)]
}

// Its last three laps are obstructed, so taking back one mark restores it.
fn spoiled_laps(time_ms: LapMs) -> Laps {
  List.filled_by(5, i => Lap { time_ms, obstructed: i >= 2 })
}

// The numbers of the runs in each change's comparisons.
fn Day.compared_runs(self) -> List<List<(Int, Int, Int)>> {
  @found().changes.map(change => {
    change.comparisons.map(it => (it.before + 1, it.trial + 1, it.after + 1))
  })
}

test "a trial that was run again stands when the spoiled run is restored" {
  var day = new_day()
  day.drive_evenly([90_000])
  day.drive(spoiled_laps(89_900))
  day.drive_evenly([89_800, 90_000])
  day.mark_lap(2, 3, false, now)
  expect day.lines() == [("wing", :accepted, 200)] and day.compared_runs() == [[(1, 3, 4)]]
  expect day.found().best == Chain { links: [0], setup: [6, 2], gain_ms: 200 }
}

test "a trial that was run again is still closed if the spoiled run is restored first" {
  var day = new_day()
  day.drive_evenly([90_000])
  day.drive(spoiled_laps(89_900))
  day.drive_evenly([89_800])
  day.mark_lap(2, 3, false, now)
  day.confirm_change(day.step_number, now)
  expect day.step.aim()?.purpose == :closing_baseline
  day.drive_evenly([90_000])
  expect day.compared_runs() == [[(1, 3, 4)]]
}

test "of two restored runs of one trial, only the later is compared" {
  var day = new_day()
  day.drive_evenly([90_000])
  day.drive(spoiled_laps(89_900))
  day.drive_evenly([89_800, 90_000])
  for lap in 3..=5 { day.mark_lap(3, lap, true, now) }
  day.mark_lap(2, 3, false, now)
  expect day.compared_runs() == [[(1, 2, 4)]]
  day.mark_lap(3, 3, false, now)
  expect day.compared_runs() == [[(1, 3, 4)]]
}

test "a comparison stands when a run of another change inside it is restored" {
  var day = new_day()
  day.drive_evenly([90_000, 90_100])
  day.confirm_change(day.step_number, now)
  day.spoil(2)
  day.drive_evenly([90_000])
  day.mark_lap(2, 1, false, now)
  day.confirm_change(day.step_number, now)
  day.confirm_change(day.step_number, now)
  day.drive_evenly([89_400, 90_000])
  expect day.compared_runs() == [[(1, 2, 3)], [(3, 4, 5)]]
  day.spoil(3)
  for obstructed in [true, false] {
    day.mark_lap(2, 1, obstructed, now)
    expect day.compared_runs() == [[(1, 4, 5)]]
  }
}

test "two lines of one change stay apart when the change between them is spoiled" {
  var day = day_with_traffic(89_900, 90_200)
  day.drive_evenly([89_900, 90_000])
  expect day.lines()
    == [("wing", :undecided, -300), ("bar", :rejected, -200), ("wing", :accepted, 100)]

  for lap in 1..=3 { day.mark_lap(4, lap, true, now) }
  expect day.lines() == [("wing", :undecided, -300), ("wing", :accepted, 100)]
  expect day.found().best.setup == [6, 2]
}

// Traffic makes more wing look like a loss, so less wing is tried too, and the day is finished.
fn day_reversed_by_traffic(take wing_laps: Laps, less_wing_ms: LapMs) -> Day {
  var day = Day(Brief { ..sample_brief(), settings: [wing()] }, plenty, now)
  day.drive_evenly([90_000])
  day.drive(wing_laps + [Lap { time_ms: 99_000 }])
  day.drive_evenly([90_000, less_wing_ms, 90_000])
  expect day.step == :finish(:all_tested)
  day
}

test "a change that a mark leaves undecided is repeated, even after its reverse was rejected" {
  times_ms: List<LapMs> = [89_900, 89_700, 90_100, 89_900]
  var day = day_reversed_by_traffic(times_ms.map(time_ms => Lap { time_ms }), 90_200)
  day.mark_lap(2, 5, true, now)
  expect day.lines() == [("wing", :undecided, 100), ("wing", :rejected, -200)]
  expect day.step.aim()?.trial == wing_repeat

  day.drive_evenly([89_900, 90_000])
  expect day.found().best == Chain { links: [2], setup: [6], gain_ms: 100 }
}

test "a trial that a mark spoils is done again, even after its reverse made no difference" {
  var day = day_reversed_by_traffic(List.filled(2, Lap { time_ms: 89_700 }), 90_000)
  day.mark_lap(2, 3, true, now)
  expect day.lines() == [("wing", :rejected, 0)]
  expect day.step.aim()?.trial.adjustment == wing_repeat.adjustment

  day.drive_evenly([89_700, 90_000])
  expect day.found().best == Chain { links: [1], setup: [6], gain_ms: 300 }
}

// The wing is undecided, the bar is rejected and then so is the wing. The day is finished before
// the traffic in the wing's first run is marked.
fn day_with_wing_accepted_after_rejection() -> Day {
  var day = day_with_traffic(89_900, 90_200)
  day.drive_evenly([90_500, 90_000])
  expect day.step == :finish(:all_tested) and day.step_number == 14
  day.mark_lap(2, 5, true, now)
  day
}

test "a change that a late mark gets accepted isn't kept if it has since been rejected" {
  day = day_with_wing_accepted_after_rejection()
  expect day.lines()
    == [("wing", :accepted, 100), ("bar", :rejected, -200), ("wing", :rejected, -500)]
  expect day.found().best == Chain { links: [], setup: [5, 2], gain_ms: 0 }
  expect day.step == :finish(:all_tested) and day.step_number == 14
}

test "it's kept once that rejection leaves the report" {
  var day = day_with_wing_accepted_after_rejection()
  for lap in 1..=3 { day.mark_lap(6, lap, true, now) }
  expect day.lines() == [("wing", :accepted, 100), ("bar", :rejected, -200)]
  expect day.found().best == Chain { links: [0], setup: [6, 2], gain_ms: 100 }
  expect day.step is :change([6, 2], _) and day.step_number == 15
}

// ## Spoiling a whole run, and restoring it

fn Day.spoil(edit self, run: Int, at: Moment = now) {
  for lap in 1..=3 { @mark_lap(run, lap, true, at) }
}

fn Day.restore(edit self, run: Int, at: Moment = now) {
  for lap in 1..=3 { @mark_lap(run, lap, false, at) }
}

// Its first three laps are obstructed, as if by `spoil`.
fn blocked_laps(time_ms: LapMs) -> Laps {
  List.filled_by(5, i => Lap { time_ms, obstructed: i < 3 })
}

// The wing is undecided on runs 1 to 3, and run 4 is a trial of the bar.
fn day_with_open_bar_trial() -> Day {
  var day = new_day()
  day.drive_evenly([90_000])
  day.drive(List.filled(4, Lap { time_ms: 89_900 }) + [Lap { time_ms: 91_900 }])
  day.drive_evenly([90_000, 90_200])
  day
}

test "spoiling a trial that no line uses, or restoring it, leaves the report as it was" {
  var day = day_with_open_bar_trial()
  day.spoil(3)
  day.drive_evenly([90_000, 89_700, 90_000, 89_700, 89_100, 89_700])
  day.confirm_change(day.step_number, now)
  found = day.found()
  expect day.lines() == [("wing", :accepted, 300), ("bar", :accepted, 600)]
  expect day.compared_runs() == [[(5, 6, 7)], [(8, 9, 10)]]
  expect found.best == Chain { links: [0, 1], setup: [6, 3], gain_ms: 900 }

  for obstructed in [true, false] {
    for lap in 1..=3 {
      day.mark_lap(4, lap, obstructed, now)
      expect day.found() == found
      expect day.step == :finish(:all_tested) and day.step_number == 21
    }
  }
}

test "a comparison passes over a trial that was spoiled late only if it's of the same change" {
  var other = day_with_traffic(89_900, 89_400)
  for run in [3, 2] { other.spoil(run) }
  expect other.compared_runs().is_empty()

  var same = new_day()
  same.drive_evenly([90_000])
  same.drive(List.filled(4, Lap { time_ms: 89_400 }) + [Lap { time_ms: 90_700 }])
  same.drive_evenly([90_000, 89_400, 90_000])
  for run in [3, 2] { same.spoil(run) }
  expect same.compared_runs() == [[(1, 4, 5)]]
}

// Run 4 is the bar's trial, and the wing has run 2 or else is to be tried again.
test "no run is planned for a comparison that such a trial is in the way of" {
  var day = day_with_traffic(89_900, 90_200)
  for run in [5, 4, each(3, 2)] { day.spoil(run) }
  while day.step is :change(_, _) { day.confirm_change(day.step_number, now) }
  expect day.step.aim()?.purpose == :opening_baseline
}

// The wing's second line is accepted on run 7, which repeats the spoiled run 6.
fn day_with_wing_run_twice() -> Day {
  var day = day_with_open_bar_trial()
  day.drive_evenly([90_000])
  day.drive(blocked_laps(89_700))
  day.drive_evenly([89_700, 90_000])
  day
}

test "two lines stay apart when an earlier run stands in for the second one's trial" {
  is_restored_first = each(true, false)
  var day = day_with_wing_run_twice()
  if is_restored_first { day.mark_lap(6, 1, false, now) }
  day.spoil(4)
  day.drive_evenly([89_700, 89_100, 89_700])
  expect day.found().best.gain_ms == 900

  day.spoil(7)
  if not is_restored_first { day.mark_lap(6, 1, false, now) }
  lines = day.lines()
  expect lines == [("wing", :undecided, -300), ("wing", :accepted, 300), ("bar", :accepted, 600)]
  expect day.compared_runs() == [[(1, 2, 3)], [(5, 6, 8)], [(9, 10, 11)]]
  expect day.found().best == Chain { links: [1, 2], setup: [6, 3], gain_ms: 900 }

  day.restore(7)
  expect day.lines() == lines and day.compared_runs() == [[(1, 2, 3)], [(5, 7, 8)], [(9, 10, 11)]]
  day.restore(4)
  expect day.lines() == lines[..1] + [("bar", :rejected, -200)] + lines[1..]
  expect day.compared_runs() == [[(1, 2, 3)], [(3, 4, 5)], [(5, 7, 8)], [(9, 10, 11)]]
  expect day.found().best == Chain { links: [2, 3], setup: [6, 3], gain_ms: 900 }
}

// ## Pauses that add up

// Laps are listed at a second, and changes and any refuels at no time at all.
fn quick_day(refuels: Bool) -> Day {
  brief = new_day().progress.brief
  settings = brief.settings.map(setting => Setting { ..setting, change_minutes: 0 })
  refuel = if refuels { samples.refuel_brief(minutes: 0).refuel } else { none }
  Day(Brief { ..brief, lap_ms: 1_000, settings, refuel }, plenty, now)
}

test "spoiling the runs between two pauses doesn't let a comparison span both" {
  var day = quick_day(refuels: each(false, true))
  for (time_ms, minutes) in [(90_000, 0), (89_900, 16), (89_700, 16), (89_430, 32), (89_400, 32)] {
    day.drive(even_laps(time_ms), now + 1m * minutes)
  }

  found = day.found()
  expect day.lines() == [("wing", :rejected, -50), ("bar", :undecided, 120)]
  expect day.compared_runs() == [[(1, 2, 3)], [(3, 4, 5)]]
  for run in [2, 3] { day.spoil(run, now + 32m) }
  expect day.lines().is_empty()
  for run in [2, 3] { day.restore(run, now + 32m) }
  expect day.found() == found
}

test "a restored baseline run stands in only if it's within 30 idle minutes of the trial" {
  pauses_again = each(true, false)
  var day = quick_day(refuels: each(false, true))
  day.drive(blocked_laps(90_000))
  day.drive(even_laps(90_000), now + 16m)
  at = now + if pauses_again { 32m } else { 16m }
  for time_ms in [89_700, 90_000] { day.drive(even_laps(time_ms), at) }
  found = day.found()
  expect day.lines() == [("wing", :accepted, 300)] and day.compared_runs() == [[(2, 3, 4)]]

  day.restore(1, at)
  day.spoil(2, at)
  if pauses_again {
    expect day.lines().is_empty()
  } else {
    expect day.lines() == [("wing", :accepted, 300)] and day.compared_runs() == [[(1, 3, 4)]]
  }

  day.restore(2, at)
  expect day.found() == found
}

// Between run 1 and the trial, there's a change of 4 minutes and two runs of 10.5. On a day that
// refuels there are also refuels of 45 and 10, whatever the day's figures are by now.
test "the listed time for the change, the refuels and the laps isn't counted as idle" {
  (refuels, is_late) = (each(false, true), each(false, true))
  brief = if refuels { samples.refuel_brief(minutes: 45) } else { sample_brief() }
  var day = Day(brief, plenty, now)
  day.drive(blocked_laps(90_000))
  day.prepare()
  if refuels { day.set_load(Refuel { to_ml: 20_000, minutes: 10 }, now) }
  midway = now + if refuels { 70m } else { 25m }
  day.drive(even_laps(90_000), midway)
  day.prepare(midway)
  at = now + (if refuels { 110m } else { 55m }) + if is_late { 1ms } else { 0ms }
  for time_ms in [89_700, 90_000] { day.drive(even_laps(time_ms), at) }
  if refuels {
    day.set_load(Refuel { to_ml: 20_000, minutes: each(0, 1_440) }, at)
  }

  day.restore(1, at)
  day.spoil(2, at)
  expect day.compared_runs() == if is_late { [] } else { [[(1, 3, 4)]] }
}

test "a closing baseline run is held to the same 30 minutes" {
  second_pause = each(14m, 16m)
  var day = quick_day(refuels: each(false, true))
  day.drive_evenly([90_000, 89_700])
  day.drive(blocked_laps(90_000), now + 16m)
  day.prepare(now + 16m)
  day.restore(3, now + 16m)
  day.drive(even_laps(90_000), now + 16m + second_pause)
  day.spoil(3, now + 16m + second_pause)
  expect day.compared_runs() == if second_pause == 14m { [[(1, 2, 4)]] } else { [] }
}

// ## Any marks, on any day

// A run has three to five laps, so one mark can spoil it. Some laps meet traffic, which isn't
// always marked at once.
fn random_laps(edit rng: random.Rng, is_trial: Bool) -> Laps {
  pace_ms = if is_trial { 89_500 + 100 * rng.below(7) } else { 90_000 }
  List.filled_by(rng.between(3, 5), _ => {
    traffic_ms = if rng.below(7) == 0 { 100 * rng.below(20) } else { 0 }
    Lap { time_ms: pace_ms + traffic_ms, obstructed: traffic_ms > 0 and rng.below(2) == 0 }
  })
}

// Marks the slowest clean lap of a run, or takes back one of its marks.
fn Day.mark_at_random(edit self, edit rng: random.Rng, run: Size) {
  laps = @progress.runs[run].laps
  obstructed = rng.below(2) == 0
  lap = laps.find_max_by(it => (it.obstructed != obstructed, it.time_ms))
    else panic("a run has laps")
  @mark_lap(run + 1, lap + 1, obstructed, now)
}

// Calls `check` with the day before and after each mark, and the position of the marked run.
// Returns the days as they ended.
fn play_with_marks(seed: u64, check: fn(Day, Day, Size)) -> List<Day> {
  var rng = random.new(seed)
  settings = [wing(), bar(), Setting { ..wing(), name: "toe", max: 6, change_minutes: 30 }]
  List.filled_by(10, _ => {
    var day = Day(Brief { ..sample_brief(), settings }, plenty, now)
    for _ in 0..80 {
      match rng.below(20) {
        0 => day.record_stop(day.step_number, plenty, now, withdraw_run: true)
        1 => day.set_closing_time(now + if rng.below(2) == 0 { 50m } else { 8h }, now)
        2..=10 if not day.progress.runs.is_empty() => {
          before = copy day
          run = rng.below(day.progress.runs.size)
          day.mark_at_random(edit rng, run)
          check(before, day, run)
        }
        else => {
          while day.step is :change(_, _) and rng.below(5) > 0 {
            day.confirm_change(day.step_number, now)
          }

          if day.step is :run(_, aim) { day.drive(random_laps(edit rng, aim.purpose is :trial)) }
        }
      }
    }

    day
  })
}

fn Change.rests_on(self, run: Size) -> Bool {
  @comparisons.any(it => [it.before, it.trial, it.after].has(run))
}

fn Change.is_same_as(self, other: Change) -> Bool {
  @baseline == other.baseline and @tried == other.tried
}

// Finds the lines that a line of an earlier report has become.
fn Findings.successors(self, line: Change) -> List<Change> {
  first = line.comparisons[0].before
  last = line.comparisons[line.comparisons.size - 1].after
  @changes.filter(
    it => it.is_same_as(line) and it.comparisons.any(each => first < each.trial < last)
  )
}

// The lines of `before` that the mark neither spoiled nor took the ground from under.
fn lines_that_must_stay(before: Findings, after: Day, run: Size) -> List<Change> {
  is_now = after.found()
  var staying = List<Change>()
  for i, line in before.changes {
    if line.rests_on(run) and not after.progress.runs[run].is_usable() { continue }
    grounds = before.changes[..i].filter(it => {
      it.worth.verdict is :accepted and it.tried == line.baseline
    })

    is_firm = grounds.is_empty() or grounds.any(ground => {
      is_now.successors(ground).any(it => it.worth.verdict is :accepted)
    })

    if is_firm { staying.push(line) }
  }

  staying
}

test "a mark removes a change only by spoiling its run or overturning what it's on top of" (
  seed: u64,
) {
  _ = play_with_marks(seed, (before, after, run) => {
    is_now = after.found()
    for line in lines_that_must_stay(before.found(), after, run) {
      expect not is_now.successors(line).is_empty()
    }
  })
}

test "a mark that spoils or restores no run leaves the other changes as they were" (seed: u64) {
  _ = play_with_marks(seed, (before, after, run) => {
    if before.progress.runs[run].is_usable() != after.progress.runs[run].is_usable() { return }
    (was, is_now) = (before.found(), after.found())
    for line in lines_that_must_stay(was, after, run) {
      if was.changes.any(it => it.is_same_as(line) and it.rests_on(run)) {
        expect not is_now.successors(line).is_empty()
      } else {
        expect is_now.successors(line) == [line]
      }
    }
  })
}

test "marking a trial alters no other change, and removes one only with what it's on top of" (
  seed: u64,
) {
  _ = play_with_marks(seed, (before, after, run) => {
    marked = before.progress.runs[run]
    if marked.trial is none { return }
    (was, is_now) = (before.found(), after.found())
    others = was.changes.filter(it => not it.is_of(marked.baseline(), marked.setup))
    for line in others {
      expect is_now.changes.has(line)
        or (is_now.successors(line).is_empty()
          and not lines_that_must_stay(was, after, run).has(line))
    }

    // A line is new only if it's on top of the marked change, which the mark may have got accepted.
    var on_top: List<setup.Setup> = [marked.setup]
    for line in is_now.changes {
      if on_top.has(line.baseline) {
        on_top.push(line.tried)
      } else if not line.is_of(marked.baseline(), marked.setup) {
        expect others.has(line)
      }
    }
  })
}

fn Change.shares_a_trial_with(self, other: Change) -> Bool {
  @comparisons.any(one => other.comparisons.any(it => it.trial == one.trial))
}

test "a mark never merges two lines, and only splits one by getting its first part accepted" (
  seed: u64,
) {
  _ = play_with_marks(seed, (before, after, _) => {
    (was, is_now) = (before.found(), after.found())
    for line in is_now.changes {
      expect was.changes.count(it => it.shares_a_trial_with(line)) <= 1
    }

    for line in was.changes {
      parts = is_now.changes.filter(it => it.shares_a_trial_with(line))
      if parts.size > 1 {
        expect parts[0].worth.verdict is :accepted
        expect after.progress.runs.any(
          run => run.trial is not none and run.baseline() == line.tried
        )
      }
    }
  })
}

// Plays on from two changes that share a baseline, so that they soon have several lines. Whole runs
// are spoiled and restored, and many are spoiled from the start, so that trials are run again.
// Returns each day's reports, one after every run, spoiling and restoring.
fn reports_while_spoiling(seed: u64) -> List<List<Findings>> {
  var rng = random.new(seed)
  List.filled_by(100, _ => {
    var day = day_with_traffic(89_900, 90_200), reports = List<Findings>()
    for _ in 0..60 {
      if rng.below(3) > 0 {
        run = rng.between(1, day.progress.runs.size)
        if rng.below(3) == 0 { day.spoil(run) } else { day.restore(run) }
      } else {
        while day.step is :change(_, _) { day.confirm_change(day.step_number, now) }
        if day.step is not :run(_, _) { continue }
        time_ms = 89_800 + 100 * rng.below(4)
        day.drive(if rng.below(2) == 0 { blocked_laps(time_ms) } else { even_laps(time_ms) })
      }

      reports.push(day.found())
    }

    reports
  })
}

// The position of the line that has that trial.
fn Findings.line_with(self, trial: Size) -> Size? {
  @changes.find_where(line => line.comparisons.any(it => it.trial == trial))
}

// Whether a line of the `next` report has one of this line's trials, or a run that stands in for
// one.
fn Change.lives_on_in(self, line: Change, next: Findings) -> Bool {
  @is_same_as(line) and @comparisons.any(was => line.comparisons.any(it => {
    it.trial == was.trial
      or (was.before < it.trial < was.after and next.line_with(was.trial) is none)
  }))
}

test "no mark merges two lines, whichever runs stand in for their trials" (seed: u64) {
  for reports in reports_while_spoiling(seed) {
    for i in 1..reports.size {
      (was, is_now) = (reports[i - 1], reports[i])
      for line in is_now.changes {
        expect was.changes.count(it => it.lives_on_in(line, is_now)) <= 1
      }
    }
  }
}

// Pairs of trials of one change that are on different lines.
fn Findings.trials_apart(self) -> List<(Size, Size)> {
  var pairs = List<(Size, Size)>()
  for at, line in @changes {
    for later in @changes[at + 1..].filter(it => it.is_same_as(line)) {
      for one in line.comparisons {
        for other in later.comparisons { pairs.push((one.trial, other.trial)) }
      }
    }
  }

  pairs
}

test "trials that were once on different lines never share one, whatever is marked meanwhile" (
  seed: u64,
) {
  for reports in reports_while_spoiling(seed) {
    var apart = Set<(Size, Size)>()
    for report in reports {
      apart.extend(report.trials_apart())
      for (one, other) in apart {
        expect report.line_with(one) is none or report.line_with(one) != report.line_with(other)
      }
    }
  }
}

// The runs that came before and after each stop or lunch are counted here, with no use of stints.
test "however laps are marked, no comparison spans a stop or a long pause" (seed: u64) {
  var rng = random.new(seed)
  for _ in 0..20 {
    var day = Day(Brief { ..sample_brief(), closes_at: now + 100h }, plenty, now)
    var at = now, breaks = List<Size>()
    for _ in 0..60 {
      run_count = day.progress.runs.size
      match rng.below(20) {
        0 => {
          day.record_stop(day.step_number, plenty, at, withdraw_run: true)
          breaks.push(run_count)
        }
        1..=2 => {
          at += 90m
          breaks.push(run_count)
        }
        3..=11 if run_count > 0 => {
          run_number = max(run_count - rng.below(4), 1)
          day.mark_lap(run_number, rng.between(1, 3), rng.below(3) == 0, at)
        }
        else => {
          while day.step is :change(_, _) { day.confirm_change(day.step_number, at) }
          if day.step is :run(_, aim) {
            day.record_run(day.step_number, random_laps(edit rng, aim.purpose is :trial), at)
          }
        }
      }

      for it in day.found().changes.flat_map(change => change.comparisons) {
        expect not breaks.any(first_after => it.before < first_after <= it.after)
      }
    }
  }
}

// The crew takes just the listed time over each step, and stands idle in between. That time is
// added up here as it passes. The refuel's minutes change now and then.
test "however laps are marked, a trial is within 30 idle minutes of its baseline runs" (seed: u64) {
  brief = each(sample_brief(), samples.refuel_brief())
  var rng = random.new(seed)
  for _ in 0..10 {
    var day = Day(Brief { ..brief, closes_at: now + 100h }, plenty, now)
    var at = now, idle = 0m, idle_by_run = List<Duration>()
    for _ in 0..100 {
      run_count = day.progress.runs.size
      match rng.below(10) {
        0 if brief.refuel is some(load) =>
          day.set_load(Refuel { ..load, minutes: rng.below(40) }, at)
        1..=4 if run_count > 0 => {
          run = max(run_count - rng.below(5), 1)
          if rng.below(2) == 0 { day.spoil(run, at) } else { day.restore(run, at) }
        }
        else => match copy day.step {
          :change(wanted, _) => {
            at += 1m * brief.change_minutes(day.progress.car, wanted)
            day.confirm_change(day.step_number, at)
          }
          :refuel(_) => {
            at += 1m * day.planned_refuel().minutes
            day.confirm_refuel(day.step_number, at)
          }
          :run(_, _) => {
            pause = 1m * rng.below(25)
            idle += pause
            at += pause + 7 * 90s
            idle_by_run.push(idle)
            day.drive(if rng.below(3) == 0 { blocked_laps(90_000) } else { even_laps(90_000) }, at)
          }
          :stop => day.record_stop(day.step_number, plenty, at)
          :finish(_) => {}
        }
      }

      for it in day.found().changes.flat_map(change => change.comparisons) {
        expect idle_by_run[it.trial] - idle_by_run[it.before] <= 30m
        expect idle_by_run[it.after] - idle_by_run[it.trial] <= 30m
      }
    }
  }
}

// Follows every step, with all the time that it takes and no trial any faster.
fn played_to_end(take day: Day) -> Day {
  day.set_closing_time(now + 8h, now)
  for _ in 0..300 {
    match copy day.step {
      :change(_, _) => day.confirm_change(day.step_number, now)
      :refuel(_) => panic("this day doesn't refuel")
      :run(_, _) => day.drive_evenly([90_000])
      :stop => day.record_stop(day.step_number, plenty, now)
      :finish(_) => break
    }
  }

  day
}

test "after any marks, a day ends on its best setup with each lost gain tried again" (seed: u64) {
  days = play_with_marks(seed, (_, _, _) => {})
  for marked in days {
    day = played_to_end(marked)
    found = day.found()
    expect day.step == :finish(:all_tested) and day.progress.car == found.best.setup
    for at, line in found.changes {
      applies = line.adjustment.from == found.best.setup[line.adjustment.setting]
      if line.worth.verdict is :accepted and not found.is_kept(at) and applies {
        expect found.changes[at + 1..].any(later => later.adjustment == line.adjustment)
      }
    }
  }
}

// What the report last said of a step from the best setup's value, if that step has a line.
fn Findings.last_word(self, setting: Size, direction: Direction) -> Worth? {
  @changes.last_where(line => {
    line.adjustment.setting == setting
      and line.adjustment.from == @best.setup[setting]
      and line.adjustment.direction() == direction
  })?.worth
}

// Each of these settings is tried upward first, and downward if that's a loss. One that has moved
// goes on the same way.
test "after any marks, all_tested leaves no step undecided, and none that's due untried" (
  seed: u64,
) {
  days = play_with_marks(seed, (_, _, _) => {})
  for marked in days {
    day = played_to_end(marked)
    found = day.found()
    expect day.step == :finish(:all_tested)
    for at, setting in day.progress.brief.settings {
      value = found.best.setup[at]
      onward: Direction = if value < setting.value { :down } else { :up }
      (ahead, behind) = (found.last_word(at, onward), found.last_word(at, onward.opposite()))
      expect ahead?.verdict != :undecided and behind?.verdict != :undecided
      if setting.stepped(value, onward) is not none { expect ahead is not none }

      is_first_loss = value == setting.value and (ahead?.gain_ms else 0) <= -50
      if is_first_loss and setting.stepped(value, :down) is not none { expect behind is not none }
    }
  }
}
