// What marking a lap afterward, or taking a mark back, does to the report and the rest of the day.
import random
import ./brief { Brief, LapMs }
import ./chains { Chain }
import ./day { Day }
import ./driving {
  compared_runs, drive, drive_evenly, even_laps, findings_of, follow_step, lines_of, make_changes,
  now, random_laps, restore, spoil, spoiled_laps, uneven_laps,
}
import ./lines { Line }
import ./runs { Lap, Laps, Trial }
import ./samples { bar, plenty, sample_brief, wing, wing_and_bar_day, wing_day }
import ./setup { Adjustment, Direction, Setting }
import ./verdict { Worth }

// ## Marks that change a verdict

// The wing's last lap meets traffic, which leaves it undecided, and then the bar is compared.
fn day_with_traffic(wing_ms: LapMs, bar_ms: LapMs) -> Day {
  var day = wing_and_bar_day()
  drive_evenly(edit day, [90_000])
  drive(edit day, uneven_laps(wing_ms))
  drive_evenly(edit day, [90_000, bar_ms, 90_000])
  day
}

fn day_with_late_mark(wing_ms: LapMs = 89_900, bar_ms: LapMs = 89_400) -> Day {
  var day = day_with_traffic(wing_ms, bar_ms)
  day.mark_lap(2, 5, true, now)
  day
}

test "a change that a late mark gets accepted doesn't displace a larger gain after it" {
  day = day_with_late_mark()
  expect lines_of(day) == [("wing", :accepted, 100), ("bar", :accepted, 600)]
  expect findings_of(day).best == Chain { links: [1], setup: [5, 3], gain_ms: 600 }
}

test "taking back the mark that got a change accepted leaves a later change kept" {
  var day = day_with_late_mark()
  day.mark_lap(2, 5, false, now)
  expect lines_of(day) == [("wing", :undecided, -300), ("bar", :accepted, 600)]
  expect findings_of(day).lines[0].worth.margin_ms == 707
  expect findings_of(day).best == Chain { links: [1], setup: [5, 3], gain_ms: 600 }
}

test "the larger of two gains on one baseline is kept, or on a tie the later" {
  larger = day_with_late_mark(wing_ms: 89_200)
  expect lines_of(larger) == [("wing", :accepted, 800), ("bar", :accepted, 600)]
  expect findings_of(larger).best == Chain { links: [0], setup: [6, 2], gain_ms: 800 }

  tie = day_with_late_mark(wing_ms: 89_400)
  expect lines_of(tie) == [("wing", :accepted, 600), ("bar", :accepted, 600)]
  expect findings_of(tie).best == Chain { links: [1], setup: [5, 3], gain_ms: 600 }
}

const wing_repeat = Trial {
  decision: :repeat,
  adjustment: Adjustment { setting: 0, from: 5, to: 6 },
}

const bar_repeat = Trial {
  decision: :repeat,
  adjustment: Adjustment { setting: 1, from: 2, to: 3 },
}

test "an accepted change that isn't kept is tried again on the best setup" {
  var day = day_with_late_mark()
  earlier = findings_of(day).lines
  drive_evenly(edit day, [89_400, 89_300, 89_400])
  expect day.progress.runs[5..].map(run => (copy run.setup, run.trial))
    == [([5, 3], none), ([6, 3], wing_repeat), ([5, 3], none)]
  expect findings_of(day).lines[..2] == earlier and lines_of(day)[2..] == [("wing", :accepted, 100)]
  expect findings_of(day).best == Chain { links: [1, 2], setup: [6, 3], gain_ms: 700 }

  var other = day_with_late_mark(wing_ms: 89_200)
  make_changes(edit other)
  drive_evenly(edit other, [89_200, 88_600])
  expect other.progress.runs[5..].map(run => (copy run.setup, run.trial))
    == [([6, 2], none), ([6, 3], bar_repeat)]
}

test "a rejected change stays listed when the one before it is accepted late" {
  day = day_with_late_mark(bar_ms: 90_200)
  expect lines_of(day) == [("wing", :accepted, 100), ("bar", :rejected, -200)]
  expect findings_of(day).best == Chain { links: [0], setup: [6, 2], gain_ms: 100 }
}

test "a change leaves the report with the acceptance that it was tested on top of" {
  var day = wing_and_bar_day()
  drive_evenly(edit day, [90_000, 89_900, 90_000, 89_900, 89_300, 89_900])
  expect findings_of(day).best == Chain { links: [0, 1], setup: [6, 3], gain_ms: 700 }

  spoil(edit day, 2)
  expect findings_of(day) == Findings { lines: [], best: Chain { setup: [5, 2] } }

  // It stays out when the wing is accepted afresh, and is back if the first acceptance is.
  make_changes(edit day)
  drive_evenly(edit day, [90_000, 89_800, 90_000])
  expect lines_of(day) == [("wing", :accepted, 200)]
  day.mark_lap(2, 3, false, now)
  expect lines_of(day)
    == [("wing", :accepted, 100), ("bar", :accepted, 600), ("wing", :accepted, 200)]
  expect findings_of(day).best == Chain { links: [0, 1], setup: [6, 3], gain_ms: 700 }
}

test "the repeat of a change that a mark left undecided adds to its line, unless that's undone" {
  var day = wing_and_bar_day()
  drive_evenly(edit day, [90_000])
  drive(edit day, even_laps(89_400, 4) + [Lap { time_ms: 90_700, obstructed: true }])
  drive_evenly(edit day, [90_000, 89_400, 89_000, 89_400])
  day.mark_lap(2, 5, false, now)
  expect lines_of(day) == [("wing", :undecided, 340)]
  make_changes(edit day)
  drive_evenly(edit day, [90_000, 89_400, 90_000])
  expect findings_of(day).lines.map(line => line.comparisons.size) == [2]

  day.mark_lap(2, 5, true, now)
  expect lines_of(day)
    == [("wing", :accepted, 600), ("bar", :accepted, 400), ("wing", :accepted, 600)]
  day.mark_lap(2, 5, false, now)
  expect lines_of(day) == [("wing", :undecided, 340), ("wing", :accepted, 600)]
}

// Traffic makes more wing look like a loss, so less wing is tried too, and the day is finished.
fn day_reversed_by_traffic(take wing_laps: Laps, less_wing_ms: LapMs) -> Day {
  var day = Day(Brief { ..sample_brief(), settings: [wing()] }, plenty, now)
  drive_evenly(edit day, [90_000])
  drive(edit day, wing_laps + [Lap { time_ms: 99_000 }])
  drive_evenly(edit day, [90_000, less_wing_ms, 90_000])
  expect day.step == :finish(:all_tested)
  day
}

test "a change that a mark leaves undecided is repeated, even after its reverse was rejected" {
  times_ms: List<LapMs> = [89_900, 89_700, 90_100, 89_900]
  var day = day_reversed_by_traffic(times_ms.map(time_ms => Lap { time_ms }), 90_200)
  day.mark_lap(2, 5, true, now)
  expect lines_of(day) == [("wing", :undecided, 100), ("wing", :rejected, -200)]
  expect day.step.aim()?.trial == wing_repeat

  drive_evenly(edit day, [89_900, 90_000])
  expect findings_of(day).best == Chain { links: [2], setup: [6], gain_ms: 100 }
}

test "a trial that a mark spoils is done again, even after its reverse made no difference" {
  var day = day_reversed_by_traffic(even_laps(89_700, 2), 90_000)
  day.mark_lap(2, 3, true, now)
  expect lines_of(day) == [("wing", :rejected, 0)]
  expect day.step.aim()?.trial.adjustment == wing_repeat.adjustment

  drive_evenly(edit day, [89_700, 90_000])
  expect findings_of(day).best == Chain { links: [1], setup: [6], gain_ms: 300 }
}

// The wing is undecided, the bar is rejected and then so is the wing. The day is finished before
// the traffic in the wing's first run is marked.
fn day_with_wing_accepted_after_rejection() -> Day {
  var day = day_with_traffic(89_900, 90_200)
  drive_evenly(edit day, [90_500, 90_000])
  expect day.step == :finish(:all_tested) and day.step_number == 14
  day.mark_lap(2, 5, true, now)
  day
}

test "a change that a late mark gets accepted isn't kept if it has since been rejected" {
  day = day_with_wing_accepted_after_rejection()
  expect lines_of(day)
    == [("wing", :accepted, 100), ("bar", :rejected, -200), ("wing", :rejected, -500)]
  expect findings_of(day).best == Chain { links: [], setup: [5, 2], gain_ms: 0 }
  expect day.step == :finish(:all_tested) and day.step_number == 14
}

test "an accepted change is kept once the line that rejected it leaves the report" {
  var day = day_with_wing_accepted_after_rejection()
  spoil(edit day, 6)
  expect lines_of(day) == [("wing", :accepted, 100), ("bar", :rejected, -200)]
  expect findings_of(day).best == Chain { links: [0], setup: [6, 2], gain_ms: 100 }
  expect day.step is :change([6, 2], _) and day.step_number == 15
}

// ## Spoiling a whole run, and restoring it

test "a trial that was run again stands when the spoiled run is restored" {
  var day = wing_and_bar_day()
  drive_evenly(edit day, [90_000])
  drive(edit day, spoiled_laps(89_900))
  drive_evenly(edit day, [89_800, 90_000])
  day.mark_lap(2, 3, false, now)
  expect lines_of(day) == [("wing", :accepted, 200)] and compared_runs(day) == [[(1, 3, 4)]]
  expect findings_of(day).best == Chain { links: [0], setup: [6, 2], gain_ms: 200 }
}

test "a trial that was run again is still closed if the spoiled run is restored first" {
  var day = wing_and_bar_day()
  drive_evenly(edit day, [90_000])
  drive(edit day, spoiled_laps(89_900))
  drive_evenly(edit day, [89_800])
  day.mark_lap(2, 3, false, now)
  day.confirm_change(day.step_number, now)
  expect day.step.aim()?.purpose == :closing_baseline
  drive_evenly(edit day, [90_000])
  expect compared_runs(day) == [[(1, 3, 4)]]
}

test "of two restored runs of one trial, only the later is compared" {
  var day = wing_and_bar_day()
  drive_evenly(edit day, [90_000])
  drive(edit day, spoiled_laps(89_900))
  drive_evenly(edit day, [89_800, 90_000])
  for lap in 3..=5 { day.mark_lap(3, lap, true, now) }
  day.mark_lap(2, 3, false, now)
  expect compared_runs(day) == [[(1, 2, 4)]]
  day.mark_lap(3, 3, false, now)
  expect compared_runs(day) == [[(1, 3, 4)]]
}

test "a comparison stands when a run of another change inside it is restored" {
  var day = wing_and_bar_day()
  drive_evenly(edit day, [90_000, 90_100])
  day.confirm_change(day.step_number, now)
  spoil(edit day, 2)
  drive_evenly(edit day, [90_000])
  day.mark_lap(2, 1, false, now)
  day.confirm_change(day.step_number, now)
  day.confirm_change(day.step_number, now)
  drive_evenly(edit day, [89_400, 90_000])
  expect compared_runs(day) == [[(1, 2, 3)], [(3, 4, 5)]]
  spoil(edit day, 3)
  for obstructed in [true, false] {
    day.mark_lap(2, 1, obstructed, now)
    expect compared_runs(day) == [[(1, 4, 5)]]
  }
}

test "two lines of one change stay apart when the change between them is spoiled" {
  var day = day_with_traffic(89_900, 90_200)
  drive_evenly(edit day, [89_900, 90_000])
  expect lines_of(day)
    == [("wing", :undecided, -300), ("bar", :rejected, -200), ("wing", :accepted, 100)]

  spoil(edit day, 4)
  expect lines_of(day) == [("wing", :undecided, -300), ("wing", :accepted, 100)]
  expect findings_of(day).best.setup == [6, 2]
}

// The wing is undecided on runs 1 to 3, and run 4 is a trial of the bar.
fn day_with_open_bar_trial() -> Day {
  var day = wing_and_bar_day()
  drive_evenly(edit day, [90_000])
  drive(edit day, uneven_laps())
  drive_evenly(edit day, [90_000, 90_200])
  day
}

test "spoiling a trial that no line uses, or restoring it, leaves the report as it was" {
  var day = day_with_open_bar_trial()
  spoil(edit day, 3)
  drive_evenly(edit day, [90_000, 89_700, 90_000, 89_700, 89_100, 89_700])
  day.confirm_change(day.step_number, now)
  found = findings_of(day)
  expect lines_of(day) == [("wing", :accepted, 300), ("bar", :accepted, 600)]
  expect compared_runs(day) == [[(5, 6, 7)], [(8, 9, 10)]]
  expect found.best == Chain { links: [0, 1], setup: [6, 3], gain_ms: 900 }

  for obstructed in [true, false] {
    for lap in 1..=3 {
      day.mark_lap(4, lap, obstructed, now)
      expect findings_of(day) == found
      expect day.step == :finish(:all_tested) and day.step_number == 21
    }
  }
}

test "a comparison passes over a trial that was spoiled late only if it's of the same change" {
  var other = day_with_traffic(89_900, 89_400)
  for run in [3, 2] { spoil(edit other, run) }
  expect compared_runs(other).is_empty()

  var same = wing_and_bar_day()
  drive_evenly(edit same, [90_000])
  drive(edit same, uneven_laps(89_400, last_ms: 90_700))
  drive_evenly(edit same, [90_000, 89_400, 90_000])
  for run in [3, 2] { spoil(edit same, run) }
  expect compared_runs(same) == [[(1, 4, 5)]]
}

// README.md gives this as a limit.
test "spoiling an unused trial can overturn a line of its own change, even if it's then restored" {
  var day = wing_day()
  for laps in [even_laps(90_000), uneven_laps(), even_laps(90_000), even_laps(89_700)] {
    drive(edit day, laps)
  }

  spoil(edit day, 3)
  drive_evenly(edit day, [90_000, 89_700, 90_000])
  expect lines_of(day) == [("wing", :accepted, 300)] and compared_runs(day) == [[(5, 6, 7)]]

  spoil(edit day, 4)
  overturned = findings_of(day)
  expect lines_of(day) == [("wing", :undecided, 0)] and overturned.best.gain_ms == 0
  expect compared_runs(day) == [[(1, 2, 5), (5, 6, 7)]]
  restore(edit day, 4)
  expect findings_of(day) == overturned
}

// Run 4 is the bar's trial, and the wing has run 2 or else is to be tried again.
test "no run is planned for a comparison that a trial spoiled late is in the way of" {
  var day = day_with_traffic(89_900, 90_200)
  for run in [5, 4, each(3, 2)] { spoil(edit day, run) }
  make_changes(edit day)
  expect day.step.aim()?.purpose == :opening_baseline
}

// The wing's second line is accepted on run 7, which repeats the spoiled run 6.
fn day_with_wing_run_twice() -> Day {
  var day = day_with_open_bar_trial()
  drive_evenly(edit day, [90_000])
  drive(edit day, spoiled_laps(89_700))
  drive_evenly(edit day, [89_700, 90_000])
  day
}

test "two lines stay apart when an earlier run stands in for the second one's trial" {
  is_restored_first = each(true, false)
  var day = day_with_wing_run_twice()
  if is_restored_first { day.mark_lap(6, 1, false, now) }
  spoil(edit day, 4)
  drive_evenly(edit day, [89_700, 89_100, 89_700])
  expect findings_of(day).best.gain_ms == 900

  spoil(edit day, 7)
  if not is_restored_first { day.mark_lap(6, 1, false, now) }
  lines = lines_of(day)
  expect lines == [("wing", :undecided, -300), ("wing", :accepted, 300), ("bar", :accepted, 600)]
  expect compared_runs(day) == [[(1, 2, 3)], [(5, 6, 8)], [(9, 10, 11)]]
  expect findings_of(day).best == Chain { links: [1, 2], setup: [6, 3], gain_ms: 900 }

  restore(edit day, 7)
  expect lines_of(day) == lines and compared_runs(day) == [[(1, 2, 3)], [(5, 7, 8)], [(9, 10, 11)]]
  restore(edit day, 4)
  expect lines_of(day) == lines[..1] + [("bar", :rejected, -200)] + lines[1..]
  expect compared_runs(day) == [[(1, 2, 3)], [(3, 4, 5)], [(5, 7, 8)], [(9, 10, 11)]]
  expect findings_of(day).best == Chain { links: [2, 3], setup: [6, 3], gain_ms: 900 }
}

// ## Any marks, on any day

// Marks the slowest clean lap of a run, or takes back one of its marks.
fn Day.mark_at_random(edit self, edit rng: random.Rng, run: Size) {
  laps = @progress.runs[run].laps
  obstructed = rng.below(2) == 0
  lap = laps.find_max_by(it => (it.obstructed != obstructed, it.time_ms))
    else panic("a run has laps")
  @mark_lap(run + 1, lap + 1, obstructed, now)
}

// Calls `check` with the day before and after each mark, and the position of the marked run.
// Returns the days as they ended.
fn play_with_marks(seed: u64, check: fn(Day, Day, Size)) -> List<Day> {
  var rng = random.new(seed)
  settings = [wing(), bar(), Setting { ..wing(), name: "toe", max: 6, change_minutes: 30 }]
  List.filled_by(10, _ => {
    var day = Day(Brief { ..sample_brief(), settings }, plenty, now)
    for _ in 0..80 {
      match rng.below(20) {
        0 => day.record_stop(day.step_number, plenty, now, withdraw_run: true)
        1 => day.set_closing_time(now + if rng.below(2) == 0 { 50m } else { 8h }, now)
        2..=10 if not day.progress.runs.is_empty() => {
          before = copy day
          run = rng.below(day.progress.runs.size)
          day.mark_at_random(edit rng, run)
          check(before, day, run)
        }
        else => {
          while day.step is :change(_, _) and rng.below(5) > 0 {
            day.confirm_change(day.step_number, now)
          }

          if day.step is :run(_, aim) {
            drive(edit day, random_laps(edit rng, aim.purpose is :trial))
          }
        }
      }
    }

    day
  })
}

fn Line.rests_on(self, run: Size) -> Bool {
  @comparisons.any(it => [it.before, it.trial, it.after].has(run))
}

fn Line.is_same_as(self, other: Line) -> Bool {
  @baseline == other.baseline and @tried == other.tried
}

// Finds the lines that a line of an earlier report has become.
fn Findings.successors(self, line: Line) -> List<Line> {
  first = line.comparisons[0].before
  last = line.comparisons[line.comparisons.size - 1].after
  @lines.filter(it => it.is_same_as(line) and it.comparisons.any(each => first < each.trial < last))
}

// The lines of `before` that the mark neither spoiled nor took the ground from under.
fn lines_that_must_stay(before: Findings, after: Day, run: Size) -> List<Line> {
  is_now = findings_of(after)
  var staying = List<Line>()
  for i, line in before.lines {
    if line.rests_on(run) and not after.progress.runs[run].is_usable() { continue }
    grounds = before.lines[..i].filter(it => {
      it.worth.verdict is :accepted and it.tried == line.baseline
    })

    is_firm = grounds.is_empty() or grounds.any(ground => {
      is_now.successors(ground).any(it => it.worth.verdict is :accepted)
    })

    if is_firm { staying.push(line) }
  }

  staying
}

test "a mark removes a change only by spoiling its run or overturning what it's on top of" (
  seed: u64,
) {
  _ = play_with_marks(seed, (before, after, run) => {
    is_now = findings_of(after)
    for line in lines_that_must_stay(findings_of(before), after, run) {
      expect not is_now.successors(line).is_empty()
    }
  })
}

test "a mark that spoils or restores no run leaves the other changes as they were" (seed: u64) {
  _ = play_with_marks(seed, (before, after, run) => {
    if before.progress.runs[run].is_usable() != after.progress.runs[run].is_usable() { return }
    (was, is_now) = (findings_of(before), findings_of(after))
    for line in lines_that_must_stay(was, after, run) {
      if was.lines.any(it => it.is_same_as(line) and it.rests_on(run)) {
        expect not is_now.successors(line).is_empty()
      } else {
        expect is_now.successors(line) == [line]
      }
    }
  })
}

test "marking a trial alters no other change, and removes one only with what it's on top of" (
  seed: u64,
) {
  _ = play_with_marks(seed, (before, after, run) => {
    marked = before.progress.runs[run]
    if marked.trial is none { return }
    (was, is_now) = (findings_of(before), findings_of(after))
    others = was.lines.filter(it => not it.is_of(marked.baseline(), marked.setup))
    for line in others {
      expect is_now.lines.has(line)
        or (is_now.successors(line).is_empty()
          and not lines_that_must_stay(was, after, run).has(line))
    }

    // A line is new only if it's on top of the marked change, which the mark may have got accepted.
    var on_top: List<setup.Setup> = [marked.setup]
    for line in is_now.lines {
      if on_top.has(line.baseline) {
        on_top.push(line.tried)
      } else if not line.is_of(marked.baseline(), marked.setup) {
        expect others.has(line)
      }
    }
  })
}

fn Line.shares_a_trial_with(self, other: Line) -> Bool {
  @comparisons.any(one => other.comparisons.any(it => it.trial == one.trial))
}

test "a mark never merges two lines, and only splits one by getting its first part accepted" (
  seed: u64,
) {
  _ = play_with_marks(seed, (before, after, _) => {
    (was, is_now) = (findings_of(before), findings_of(after))
    for line in is_now.lines {
      expect was.lines.count(it => it.shares_a_trial_with(line)) <= 1
    }

    for line in was.lines {
      parts = is_now.lines.filter(it => it.shares_a_trial_with(line))
      if parts.size > 1 {
        expect parts[0].worth.verdict is :accepted
        expect after.progress.runs.any(
          run => run.trial is not none and run.baseline() == line.tried
        )
      }
    }
  })
}

// Plays on from two changes that share a baseline, so that they soon have several lines. Whole runs
// are spoiled and restored, and many are spoiled from the start, so that trials are run again.
// Returns each day's reports, one after every run, spoiling and restoring.
fn reports_while_spoiling(seed: u64) -> List<List<Findings>> {
  var rng = random.new(seed)
  List.filled_by(100, _ => {
    var day = day_with_traffic(89_900, 90_200), reports = List<Findings>()
    for _ in 0..60 {
      if rng.below(3) > 0 {
        run = rng.between(1, day.progress.runs.size)
        if rng.below(3) == 0 { spoil(edit day, run) } else { restore(edit day, run) }
      } else {
        make_changes(edit day)
        if day.step is not :run(_, _) { continue }
        time_ms = 89_800 + 100 * rng.below(4)
        drive(edit day, if rng.below(2) == 0 { spoiled_laps(time_ms) } else { even_laps(time_ms) })
      }

      reports.push(findings_of(day))
    }

    reports
  })
}

// The position of the line that has that trial.
fn Findings.line_with(self, trial: Size) -> Size? {
  @lines.find_where(line => line.comparisons.any(it => it.trial == trial))
}

// Whether a line of the `next` report has one of this line's trials, or a run that stands in for
// one.
fn Line.lives_on_in(self, line: Line, next: Findings) -> Bool {
  @is_same_as(line) and @comparisons.any(was => line.comparisons.any(it => {
    it.trial == was.trial
      or (was.before < it.trial < was.after and next.line_with(was.trial) is none)
  }))
}

test "no mark merges two lines, whichever runs stand in for their trials" (seed: u64) {
  for reports in reports_while_spoiling(seed) {
    for i in 1..reports.size {
      (was, is_now) = (reports[i - 1], reports[i])
      for line in is_now.lines {
        expect was.lines.count(it => it.lives_on_in(line, is_now)) <= 1
      }
    }
  }
}

// Pairs of trials of one change that are on different lines.
fn Findings.trials_apart(self) -> List<(Size, Size)> {
  var pairs = List<(Size, Size)>()
  for at, line in @lines {
    for later in @lines[at + 1..].filter(it => it.is_same_as(line)) {
      for one in line.comparisons {
        for other in later.comparisons { pairs.push((one.trial, other.trial)) }
      }
    }
  }

  pairs
}

test "trials that were once on different lines never share one, whatever is marked meanwhile" (
  seed: u64,
) {
  for reports in reports_while_spoiling(seed) {
    var apart = Set<(Size, Size)>()
    for report in reports {
      apart.extend(report.trials_apart())
      for (one, other) in apart {
        expect report.line_with(one) is none or report.line_with(one) != report.line_with(other)
      }
    }
  }
}

// Follows every step, with all the time that it takes and no trial any faster.
fn played_to_end(take day: Day) -> Day {
  day.set_closing_time(now + 8h, now)
  for _ in 0..300 {
    expect day.step is not :refuel(_, _)
    follow_step(edit day, laps: even_laps(90_000), supplies: plenty)
  }

  day
}

test "after any marks, a day ends on its best setup with each lost gain tried again" (seed: u64) {
  days = play_with_marks(seed, (_, _, _) => {})
  for marked in days {
    day = played_to_end(marked)
    found = findings_of(day)
    expect day.step == :finish(:all_tested) and day.progress.car == found.best.setup
    for at, line in found.lines {
      applies = line.adjustment.from == found.best.setup[line.adjustment.setting]
      if line.worth.verdict is :accepted and not found.is_kept(at) and applies {
        expect found.lines[at + 1..].any(later => later.adjustment == line.adjustment)
      }
    }
  }
}

// What the report last said of a step from the best setup's value, if that step has a line.
fn Findings.last_word(self, setting: Size, direction: Direction) -> Worth? {
  @lines.last_where(line => {
    line.adjustment.setting == setting
      and line.adjustment.from == @best.setup[setting]
      and line.adjustment.direction() == direction
  })?.worth
}

// Each of these settings is tried upward first, and downward if that's a loss. One that has moved
// goes on the same way.
test "after any marks, all_tested leaves no step undecided, and none that's due untried" (
  seed: u64,
) {
  days = play_with_marks(seed, (_, _, _) => {})
  for marked in days {
    day = played_to_end(marked)
    found = findings_of(day)
    expect day.step == :finish(:all_tested)
    for at, setting in day.progress.brief.settings {
      value = found.best.setup[at]
      onward: Direction = if value < setting.value { :down } else { :up }
      (ahead, behind) = (found.last_word(at, onward), found.last_word(at, onward.opposite()))
      expect ahead?.verdict != :undecided and behind?.verdict != :undecided
      if setting.stepped(value, onward) is not none { expect ahead is not none }

      is_first_loss = value == setting.value and (ahead?.gain_ms else 0) <= -50
      if is_first_loss and setting.stepped(value, :down) is not none { expect behind is not none }
    }
  }
}
