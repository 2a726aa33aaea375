// The runs that the car has done, and which of their laps count.
import json { Json }
import server/store
import ./brief { LapMs }
import ./day_v1 { RunV1 }
import ./drift { CleanLap }
import ./like_fuel { Outing }
import ./setup { Adjustment, Minutes, Setup }

// Every run has an out lap and an in lap, which use fuel and tires but aren't timed.
pub const untimed_laps = 2

// A run with fewer clean laps than this is spoiled, and isn't compared with anything.
pub const min_clean_laps = 3

// No run is planned with fewer laps than this, so a load has to cover them.
pub const shortest_run = min_clean_laps + untimed_laps

// A day can hold this many.
pub const max_runs = 500

pub data Lap is Json { time_ms: LapMs, obstructed: Bool = false }
pub type Laps = List<Lap> where it.size <= 60, "can have at most 60 laps"

// Why an adjustment was chosen for a trial.
pub type Decision = new_setting | go_further | go_back | repeat

pub Decision is Json {
  go_further as "continue"
  go_back as "reverse"
}

pub data Trial { decision: Decision, adjustment: Adjustment }

// Whether a run has ever been spoiled, and when that first happened. It's `late` if the next run
// had been submitted by then. Taking the marks back doesn't change it, since a comparison that
// passed over the run has to go on doing so.
pub type Spoiling = unspoiled | in_time | late

// Which line of its change a trial belongs to. Each mark first settles this for the trials so far,
// so that it can't merge or split lines.
pub type Grouping =
  | unsettled    // It depends on what else has been compared since the change's last line.
  | starts_line  // A new line starts here, even while this run isn't compared.
  | joins_line   // It adds to the change's last line, whatever else has been compared since.

pub data Run {
  setup: Setup,
  trial: Trial?,  // none for a baseline run
  stint: Size,    // No comparison spans two stints. A stop, a long pause or a new load ends one.
  out_lap: Size,  // how many laps the car had driven that day before this run
  laps: Laps,     // the timed ones
  ended_at: Moment,
  refuel_minutes: Minutes = 0,  // what the step listed for the refuel before it
  spoiling: Spoiling,
  grouping: Grouping = :unsettled,
} where spoiling is not :unspoiled or are_enough(laps), "has to be noted as spoiled"

pub Run is store.Row {
  version = 2

  fn upgrade(take saved: RunV1) -> Run { saved.upgraded() }
}

// Whether a run with these laps is usable.
pub fn are_enough(laps: [Lap]) -> Bool { laps.count(lap => not lap.obstructed) >= min_clean_laps }

// This is the only way that a lap's time gets into an estimate.
pub fn Run.clean_laps(self) -> List<CleanLap> {
  claim result.size == @laps.count(lap => not lap.obstructed)
  claim every clean in result {
    @laps.get(clean.number - @out_lap - 1) is some(lap)
      and not lap.obstructed
      and lap.time_ms == clean.ms
  }

  claim every i in 1..result.size { result[i - 1].number < result[i].number }

  var clean = List<CleanLap>()
  for i, lap in @laps {
    if not lap.obstructed {
      clean.push(CleanLap { number: @out_lap + 1 + i, ms: lap.time_ms })
    }
  }

  clean
}

// On a day that refuels, every run starts from the load, so its refuel came just before its out
// lap.
pub fn Run.outing(self) -> Outing {
  claim result.laps == @clean_laps()

  Outing { out_lap: @out_lap, laps: @clean_laps() }
}

pub fn Run.is_usable(self) -> Bool {
  claim result == (@laps.count(lap => not lap.obstructed) >= 3)

  are_enough(@laps)
}

pub fn Run.laps_driven_by_end(self) -> Size { @out_lap + @laps.size + untimed_laps }

pub fn Run.is_baseline_of(self, setup: Setup) -> Bool { @trial is none and @setup == setup }

// The setup that this run is a trial on top of, or a baseline run of.
pub fn Run.baseline(self) -> Setup {
  if @trial is some(trial) { setup.adjusted(@setup, trial.adjustment.undone()) } else { @setup }
}

pub fn Run.is_trial_of(self, adjustment: Adjustment, tried: Setup) -> Bool {
  @trial?.adjustment == adjustment and @setup == tried
}

pub fn Run.is_same_trial_as(self, other: Run) -> Bool {
  other.trial is some(trial) and @is_trial_of(trial.adjustment, other.setup)
}

// Whether each run's laps are numbered on from those of the run before, in no earlier a stint.
pub fn are_in_order(runs: [Run]) -> Bool {
  every i in 1..runs.size {
    runs[i].out_lap == runs[i - 1].out_lap + runs[i - 1].laps.size + 2
      and runs[i].stint >= runs[i - 1].stint
  }
}

// Whether each trial was run with the adjustment that it names.
pub fn are_as_named(runs: [Run]) -> Bool {
  runs.all(run => if run.trial is some(trial) { trial.adjustment.ends_at(run.setup) } else { true })
}

// Whether the earlier runs are all still there as they were recorded, apart from their marks.
pub fn are_kept(earlier: [Run], later: [Run]) -> Bool {
  earlier.size <= later.size and every at, run in earlier { run.is_kept_as(later[at]) }
}

fn Run.is_kept_as(self, later: Run) -> Bool {
  // A new field won't compile until it's listed here.
  Run { setup, trial, stint, out_lap, laps, ended_at, refuel_minutes, spoiling: _, grouping: _ } =
    later

  @setup == setup
    and (@trial, @stint, @out_lap, @ended_at) == (trial, stint, out_lap, ended_at)
    and @refuel_minutes == refuel_minutes
    and @laps.size == laps.size
    and every i, lap in @laps { lap.time_ms == laps[i].time_ms }
}
