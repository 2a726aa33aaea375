// What marking a lap afterward, or taking a mark back, does to the report and the rest of the day.
import ./brief { Brief, LapMs }
import ./day { Day }
import ./findings { Findings }
import ./runs { Lap, Laps }
import ./samples { sample_brief, wing }
import ./setup { Setting }
import ./supplies { Supplies }
import ./verdict { Verdict }

const now = Moment.epoch()
const plenty = Supplies { fuel_ml: 200_000, tire_laps: 100 }

fn bar() -> Setting {
  Setting { name: "bar", value: 2, min: 2, max: 3, step: 1, change_minutes: 10 }
}

fn new_day() -> Day {
  Day(
    Brief { ..sample_brief(), settings: [Setting { ..wing(), min: 5, max: 6 }, bar()] },
    plenty,
    now,
  )
}

fn even_laps(time_ms: LapMs) -> Laps { List.filled(5, Lap { time_ms }) }

// Confirms any changes, and then does the proposed run.
fn Day.drive(edit self, take laps: Laps) {
  while @step is :change(_, _) { @confirm_change(@step_number, now) }
  @record_run(@step_number, laps, now)
}

fn Day.drive_evenly(edit self, times_ms: [LapMs]) {
  for time_ms in times_ms { @drive(even_laps(time_ms)) }
}

fn Day.found(self) -> Findings { findings.review(@progress.brief, @progress.runs) }

// Each change's setting, verdict and gain.
fn Day.lines(self) -> List<(Text, Verdict, Int)> {
  @found().changes.map(change => {
    name: Text = @progress.brief.settings[change.adjustment.setting].name
    (name, change.worth.verdict, change.worth.gain_ms)
  })
}

// The wing's last lap meets traffic, and that's only marked once the bar has been compared too.
fn day_with_late_mark(wing_ms: LapMs = 89_900, bar_ms: LapMs = 89_400) -> Day {
  var day = new_day()
  day.drive_evenly([90_000])
  day.drive(List.filled(4, Lap { time_ms: wing_ms }) + [Lap { time_ms: 91_900 }])
  day.drive_evenly([90_000, bar_ms, 90_000])
  day.mark_lap(2, 5, true, now)
  day
}

test "a change that a late mark gets accepted doesn't displace a larger gain after it" {
  day = day_with_late_mark()
  expect day.lines() == [("wing", :accepted, 100), ("bar", :accepted, 600)]
  expect day.found().baseline == [5, 3]
}
