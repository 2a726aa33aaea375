// Measures how long the car has stood idle.
//
// A pause is the time since a run was submitted, less the listed time for the changes, the refuels
// and the laps that followed.
import ./brief { LapMs }
import ./runs { Run }

// If the car stands idle for longer than this, the track isn't assumed to have changed steadily.
const max_pause = 30m

// Work that no recorded run accounts for, such as a change.
pub data OtherWork { minutes: Int, laps: Size = 0 }

// Whether the pause from the end of the first of these runs `until` that moment is a long one. The
// crew was busy with the rest of them and their refuels, and with the `other` work.
pub fn is_long(runs: [Run], until: Moment, other: OtherWork, lap_ms: LapMs) -> Bool {
  require not runs.is_empty()

  (first, last) = (runs[0], runs[runs.size - 1])
  minutes = runs[1..].sum(run => run.refuel_minutes) + other.minutes
  laps: Size = last.laps_driven_by_end() - first.laps_driven_by_end() + other.laps
  until - first.ended_at > 1m * minutes + Duration.from_ms(lap_ms) * laps + max_pause
}
