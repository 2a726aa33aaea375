// Values that several modules' tests start from.
import ./brief { Brief }
import ./setup { Setting }
import ./supplies { Supplies }

pub fn wing() -> Setting {
  Setting { name: "wing", value: 5, min: 0, max: 9, step: 1, change_minutes: 4 }
}

pub fn camber() -> Setting {
  Setting { name: "camber", value: -3, min: -4, max: -2, step: 0.25, change_minutes: 15 }
}

// The track closes eight hours after the epoch.
pub fn sample_brief() -> Brief {
  Brief {
    name: "Spa",
    closes_at: Moment.epoch() + 8h,
    lap_ms: 90_000,
    fuel_per_lap_ml: 2_000,
    settings: [wing(), camber()],
  }
}

pub fn full_supplies() -> Supplies { Supplies { fuel_ml: 100_000, tire_laps: 60 } }
