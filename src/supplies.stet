// The fuel and tire life that the car has left.
import json { Json }

pub type Milliliters = Int where 0 <= it <= 1_000_000
pub type FuelPerLap = Int where 1 <= it <= 1_000_000
pub type TireLaps = Int where 0 <= it <= 100_000

pub data Supplies is Json { fuel_ml: Milliliters, tire_laps: TireLaps }

// The whole laps that the car can still do.
pub fn Supplies.laps_left(self, fuel_per_lap_ml: FuelPerLap) -> Size {
  claim @cover(result, fuel_per_lap_ml) and not @cover(result + 1, fuel_per_lap_ml)

  min(@fuel_ml / fuel_per_lap_ml, @tire_laps)
}

// A car that stays out for longer than its supplies were thought to allow has none left.
pub fn Supplies.after(self, laps: Size, fuel_per_lap_ml: FuelPerLap) -> Supplies {
  claim if @cover(laps, fuel_per_lap_ml) {
    result.fuel_ml + laps * fuel_per_lap_ml == @fuel_ml and result.tire_laps + laps == @tire_laps
  } else {
    not result.cover(1, fuel_per_lap_ml)
  }

  Supplies {
    fuel_ml: max(@fuel_ml - laps * fuel_per_lap_ml, 0),
    tire_laps: max(@tire_laps - laps, 0),
  }
}

pub spec fn Supplies.cover(self, laps: Int, fuel_per_lap_ml: Int) -> Bool {
  laps * fuel_per_lap_ml <= @fuel_ml and laps <= @tire_laps
}
