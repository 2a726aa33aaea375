// The fuel and tire life that the car has left.
import json { Json }

pub type Milliliters = Int where 0 <= it <= 1_000_000
pub type FuelPerLap = Int where 1 <= it <= 1_000_000
pub type TireLaps = Int where 0 <= it <= 100_000

pub data Supplies is Json { fuel_ml: Milliliters, tire_laps: TireLaps }
