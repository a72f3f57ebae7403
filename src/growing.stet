// What a variety needs if its seed is to stay true.
import json { Json }
import sql { Row }

pub type SquareMeters = Decimal(2)
pub type Area = SquareMeters where 0 < it <= 1_000_000
pub type PlantCount = Int where 1 <= it <= 1_000_000
pub type Isolation = Int where 1 <= it <= 50_000  // in meters

pub const max_days_to_maturity = 730

pub type DaysFromSowing = Int where 0 <= it <= max_days_to_maturity

pub data Needs {
  min_plants: PlantCount,
  area_per_plant_m2: Area,
  days_to_first_flower: DaysFromSowing,
  days_to_last_flower: DaysFromSowing,
  days_to_maturity: DaysFromSowing,  // until the seed is ripe, which is later than the crop
  isolation_m: Isolation,
}
  where days_to_first_flower <= days_to_last_flower <= days_to_maturity,
    "must have its first flower, last flower and maturity in that order"

pub Needs is Json, Row
