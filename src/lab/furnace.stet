// What a furnace can do.
import json { Json }
import ./rates { Rate, Rates }
import ./treatment { Atmosphere, Celsius, Degrees }

// A sample takes one place, however many springs it has.
pub type Capacity = Int where 1 <= it <= 200

pub type Tolerance = Degrees where 0 <= it <= 1_000
pub type Atmospheres = List<Atmosphere> where 1 <= it.size <= Atmosphere.all.size

pub data Furnace {
  min_celsius: Celsius,
  max_celsius: Celsius,
  // How far it strays from its setting. A setting stays this far inside each sample's range.
  tolerance_celsius: Tolerance = 0,
  atmospheres: Atmospheres,
  capacity: Capacity,
  in_service: Bool = true,
  heating_per_minute: Rate? = none,
  cooling_per_minute: Rate? = none,
} where min_celsius <= max_celsius, "min_celsius can't be above max_celsius"

pub Furnace is Json

pub fn Furnace.rates(self) -> Rates {
  Rates { heating_per_minute: @heating_per_minute, cooling_per_minute: @cooling_per_minute }
}
