// How fast a furnace heats and cools.
import json { Json }
import ./treatment { Degrees }

pub type Rate = Degrees where 0.01 <= it <= 10_000

// A rate that's missing takes no time, as in a quench.
pub data Rates { heating_per_minute: Rate? = none, cooling_per_minute: Rate? = none }
pub Rates is Json
