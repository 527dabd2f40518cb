// What a metallurgist asks for: the steps of a heat treatment.
import json { Json }

pub type Degrees = Decimal(2)
pub type Celsius = Degrees where -273.15 <= it <= 10_000

pub const longest_step_minutes = 30 * 24 * 60
pub type Minutes = Int where 1 <= it <= longest_step_minutes

pub type Atmosphere = air | vacuum | argon | helium | nitrogen | hydrogen | forming_gas
pub Atmosphere is Json

// Each limit is itself allowed.
pub data Step {
  min_celsius: Celsius,
  max_celsius: Celsius,
  min_minutes: Minutes,
  max_minutes: Minutes,
  atmosphere: Atmosphere,
}
  where min_celsius <= max_celsius, "min_celsius can't be above max_celsius",
    min_minutes <= max_minutes, "min_minutes can't be above max_minutes"

pub Step is Json

// The part of a step that its metallurgist may change.
pub data TimeLimits { min_minutes: Minutes, max_minutes: Minutes } where min_minutes <= max_minutes

pub fn Step.time_limits(self) -> TimeLimits {
  TimeLimits { min_minutes: @min_minutes, max_minutes: @max_minutes }
}
