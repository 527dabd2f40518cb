// A furnace's setting, and the settings that suit a sample.
import json { Json }
import ./furnace { Furnace }
import ./sample { Sample }
import ./treatment { Atmosphere, Degrees }

// `minutes` is the time to hold the temperature, once the furnace has reached it.
pub data Setting { celsius: Degrees, minutes: Int, atmosphere: Atmosphere }
pub Setting is Json

// Whether the furnace can run this setting, and it's within the limits of the sample's current
// step. The claims and the store's rules judge the planner by this, so the planner mustn't use it.
pub fn Setting.suits(self, furnace: Furnace, sample: Sample) -> Bool {
  (step, margin) = (sample.steps[sample.step_index], furnace.tolerance_celsius)
  furnace.min_celsius <= @celsius <= furnace.max_celsius
    and furnace.atmospheres.has(@atmosphere)
    and @atmosphere == step.atmosphere
    and step.min_celsius + margin <= @celsius <= step.max_celsius - margin
    and step.min_minutes - sample.minutes_done <= @minutes <= step.max_minutes - sample.minutes_done
}

// A set of settings, which is never empty.
pub data Window {
  min_celsius: Degrees,
  max_celsius: Degrees,
  min_minutes: Int,
  max_minutes: Int,
  atmosphere: Atmosphere,
} where min_celsius <= max_celsius, min_minutes <= max_minutes

pub spec fn Window.has(self, setting: Setting) -> Bool {
  @min_celsius <= setting.celsius <= @max_celsius
    and @min_minutes <= setting.minutes <= @max_minutes
    and @atmosphere == setting.atmosphere
}

// Returns the settings that suit the sample in this furnace, or none if there are none.
pub fn window_for(furnace: Furnace, sample: Sample) -> Window? {
  claim every setting: Setting {
    setting.suits(furnace, sample) == (result is some(window) and window.has(setting))
  }

  step = sample.step()
  min_celsius = max(step.min_celsius + furnace.tolerance_celsius, furnace.min_celsius)
  max_celsius = min(step.max_celsius - furnace.tolerance_celsius, furnace.max_celsius)
  if min_celsius > max_celsius or not furnace.atmospheres.has(step.atmosphere) { return none }
  Window {
    min_celsius,
    max_celsius,
    min_minutes: step.min_minutes - sample.minutes_done,
    max_minutes: step.max_minutes - sample.minutes_done,
    atmosphere: step.atmosphere,
  }
}

pub fn Window.overlap(self, other: Window) -> Window? {
  claim every setting: Setting {
    (@has(setting) and other.has(setting)) == (result is some(both) and both.has(setting))
  }

  min_celsius = max(@min_celsius, other.min_celsius)
  max_celsius = min(@max_celsius, other.max_celsius)
  min_minutes = max(@min_minutes, other.min_minutes)
  max_minutes = min(@max_minutes, other.max_minutes)
  if @atmosphere != other.atmosphere or min_celsius > max_celsius or min_minutes > max_minutes {
    return none
  }

  Window { min_celsius, max_celsius, min_minutes, max_minutes, atmosphere: @atmosphere }
}

// The middle temperature leaves the furnace the most room to stray. The shortest time is safest,
// since a later load can add minutes but can't take any back.
pub fn Window.safest(self) -> Setting {
  claim @has(result)

  celsius = (@min_celsius + @max_celsius).div(2, :down)
  Setting { celsius, minutes: @min_minutes, atmosphere: @atmosphere }
}
