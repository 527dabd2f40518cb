// A furnace's setting, and the settings that suit a sample.
import json { Json }
import ./furnace { Furnace }
import ./rates { Pace }
import ./sample { Sample }
import ./treatment { Atmosphere, Degrees, Step }

// `minutes` is the time to hold the temperature, once the furnace has reached it.
pub data Setting { celsius: Degrees, minutes: Int, atmosphere: Atmosphere }
pub Setting is Json

// Whether the furnace can run this setting, and it's within the limits of the sample's current
// step. The claims and the store's rules judge the planner by this, so the planner mustn't use it.
pub fn Setting.suits(self, furnace: Furnace, sample: Sample) -> Bool {
  (step, margin) = (sample.steps[sample.step_index], furnace.tolerance_celsius)
  furnace.min_celsius <= @celsius <= furnace.max_celsius
    and furnace.atmospheres.has(@atmosphere)
    and @atmosphere == step.atmosphere
    and step.min_celsius + margin <= @celsius <= step.max_celsius - margin
    and step.min_minutes - sample.minutes_done <= @minutes <= step.max_minutes - sample.minutes_done
    and @minutes + @ramp_minutes(furnace, sample) <= step.max_minutes - sample.minutes_done
}

// How long the sample may be in its range while the furnace heats to this setting and cools again.
pub fn Setting.ramp_minutes(self, furnace: Furnace, sample: Sample) -> Int {
  rise = @celsius + furnace.tolerance_celsius - sample.steps[sample.step_index].min_celsius
  furnace.rates().minutes_for(rise, rise)
}

// A set of settings, which is never empty. `max_ticks` limits the whole run with its ramps, so a
// hotter setting has less time.
pub data Window {
  min_celsius: Degrees,
  max_celsius: Degrees,
  min_minutes: Int,
  max_ticks: Int,
  pace: Pace,
  atmosphere: Atmosphere,
} where min_celsius <= max_celsius, pace.ticks(min_celsius, min_minutes) <= max_ticks

spec fn Setting.ticks(self, pace: Pace) -> Int {
  @celsius.units * pace.per_hundredth + @minutes * pace.per_minute
}

pub spec fn Window.has(self, setting: Setting) -> Bool {
  @min_celsius <= setting.celsius <= @max_celsius
    and @min_minutes <= setting.minutes
    and setting.ticks(@pace) <= @max_ticks
    and @atmosphere == setting.atmosphere
}

// Returns the settings that suit the sample in this furnace, or none if there are none.
pub fn window_for(furnace: Furnace, sample: Sample) -> Window? {
  claim every setting: Setting {
    setting.suits(furnace, sample) == (result is some(window) and window.has(setting))
  }

  (step, margin, pace) = (sample.step(), furnace.tolerance_celsius, furnace.rates().pace())
  (min_celsius, max_celsius) = celsius_limits(furnace, step)
  if min_celsius > max_celsius or not furnace.atmospheres.has(step.atmosphere) { return none }

  // A furnace that strays upward reaches the range when it should be `margin` below it.
  max_ticks = pace.ticks(step.min_celsius - margin, step.max_minutes - sample.minutes_done)
  min_minutes = step.min_minutes - sample.minutes_done
  prove every setting: Setting {
    if min_celsius <= setting.celsius <= max_celsius and min_minutes <= setting.minutes {
      setting.suits(furnace, sample)
          == (setting.atmosphere == step.atmosphere and setting.ticks(pace) <= max_ticks)
        and pace.ticks(min_celsius, min_minutes) <= setting.ticks(pace)
    }
  } by {
    ramp_in_ticks(furnace, sample, setting)
  }

  if pace.ticks(min_celsius, min_minutes) > max_ticks { return none }
  Window { min_celsius, max_celsius, min_minutes, max_ticks, pace, atmosphere: step.atmosphere }
}

// A ramp that's rounded up fits just when the exact one does, since the limits are whole minutes.
proof fn ramp_in_ticks(furnace: Furnace, sample: Sample, setting: Setting) {
  spec step = sample.step()
  spec left = step.max_minutes - sample.minutes_done
  spec pace = furnace.rates().pace()

  require step.min_celsius <= setting.celsius <= step.max_celsius

  claim setting.ramp_minutes(furnace, sample) >= 0
  claim (setting.minutes + setting.ramp_minutes(furnace, sample) <= left)
    == (setting.ticks(pace) <= pace.ticks(step.min_celsius - furnace.tolerance_celsius, left))
}

fn celsius_limits(furnace: Furnace, step: Step) -> (Degrees, Degrees) {
  lowest = max(step.min_celsius + furnace.tolerance_celsius, furnace.min_celsius)
  highest = min(step.max_celsius - furnace.tolerance_celsius, furnace.max_celsius)
  (lowest, highest)
}

pub type Obstacle = out_of_service | atmosphere | temperature | ramp
pub Obstacle is Json

// Returns the first reason why the furnace couldn't run the sample's step, even alone.
pub fn obstacle_to(furnace: Furnace, sample: Sample) -> Obstacle? {
  claim (result is none)
    == (furnace.in_service and any setting: Setting { setting.suits(furnace, sample) })

  claim (result == :out_of_service) == not furnace.in_service
  claim (result == :atmosphere)
    == (furnace.in_service and not furnace.atmospheres.has(sample.step().atmosphere))

  if not furnace.in_service { return :out_of_service }
  if not furnace.atmospheres.has(sample.step().atmosphere) { return :atmosphere }
  (lowest, highest) = celsius_limits(furnace, sample.step())
  if lowest > highest { return :temperature }
  window = window_for(furnace, sample) else return :ramp
  prove window.safest().suits(furnace, sample)
  none
}

pub fn Window.overlap(self, other: Window) -> Window? {
  require @pace == other.pace
  claim every setting: Setting {
    (@has(setting) and other.has(setting)) == (result is some(both) and both.has(setting))
  }

  min_celsius = max(@min_celsius, other.min_celsius)
  max_celsius = min(@max_celsius, other.max_celsius)
  min_minutes = max(@min_minutes, other.min_minutes)
  max_ticks = min(@max_ticks, other.max_ticks)
  if @atmosphere != other.atmosphere or min_celsius > max_celsius { return none }
  if @pace.ticks(min_celsius, min_minutes) > max_ticks { return none }
  Window { ..self, min_celsius, max_celsius, min_minutes, max_ticks }
}

// What its coolest, shortest setting leaves of `max_ticks`.
fn Window.spare_ticks(self) -> Int { @max_ticks - @pace.ticks(@min_celsius, @min_minutes) }

// Its highest temperature, which it has at its shortest time.
pub fn Window.hottest(self) -> Degrees {
  if @pace.per_hundredth == 0 { return @max_celsius }
  min(@max_celsius, @min_celsius + Degrees.units(@spare_ticks() / @pace.per_hundredth))
}

// Its longest time, which it has at its lowest temperature.
pub fn Window.longest(self) -> Int { @min_minutes + @spare_ticks() / @pace.per_minute }

// The middle temperature leaves the furnace the most room to stray. The shortest time is safest,
// since a later load can add minutes but can't take any back.
pub fn Window.safest(self) -> Setting {
  claim @has(result)

  celsius = (@min_celsius + @hottest()).div(2, :down)
  Setting { celsius, minutes: @min_minutes, atmosphere: @atmosphere }
}
