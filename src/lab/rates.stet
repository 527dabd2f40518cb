// How fast a furnace heats and cools.
import json { Json }
import ./treatment { Degrees }

pub type Rate = Degrees where 0.01 <= it <= 10_000

// A rate that's missing takes no time, as in a quench.
pub data Rates { heating_per_minute: Rate? = none, cooling_per_minute: Rate? = none }
pub Rates is Json

// The time to heat by `up` and to cool by `down`, added exactly and then rounded up.
pub fn Rates.minutes_for(self, up: Degrees, down: Degrees) -> Int {
  claim every minutes: Int {
    (result > minutes) == @take_over(up.units, down.units, minutes * 60)
  }

  match (@heating_per_minute, @cooling_per_minute) {
    (none, none) => 0
    (some(heating), none) => up.units.ceil_div(heating.units)
    (none, some(cooling)) => down.units.ceil_div(cooling.units)
    (some(heating), some(cooling)) => (
      up.units * cooling.units + down.units * heating.units
    ).ceil_div(heating.units * cooling.units)
  }
}

// Whether heating by `up` hundredths of a degree and cooling by `down` take over this many seconds.
// Each time is a fraction, and they're compared with no rounding.
pub spec fn Rates.take_over(self, up: Int, down: Int, seconds: Int) -> Bool {
  (a, b) = if @heating_per_minute is some(rate) { (up, rate.units) } else { (0, 1) }
  (c, d) = if @cooling_per_minute is some(rate) { (down, rate.units) } else { (0, 1) }
  (a * d + c * b) * 60 > seconds * b * d
}

// The planner counts time in ticks, so that it never has to round a ramp. A minute is a whole
// number of them, and so is heating by a hundredth of a degree and cooling again.
pub data Pace { per_minute: Int, per_hundredth: Int } where per_minute >= 1, per_hundredth >= 0

pub fn Rates.pace(self) -> Pace {
  claim every rise: Int {
    every minutes: Int {
      @take_over(rise, rise, minutes * 60)
        == (rise * result.per_hundredth > minutes * result.per_minute)
    }
  }

  match (@heating_per_minute, @cooling_per_minute) {
    (none, none) => Pace { per_minute: 1, per_hundredth: 0 }
    (some(rate), none) | (none, some(rate)) => Pace { per_minute: rate.units, per_hundredth: 1 }
    (some(heating), some(cooling)) => Pace {
      per_minute: heating.units * cooling.units,
      per_hundredth: heating.units + cooling.units,
    }
  }
}

// The length of a run that heats from 0 degrees, stays for these minutes and cools to 0 again. Only
// the difference between two of these matters, so it may be negative.
pub fn Pace.ticks(self, celsius: Degrees, minutes: Int) -> Int {
  celsius.units * @per_hundredth + minutes * @per_minute
}
