// The values that tests are built from, whether they call the lab's functions or the server.
import ./furnace { Furnace }
import ./temperature_log { Reading, Second }
import ./treatment { Atmosphere, Celsius, Minutes, Step }

pub fn step(
  celsius: (Celsius, Celsius) = (300, 320),
  minutes: (Minutes, Minutes) = (60, 90),
  atmosphere: Atmosphere = :argon,
) -> Step {
  Step {
    min_celsius: celsius.0,
    max_celsius: celsius.1,
    min_minutes: minutes.0,
    max_minutes: minutes.1,
    atmosphere,
  }
}

pub const aging: Step = step()

pub fn annealing(max_minutes: Minutes = 90) -> Step { step((500, 520), (60, max_minutes)) }

pub fn tempering(max_minutes: Minutes = 40) -> Step { step((500, 540), (30, max_minutes)) }

pub fn reading(second: Second, celsius: Celsius) -> Reading { Reading { second, celsius } }

// A log that's read at regular intervals, from second 0 until `length` has passed.
pub fn steady_log(celsius: Celsius, length: Duration, apart: Duration = 1m) -> List<Reading> {
  intervals = length.seconds() / apart.seconds()
  List.filled_by(intervals + 1, i => reading(i * apart.seconds(), celsius))
}

// A steady log, with a reading of `ends` a minute before it and another a minute after.
pub fn ramped_log(celsius: Celsius, length: Duration, ends: Celsius = 499) -> List<Reading> {
  var readings = steady_log(celsius, length + 2m)
  for at in [0, readings.size - 1] { readings[at].celsius = ends }
  readings
}

// A log that's read each second, with stretches of these many seconds at `celsius`. It has one
// reading of `dip` at its start, at its end and between each two stretches.
pub fn dipping_log(stretches: [Size], celsius: Celsius = 502, dip: Celsius = 499) -> List<Reading> {
  var readings: List<Reading> = [reading(0, dip)]
  for seconds in stretches {
    for _ in 0..=seconds { readings.push(reading(readings.size, celsius)) }
    readings.push(reading(readings.size, dip))
  }

  readings
}

// It has no tolerance and no rates.
pub const tube = Furnace {
  min_celsius: 100,
  max_celsius: 900,
  atmospheres: [:argon, :vacuum],
  capacity: 3,
}

pub const quenching_tube = Furnace {
  ..tube,
  tolerance_celsius: 2,
  atmospheres: [:argon],
  capacity: 8,
}

pub const ramping_tube = Furnace { ..quenching_tube, heating_per_minute: 10, cooling_per_minute: 2 }
