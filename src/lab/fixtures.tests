// The values that tests are built from, whether they call the lab's functions or the server.
import ./treatment { Atmosphere, Celsius, Minutes, Step }

pub fn step(
  celsius: (Celsius, Celsius) = (300, 320),
  minutes: (Minutes, Minutes) = (60, 90),
  atmosphere: Atmosphere = :argon,
) -> Step {
  Step {
    min_celsius: celsius.0,
    max_celsius: celsius.1,
    min_minutes: minutes.0,
    max_minutes: minutes.1,
    atmosphere,
  }
}

pub const aging: Step = step()

pub fn annealing(max_minutes: Minutes = 90) -> Step { step((500, 520), (60, max_minutes)) }

pub fn tempering(max_minutes: Minutes = 40) -> Step { step((500, 540), (30, max_minutes)) }
