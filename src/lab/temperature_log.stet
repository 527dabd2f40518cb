// A load's temperature log, and what it shows about one step of a treatment.
import json { Json }
import ./rates { Rates }
import ./treatment { Celsius, Step }

// A log may cover twice the longest step, which leaves time to heat up and cool down.
pub type Second = Int where 0 <= it <= 2 * treatment.longest_step_minutes * 60

// `second` counts from the start of the log.
pub data Reading { second: Second, celsius: Celsius }
pub Reading is Json

pub type Readings = List<Reading>
  where 1 <= it.size <= 100_000, "must have 1 to 100,000 readings",
    every i in 1..it.size { it[i - 1].second < it[i].second },
    "each reading must be later than the one before"

// Nobody knows what the furnace did between two readings that are further apart than this, which
// is a gap. It's over a minute because loggers drift.
const longest_interval_seconds = 65

fn Reading.is_inside(self, step: Step) -> Bool { step.min_celsius <= @celsius <= step.max_celsius }

// `lost_seconds` are those that earn no whole minute.
pub data TimeInside { minutes: Int, lost_seconds: Int }

// Returns the time that was logged inside the step's range. Each unbroken stretch is rounded down
// by itself, so a furnace that keeps dipping out of range earns nothing.
pub fn time_inside(readings: Readings, step: Step) -> TimeInside {
  claim result.minutes == whole_minutes(readings, step)
  claim result.lost_seconds == seconds_lost(readings, step)

  // A sample is never credited with time that it wasn't seen to spend in its range.
  claim 0 <= result.minutes * 60 <= seconds_inside(readings, step)
  claim result.minutes * 60 <= readings[readings.size - 1].second - readings[0].second

  var minutes = 0, lost_seconds = 0, stretch = 0
  for i in 1..readings.size {
    invariant stretch == last_stretch(readings[..i], step)

    // `stretch` is the one that's still going, and the other two cover those that have ended.
    invariant minutes + stretch / 60 == whole_minutes(readings[..i], step)
    invariant minutes >= 0 and lost_seconds >= 0 and stretch >= 0
    invariant minutes * 60 + stretch <= readings[i - 1].second - readings[0].second

    // Every second in range has been earned, or lost, or is in that stretch.
    invariant minutes * 60 + lost_seconds + stretch == seconds_inside(readings[..i], step)

    (earlier, later) = (readings[i - 1], readings[i])
    seconds = later.second - earlier.second
    if seconds <= longest_interval_seconds and earlier.is_inside(step) and later.is_inside(step) {
      stretch += seconds
    } else {
      minutes += stretch / 60
      lost_seconds += stretch % 60
      stretch = 0
    }
  }

  TimeInside { minutes: minutes + stretch / 60, lost_seconds: lost_seconds + stretch % 60 }
}

pub fn peak(readings: Readings) -> Celsius {
  claim every reading in readings { reading.celsius <= result }
  claim any reading in readings { reading.celsius == result }

  hottest = readings.max_by(reading => reading.celsius) else panic("a log has a reading")
  hottest.celsius
}

// Returns the total length of the gaps.
pub fn unlogged_seconds(readings: Readings) -> Int {
  claim result == seconds_in_gaps(readings)

  var total = 0
  for i in 1..readings.size {
    seconds = readings[i].second - readings[i - 1].second
    if seconds > longest_interval_seconds { total += seconds }
  }

  total
}

// How long the furnace would have been in the step's range before the first reading and after the
// last, at these rates.
pub fn unseen_seconds(readings: Readings, step: Step, rates: Rates) -> Int {
  claim result >= 0
  claim every seconds: Int {
    (result > seconds) == rates.take_over(
      max(readings[0].celsius.units - step.min_celsius.units, 0),
      max(readings[readings.size - 1].celsius.units - step.min_celsius.units, 0),
      seconds,
    )
  }

  up = max(readings[0].celsius - step.min_celsius, 0)
  down = max(readings[readings.size - 1].celsius - step.min_celsius, 0)

  // It takes as many seconds as sixty times the degrees would take minutes.
  rates.minutes_for(up * 60, down * 60)
}

// The seconds between the last two readings, if there's no gap there and both are in range.
spec fn last_interval(readings: [Reading], step: Step) -> Int {
  if readings.size < 2 { return 0 }
  (a, b) = (readings[readings.size - 2], readings[readings.size - 1])
  is_too_cold = a.celsius < step.min_celsius or b.celsius < step.min_celsius
  is_too_hot = a.celsius > step.max_celsius or b.celsius > step.max_celsius
  if is_too_cold or is_too_hot or b.second - a.second > 65 { 0 } else { b.second - a.second }
}

pub spec fn seconds_inside(readings: [Reading], step: Step) -> Int {
  if readings.size < 2 { return 0 }
  seconds_inside(readings[..readings.size - 1], step) + last_interval(readings, step)
}

pub spec fn seconds_lost(readings: [Reading], step: Step) -> Int {
  seconds_inside(readings, step) - whole_minutes(readings, step) * 60
}

// The seconds between neighboring readings that are more than 65 seconds apart.
pub spec fn seconds_in_gaps(readings: [Reading]) -> Int {
  claim result >= 0

  if readings.size < 2 { return 0 }
  seconds = readings[readings.size - 1].second - readings[readings.size - 2].second
  seconds_in_gaps(readings[..readings.size - 1]) + (if seconds > 65 { seconds } else { 0 })
}

// The seconds for which the furnace has been in range, without a break, at the last reading.
spec fn last_stretch(readings: [Reading], step: Step) -> Int {
  if readings.size < 2 or last_interval(readings, step) == 0 { return 0 }
  last_stretch(readings[..readings.size - 1], step) + last_interval(readings, step)
}

// How many times a stretch has reached another full minute.
pub spec fn whole_minutes(readings: [Reading], step: Step) -> Int {
  if readings.size < 2 { return 0 }
  earlier = readings[..readings.size - 1]

  // An interval of over 60 seconds can end two minutes.
  minutes_ended = last_stretch(readings, step) / 60 - last_stretch(earlier, step) / 60
  whole_minutes(earlier, step) + max(minutes_ended, 0)
}
