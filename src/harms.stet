// What a metallurgist must never find that a saved change has done to their sample. These are
// worded from their side, without the judge or src/lab/moves.stet, so that a mistake in both is
// still caught.
import ./lab/furnace { Furnace }
import ./lab/load { Load }
import ./lab/rates { Rates }
import ./lab/sample { Sample }
import ./lab/temperature_log { Readings, seconds_in_gaps, seconds_inside, whole_minutes }
import ./state { State }

pub spec fn are_avoided(before: State, after: State, user_id: Str) -> Bool {
  every id: Text {
    if before.samples.row(id) is some(was) {
      after.samples.row(id) is some(now)
        and not is_revived(was, now)
        and not is_put_in_too_long_a_load(before, after, id, was)
        and not is_left_in_unsuitable_load(before, id, was, now)
        and not is_put_over_maximum(was, now)
        and not escapes_a_hold(before, after, id, was, now)
        and not gains_unearned(before, after, id, was, now, user_id)
    }
  }
}

// Its treatment was over, and now it isn't, or it has ended another way.
spec fn is_revived(was: Sample, now: Sample) -> Bool {
  was.status is :finished | :scrapped | :withdrawn and now.status != was.status
}

// It's in a new load that would keep it in range past its maximum, if that ran as set, at its rates
// and at the top of its furnace's tolerance.
spec fn is_put_in_too_long_a_load(before: State, after: State, id: Str, was: Sample) -> Bool {
  any load_id: Text {
    before.loads.row(load_id) is none
      and after.loads.row(load_id) is some(load)
      and load.is_running_with(id)
      and before.furnaces.row(load.furnace) is some(furnace)
      and plans_too_much_time(load, furnace, was)
  }
}

spec fn plans_too_much_time(load: Load, furnace: Furnace, sample: Sample) -> Bool {
  opaque
  step = sample.steps[sample.step_index]
  peak = load.setting.celsius.units + furnace.tolerance_celsius.units
  height = peak - step.min_celsius.units
  spare_minutes = step.max_minutes - sample.minutes_done - load.setting.minutes
  load.rates.take_over(height, height, spare_minutes * 60)
}

proof fn suitable_load_ends_in_time(load: Load, furnace: Furnace, sample: Sample) {
  about plans_too_much_time
  claim if load.rates == furnace.rates() and load.setting.suits(furnace, sample) {
    not plans_too_much_time(load, furnace, sample)
  }
}

// Its step has changed while it's in a load, which is now set to give it too little time, or too
// much with its ramp.
spec fn is_left_in_unsuitable_load(before: State, id: Str, was: Sample, now: Sample) -> Bool {
  now.steps.get(was.step_index) is some(step)
    and step != was.steps[was.step_index]
    and any load_id: Text {
      before.loads.row(load_id) is some(load)
        and load.is_running_with(id)
        and not load.gives_between(
          id,
          step.min_minutes - was.minutes_done,
          step.max_minutes - was.minutes_done,
        )
    }
}

// Its step has changed, and has already had more than its new maximum.
spec fn is_put_over_maximum(was: Sample, now: Sample) -> Bool {
  now.steps.get(was.step_index) is some(step)
    and step != was.steps[was.step_index]
    and was.minutes_done > step.max_minutes
}

// Its load's log shows that it may have been harmed, and it isn't held on that step.
spec fn escapes_a_hold(before: State, after: State, id: Str, was: Sample, now: Sample) -> Bool {
  not (now.status is :held and now.step_index == was.step_index) and any load_id: Text {
    new_log_of(before, after, load_id, id) is some(readings)
      and before.loads.row(load_id) is some(claimed)
      and calls_for_a_hold(readings, claimed.rates, was)
  }
}

pub spec fn calls_for_a_hold(readings: Readings, rates: Rates, sample: Sample) -> Bool {
  shows_too_much_heat(readings, sample)
    or has_doubtful_gaps(readings, sample)
    or has_doubtful_ends(readings, rates, sample)
    or shows_too_much_time(readings, sample)
}

spec fn shows_too_much_heat(readings: Readings, sample: Sample) -> Bool {
  readings.any(reading => reading.celsius > sample.steps[sample.step_index].max_celsius)
}

// The log has a gap, and the sample was seen in range for too short a time, or may have been there
// for too long.
spec fn has_doubtful_gaps(readings: Readings, sample: Sample) -> Bool {
  step = sample.steps[sample.step_index]
  seconds_in_gaps(readings) > 0
    and (seconds_inside(readings, step) < (step.min_minutes - sample.minutes_done) * 60
      or whole_minutes(readings, step) * 60 + seconds_in_gaps(readings)
        > (step.max_minutes - sample.minutes_done) * 60)
}

// The same, where the log starts or stops above the bottom of its range.
spec fn has_doubtful_ends(readings: Readings, rates: Rates, sample: Sample) -> Bool {
  step = sample.steps[sample.step_index]
  up = max(readings[0].celsius.units - step.min_celsius.units, 0)
  down = max(readings[readings.size - 1].celsius.units - step.min_celsius.units, 0)
  minutes = sample.minutes_done + whole_minutes(readings, step)
  spare_seconds = (step.max_minutes - minutes) * 60 - seconds_in_gaps(readings)
  rates.take_over(up, down, if minutes < step.min_minutes { 0 } else { spare_seconds })
}

// Its step's logs show it in range for a minute or more past its maximum, in stretches of any
// length.
spec fn shows_too_much_time(readings: Readings, sample: Sample) -> Bool {
  step = sample.steps[sample.step_index]
  seconds = sample.minutes_done * 60 + sample.lost_seconds + seconds_inside(readings, step)
  seconds >= (step.max_minutes + 1) * 60
}

// It has gained minutes or passed a step, by neither its metallurgist's word nor time in its range.
spec fn gains_unearned(
  before: State,
  after: State,
  id: Str,
  was: Sample,
  now: Sample,
  user_id: Str,
) -> Bool {
  step = was.steps[was.step_index]
  has_passed =
    now.step_index > was.step_index or (now.status is :finished and was.status is not :finished)
  if has_passed and was.status is :held and was.metallurgist == user_id { return false }
  if not has_passed and now.minutes_done <= was.minutes_done { return false }

  // Its metallurgist may have lowered the minimum to what it had already earned.
  had_enough =
    now.steps.get(was.step_index) is some(asked) and was.minutes_done >= asked.min_minutes
  if was.status is :waiting and was.metallurgist == user_id and had_enough {
    return now.step_index > was.step_index + 1
      or now.minutes_done > if now.step_index == was.step_index { was.minutes_done } else { 0 }
  }

  credited = if has_passed { max(step.min_minutes, now.minutes_done) } else { now.minutes_done }
  not any load_id: Text {
    new_log_of(before, after, load_id, id) is some(readings)
      and (credited - was.minutes_done) * 60 <= seconds_inside(readings, step)
  }
}

// The log that this change saved for the load, if that was running with the sample in it.
spec fn new_log_of(before: State, after: State, load_id: Str, sample_id: Str) -> Readings? {
  load = try before.loads.row(load_id)
  is_new = load.is_running_with(sample_id) and before.logs.row(load_id) is none
  if is_new { after.logs.row(load_id) } else { none }
}
