// What a metallurgist must never find that a saved change has done to their sample. These are
// worded from their side, without the judge or src/lab/moves.stet, so that a mistake in both is
// still caught.
import ./lab/sample { Sample }
import ./lab/temperature_log { Readings, seconds_in_gaps, seconds_inside, whole_minutes }
import ./state { State }

pub spec fn are_avoided(before: State, after: State, user_id: Str) -> Bool {
  every id: Text {
    if before.samples.row(id) is some(was) {
      after.samples.row(id) is some(now)
        and not is_revived(was, now)
        and not escapes_overheating(before, after, id, was, now)
        and not escapes_unseen_heat(before, after, id, was, now)
        and not gains_unearned(before, after, id, was, now, user_id)
    }
  }
}

// Its treatment was over, and now it isn't, or it has ended another way.
spec fn is_revived(was: Sample, now: Sample) -> Bool {
  was.status is :finished | :scrapped | :withdrawn and now.status != was.status
}

// Its load's log has a reading above its range, and it isn't held on that step.
spec fn escapes_overheating(
  before: State,
  after: State,
  id: Str,
  was: Sample,
  now: Sample,
) -> Bool {
  any load_id: Text {
    new_log_of(before, after, load_id, id) is some(readings)
      and readings.any(reading => reading.celsius > was.steps[was.step_index].max_celsius)
      and not (now.status is :held and now.step_index == was.step_index)
  }
}

// Its load's log has a gap, and it isn't held on that step, though it was seen in range for too
// short a time, or may have been there for too long.
spec fn escapes_unseen_heat(
  before: State,
  after: State,
  id: Str,
  was: Sample,
  now: Sample,
) -> Bool {
  step = was.steps[was.step_index]
  not (now.status is :held and now.step_index == was.step_index) and any load_id: Text {
    new_log_of(before, after, load_id, id) is some(readings)
      and seconds_in_gaps(readings) > 0
      and (seconds_inside(readings, step) < (step.min_minutes - was.minutes_done) * 60
        or whole_minutes(readings, step) * 60 + seconds_in_gaps(readings)
          > (step.max_minutes - was.minutes_done) * 60)
  }
}

// It has gained minutes or passed a step, by neither its metallurgist's word nor time in its range.
spec fn gains_unearned(
  before: State,
  after: State,
  id: Str,
  was: Sample,
  now: Sample,
  user_id: Str,
) -> Bool {
  step = was.steps[was.step_index]
  has_passed =
    now.step_index > was.step_index or (now.status is :finished and was.status is not :finished)
  if has_passed and was.status is :held and was.metallurgist == user_id { return false }
  if not has_passed and now.minutes_done <= was.minutes_done { return false }

  credited = if has_passed { max(step.min_minutes, now.minutes_done) } else { now.minutes_done }
  not any load_id: Text {
    new_log_of(before, after, load_id, id) is some(readings)
      and (credited - was.minutes_done) * 60 <= seconds_inside(readings, step)
  }
}

// The log that this change saved for the load, if that was running with the sample in it.
spec fn new_log_of(before: State, after: State, load_id: Str, sample_id: Str) -> Readings? {
  load = try before.loads.row(load_id)
  is_new = load.is_running_with(sample_id) and before.logs.row(load_id) is none
  if is_new { after.logs.row(load_id) } else { none }
}
