// A small batch of springs, and how far it has got through its treatment.
import json { Json }
import ./code { Code }
import ./rates { Rates }
import ./temperature_log { Readings }
import ./treatment { Step, TimeLimits }

pub type Label = Text where 1 <= it.size <= 500
pub type Steps = List<Step> where 1 <= it.size <= 50
pub type StepNumber = Int where it >= 1

// A sample that's `held` waits for its metallurgist's decision.
pub type Status = waiting | in_load | held | finished | scrapped | withdrawn
pub Status is Json

pub data Sample {
  metallurgist: Text,
  label: Label,
  alloy: Code,
  steps: Steps,
  status: Status = :waiting,
  step_index: Size = 0,
  minutes_done: Size = 0,  // toward the current step
}
  where step_index < steps.size,
    status is not (:waiting | :in_load) or minutes_done < steps[step_index].min_minutes

pub fn Sample.step(self) -> Step { @steps[@step_index] }

pub data Progress { status: Status, step_index: Int, minutes_done: Int }

pub fn Sample.progress(self) -> Progress {
  Progress { status: @status, step_index: @step_index, minutes_done: @minutes_done }
}

pub fn Sample.enter_load(edit self) {
  require @status is :waiting

  @status = :in_load
}

pub fn Sample.leave_unheated(edit self) {
  require @status is :in_load

  @status = :waiting
}

pub type Verdict = advances | needs_more_time | overheated
pub type Cause = too_hot | too_long | log_lost | log_gap

// `minutes` is what this one log counted for. Only an overheated sample has a `cause`.
pub data Judgment { verdict: Verdict, cause: Cause? = none, minutes: Int, unseen_seconds: Int = 0 }
pub Judgment is Json { omits_defaults = true }

// Takes the sample out of its load, and judges it by the load's log and rates.
pub fn Sample.judge(edit self, readings: Readings, rates: Rates) -> Judgment {
  require @status is :in_load
  claim result.minutes == temperature_log.whole_minutes(readings, (old self).step())
  claim result.unseen_seconds == temperature_log.unseen_seconds(readings, (old self).step(), rates)
  claim (result.verdict is :overheated)
    == (readings.any(reading => reading.celsius > (old self).step().max_celsius)
      or old @minutes_done + result.minutes > (old self).step().max_minutes
      or (old self).is_in_doubt(readings, result.unseen_seconds))

  claim match result.verdict {
    :overheated => @status is :held and @step_index == old @step_index
    :needs_more_time =>
      @status is :waiting and @step_index == old @step_index and @minutes_done < @step().min_minutes
    :advances => @is_one_step_after(old self)
      and old @minutes_done + result.minutes >= (old self).step().min_minutes
  }

  claim if @step_index == old @step_index { @minutes_done == old @minutes_done + result.minutes }
  claim @is_same_request(old self)

  claim result.cause
    == if readings.any(reading => reading.celsius > (old self).step().max_celsius) {
      some(Cause.too_hot)
    } else if old @minutes_done + result.minutes > (old self).step().max_minutes {
      some(Cause.too_long)
    } else if result.verdict is :overheated {
      some(Cause.log_gap)
    } else {
      none
    }

  // However short the spike, and whenever it came, springs that got too hot go no further.
  claim every reading in readings {
    reading.celsius <= (old self).step().max_celsius or @status is :held
  }

  step = @step()
  minutes = temperature_log.minutes_inside(readings, step)
  total = @minutes_done + minutes
  unseen_seconds = temperature_log.unseen_seconds(readings, step, rates)
  unlogged = temperature_log.unlogged_seconds(readings) + unseen_seconds
  is_surely_done = total >= step.min_minutes and total * 60 + unlogged <= step.max_minutes * 60
  cause: Cause? = if temperature_log.peak(readings) > step.max_celsius {
    :too_hot
  } else if total > step.max_minutes {
    :too_long
  } else if unlogged > 0 and not is_surely_done {
    :log_gap
  } else {
    none
  }

  if cause is not none {
    self = Sample { ..self, status: :held, minutes_done: total }
    Judgment { verdict: :overheated, cause, minutes, unseen_seconds }
  } else if total < step.min_minutes {
    self = Sample { ..self, status: :waiting, minutes_done: total }
    Judgment { verdict: :needs_more_time, minutes, unseen_seconds }
  } else {
    @advance(total)
    Judgment { verdict: :advances, minutes, unseen_seconds }
  }
}

// With no log, nobody can say that the sample wasn't overheated, so it's treated as if it was.
pub fn Sample.judge_without_log(edit self) -> Judgment {
  require @status is :in_load
  claim self == Sample { ..old self, status: :held }
  claim result == Judgment { verdict: :overheated, cause: :log_lost, minutes: 0 }

  @status = :held
  Judgment { verdict: :overheated, cause: :log_lost, minutes: 0 }
}

// `resume` goes on with the step from the minutes that it has, and `repeat` starts the step again.
pub type Decision = advance | resume | repeat | scrap
pub Decision is Json

pub type Refusal = not_held | wrong_hold | nothing_to_resume

// `load` is the one that the decision names, and `held_by` is the one that held the sample.
pub fn Sample.decide(edit self, decision: Decision, load: Str, held_by: Text?) {
  claim fails
    == (old @status is not :held
      or held_by != load
      or (decision is :resume and old @minutes_done >= (old self).step().min_minutes))

  claim if fails { self == old self }
  claim @is_same_request(old self)
  claim if decision is not :advance { @step_index == old @step_index }
  claim if succeeds {
    match decision {
      :advance => @is_one_step_after(old self)
      :resume => @status is :waiting and @minutes_done == old @minutes_done
      :repeat => @status is :waiting and @minutes_done == 0
      :scrap => @status is :scrapped
    }
  }

  // No decision earns minutes, or hides those that a sample had when its treatment ended.
  claim @minutes_done <= old @minutes_done
  claim @status is :waiting or @minutes_done == old @minutes_done

  if @status is not :held { fail Refusal.not_held }
  if held_by != load { fail Refusal.wrong_hold }
  match decision {
    :advance => @advance(@minutes_done)
    :resume if @minutes_done >= @step().min_minutes => fail Refusal.nothing_to_resume
    :resume => @status = :waiting
    :repeat => self = Sample { ..self, status: :waiting, minutes_done: 0 }
    :scrap => @status = :scrapped
  }
}

// The time in its range that a running load is set to give a sample.
pub data Run { minutes: Int, ramp_minutes: Int }

pub type DurationRefusal =
  | treatment_ended
  | no_such_step
  | step_passed
  | already_longer
  | conflicts_with_load

// Returns the limits that the step had. `run` is none unless the sample is in a load.
pub fn Sample.change_duration(
  edit self,
  step: StepNumber,
  to: TimeLimits,
  run: Run?,
) -> TimeLimits {
  index = step - 1
  if @status is :finished | :scrapped | :withdrawn { fail DurationRefusal.treatment_ended }
  if index >= @steps.size { fail DurationRefusal.no_such_step }
  if index < @step_index { fail DurationRefusal.step_passed }

  is_current = index == @step_index
  if is_current and @minutes_done > to.max_minutes { fail DurationRefusal.already_longer }

  // A running load can neither give up a sample nor change its setting.
  has_enough = is_current and @minutes_done >= to.min_minutes
  if is_current and run is some(Run { minutes, ramp_minutes }) {
    still_suits = to.min_minutes <= @minutes_done + minutes <= to.max_minutes - ramp_minutes
    if has_enough or not still_suits { fail DurationRefusal.conflicts_with_load }
  }

  // A held sample only moves by a decision. A waiting one advances before its limits change, since
  // a Sample can't be waiting on a step that has all its minutes.
  if has_enough and @status is :waiting { @advance(@minutes_done) }

  from = @steps[index].time_limits()
  @steps[index] = Step { ..@steps[index], min_minutes: to.min_minutes, max_minutes: to.max_minutes }
  from
}

// A finished sample stays on its last step, and shows the minutes that it had there.
fn Sample.advance(edit self, minutes_done: Size) {
  self = if @step_index + 1 == @steps.size {
    Sample { ..self, status: :finished, minutes_done }
  } else {
    Sample { ..self, status: :waiting, step_index: @step_index + 1, minutes_done: 0 }
  }
}

// Whether the log has a gap, and leaves the sample either short of its minutes, or over its maximum
// if it spent all of the gaps in range.
spec fn Sample.is_in_doubt(self, readings: Readings, unseen_seconds: Int) -> Bool {
  total = @minutes_done + temperature_log.whole_minutes(readings, @step())
  gaps = temperature_log.seconds_in_gaps(readings) + unseen_seconds
  gaps > 0 and (total < @step().min_minutes or gaps > (@step().max_minutes - total) * 60)
}

spec fn Sample.is_one_step_after(self, earlier: Sample) -> Bool {
  if earlier.step_index == earlier.steps.size - 1 {
    return @status is :finished and @step_index == earlier.step_index
  }

  @status is :waiting and @step_index == earlier.step_index + 1 and @minutes_done == 0
}

spec fn Sample.is_same_request(self, earlier: Sample) -> Bool {
  @metallurgist == earlier.metallurgist
    and @label == earlier.label
    and @alloy == earlier.alloy
    and @steps == earlier.steps
}
