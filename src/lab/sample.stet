// A small batch of springs, and how far it has got through its treatment.
import json { Json }
import ./code { Code }
import ./rates { Rates }
import ./temperature_log { Readings }
import ./treatment { Celsius, Step, TimeLimits }

pub type Label = Text where 1 <= it.size <= 500
pub type Steps = List<Step> where 1 <= it.size <= 50
pub type StepNumber = Int where it >= 1

// A sample that's `held` waits for its metallurgist's decision.
pub type Status = waiting | in_load | held | finished | scrapped | withdrawn
pub Status is Json

pub data Sample {
  metallurgist: Text,
  label: Label,
  alloy: Code,
  steps: Steps,
  status: Status = :waiting,
  step_index: Size = 0,
  minutes_done: Size = 0,  // toward the current step
  // Its time in range that earned no whole minute, since the step began or the last decision.
  lost_seconds: Size = 0,
}
  where step_index < steps.size,
    status is not (:waiting | :in_load) or minutes_done < steps[step_index].min_minutes

pub fn Sample.step(self) -> Step { @steps[@step_index] }

pub data Progress { status: Status, step_index: Int, minutes_done: Int, lost_seconds: Int = 0 }

pub fn Sample.progress(self) -> Progress {
  Sample { status, step_index, minutes_done, lost_seconds, .. } = self
  Progress { status, step_index, minutes_done, lost_seconds }
}

pub fn Sample.enter_load(edit self) {
  require @status is :waiting

  @status = :in_load
}

pub fn Sample.leave_unheated(edit self) {
  require @status is :in_load

  @status = :waiting
}

pub type Verdict = advances | needs_more_time | overheated
pub type Cause = too_hot | too_long | log_lost | log_gap | unsteady

pub data Judgment {
  verdict: Verdict,
  cause: Cause? = none,  // only if it's overheated
  minutes: Int,          // what this one log counted for
  unseen_seconds: Int = 0,
  lost_minutes: Int = 0,  // the sample's total, with this log
}

pub Judgment is Json { omits_defaults = true }

// Takes the sample out of its load, and judges it by the load's log and rates.
pub fn Sample.judge(edit self, readings: Readings, rates: Rates) -> Judgment {
  require @status is :in_load
  claim result.minutes == temperature_log.whole_minutes(readings, (old self).step())
  claim result.unseen_seconds == temperature_log.unseen_seconds(readings, (old self).step(), rates)
  claim result.lost_minutes == (old self).lost_seconds_with(readings) / 60
  claim result.cause == (old self).first_cause(readings, result.unseen_seconds)
  claim (result.verdict is :overheated) == (result.cause is not none)

  claim match result.verdict {
    :overheated => @status is :held and @step_index == old @step_index
    :needs_more_time =>
      @status is :waiting and @step_index == old @step_index and @minutes_done < @step().min_minutes
    :advances => @is_one_step_after(old self)
      and old @minutes_done + result.minutes >= (old self).step().min_minutes
  }

  claim if @step_index == old @step_index { @minutes_done == old @minutes_done + result.minutes }
  claim @lost_seconds
    == if result.verdict is :advances { 0 } else { (old self).lost_seconds_with(readings) }
  claim @is_same_request(old self)

  exposure = @exposure(readings, rates)
  cause = exposure.cause_to_hold(@step())
  verdict = @leave_heated(exposure, is_overheated: cause is not none)
  Exposure { minutes, unseen_seconds, .. } = exposure
  Judgment { verdict, cause, minutes, unseen_seconds, lost_minutes: exposure.lost_minutes() }
}

// What a log shows about a sample's step. The totals include what the sample had before this log.
data Exposure {
  peak_celsius: Celsius,
  minutes: Int,
  total_minutes: Int,
  total_lost_seconds: Int,
  unlogged_seconds: Int,
  unseen_seconds: Int,
}

fn Sample.exposure(self, readings: Readings, rates: Rates) -> Exposure {
  inside = temperature_log.time_inside(readings, @step())
  Exposure {
    peak_celsius: temperature_log.peak(readings),
    minutes: inside.minutes,
    total_minutes: @minutes_done + inside.minutes,
    total_lost_seconds: @lost_seconds + inside.lost_seconds,
    unlogged_seconds: temperature_log.unlogged_seconds(readings),
    unseen_seconds: temperature_log.unseen_seconds(readings, @step(), rates),
  }
}

fn Exposure.lost_minutes(self) -> Int { @total_lost_seconds / 60 }

// The time that the sample may have spent in range without the log showing it.
fn Exposure.gap_seconds(self) -> Int { @unlogged_seconds + @unseen_seconds }

fn Exposure.cause_to_hold(self, step: Step) -> Cause? {
  if @peak_celsius > step.max_celsius { return :too_hot }
  if @total_minutes > step.max_minutes { return :too_long }
  if @gap_seconds() > 0 and not @is_done_despite_gaps(step) { return :log_gap }
  if @seconds_in_range_once_done(step) > step.max_minutes * 60 { return :unsteady }
  none
}

fn Exposure.is_done_despite_gaps(self, step: Step) -> Bool {
  @total_minutes >= step.min_minutes
    and @total_minutes * 60 + @gap_seconds() <= step.max_minutes * 60
}

// How long the sample may have been in range by the time that it has earned its minimum.
fn Exposure.seconds_in_range_once_done(self, step: Step) -> Int {
  (max(@total_minutes, step.min_minutes) + @lost_minutes()) * 60 + @gap_seconds()
}

fn Sample.leave_heated(edit self, exposure: Exposure, is_overheated: Bool) -> Verdict {
  (minutes_done, lost_seconds) = (exposure.total_minutes, exposure.total_lost_seconds)
  if is_overheated {
    self = Sample { ..self, status: :held, minutes_done, lost_seconds }
    :overheated
  } else if minutes_done < @step().min_minutes {
    self = Sample { ..self, status: :waiting, minutes_done, lost_seconds }
    :needs_more_time
  } else {
    @advance(minutes_done)
    :advances
  }
}

// The causes again, for the claims on `judge`. These mustn't use Exposure, which they check.
spec fn Sample.first_cause(self, readings: Readings, unseen_seconds: Int) -> Cause? {
  total = @minutes_done + temperature_log.whole_minutes(readings, @step())
  gaps = temperature_log.seconds_in_gaps(readings) + unseen_seconds
  if readings.any(reading => reading.celsius > @step().max_celsius) { return :too_hot }
  if total > @step().max_minutes { return :too_long }
  if is_log_gap(@step(), total, gaps) { return :log_gap }
  if is_unsteady(@step(), total, gaps, @lost_seconds_with(readings)) { return :unsteady }
  none
}

// Whether the log has a gap, and leaves the sample either short of its minutes, or over its maximum
// if it spent all of the gaps in range.
spec fn is_log_gap(step: Step, minutes: Int, gap_seconds: Int) -> Bool {
  gap_seconds > 0
    and (minutes < step.min_minutes or gap_seconds > (step.max_minutes - minutes) * 60)
}

// Whether its lost minutes and this log's gaps leave too little of its maximum for the minutes that
// it has, or for those that it needs.
spec fn is_unsteady(step: Step, minutes: Int, gap_seconds: Int, lost_seconds: Int) -> Bool {
  seconds_left = (step.max_minutes - lost_seconds / 60) * 60 - gap_seconds
  minutes * 60 > seconds_left or step.min_minutes * 60 > seconds_left
}

spec fn Sample.lost_seconds_with(self, readings: Readings) -> Int {
  @lost_seconds + temperature_log.seconds_lost(readings, @step())
}

// With no log, nobody can say that the sample wasn't overheated, so it's treated as if it was.
pub fn Sample.judge_without_log(edit self) -> Judgment {
  require @status is :in_load
  claim self == Sample { ..old self, status: :held }
  claim result == Judgment { verdict: :overheated, cause: :log_lost, minutes: 0 }

  @status = :held
  Judgment { verdict: :overheated, cause: :log_lost, minutes: 0 }
}

// `resume` goes on with the step from the minutes that it has, and `repeat` starts the step again.
pub type Decision = advance | resume | repeat | scrap
pub Decision is Json

pub type DecisionRefusal = not_held | wrong_hold | nothing_to_resume

// `load` is the one that the decision names, and `held_by` is the one that held the sample.
pub fn Sample.decide(edit self, decision: Decision, load: Str, held_by: Text?) {
  claim fails
    == (old @status is not :held
      or held_by != load
      or (decision is :resume and old @minutes_done >= (old self).step().min_minutes))

  claim if fails { self == old self }
  claim @is_same_request(old self)
  claim if succeeds { @lost_seconds == 0 }
  claim if decision is not :advance { @step_index == old @step_index }
  claim if succeeds {
    match decision {
      :advance => @is_one_step_after(old self)
      :resume => @status is :waiting and @minutes_done == old @minutes_done
      :repeat => @status is :waiting and @minutes_done == 0
      :scrap => @status is :scrapped
    }
  }

  // No decision earns minutes, or hides those that a sample had when its treatment ended.
  claim @minutes_done <= old @minutes_done
  claim @status is :waiting or @minutes_done == old @minutes_done

  if @status is not :held { fail DecisionRefusal.not_held }
  if held_by != load { fail DecisionRefusal.wrong_hold }
  match decision {
    :advance => @advance(@minutes_done)
    :resume if @minutes_done >= @step().min_minutes => fail DecisionRefusal.nothing_to_resume
    :resume => @status = :waiting
    :repeat => self = Sample { ..self, status: :waiting, minutes_done: 0 }
    :scrap => @status = :scrapped
  }

  @lost_seconds = 0
}

// The time in its range that a running load is set to give a sample.
pub data Run { minutes: Int, ramp_minutes: Int }

pub type DurationRefusal =
  | treatment_ended
  | no_such_step
  | step_passed
  | already_longer
  | conflicts_with_load

// Returns the limits that the step had. `run` is none unless the sample is in a load.
pub fn Sample.change_duration(
  edit self,
  step: StepNumber,
  to: TimeLimits,
  run: Run?,
) -> TimeLimits {
  index = step - 1
  if @status is :finished | :scrapped | :withdrawn { fail DurationRefusal.treatment_ended }
  if index >= @steps.size { fail DurationRefusal.no_such_step }
  if index < @step_index { fail DurationRefusal.step_passed }

  is_current = index == @step_index
  if is_current and @minutes_done > to.max_minutes { fail DurationRefusal.already_longer }

  // A running load can neither give up a sample nor change its setting.
  has_enough = is_current and @minutes_done >= to.min_minutes
  if is_current and run is some(Run { minutes, ramp_minutes }) {
    still_suits = to.min_minutes <= @minutes_done + minutes <= to.max_minutes - ramp_minutes
    if has_enough or not still_suits { fail DurationRefusal.conflicts_with_load }
  }

  // A held sample only moves by a decision. A waiting one advances before its limits change, since
  // a Sample can't be waiting on a step that has all its minutes.
  if has_enough and @status is :waiting { @advance(@minutes_done) }

  from = @steps[index].time_limits()
  @steps[index] = Step { ..@steps[index], min_minutes: to.min_minutes, max_minutes: to.max_minutes }
  from
}

// A finished sample stays on its last step, and shows the minutes that it had there.
fn Sample.advance(edit self, minutes_done: Size) {
  @lost_seconds = 0
  self = if @step_index + 1 == @steps.size {
    Sample { ..self, status: :finished, minutes_done }
  } else {
    Sample { ..self, status: :waiting, step_index: @step_index + 1, minutes_done: 0 }
  }
}

spec fn Sample.is_one_step_after(self, earlier: Sample) -> Bool {
  if earlier.step_index == earlier.steps.size - 1 {
    return @status is :finished and @step_index == earlier.step_index
  }

  @status is :waiting and @step_index == earlier.step_index + 1 and @minutes_done == 0
}

spec fn Sample.is_same_request(self, earlier: Sample) -> Bool {
  @metallurgist == earlier.metallurgist
    and @label == earlier.label
    and @alloy == earlier.alloy
    and @steps == earlier.steps
}
