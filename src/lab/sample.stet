// A small batch of springs, and how far it has got through its treatment.
import json { Json }
import ./code { Code }
import ./treatment { Step }

pub type Label = Text where 1 <= it.size <= 500
pub type Steps = List<Step> where 1 <= it.size <= 50

pub type Status = waiting | in_load | withdrawn
pub Status is Json

pub data Sample {
  metallurgist: Text,
  label: Label,
  alloy: Code,
  steps: Steps,
  status: Status = :waiting,
  step_index: Size = 0,
  minutes_done: Size = 0,  // toward the current step
}
  where step_index < steps.size,
    status is not (:waiting | :in_load) or minutes_done < steps[step_index].min_minutes

pub fn Sample.step(self) -> Step { @steps[@step_index] }

pub fn Sample.enter_load(edit self) {
  require @status is :waiting

  @status = :in_load
}

pub fn Sample.leave_unheated(edit self) {
  require @status is :in_load

  @status = :waiting
}
