// How a sample may move in one saved change. The store's rules judge every route by this, so it
// mustn't call the methods that the routes move a sample with.
import ./sample { Decision, Progress, Sample, Status }

pub fn is_untreated(sample: Sample) -> Bool {
  sample.progress() == Progress { status: :waiting, step_index: 0, minutes_done: 0 }
}

pub fn is_allowed(was: Sample, now: Sample) -> Bool {
  now.progress() == was.progress() or match was.status {
    :waiting => only_becomes(was, now, :in_load) or only_becomes(was, now, :withdrawn)
    // Its step and its minutes depend on how the load ended, which this doesn't see.
    :in_load => now.status is :waiting | :held | :finished
    :held => Decision.all.any(decision => follows_decision(was, now, decision))
    :finished | :scrapped | :withdrawn => false
  }
}

// Whether the sample takes this status, and keeps its step and its minutes.
fn only_becomes(was: Sample, now: Sample, status: Status) -> Bool {
  now.progress() == Progress { ..was.progress(), status }
}

fn follows_decision(was: Sample, now: Sample, decision: Decision) -> Bool {
  match decision {
    :advance => now.progress() == after_step(was, was.minutes_done)
    :resume => only_becomes(was, now, :waiting)
    :repeat => now.progress() == Progress { ..was.progress(), status: :waiting, minutes_done: 0 }
    :scrap => only_becomes(was, now, :scrapped)
  }
}

// Where a sample stands once its step has ended with this many minutes.
fn after_step(was: Sample, minutes_done: Int) -> Progress {
  if was.step_index == was.steps.size - 1 {
    Progress { status: :finished, step_index: was.step_index, minutes_done }
  } else {
    Progress { status: :waiting, step_index: was.step_index + 1, minutes_done: 0 }
  }
}
