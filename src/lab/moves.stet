// How a sample may move in one saved change. The store's rules judge every route by this, so it
// mustn't call the methods that the routes move a sample with.
import ./history { Entry }
import ./load { Load, LogSummary }
import ./sample { Decision, Judgment, Progress, Sample, Status }
import ./treatment { Step, TimeLimits }

pub fn is_untreated(sample: Sample) -> Bool {
  sample.progress() == Progress { status: :waiting, step_index: 0, minutes_done: 0 }
}

pub fn is_allowed(was: Sample, now: Sample) -> Bool {
  now.progress() == was.progress() or match was.status {
    :waiting => only_becomes(was, now, :in_load)
      or only_becomes(was, now, :withdrawn)
      or passes_shortened_step(was, now)
    // Its step and its minutes are left to `follows_ending`.
    :in_load => now.status is :waiting | :held | :finished
    :held => Decision.all.any(decision => follows_decision(was, now, decision))
    :finished | :scrapped | :withdrawn => false
  }
}

fn passes_shortened_step(was: Sample, now: Sample) -> Bool {
  now.steps.get(was.step_index) is some(step)
    and step.min_minutes <= was.minutes_done <= step.max_minutes
    and now.progress() == after_step(was, was.minutes_done)
}

// Whether its alloy and steps are as they were, apart from the durations of steps that hadn't
// ended.
pub fn keeps_request(was: Sample, now: Sample) -> Bool {
  now.alloy == was.alloy and now.steps.size == was.steps.size and every at, step in was.steps {
    if at < was.step_index or was.status is :finished | :scrapped | :withdrawn {
      now.steps[at] == step
    } else {
      Step { ..now.steps[at], min_minutes: step.min_minutes, max_minutes: step.max_minutes } == step
    }
  }
}

// Whether a sample's judgment and its move are the right ones for the way that its load ended.
pub fn follows_ending(was: Sample, now: Sample, judgment: Judgment?, load: Load) -> Bool {
  match (load.status, load.log) {
    (:canceled, none) => follows_cancellation(was, now, judgment)
    (:log_lost, none) => follows_lost_log(was, now, judgment)
    (:judged, some(log)) => follows_log(was, now, judgment, log)
    else => false
  }
}

pub fn follows_cancellation(was: Sample, now: Sample, judgment: Judgment?) -> Bool {
  judgment is none and only_becomes(was, now, :waiting)
}

pub fn follows_lost_log(was: Sample, now: Sample, judgment: Judgment?) -> Bool {
  judgment == Judgment { verdict: :overheated, cause: :log_lost, minutes: 0 }
    and only_becomes(was, now, :held)
}

// This takes the judgment's word for the minutes and the unseen seconds, which need the readings.
pub fn follows_log(was: Sample, now: Sample, judgment: Judgment?, log: LogSummary) -> Bool {
  Judgment { verdict, cause, minutes, unseen_seconds } = judgment else return false
  (step, total) = (was.step(), was.minutes_done + minutes)
  gaps = log.unlogged_seconds + unseen_seconds
  held = Progress { status: :held, step_index: was.step_index, minutes_done: total }
  if log.peak_celsius > step.max_celsius {
    verdict is :overheated and cause == :too_hot and now.progress() == held
  } else if total > step.max_minutes {
    verdict is :overheated and cause == :too_long and now.progress() == held
  } else if gaps > 0 and (total < step.min_minutes or gaps > (step.max_minutes - total) * 60) {
    verdict is :overheated and cause == :log_gap and now.progress() == held
  } else if total < step.min_minutes {
    waiting = Progress { ..held, status: :waiting }
    verdict is :needs_more_time and cause is none and now.progress() == waiting
  } else {
    verdict is :advances and cause is none and now.progress() == after_step(was, total)
  }
}

// Whether the sample takes this status, and keeps its step and its minutes.
fn only_becomes(was: Sample, now: Sample, status: Status) -> Bool {
  now.progress() == Progress { ..was.progress(), status }
}

// Whether a new entry in a sample's history is true about decisions: a held sample only moves by
// one, and one is only recorded if its metallurgist made it and it was carried out.
pub fn agrees_on_decision(before: Sample?, after: Sample?, entry: Entry) -> Bool {
  :decided(decided) =
    entry.event else return before?.status != :held or after?.progress() == before?.progress()

  (some(was), some(now)) = (before, after) else return false
  was.status is :held
    and entry.by == was.metallurgist
    and follows_decision(was, now, decided.decision)
}

fn follows_decision(was: Sample, now: Sample, decision: Decision) -> Bool {
  match decision {
    :advance => now.progress() == after_step(was, was.minutes_done)
    :resume => only_becomes(was, now, :waiting)
    :repeat => now.progress() == Progress { ..was.progress(), status: :waiting, minutes_done: 0 }
    :scrap => only_becomes(was, now, :scrapped)
  }
}

// Whether a new entry in a sample's history is true about durations: they only change as an entry
// says, and a change is only recorded if its metallurgist made it and it was carried out.
pub fn agrees_on_duration(before: Sample?, after: Sample?, entry: Entry) -> Bool {
  (some(was), some(now)) = (before, after) else return entry.event is not :duration_changed(_)
  :duration_changed(change) = entry.event else return now.steps == was.steps

  changed = change.step - 1
  entry.by == was.metallurgist
    and changed < was.steps.size
    and now.steps.size == was.steps.size
    and has_limits(was.steps[changed], change.from)
    and has_limits(now.steps[changed], change.to)
    and (every at, step in was.steps { at == changed or now.steps[at] == step })
    and (now.progress() == was.progress()
      or (was.status is :waiting and passes_shortened_step(was, now)))
}

fn has_limits(step: Step, limits: TimeLimits) -> Bool {
  step.min_minutes == limits.min_minutes and step.max_minutes == limits.max_minutes
}

// Where a sample stands once its step has ended with this many minutes.
fn after_step(was: Sample, minutes_done: Int) -> Progress {
  if was.step_index == was.steps.size - 1 {
    Progress { status: :finished, step_index: was.step_index, minutes_done }
  } else {
    Progress { status: :waiting, step_index: was.step_index + 1, minutes_done: 0 }
  }
}
