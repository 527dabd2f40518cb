// How a sample may move in one saved change. The store's rules judge every route by this, so it
// mustn't call the methods that the routes move a sample with.
import ./history { Entry }
import ./load { Load, LogSummary }
import ./rates { Rates }
import ./sample { Decision, Judgment, Progress, Sample, Status }
import ./temperature_log { Readings }
import ./treatment { Step, TimeLimits }

pub fn is_untreated(sample: Sample) -> Bool {
  sample.progress() == Progress { status: :waiting, step_index: 0, minutes_done: 0 }
}

pub fn is_allowed(was: Sample, now: Sample) -> Bool {
  now.progress() == was.progress() or match was.status {
    :waiting => only_becomes(was, now, :in_load)
      or only_becomes(was, now, :withdrawn)
      or passes_shortened_step(was, now)
    // Its step and its minutes are left to `follows_ending`.
    :in_load => now.status is :waiting | :held | :finished
    :held => Decision.all.any(decision => follows_decision(was, now, decision))
    :finished | :scrapped | :withdrawn => false
  }
}

fn passes_shortened_step(was: Sample, now: Sample) -> Bool {
  now.steps.get(was.step_index) is some(step)
    and step.min_minutes <= was.minutes_done <= step.max_minutes
    and now.progress() == after_step(was, was.minutes_done)
}

// Whether its alloy and steps are as they were, apart from the durations of steps that hadn't
// ended.
pub fn keeps_request(was: Sample, now: Sample) -> Bool {
  now.alloy == was.alloy and now.steps.size == was.steps.size and every at, step in was.steps {
    if at < was.step_index or was.status is :finished | :scrapped | :withdrawn {
      now.steps[at] == step
    } else {
      Step { ..now.steps[at], min_minutes: step.min_minutes, max_minutes: step.max_minutes } == step
    }
  }
}

// Whether a sample's judgment and its move are the right ones for the way that its load ended.
pub fn follows_ending(was: Sample, now: Sample, judgment: Judgment?, load: Load) -> Bool {
  match (load.status, load.log) {
    (:canceled, none) => follows_cancellation(was, now, judgment)
    (:log_lost, none) => follows_lost_log(was, now, judgment)
    (:judged, some(log)) => follows_log(was, now, judgment, log)
    else => false
  }
}

pub fn follows_cancellation(was: Sample, now: Sample, judgment: Judgment?) -> Bool {
  judgment is none and only_becomes(was, now, :waiting)
}

pub fn follows_lost_log(was: Sample, now: Sample, judgment: Judgment?) -> Bool {
  judgment == Judgment { verdict: :overheated, cause: :log_lost, minutes: 0 }
    and only_becomes(was, now, :held)
}

// This takes the judgment's word for its figures, and leaves those to `counts_log`.
pub fn follows_log(was: Sample, now: Sample, judgment: Judgment?, log: LogSummary) -> Bool {
  Judgment { verdict, cause, minutes, unseen_seconds, lost_minutes } = judgment else return false
  (step, total) = (was.step(), was.minutes_done + minutes)
  gaps = log.unlogged_seconds + unseen_seconds
  spare_minutes = step.max_minutes - max(total, step.min_minutes)
  held = Progress {
    ..now.progress(),
    status: :held,
    step_index: was.step_index,
    minutes_done: total,
  }

  if verdict is not :advances and now.lost_seconds / 60 != lost_minutes { return false }

  if log.peak_celsius > step.max_celsius {
    verdict is :overheated and cause == :too_hot and now.progress() == held
  } else if total > step.max_minutes {
    verdict is :overheated and cause == :too_long and now.progress() == held
  } else if gaps > 0 and (total < step.min_minutes or gaps > (step.max_minutes - total) * 60) {
    verdict is :overheated and cause == :log_gap and now.progress() == held
  } else if lost_minutes * 60 + gaps > spare_minutes * 60 {
    verdict is :overheated and cause == :unsteady and now.progress() == held
  } else if total < step.min_minutes {
    waiting = Progress { ..held, status: :waiting }
    verdict is :needs_more_time and cause is none and now.progress() == waiting
  } else {
    verdict is :advances and cause is none and now.progress() == after_step(was, total)
  }
}

// Whether a judgment's figures, and the lost seconds that the sample keeps, are true to the log.
pub spec fn counts_log(
  was: Sample,
  now: Sample,
  judgment: Judgment,
  readings: Readings,
  rates: Rates,
) -> Bool {
  lost_seconds = was.lost_seconds + temperature_log.seconds_lost(readings, was.step())
  judgment.minutes == temperature_log.whole_minutes(readings, was.step())
    and judgment.unseen_seconds == temperature_log.unseen_seconds(readings, was.step(), rates)
    and judgment.lost_minutes == lost_seconds / 60
    and (judgment.verdict is :advances or now.lost_seconds == lost_seconds)
}

// Whether the sample takes this status, and keeps its step, its minutes and its lost seconds.
fn only_becomes(was: Sample, now: Sample, status: Status) -> Bool {
  now.progress() == Progress { ..was.progress(), status }
}

// Whether a new entry in a sample's history is true about decisions: a held sample only moves by
// one, and one is only recorded if its metallurgist made it and it was carried out.
pub fn agrees_on_decision(before: Sample?, after: Sample?, entry: Entry) -> Bool {
  :decided(decided) =
    entry.event else return before?.status != :held or after?.progress() == before?.progress()

  (some(was), some(now)) = (before, after) else return false
  was.status is :held
    and entry.by == was.metallurgist
    and follows_decision(was, now, decided.decision)
}

fn follows_decision(was: Sample, now: Sample, decision: Decision) -> Bool {
  settled = Progress { ..was.progress(), lost_seconds: 0 }
  now.progress() == match decision {
    :advance => after_step(was, was.minutes_done)
    :resume => Progress { ..settled, status: :waiting }
    :repeat => Progress { ..settled, status: :waiting, minutes_done: 0 }
    :scrap => Progress { ..settled, status: :scrapped }
  }
}

// Whether a new entry in a sample's history is true about durations: they only change as an entry
// says, and a change is only recorded if its metallurgist made it and it was carried out.
pub fn agrees_on_duration(before: Sample?, after: Sample?, entry: Entry) -> Bool {
  (some(was), some(now)) = (before, after) else return entry.event is not :duration_changed(_)
  :duration_changed(change) = entry.event else return now.steps == was.steps

  changed = change.step - 1
  entry.by == was.metallurgist
    and changed < was.steps.size
    and now.steps.size == was.steps.size
    and has_limits(was.steps[changed], change.from)
    and has_limits(now.steps[changed], change.to)
    and (every at, step in was.steps { at == changed or now.steps[at] == step })
    and (now.progress() == was.progress()
      or (was.status is :waiting and passes_shortened_step(was, now)))
}

fn has_limits(step: Step, limits: TimeLimits) -> Bool {
  step.min_minutes == limits.min_minutes and step.max_minutes == limits.max_minutes
}

// Where a sample stands once its step has ended with this many minutes.
fn after_step(was: Sample, minutes_done: Int) -> Progress {
  if was.step_index == was.steps.size - 1 {
    Progress { status: :finished, step_index: was.step_index, minutes_done }
  } else {
    Progress { status: :waiting, step_index: was.step_index + 1, minutes_done: 0 }
  }
}
