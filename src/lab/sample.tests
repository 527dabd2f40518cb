import ./fixtures { aging, dipping_log, reading, steady_log }
import ./temperature_log { Reading }
import ./treatment { Minutes }

fn with_two_steps() -> Sample {
  Sample { metallurgist: "mia", label: "springs", alloy: "cube", steps: [aging, aging] }
}

fn Sample.heat(edit self, readings: Readings, rates: Rates = Rates {}) -> Judgment {
  @enter_load()
  @judge(readings, rates)
}

fn first_judgment(readings: Readings, rates: Rates = Rates {}) -> Judgment {
  var sample = with_two_steps()
  sample.heat(readings, rates)
}

test "the verdict changes exactly at each limit" {
  expect first_judgment(steady_log(310, 59m)).verdict is :needs_more_time
  expect first_judgment(steady_log(300, 60m)).verdict is :advances
  expect first_judgment(steady_log(320, 90m)).verdict is :advances
  expect first_judgment(steady_log(310, 91m)).cause == :too_long
  expect first_judgment(steady_log(320.01, 0m)).cause == :too_hot
  expect first_judgment(steady_log(299.99, 200m))
    == Judgment { verdict: :needs_more_time, minutes: 0 }
}

test "one hot reading holds a sample, even after it has all its minutes" {
  var sample = with_two_steps()
  judgment = sample.heat(steady_log(310, 60m) + [reading(3_601, 321)])
  expect judgment == Judgment { verdict: :overheated, cause: :too_hot, minutes: 60 }
  expect sample.status is :held and sample.step_index == 0
}

test "minutes add up across loads, but don't carry into the next step" {
  var sample = with_two_steps()
  expect sample.heat(steady_log(310, 40m)).verdict is :needs_more_time
  expect sample.heat(steady_log(310, 30m)).verdict is :advances
  expect sample.status is :waiting and sample.step_index == 1 and sample.minutes_done == 0
  expect sample.heat(steady_log(310, 60m)).verdict is :advances
  expect sample.status is :finished
}

test "two loads together can be too long" {
  var sample = with_two_steps()
  expect sample.heat(steady_log(310, 59m)).verdict is :needs_more_time
  expect sample.heat(steady_log(310, 32m)).cause == :too_long
}

test "too many minutes come before a gap" {
  expect first_judgment(steady_log(310, 91m) + [reading(9_999, 310)]).cause == :too_long
}

test "too hot and too long come before unseen seconds, which are still shown" {
  rates = Rates { cooling_per_minute: 2 }
  expect first_judgment(steady_log(321, 1m), rates)
    == Judgment { verdict: :overheated, cause: :too_hot, minutes: 0, unseen_seconds: 630 }
  expect first_judgment(steady_log(310, 91m), rates)
    == Judgment { verdict: :overheated, cause: :too_long, minutes: 91, unseen_seconds: 300 }
}

test "lost minutes are added to a gap" {
  rest = [3_659, 5_459, 5_518].map(second => reading(second, 310))
  expect first_judgment(steady_log(310, 60m) + rest)
    == Judgment { verdict: :overheated, cause: :unsteady, minutes: 60, lost_minutes: 1 }
}

test "unseen seconds are added to lost minutes, and the other causes come first" {
  (log, cause) = each<(List<Reading>, Cause?)>(
    (steady_log(310, 82m), none),
    (steady_log(310, 83m), :unsteady),
    (steady_log(310, 86m), :log_gap),
    (steady_log(310, 91m), :too_long),
    (steady_log(400, 1m), :too_hot),
  )

  var sample = Sample { ..with_two_steps(), lost_seconds: 239 }
  judgment = sample.heat(log, Rates { cooling_per_minute: 2 })
  expect judgment.cause == cause and judgment.lost_minutes == 3
}

test "a change of duration that ends a step clears its lost seconds" {
  var sample = Sample { ..with_two_steps(), minutes_done: 20, lost_seconds: 150 }
  _ = sample.change_duration(1, TimeLimits { min_minutes: 20, max_minutes: 20 }, none)
  expect sample.step_index == 1 and sample.lost_seconds == 0
}

type Stretch = Int where 0 <= it <= 130

test "a minute too many in range holds a sample, however stretches and loads divide its time" (
  logs: List<List<Stretch>>,
) {
  var sample = Sample {
    ..with_two_steps(),
    steps: [Step { ..aging, min_minutes: 4, max_minutes: 6 }],
  }

  var seconds_in_range = 0
  for stretches in logs {
    if sample.status is not :waiting { break }
    _ = sample.heat(dipping_log(stretches.map(seconds => Size(seconds)), 310, dip: 299))
    for seconds in stretches { seconds_in_range += seconds }
    expect sample.status is :held or seconds_in_range < 7 * 60
  }
}

test "a lost log holds a sample, with the minutes that it had" {
  var sample = Sample { ..with_two_steps(), status: :in_load, minutes_done: 59 }
  expect sample.judge_without_log().cause == :log_lost
  expect sample == Sample { ..with_two_steps(), status: :held, minutes_done: 59 }
}

test "each decision about a held sample" {
  (decision, status, step_index, minutes_done) = each(
    (Decision.advance, Status.waiting, 1, 0),
    (Decision.resume, Status.waiting, 0, 20),
    (Decision.repeat, Status.waiting, 0, 0),
    (Decision.scrap, Status.scrapped, 0, 20),
  )

  var sample = Sample { ..with_two_steps(), status: :held, minutes_done: 20 }
  sample.decide(decision, "a", held_by: "a")
  expect sample == Sample { ..with_two_steps(), status, step_index, minutes_done }
  expect sample.decide(decision, "a", held_by: "a") fails :not_held
}

test "a step that has all its minutes can't be resumed" {
  var sample = Sample { ..with_two_steps(), status: :held, step_index: 1, minutes_done: 60 }
  expect sample.decide(:resume, "a", held_by: "a") fails :nothing_to_resume
  expect sample.decide(:resume, "b", held_by: "a") fails :wrong_hold
  sample.decide(:advance, "a", held_by: "a")
  expect sample.status is :finished
}

// Changes a sample that has had 20 minutes of the second of its three steps. If it's in a load,
// that's set for 40 more, with a ramp of 5. Returns the refusal, or where the sample stands.
fn after_change(
  status: Status,
  step: StepNumber,
  min_minutes: Minutes,
  max_minutes: Minutes,
) -> Text {
  steps: Steps = [aging, aging, aging]
  was = Sample { ..with_two_steps(), steps, status, step_index: 1, minutes_done: 20 }
  run: Run? = if status is :in_load { Run { minutes: 40, ramp_minutes: 5 } } else { none }

  var sample = copy was
  from = sample.change_duration(step, TimeLimits { min_minutes, max_minutes }, run) catch refusal {
    expect sample == was
    return refusal.name
  }

  expect from == TimeLimits { min_minutes: 60, max_minutes: 90 }
  for at, limits in sample.steps {
    expect limits == if at + 1 == step { Step { ..aging, min_minutes, max_minutes } } else { aging }
  }

  "{sample.status}, step {sample.step_index + 1}, {sample.minutes_done} min"
}

test after_change {
  :finished, 4, 1, 1  => "treatment_ended"
  :scrapped, 1, 1, 1  => "treatment_ended"
  :withdrawn, 2, 1, 1 => "treatment_ended"
  :waiting, 4, 1, 1   => "no_such_step"
  :waiting, 1, 1, 1   => "step_passed"
  :waiting, 2, 1, 19  => "already_longer"
  :waiting, 2, 20, 20 => "waiting, step 3, 0 min"
  :waiting, 2, 21, 21 => "waiting, step 2, 20 min"
  :waiting, 3, 1, 1   => "waiting, step 2, 20 min"
  :held, 2, 1, 19     => "already_longer"
  :held, 2, 20, 20    => "held, step 2, 20 min"
  :held, 2, 21, 21    => "held, step 2, 20 min"
  :held, 3, 1, 1      => "held, step 2, 20 min"
  :in_load, 1, 1, 1   => "step_passed"
  :in_load, 2, 1, 19  => "already_longer"
  :in_load, 2, 20, 90 => "conflicts_with_load"
  :in_load, 2, 21, 90 => "in_load, step 2, 20 min"
  :in_load, 2, 60, 65 => "in_load, step 2, 20 min"
  :in_load, 2, 61, 65 => "conflicts_with_load"
  :in_load, 2, 60, 64 => "conflicts_with_load"
  :in_load, 3, 1, 1   => "in_load, step 2, 20 min"
}
