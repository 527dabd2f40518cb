// These tests break each rule in `State.rules` on purpose. The routes never do, so nothing else
// would notice if a rule were weakened or removed.
import ./lab/fixtures { aging, reading, steady_log }
import ./lab/history { Decided, DurationChanged }
import ./lab/load { LogSummary, Place }
import ./lab/rates { Rates }
import ./lab/sample { Cause, Decision, Judgment, StepNumber, Verdict }
import ./lab/treatment { Celsius, Step, TimeLimits }

// Returns the name of the rule that `user_id` breaks by this edit, or "" if it's allowed.
fn broken_rule(
  state: State,
  user_id: Str,
  make_edit: fn(edit State),
  elapsed: Duration = 0s,
) -> Text {
  var before = copy state
  for id in ["mia", "max"] { before.roles.put(id, :metallurgist) }
  before.roles.put("tom", :technician)

  rank = if user_id == "boss" { manager_rank } else { 0 }
  var after = copy before, tx = saved_state.fake_tx(user_id, Moment.epoch() + elapsed, rank)
  make_edit(edit after)
  saved_state.run_rules(before, after, edit tx)
  tx.broken_rule.map(rule => "{rule.text()}") else ""
}

test "only a manager gives roles" {
  expect broken_rule(State {}, "boss", state => state.roles.put("tom", :metallurgist)) == ""
  expect broken_rule(State {}, "tom", state => state.roles.put("tom", :metallurgist))
    == "only a manager gives roles"
}

const tube = Furnace { min_celsius: 100, max_celsius: 900, atmospheres: [:argon], capacity: 2 }

test "only a manager changes a furnace" {
  expect broken_rule(State {}, "boss", state => state.furnaces.put("tube", tube)) == ""
  expect broken_rule(State {}, "tom", state => state.furnaces.put("tube", tube))
    == "only a manager changes a furnace"
}

test "only a manager lifts an incompatibility" {
  var before = State {}
  before.alloys.put("cube", Alloy { incompatible_with: Set.of(["nivarox"]) })

  user_id = each("mia", "boss")
  rule = if user_id == "boss" { "" } else { "only a manager lifts an incompatibility" }
  swapped = Alloy { incompatible_with: Set.of(["steel"]) }
  expect broken_rule(before, user_id, state => state.alloys.put("cube", swapped)) == rule
  expect broken_rule(before, user_id, state => state.alloys.remove("cube")) == rule
}

test "no alloy is incompatible with itself, whether it's new or not" {
  var before = State {}
  if each(false, true) { before.alloys.put("cube", Alloy {}) }
  alloy = Alloy { incompatible_with: Set.of(["cube"]) }
  expect broken_rule(before, each("mia", "boss"), state => state.alloys.put("cube", alloy))
    == "no alloy is incompatible with itself"
}

// Mia has one sample, whose id is "a".
fn with_sample(status: Status, minutes_done: Size = 0, step_count: Size = 1) -> State {
  var state = State {}
  steps = List.filled(step_count, aging)
  sample = Sample { metallurgist: "mia", label: "a", alloy: "cube", steps, status, minutes_done }
  state.samples.put("a", sample)
  state
}

fn State.change_sample(edit self, id: Str, change: fn(edit Sample), event: Event = :requested) {
  expect @samples.update(id, sample => change(edit sample))
  @history.put((id, "1"), Entry { at: Moment.epoch(), by: "mia", event })
}

fn State.set_lost_seconds(edit self, lost_seconds: Size) {
  @samples.put("a", Sample { ..@sample("a"), lost_seconds })
}

fn decided(decision: Decision) -> Event { :decided(Decided { decision, note: "" }) }

test "a sample's alloy, temperatures, atmospheres and number of steps never change" {
  (before, rule) =
    (with_sample(:waiting, step_count: 2), "a request only changes in the durations ahead")
  expect broken_rule(before, "mia", state => state.change_sample("a", s => s.alloy = "tin")) == rule
  expect broken_rule(before, "mia", state => state.samples.remove("a")) == rule

  other_steps: List<List<Step>> = [
    [aging],
    [aging, aging, aging],
    [aging, Step { ..aging, min_celsius: 301 }],
    [aging, Step { ..aging, max_celsius: 321 }],
    [aging, Step { ..aging, atmosphere: :air }],
  ]

  for steps in other_steps {
    expect broken_rule(before, "mia", state => state.change_sample("a", s => s.steps = steps))
      == rule
  }
}

fn duration_changed(
  step: StepNumber,
  to: TimeLimits,
  from: TimeLimits = aging.time_limits(),
) -> Event {
  :duration_changed(DurationChanged { step, from, to })
}

fn State.change_duration(edit self, step: StepNumber, to: TimeLimits) {
  changed = Step { ..aging, min_minutes: to.min_minutes, max_minutes: to.max_minutes }
  @change_sample("a", sample => sample.steps[step - 1] = changed, duration_changed(step, to))
}

const longer = TimeLimits { min_minutes: 60, max_minutes: 120 }

test "a step's duration is fixed once the step or the treatment has ended" {
  (status, step) = (each(Status.all), each(1, 2, 3))
  var before = with_sample(status, step_count: 3)
  before.samples.put("a", Sample { ..before.sample("a"), step_index: 1 })
  is_ahead = step > 1 and status is :waiting | :in_load | :held
  if status is :in_load { before.loads.put("run", load_of(["a"])) }
  expect broken_rule(before, "mia", state => state.change_duration(step, longer))
    == if is_ahead { "" } else { "a request only changes in the durations ahead" }
}

test "only its metallurgist changes a duration" {
  user_id = each("mia", "max", "tom", "boss")
  expect broken_rule(with_sample(:waiting), user_id, state => state.change_duration(1, longer))
    == if user_id == "mia" { "" } else { "only its metallurgist changes a duration" }
}

test "durations change as the history says" {
  good = Entry { at: Moment.epoch(), by: "mia", event: duration_changed(1, longer) }
  entry = each(
    good,
    Entry { ..good, by: "max" },
    Entry { ..good, event: :requested },
    Entry { ..good, event: duration_changed(2, longer) },
    Entry { ..good, event: duration_changed(3, longer) },
    Entry { ..good, event: duration_changed(1, aging.time_limits()) },
    Entry { ..good, event: duration_changed(2, aging.time_limits()) },
    Entry { ..good, event: duration_changed(1, longer, from: longer) },
  )

  expect broken_rule(with_sample(:waiting, step_count: 2), "mia", state => {
    state.change_duration(1, longer)
    state.history.put(("a", "1"), entry)
  }) == if entry == good { "" } else { "durations change as the history says" }
}

test "a longer duration earns no minutes, and moves no sample" {
  (status, event) = (each(Status.waiting, Status.held), duration_changed(1, longer))
  before = with_sample(status, minutes_done: 20, step_count: 3)
  expect accepted_moves(before, "mia", state => state.change_duration(1, longer), event).join(", ")
    == "{status} 0 20"
}

test "a shorter duration only passes a waiting sample, whose minutes are within it" {
  (status, minutes) = (each(Status.waiting, Status.held), each(19, 20, 21))
  broken = broken_rule(with_sample(status, minutes_done: 20), "mia", state => {
    state.change_sample("a", sample => sample.status = :finished)
    state.change_duration(1, TimeLimits { min_minutes: minutes, max_minutes: minutes })
  })

  expect broken.is_empty() == (status is :waiting and minutes == 20)
}

test "each change to a sample is recorded, for good" {
  var before = with_sample(:waiting)
  expect broken_rule(before, "mia", state => {
    _ = state.samples.update("a", sample => sample.status = :withdrawn)
  }) == "each change to a sample is recorded"

  before.change_sample("a", sample => sample.status = :withdrawn)
  expect broken_rule(before, "mia", state => state.history.remove(("a", "1")))
    == "history is never rewritten"
}

fn load_of(ids: [Text], minutes: Int = 60) -> Load {
  Load {
    furnace: "tube",
    technician: "tom",
    claimed_at: Moment.epoch(),
    setting: Setting { celsius: 310, minutes, atmosphere: :argon },
    places: ids.map(id => Place { sample: id, label: "a", alloy: "cube", step: 1 }),
    is_fullest: true,
  }
}

fn State.start_load(edit self, load: Load) {
  for place in load.places {
    @change_sample(place.sample, sample => sample.status = :in_load)
  }

  @loads.put("new", load)
}

test "a new load has to suit its samples, and one that has ended never changes" {
  var before = with_sample(:waiting)
  before.furnaces.put("tube", tube)
  before.samples.put("b", Sample { ..before.sample("a"), alloy: "nivarox" })
  before.alloys.put("nivarox", Alloy { incompatible_with: Set.of(["cube"]) })
  before.loads.put("old", Load { ..load_of(["a"]), status: :canceled })

  expect broken_rule(before, "tom", state => state.start_load(load_of(["a"]))) == ""
  expect broken_rule(before, "tom", state => state.start_load(load_of(["a"], 91)))
    == "a load's setting suits every sample"
  expect broken_rule(before, "tom", state => state.loads.put("old", load_of(["a"])))
    == "a load that has ended never changes"

  var slow = copy before
  slow.furnaces.put("tube", Furnace { ..tube, cooling_per_minute: 0.33 })
  too_slow = Load { ..load_of(["a"]), rates: Rates { cooling_per_minute: 0.33 } }
  expect broken_rule(slow, "tom", state => state.start_load(too_slow))
    == "a load's setting suits every sample"

  var mixed = load_of(["a", "b"])
  mixed.places[1].alloy = "nivarox"
  if each(false, true) { mixed.places.reverse() }
  expect broken_rule(before, "tom", state => state.start_load(mixed))
    == "incompatible alloys never share a load"
}

test "a new load has waiting samples that fit, and describes them truly" {
  rule = "a new load has waiting samples that fit"
  var before = with_sample(:waiting)
  for id in ["b", "c"] { before.samples.put(id, before.sample("a")) }
  before.furnaces.put("tube", tube)
  before.furnaces.put("broken", Furnace { ..tube, in_service: false })
  expect broken_rule(before, "tom", state => state.start_load(load_of(["a", "b"]))) == ""

  good = load_of(["a"])
  judgment = Judgment { verdict: :advances, minutes: 60 }
  bad = each(
    load_of([]),
    load_of(["a", "a"]),
    load_of(["a", "b", "c"]),
    Load { ..good, furnace: "broken" },
    Load { ..good, furnace: "unknown" },
    Load { ..good, status: :canceled },
    Load { ..good, log: LogSummary { peak_celsius: 310, unlogged_seconds: 0 } },
    Load { ..good, places: [Place { ..good.places[0], alloy: "steel" }] },
    Load { ..good, places: [Place { ..good.places[0], label: "other" }] },
    Load { ..good, places: [Place { ..good.places[0], step: 2 }] },
    Load { ..good, places: [Place { ..good.places[0], judgment }] },
  )

  expect broken_rule(before, "tom", state => state.start_load(bad)) == rule
}

test "a new load has its furnace's rates" {
  var before = with_sample(:waiting)
  before.furnaces.put("tube", Furnace { ..tube, heating_per_minute: 10, cooling_per_minute: 2 })
  good = Rates { heating_per_minute: 10, cooling_per_minute: 2 }
  rates = each(good, Rates { ..good, heating_per_minute: 9 }, Rates { heating_per_minute: 10 })
  var load = Load { ..load_of(["a"]), rates }
  load.places[0].ramp_minutes = 6
  expect broken_rule(before, "tom", state => state.start_load(load))
    == if rates == good { "" } else { "a new load has its furnace's rates" }
}

test "each new place has its sample's ramp" {
  var before = with_sample(:waiting)
  before.furnaces.put("tube", Furnace { ..tube, tolerance_celsius: 2, cooling_per_minute: 5 })
  var load = Load { ..load_of(["a"]), rates: Rates { cooling_per_minute: 5 } }
  load.places[0].ramp_minutes = each(0, 2, 3, 4)
  expect broken_rule(before, "tom", state => state.start_load(load))
    == if load.places[0].ramp_minutes == 3 { "" } else { "each new place has its sample's ramp" }
}

// Mia's sample is in the tube, in a load whose id is "run".
fn with_running_load() -> State {
  var state = with_sample(:in_load)
  state.furnaces.put("tube", tube)
  state.loads.put("run", load_of(["a"]))
  state
}

fn State.change_load(edit self, change: fn(edit Load)) {
  expect @loads.update("run", load => change(edit load))
}

fn State.cancel_load(edit self) {
  @change_load(load => load.status = :canceled)
  @change_sample("a", sample => sample.status = :waiting)
}

type Tampering =
  | heat
  | time
  | atmosphere
  | rate
  | ramp
  | furnace
  | add_sample
  | swap_sample
  | drop_sample
  | alloy

fn Load.tamper(edit self, tampering: Tampering) {
  match tampering {
    :heat => @setting.celsius += 1
    :time => @setting.minutes += 1
    :atmosphere => @setting.atmosphere = :air
    :rate => @rates.cooling_per_minute = 2
    :ramp => @places[0].ramp_minutes += 1
    :furnace => @furnace = "box"
    :add_sample => @places = load_of(["a", "b"]).places
    :swap_sample => @places[0].sample = "b"
    :drop_sample => @places.clear()
    :alloy => @places[0].alloy = "nivarox"
  }
}

test "a load keeps its setting and its samples, while it runs and as it ends" {
  (tampering, ends) = (each(Tampering.all), each(false, true))
  expect broken_rule(with_running_load(), "tom", state => {
    if ends { state.cancel_load() }
    state.change_load(load => load.tamper(tampering))
  }) == "a load only changes by ending"
}

test "a running load can be canceled, but not removed" {
  expect broken_rule(with_running_load(), "tom", state => state.cancel_load()) == ""
  expect broken_rule(with_running_load(), "tom", state => state.loads.remove("run"))
    == "a load only changes by ending"
}

test "a load records when it was claimed" {
  var before = with_sample(:waiting)
  before.furnaces.put("tube", tube)
  load = Load { ..load_of(["a"]), claimed_at: Moment.epoch() + each(1s, -1s) }
  expect broken_rule(before, "tom", state => state.start_load(load))
    == "a load records when it was claimed"
}

test "after 10 minutes, a load ends by a log or a hold" {
  (before, elapsed) = (with_running_load(), each(10m, 10m + 1us, 1_000h))
  expect broken_rule(before, "tom", state => state.cancel_load(), elapsed)
    == if elapsed == 10m { "" } else { "after 10 minutes, a load ends by a log or a hold" }

  expect broken_rule(before, "tom", state => {
    state.judge_load(321, Judgment { verdict: :overheated, cause: :too_hot, minutes: 0 })
    state.change_sample("a", sample => sample.status = :held)
  }, elapsed) == ""
}

test "a sample is in_load exactly when a running load has it" {
  rule = "a sample is in_load exactly when a running load has it"
  var waiting = with_sample(:waiting)
  waiting.furnaces.put("tube", tube)
  expect broken_rule(waiting, "tom", state => state.loads.put("new", load_of(["a"]))) == rule
  expect broken_rule(waiting, "tom", state => state.change_sample("a", s => s.status = :in_load))
    == rule

  running = with_running_load()
  expect broken_rule(running, "tom", state => state.change_load(l => l.status = :canceled)) == rule
  expect broken_rule(running, "tom", state => state.change_sample("a", s => s.status = :waiting))
    == rule
}

test "a sample that's in a load can't go in another" {
  var before = with_running_load()
  before.furnaces.put("box", tube)
  second = Load { ..load_of(["a"]), furnace: "box" }
  expect broken_rule(before, "tom", state => state.loads.put("new", second))
    == "a new load has waiting samples that fit"
}

// The sample has had 20 minutes of the first of its three steps.
fn with_load_to_end() -> State {
  var state = with_sample(:in_load, minutes_done: 20, step_count: 3)
  state.loads.put("run", load_of(["a"]))
  state
}

test "a sample keeps its minutes while its load runs, and if that's canceled or its log is lost" {
  before = with_load_to_end()
  expect accepted_moves(before, "mia", _ => {}) == ["in_load 0 20"]
  expect accepted_moves(before, "tom", state => state.cancel_load()) == ["waiting 0 20"]
  expect accepted_moves(before, "tom", state => state.change_load(load => {
    load.status = :log_lost
    load.places[0].judgment = Judgment { verdict: :overheated, cause: :log_lost, minutes: 0 }
  })) == ["held 0 20"]
}

// The log has the judgment's minutes at 310 degrees, any gap, and then one reading at `peak`.
fn State.judge_load(edit self, peak: Celsius, judgment: Judgment, gap: Int = 0) {
  steady = steady_log(310, 1m * judgment.minutes)
  @logs.put("run", steady + [reading(judgment.minutes * 60 + max(gap, 1), peak)])
  @change_load(load => {
    load.status = :judged
    load.log = LogSummary { peak_celsius: peak, unlogged_seconds: gap }
    load.places[0].judgment = judgment
  })
}

// Lists each judgment and move that the rules accept after such a log.
fn accepted_outcomes(
  minutes: Int,
  peak: Celsius,
  gap: Int,
  unseen_seconds: Int = 0,
  lost_minutes: Int = 0,
) -> Text {
  var accepted = List<Text>()
  for verdict in Verdict.all {
    for cause in [none] + Cause.all.map(cause => some(cause)) {
      judgment = Judgment { verdict, cause, minutes, unseen_seconds, lost_minutes }
      allowed = accepted_moves(with_load_to_end(), "tom", state => {
        state.judge_load(peak, judgment, gap)
        if verdict is not :advances { state.set_lost_seconds(lost_minutes * 60) }
      })

      for move in allowed { accepted.push("{cause?.name else verdict.name}: {move}") }
    }
  }

  accepted.join(", ")
}

test accepted_outcomes {
  30, 320, 0     => "needs_more_time: waiting 0 50"
  30, 320.01, 0  => "too_hot: held 0 50"
  40, 320, 0     => "advances: waiting 1 0"
  40, 320.01, 0  => "too_hot: held 0 60"
  70, 320, 0     => "advances: waiting 1 0"
  71, 320, 0     => "too_long: held 0 91"
  71, 320.01, 0  => "too_hot: held 0 91"
  30, 320, 66    => "log_gap: held 0 50"
  30, 320.01, 66 => "too_hot: held 0 50"
  40, 320, 1_800 => "advances: waiting 1 0"
  40, 320, 1_801 => "log_gap: held 0 60"
  71, 320, 66    => "too_long: held 0 91"
}

test "unseen seconds are added to a log's gaps" {
  expect accepted_outcomes(30, 320, 0, unseen_seconds: 1) == "log_gap: held 0 50"
  expect accepted_outcomes(40, 320, 1_000, unseen_seconds: 800) == "advances: waiting 1 0"
  expect accepted_outcomes(40, 320, 1_000, unseen_seconds: 801) == "log_gap: held 0 60"
}

test "lost minutes have to leave room for a sample's minutes, or for its minimum" {
  expect accepted_outcomes(30, 320, 0, lost_minutes: 30) == "needs_more_time: waiting 0 50"
  expect accepted_outcomes(30, 320, 0, lost_minutes: 31) == "unsteady: held 0 50"
  expect accepted_outcomes(40, 320, 120, lost_minutes: 28) == "advances: waiting 1 0"
  expect accepted_outcomes(40, 320, 121, lost_minutes: 28) == "unsteady: held 0 60"
}

test "each decision clears a sample's lost seconds, and a cancellation doesn't" {
  var held = with_sample(:held), running = with_running_load()
  held.set_lost_seconds(30)
  running.set_lost_seconds(30)

  (event, left) = (decided(each(Decision.all)), each(0, 30))
  expect accepted_moves(held, "mia", state => state.set_lost_seconds(left), event).size
    == if left == 0 { 1 } else { 0 }
  expect broken_rule(running, "tom", state => {
    state.cancel_load()
    state.set_lost_seconds(left)
  }) == if left == 30 { "" } else { "a load's samples follow how it ended" }
}

test "a log can't pass a sample over" {
  expect accepted_moves(with_load_to_end(), "tom", state => {
    state.judge_load(321, Judgment { verdict: :overheated, cause: :too_hot, minutes: 0 })
    state.change_load(load => load.places[0].judgment = none)
  }).is_empty()
}

test "a load is judged by the log that's saved" {
  (before, rule) = (with_load_to_end(), "a load is judged by the log that's saved")
  hot: Readings = [reading(0, 999)]
  expect broken_rule(before, "tom", state => state.logs.put("run", hot)) == rule
  expect broken_rule(before, "tom", state => {
    state.cancel_load()
    state.logs.put("run", hot)
  }) == rule

  is_dropped = each(false, true)
  expect broken_rule(before, "tom", state => {
    state.judge_load(310, Judgment { verdict: :needs_more_time, minutes: 0 })
    state.change_sample("a", sample => sample.status = :waiting)
    if is_dropped { state.logs.remove("run") } else { state.logs.put("run", hot) }
  }) == rule
}

test "a load can't hide its log's gap" {
  expect broken_rule(with_load_to_end(), "tom", state => {
    state.judge_load(310, Judgment { verdict: :needs_more_time, minutes: 0 }, gap: 66)
    state.change_sample("a", sample => sample.status = :waiting)
    state.change_load(load => load.log = LogSummary { peak_celsius: 310, unlogged_seconds: 0 })
  }) == "a load is judged by the log that's saved"
}

test "a log is never rewritten" {
  var before = State {}
  before.logs.put("load", [reading(0, 999)])
  expect broken_rule(before, "tom", state => state.logs.remove("load"))
    == "a log is never rewritten"
}

test "only its metallurgist moves a held sample" {
  user_id = each("mia", "max", "tom", "boss")
  broken = broken_rule(with_sample(:held), user_id, state => {
    state.change_sample("a", sample => sample.status = :finished, decided(:advance))
  })

  expect broken == if user_id == "mia" { "" } else { "only its metallurgist moves a held sample" }
}

test "nobody else changes a held sample's minutes" {
  expect broken_rule(with_sample(:held), each("max", "tom", "boss"), state => {
    state.change_sample("a", sample => sample.minutes_done += 1)
  }) == "only its metallurgist moves a held sample"
}

test "only its metallurgist withdraws a sample" {
  user_id = each("mia", "max", "tom", "boss")
  broken = broken_rule(with_sample(:waiting), user_id, state => {
    state.change_sample("a", sample => sample.status = :withdrawn)
  })

  expect broken == if user_id == "mia" { "" } else { "only its metallurgist withdraws a sample" }
}

// Tries giving sample "a" each status, step and minutes after `make_edit`, and lists those that the
// rules accept, as in "waiting 0 20".
fn accepted_moves(
  before: State,
  user_id: Str,
  make_edit: fn(edit State),
  event: Event = :requested,
) -> List<Text> {
  var accepted = List<Text>()
  for status in Status.all {
    for step_index in 0..before.sample("a").steps.size {
      for minutes_done in [0, 19, 20, 21, 50, 60, 91] {
        // A Sample can't be built with these.
        if status is :waiting | :in_load and minutes_done >= aging.min_minutes { continue }
        broken = broken_rule(before, user_id, state => {
          make_edit(edit state)
          state.change_sample("a", sample => {
            sample = Sample { ..sample, status, step_index, minutes_done }
          }, event)
        })

        if broken.is_empty() { accepted.push("{status} {step_index} {minutes_done}") }
      }
    }
  }

  accepted
}

test "outside a load, not even its metallurgist adds minutes to a sample, or skips a step" {
  (status, expected) = each(
    (Status.waiting, "waiting 0 20, withdrawn 0 20"),
    (Status.held, "held 0 20"),
    (Status.finished, "finished 0 20"),
    (Status.scrapped, "scrapped 0 20"),
    (Status.withdrawn, "withdrawn 0 20"),
  )

  before = with_sample(status, minutes_done: 20, step_count: 3)
  expect accepted_moves(before, "mia", _ => {}).join(", ") == expected
}

test "a held sample moves just as its history says was decided, and no other can be decided" {
  (decision, expected) = each(
    (Decision.advance, "waiting 1 0"),
    (Decision.resume, "waiting 0 20"),
    (Decision.repeat, "waiting 0 0"),
    (Decision.scrap, "scrapped 0 20"),
  )

  status = each(Status.all)
  before = with_sample(status, minutes_done: 20, step_count: 3)
  expect accepted_moves(before, "mia", _ => {}, decided(decision)).join(", ")
    == if status is :held { expected } else { "" }
}

test "a new sample is waiting, on its first step, with no minutes" {
  new = with_sample(:waiting, step_count: 2).sample("a")
  sample = each(
    new,
    Sample { ..new, status: :finished },
    Sample { ..new, step_index: 1 },
    Sample { ..new, minutes_done: 1 },
    Sample { ..new, lost_seconds: 1 },
  )

  broken = broken_rule(State {}, "mia", state => {
    state.samples.put("a", sample)
    state.change_sample("a", _ => {})
  })

  expect broken == if sample == new { "" } else { "a sample only makes the allowed moves" }
}

test "only a manager hands a sample over" {
  user_id = each("max", "boss")
  broken = broken_rule(with_sample(:held), user_id, state => {
    state.change_sample("a", sample => sample.metallurgist = "max")
  })

  expect broken == if user_id == "boss" { "" } else { "only a manager hands a sample over" }
}

test "a sample only goes to a metallurgist, whether it's new or handed over" {
  (before, owner) = (with_sample(:waiting), each("max", "tom", "boss", "nobody"))
  rule = if owner == "max" { "" } else { "a sample only goes to a metallurgist" }
  expect broken_rule(before, "boss", state => {
    state.change_sample("a", sample => sample.metallurgist = owner)
  }) == rule

  expect broken_rule(before, owner, state => {
    state.samples.put("b", Sample { ..before.sample("a"), metallurgist: owner })
    state.change_sample("b", _ => {})
  }) == rule
}

test "only a technician starts or ends a load" {
  user_id = each("tom", "mia", "boss", "")
  rule = if user_id == "tom" { "" } else { "only a technician starts or ends a load" }
  var waiting = with_sample(:waiting)
  waiting.furnaces.put("tube", tube)
  expect broken_rule(waiting, user_id, state => state.start_load(load_of(["a"]))) == rule
  expect broken_rule(with_running_load(), user_id, state => state.cancel_load()) == rule
}

test "two running loads can't have the same furnace or the same sample" {
  var state = State {}
  state.loads.put("first", load_of(["a", "b"]))
  expect state.loads.has_conflict("second", load_of(["c"]))
  expect state.loads.has_conflict("second", Load { ..load_of(["b"]), furnace: "box" })
  expect not state.loads.has_conflict("second", Load { ..load_of(["c"]), furnace: "box" })
}

test "there are at most 200 furnaces and 500 alloys" {
  var nearly_full = State {}
  for i in 1..200 { nearly_full.furnaces.put("{i}", tube) }
  for i in 1..500 { nearly_full.alloys.put("{i}", Alloy {}) }

  added = each(1, 2)
  furnaces = broken_rule(
    nearly_full,
    "boss",
    state => for i in 0..added { state.furnaces.put("new-{i}", tube) },
  )
  alloys = broken_rule(
    nearly_full,
    "mia",
    state => for i in 0..added { state.alloys.put("new-{i}", Alloy {}) },
  )
  expect furnaces.is_empty() == (added == 1) and alloys.is_empty() == (added == 1)
}
