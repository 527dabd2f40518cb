// A plain model of the lab, which shares none of the service's logic. The proofs stop at the store,
// so this checks that what's sent is what gets done, and that what's saved is what's shown.
import json
import random
import server/scenarios { Reply }
import ../lab/fixtures { reading, steady_log, step, tube }
import ../lab/furnace { Furnace }
import ../lab/rates { Rate }
import ../lab/sample { Decision, Judgment, Status }
import ../lab/treatment { Celsius, Degrees, Minutes, Step }
import ./helpers { Lab, log_body, request, samples_in, send_decision, with_lab }

data ModelSample {
  id: Text,
  alloy: Text,
  steps: List<Step>,
  status: Status = :waiting,
  step: Int = 1,
  minutes: Int = 0,
  lost_seconds: Int = 0,
  last_load: Text = "",
  // Its step's minutes once that load has run as set, without its ramp and with it.
  planned: (Int, Int) = (0, 0),
  sent: List<ModelDecision> = [],
}

// `hold` is the load that had the sample held when the request's `body` was written.
data ModelDecision { decision: Decision, hold: Text?, body: Text }

fn ModelSample.hold(self) -> Text? {
  if @status is :held { @last_load } else { none }
}

fn ModelSample.limits(self) -> Step { @steps[@step - 1] }

fn ModelSample.progress(self) -> Text { "{@status}, step {@step}, {@minutes} min" }

fn ModelSample.pass_step(edit self) {
  self = if @step == @steps.size {
    ModelSample { ..self, status: :finished }
  } else {
    ModelSample { ..self, status: :waiting, step: @step + 1, minutes: 0, lost_seconds: 0 }
  }
}

// Takes the seconds of one steady stretch and of a gap, and returns the verdict and lost minutes.
fn ModelSample.heat(edit self, celsius: Celsius, logged: Int, unlogged: Int) -> (Text, Int) {
  limits = @limits()
  if limits.min_celsius <= celsius <= limits.max_celsius {
    @minutes += logged / 60
    @lost_seconds += logged % 60
  }

  lost = @lost_seconds / 60
  is_too_long = (max(@minutes, limits.min_minutes) + lost) * 60 + unlogged > limits.max_minutes * 60
  is_short_after_gap = unlogged > 0 and @minutes < limits.min_minutes
  if celsius > limits.max_celsius or is_too_long or is_short_after_gap {
    @status = :held
    ("overheated", lost)
  } else if @minutes < limits.min_minutes {
    @status = :waiting
    ("needs_more_time", lost)
  } else {
    @pass_step()
    ("advances", lost)
  }
}

// Returns why the decision is refused, or none if it's accepted.
fn ModelSample.decide(edit self, sent: ModelDecision) -> Text? {
  if @status is not :held { return "not_held" }
  if sent.hold != @hold() { return "wrong_hold" }
  match sent.decision {
    :advance => @pass_step()
    :resume if @minutes >= @limits().min_minutes => return "nothing_to_resume"
    :resume => @status = :waiting
    :repeat => self = ModelSample { ..self, status: :waiting, minutes: 0 }
    :scrap => @status = :scrapped
  }

  @lost_seconds = 0
  none
}

// Returns why the change is refused, or its progress after it.
fn ModelSample.change(edit self, number: Int, least: Minutes, most: Minutes) -> Text {
  if @status is not (:waiting | :in_load | :held) { return "treatment_ended" }
  if number > @steps.size { return "no_such_step" }
  if number < @step { return "step_passed" }

  had = if number == @step { @minutes } else { 0 }
  if had > most { return "already_longer" }
  if @status is :in_load and number == @step {
    if had >= least or @planned.0 < least or @planned.1 > most { return "conflicts_with_load" }
  }

  @steps[number - 1] = Step { ..@steps[number - 1], min_minutes: least, max_minutes: most }
  if @status is :waiting and had >= least { @pass_step() }
  @progress()
}

// The seconds that it takes to heat and to cool by one degree, and how far it may stray.
data ModelFurnace { heating: Int = 0, cooling: Int = 0, tolerance: Celsius = 0 }

// The seconds to heat from the bottom of the step's range to `first`, and to cool there from
// `last`.
fn ModelFurnace.ramp_seconds(self, limits: Step, first: Degrees, last: Degrees) -> Int {
  (up, down) = (max(first - limits.min_celsius, 0), max(last - limits.min_celsius, 0))
  (up * @heating + down * @cooling).to_int(:ceiling)
}

fn ModelFurnace.ramp_minutes(self, limits: Step, celsius: Degrees) -> Int {
  @ramp_seconds(limits, celsius + @tolerance, celsius + @tolerance).ceil_div(60)
}

// The model's ranges are all wide enough, so only a ramp can keep a sample out.
fn ModelFurnace.can_run(self, sample: ModelSample) -> Bool? {
  if sample.status is not :waiting { return none }
  limits = sample.limits()
  limits.min_minutes + @ramp_minutes(limits, limits.min_celsius + @tolerance) <= limits.max_minutes
}

fn rate_for(seconds_per_degree: Int) -> Rate? {
  if seconds_per_degree > 0 { Degrees(60 / seconds_per_degree) } else { none }
}

fn Lab.refit_at_random(self, edit rng: random.Rng) -> ModelFurnace {
  (heating, cooling) = ([0, 1, 6][rng.below(3)], [0, 3, 12][rng.below(3)])
  furnace = ModelFurnace { heating, cooling, tolerance: if rng.below(2) == 0 { 2 } else { 0 } }
  (heating_per_minute, cooling_per_minute) = (rate_for(heating), rate_for(cooling))
  tolerance_celsius = furnace.tolerance
  @refit(Furnace { ..tube, tolerance_celsius, heating_per_minute, cooling_per_minute })
  furnace
}

fn Lab.random_request(self, edit rng: random.Rng) -> ModelSample {
  kinds = [step((300, 320), (2, 4)), step((310, 330), (3, 3)), step((320, 340), (1, 5))]
  steps = List.filled_by(1 + rng.below(3), _ => kinds[rng.below(kinds.size)])
  alloy = if rng.below(4) == 0 { "cube" } else { "nivarox" }
  ModelSample { id: request(@mia, steps, alloy), alloy, steps }
}

fn expect_safe_load(load: Reply, model: [ModelSample], furnace: ModelFurnace) {
  loaded = model.filter(sample => samples_in(load).has(sample.id))
  expect loaded.map(sample => sample.id) == samples_in(load)
  expect model.first_where(sample => furnace.can_run(sample) == true)?.id == loaded[0].id

  celsius = json.decode<Celsius>(load.json_at("setting.celsius"))
  for at, sample in loaded {
    (limits, minutes) = (sample.limits(), sample.minutes + load.int_at("setting.minutes"))
    expect sample.status is :waiting and sample.alloy == loaded[0].alloy
    expect limits.min_celsius <= celsius <= limits.max_celsius

    ramp = furnace.ramp_minutes(limits, celsius)
    expect load.int_at("places.{at}.ramp_minutes") == ramp
    expect limits.min_minutes <= minutes <= limits.max_minutes - ramp
  }
}

fn note_claim(load: Reply, edit model: List<ModelSample>) {
  for edit sample in model {
    at = samples_in(load).find(sample.id) else continue
    minutes = sample.minutes + load.int_at("setting.minutes")
    sample.status = :in_load
    sample.last_load = load.text_at("id")
    sample.planned = (minutes, minutes + load.int_at("places.{at}.ramp_minutes"))
  }
}

fn Lab.end_at_random(
  self,
  load: Reply,
  furnace: ModelFurnace,
  edit model: List<ModelSample>,
  edit rng: random.Rng,
) {
  temperatures: List<Celsius> = [299, 310, 320, 320, 330]
  celsius = temperatures[rng.below(temperatures.size)]
  (intervals, apart) = (rng.below(5), [60, 65][rng.below(2)])
  (logged, unlogged) = (intervals * apart, [0, 0, 0, 66, 120, 121][rng.below(6)])
  var readings = steady_log(celsius, 1s * logged, apart: 1s * apart)
  if unlogged > 0 { readings.push(reading(logged + unlogged, 20)) }

  route = ["cancel", "log-lost", "log", "log", "log", "log"][rng.below(6)]
  body = if route == "log" { log_body(readings) } else { "" }
  ended = @tom.post("/loads/{load.text_at("id")}/{route}", body)
  expect @mia.get("/loads/{load.text_at("id")}").body == ended.body

  for edit sample in model {
    at = samples_in(load).find(sample.id) else continue
    match route {
      "cancel" => sample.status = :waiting
      "log-lost" => sample.status = :held
      else => {
        unseen = furnace.ramp_seconds(sample.limits(), celsius, readings[readings.size - 1].celsius)
        (verdict, lost_minutes) = sample.heat(celsius, logged, unlogged + unseen)
        given = json.decode<Judgment>(ended.json_at("places.{at}.judgment"))
        expect given.unseen_seconds == unseen and given.lost_minutes == lost_minutes
        expect ended.text_at("places.{at}.judgment.verdict") == verdict
      }
    }
  }
}

fn Lab.expect_decision(self, edit sample: ModelSample, sent: ModelDecision) {
  reply = send_decision(@mia, sample.id, sent.body)
  match sample.decide(sent) {
    some(refusal) => expect reply.status() == 409 and reply.text_at("error") == refusal
    none => expect reply.status() == 200
  }
}

// An earlier request may arrive again, and a new one may follow it.
fn Lab.decide_at_random(self, edit sample: ModelSample, edit rng: random.Rng) {
  if rng.choice(sample.sent) is some(earlier) { @expect_decision(edit sample, earlier) }
  if rng.below(2) == 0 {
    decision = Decision.all[rng.below(Decision.all.size)]
    body = @decision(sample.id, decision.name)
    sent = ModelDecision { decision, hold: sample.hold(), body }
    @expect_decision(edit sample, sent)
    sample.sent.push(sent)
  }
}

// Most changes are to a sample's current step.
fn Lab.change_at_random(self, edit model: List<ModelSample>, edit rng: random.Rng) {
  for edit sample in model {
    if sample.status is not :in_load and rng.below(3) != 0 { continue }
    number = if rng.below(3) == 0 { 1 + rng.below(3) } else { sample.step }
    least = 1 + rng.below(3)
    most = least + rng.below(4)
    expect @change(sample.id, number, least, most) == sample.change(number, least, most)
    expect @tom.get("/samples/{sample.id}").json_at("steps") == json.encode(sample.steps)
  }
}

test "the server agrees with a plain model of the lab" (seed: u64) with scenarios {
  set_time_limit(5m)
  (is_refitted, has_changes) = each((false, false), (true, false), (true, true))
  with_lab(lab => {
    var rng = random.new(seed), model = List<ModelSample>(), furnace = ModelFurnace {}
    for _ in 0..8 {
      model.push(lab.random_request(edit rng))
      (load, as_claimed) = (lab.claim_work(), furnace)
      if is_refitted { furnace = lab.refit_at_random(edit rng) }
      if model.any(sample => as_claimed.can_run(sample) == true) {
        expect_safe_load(load, model, as_claimed)
        note_claim(load, edit model)
        if has_changes { lab.change_at_random(edit model, edit rng) }
        lab.end_at_random(load, as_claimed, edit model, edit rng)
      } else {
        expect load.status() == 204
      }

      if has_changes { lab.change_at_random(edit model, edit rng) }
      for edit sample in model {
        lab.decide_at_random(edit sample, edit rng)
        expect lab.held_by(sample.id) == sample.hold()
        expect lab.can_run(sample.id) == furnace.can_run(sample)
        expect lab.progress(sample.id) == sample.progress()
      }
    }
  })
}
