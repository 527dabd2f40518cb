import random
import ./alloy { Alloy }
import ./code { Code }
import ./fixtures { aging, step, tube }
import ./rates { Rate }
import ./temperature_log { Reading }
import ./treatment { Degrees, Step }

fn wants(only: Step = aging, alloy: Code = "steel") -> Sample {
  Sample { metallurgist: "mia", label: "springs", alloy, steps: [only] }
}

// Only the first alloy of each pair names the other.
fn kept_apart(pairs: [(Text, Text)]) -> Alloys {
  var alloys = Map<Text, Alloy>()
  for (a, b) in pairs { alloys.get_or_insert(a, Alloy {}).incompatible_with.add(b) }
  alloys
}

fn chosen(queue: [Sample], furnace: Furnace = tube) -> List<Size> {
  plan_load(furnace, queue, kept_apart([("cube", "nivarox")]))?.chosen else []
}

test "the setting is the middle of the shared range, for the shortest time that serves all" {
  queue = [wants(step((300, 320), (60, 90))), wants(step((311, 340), (75, 120)))]
  plan = plan_load(tube, queue, Map())
  expect plan?.setting == Setting { celsius: 315.5, minutes: 75, atmosphere: :argon }
}

test "the oldest request is served even if that leaves the furnace nearly empty" {
  expect chosen([wants(step((500, 510))), wants(), wants()]) == [0]
}

test "a request that the furnace can't run doesn't block the others" {
  expect chosen([wants(step((950, 990))), wants(step(atmosphere: :air)), wants()]) == [2]
  expect chosen([wants(step((950, 990)))]).is_empty() and chosen([]).is_empty()
}

test "another atmosphere, another time or an incompatible alloy stays out" {
  (in_vacuum, longer) = (wants(step(atmosphere: :vacuum)), wants(step(minutes: (91, 99))))
  expect chosen([wants(), in_vacuum, longer, wants()]) == [0, 3]
  expect chosen([wants(), wants(alloy: "cube"), wants(alloy: "nivarox")]) == [0, 1]
  expect chosen([wants(alloy: "nivarox"), wants(alloy: "cube"), wants()]) == [0, 2]
}

test "the oldest get the places" { expect chosen(List.filled(5, wants())) == [0, 1, 2] }

test "a furnace that strays isn't set at the edge of a range" {
  queue = [wants(step((300, 320))), wants(step((320, 340)))]
  expect chosen(queue) == [0, 1]
  expect chosen(queue, Furnace { ..tube, tolerance_celsius: 2 }) == [0]
}

test "minutes that are done come off both limits" {
  queue = [Sample { ..wants(), minutes_done: 50 }, wants(), wants(step(minutes: (5, 40)))]
  expect chosen(queue) == [0, 2]
  expect plan_load(tube, queue, Map())?.setting.minutes == 10
}

test "one awkward sample doesn't shut out two others" {
  wide = wants(step((300, 400), (10, 200)))
  expect chosen([wide, wants(step((390, 400))), wants(), wants()]) == [0, 2, 3]
  expect chosen([wide, wants(step(minutes: (10, 20))), wants(), wants()]) == [0, 2, 3]
  expect chosen([wide, wants(alloy: "nivarox"), wants(alloy: "cube"), wants(alloy: "cube")])
    == [0, 2, 3]
}

const gradual = Furnace { ..tube, heating_per_minute: 10, cooling_per_minute: 2 }

test "with ramps, three samples may not fit together, though each pair does" {
  (hot, long) = (wants(step((320, 400), (10, 200))), wants(step((300, 400), (50, 200))))
  tight = wants(step((300, 400), (10, 60)))
  expect [[hot, long], [hot, tight], [long, tight]].all(pair => chosen(pair, gradual) == [0, 1])
  expect chosen([tight, hot, long], gradual) == [0, 1]
  expect chosen([tight, hot, long, long], gradual) == [0, 2, 3]

  roomy = Furnace { ..gradual, capacity: 8 }
  plan = plan_load(roomy, [wants(step((300, 400), (10, 200))), hot, long, tight, tight], Map())
  expect plan?.chosen == [0, 1, 3, 4] and plan?.is_fullest == true
}

test "the widest limits can be planned at the slowest and the fastest rates" {
  rates: List<Rate?> = [none, 0.01, 9_999.99, 10_000]
  furnace = Furnace {
    ..tube,
    min_celsius: -273.15,
    max_celsius: 10_000,
    heating_per_minute: each(rates),
    cooling_per_minute: each(rates),
  }

  queue = [
    wants(step((-273.15, 10_000), (1, 43_200))),
    wants(step((10_000, 10_000), (43_200, 43_200))),
  ]
  plan = plan_load(furnace, queue, Map()) else panic("the furnace can run both")
  expect plan.chosen.all(at => plan.setting.suits(furnace, queue[at]))
}

test "below zero, a setting is still rounded toward it" {
  furnace = Furnace { ..tube, min_celsius: -200, cooling_per_minute: 0.03 }
  expect plan_load(furnace, [wants(step((-80, -70), (5, 6)))], Map())?.setting.celsius == -79.98
}

test "a search that gives up says so, and still gives a load" {
  queue = [wants(step((300, 400))), wants(step((390, 400))), wants(), wants()]
  plan = plan_load(tube, queue, Map(), max_steps: 0)
  expect plan?.chosen == [0, 1] and plan?.is_fullest == false
}

// The log of a run that heats from 250 degrees at 10 a minute, and cools back at 2.
fn log_of_run(celsius: Degrees, minutes: Int) -> List<Reading> {
  heated_at = ((celsius - 250).units * 60).ceil_div(1_000)
  cools_at = heated_at + minutes * 60
  var readings = List<Reading>()
  for second in 0..cools_at + (celsius - 250).units * 60 / 200 {
    if second % 30 != 0 and second != heated_at and second != cools_at { continue }
    below = max((heated_at - second) * 1_000, (second - cools_at) * 200) / 60
    readings.push(Reading { second, celsius: celsius - Degrees.units(max(below, 0)) })
  }

  readings
}

test "of 200 ordinary requests, every one whose load runs as set advances" (seed: u64) {
  var rng = random.new(seed)
  var queue = List.filled_by(200, _ => {
    (celsius, minutes) = (Degrees(300 + rng.below(60)), 20 + rng.below(40))
    (hottest, longest) = (celsius + Degrees(10 + rng.below(40)), minutes + 3 + rng.below(30))
    wants(step((celsius, hottest), (minutes, longest)))
  })

  furnace = Furnace { ..gradual, tolerance_celsius: 2, capacity: 8 }
  while plan_load(furnace, queue, Map()) is some(plan) {
    strayed = plan.setting.celsius + Degrees(2 * rng.below(3) - 2)
    readings = log_of_run(strayed, plan.setting.minutes)
    for at in plan.chosen {
      queue[at].enter_load()
      expect queue[at].judge(readings, furnace.rates()).verdict is :advances
    }

    queue.retain(sample => sample.status is :waiting)
  }

  expect queue.is_empty()
}

data Case { furnace: Furnace, queue: List<Sample>, pairs: List<(Text, Text)> }

fn random_rate(edit rng: random.Rng, most_hundredths: Int) -> Rate? {
  if rng.below(5) == 0 { none } else { Degrees.units(1 + rng.below(most_hundredths)) }
}

// The numbers are few, so that ranges often touch and overlap.
fn random_case(seed: u64, queue_size: Size, has_rates: Bool) -> Case {
  var rng = random.new(seed), queue = List<Sample>(), pairs = List<(Text, Text)>()
  for _ in 0..queue_size {
    (celsius, minutes) = (1 + rng.below(5), 1 + rng.below(4))
    only = step(
      (Degrees.units(celsius), Degrees.units(celsius + rng.below(7))),
      (minutes, minutes + rng.below(5)),
      if rng.below(10) == 0 { :vacuum } else { :argon },
    )
    sample = wants(only, "alloy-{rng.below(5)}")
    queue.push(Sample { ..sample, minutes_done: rng.below(minutes) })
  }

  for a in 0..5 {
    for b in 0..a {
      if rng.below(4) == 0 { pairs.push(("alloy-{a}", "alloy-{b}")) }
    }
  }

  furnace = Furnace {
    ..tube,
    min_celsius: 0.02,
    max_celsius: 0.09,
    tolerance_celsius: if rng.below(4) == 0 { 0.01 } else { 0 },
    capacity: 1 + rng.below(7),
    heating_per_minute: if has_rates { random_rate(edit rng, 9) } else { none },
    cooling_per_minute: if has_rates { random_rate(edit rng, 9) } else { none },
  }

  Case { furnace, queue, pairs }
}

fn Case.allows(self, group: [Size]) -> Bool {
  alloys = group.map(at => @queue[at].alloy)
  if group.size > @furnace.capacity { return false }
  if @pairs.any(((a, b)) => alloys.has(a) and alloys.has(b)) { return false }
  @setting_for(group) is not none
}

// Tries every setting that the furnace has, and takes the middle of those with the shortest time.
fn Case.setting_for(self, group: [Size]) -> Setting? {
  atmosphere = @queue[try group.first()].step().atmosphere
  for minutes in 1..=8 {
    var suitable = List<Int>()
    for units in 2..=9 {
      setting = Setting { celsius: Degrees.units(units), minutes, atmosphere }
      if group.all(at => setting.suits(@furnace, @queue[at])) { suitable.push(units) }
    }

    (some(lowest), some(highest)) = (suitable.first(), suitable.last()) else continue
    return Setting { celsius: Degrees.units((lowest + highest) / 2), minutes, atmosphere }
  }

  none
}

// Of all the possible loads: the oldest request, then the most samples, then the oldest others.
fn Case.best_load(self) -> List<Size> {
  var groups: List<List<Size>> = [[]]
  for at in 0..@queue.size {
    groups.append(groups.map(group => group + [at]).filter(group => @allows(group)))
  }

  groups[1..].min_by(group => (group[0], -group.size, group)) else []
}

test "the plan is the best of all the possible loads" (seed: u64) {
  has_rates = each(false, true)
  for round in 0..20 {
    case = random_case(seed +% u64(round), 10, has_rates)
    plan = plan_load(case.furnace, case.queue, kept_apart(case.pairs))
    expect (plan?.chosen else []) == case.best_load()
    expect plan?.setting == case.setting_for(plan?.chosen else [])
    expect plan?.is_fullest != false
  }
}

test "wherever the search gives up, no sample that's left could be added" (seed: u64, steps: u8) {
  case = random_case(seed, 10, has_rates: each(false, true))
  plan = plan_load(case.furnace, case.queue, kept_apart(case.pairs), steps)
  loaded = plan?.chosen else []
  for at in 0..case.queue.size { expect loaded.has(at) or not case.allows(loaded + [at]) }
  if plan?.is_fullest == true { expect loaded.size == case.best_load().size }
}

const large = Furnace { ..tube, capacity: 200 }

// This one could share a load with any of the others below.
fn easygoing() -> Sample { wants(step((100, 900), (1, 5_000))) }

test "a tangle of alloys at one temperature doesn't hide a fuller load at another" {
  var queue: List<Sample> = [easygoing()], pairs = List<(Text, Text)>()
  for i in 0..24 {
    pairs.push(("left-{i}", "right-{i}"))
    queue += [wants(alloy: "left-{i}"), wants(alloy: "right-{i}")]
  }

  queue += List.filled(40, wants(step((480, 500))))
  plan = plan_load(large, queue, kept_apart(pairs))
  expect plan?.chosen.size == 41 and plan?.is_fullest == true
}

test "a long queue of one alloy doesn't hide a fuller load at a higher temperature" {
  var queue: List<Sample> = [easygoing()]
  for i in 0..1_500 {
    celsius = Degrees.units(30_000 + 5 * i)
    queue.push(wants(step((celsius, celsius + 50), (1 + i, 10 + i))))
  }

  queue += List.filled(150, wants(step((480, 500))))
  plan = plan_load(large, queue, Map())
  expect plan?.chosen.size == 151 and plan?.is_fullest == true
}

// A busy lab's queue, of up to 1,000 samples with all sorts of limits.
fn crowded_case(edit rng: random.Rng, alloy_count: Size) -> Case {
  var queue: List<Sample> = [easygoing()], pairs = List<(Text, Text)>()
  spread = 50 + rng.below(400)
  for _ in 0..rng.below(1_000) {
    (celsius, minutes) = (Degrees.units(30_000 + rng.below(10_000)), 30 + rng.below(spread))
    only = step(
      (celsius, celsius + Degrees.units(rng.below(10_000))),
      (minutes, minutes + rng.below(120)),
    )
    queue.push(wants(only, alloy: "alloy-{rng.below(alloy_count)}"))
  }

  percent = rng.below(60)
  for a in 0..alloy_count {
    for b in 0..a {
      if rng.below(100) < percent { pairs.push(("alloy-{a}", "alloy-{b}")) }
    }
  }

  Case { furnace: large, queue, pairs }
}

// These queues are too long to try every load, so each gets a batch that's known to fit together,
// and would beat the plan by just one sample.
test "in a busy lab, a larger batch isn't passed over" (seed: u64) {
  var rng = random.new(seed)
  var case = crowded_case(edit rng, 1 + rng.below(60))
  alloys = kept_apart(case.pairs)
  size = plan_load(large, case.queue, alloys)?.chosen.size else 0

  (celsius, minutes) = (Degrees.units(25_000 + rng.below(30_000)), 1 + rng.below(500))
  batch = wants(step((celsius, celsius), (minutes, minutes)), alloy: "alloy-0")
  case.queue += List.filled(size, batch)
  expect (plan_load(large, case.queue, alloys)?.chosen.size else 0) >= min(size + 1, large.capacity)
}

test "with up to 20 alloys and 1,000 samples, the search doesn't give up" (seed: u64) {
  var rng = random.new(seed)
  case = crowded_case(edit rng, 1 + rng.below(20))
  expect plan_load(large, case.queue, kept_apart(case.pairs))?.is_fullest == true
}

test "nor does it give up in a furnace with rates" (seed: u64) {
  var rng = random.new(seed)
  case = crowded_case(edit rng, 1 + rng.below(20))
  furnace = Furnace {
    ..large,
    heating_per_minute: random_rate(edit rng, 2_000),
    cooling_per_minute: random_rate(edit rng, 500),
  }

  expect plan_load(furnace, case.queue, kept_apart(case.pairs))?.is_fullest == true
}
