import ./alloy { Alloy }
import ./code { Code }
import ./treatment { Atmosphere, Celsius, Minutes, Step }

const tube = Furnace {
  min_celsius: 100,
  max_celsius: 900,
  atmospheres: [:argon, :vacuum],
  capacity: 3,
}

fn wants(
  celsius: (Celsius, Celsius) = (300, 320),
  minutes: (Minutes, Minutes) = (60, 90),
  atmosphere: Atmosphere = :argon,
  alloy: Code = "steel",
) -> Sample {
  step = Step {
    min_celsius: celsius.0,
    max_celsius: celsius.1,
    min_minutes: minutes.0,
    max_minutes: minutes.1,
    atmosphere,
  }

  Sample { metallurgist: "mia", label: "springs", alloy, steps: [step] }
}

// Only the first alloy of each pair names the other.
fn kept_apart(pairs: [(Text, Text)]) -> Alloys {
  var alloys = Map<Text, Alloy>()
  for (a, b) in pairs { alloys.get_or_insert(a, Alloy {}).incompatible_with.add(b) }
  alloys
}

fn chosen(queue: [Sample], furnace: Furnace = tube) -> List<Size> {
  plan_load(furnace, queue, kept_apart([("cube", "nivarox")]))?.chosen else []
}

test "the setting is the middle of the shared range, for the shortest time that serves all" {
  plan = plan_load(tube, [wants((300, 320), (60, 90)), wants((311, 340), (75, 120))], Map())
  expect plan?.setting == Setting { celsius: 315.5, minutes: 75, atmosphere: :argon }
}

test "the oldest request is served even if that leaves the furnace nearly empty" {
  expect chosen([wants((500, 510)), wants(), wants()]) == [0]
}

test "a request that the furnace can't run doesn't block the others" {
  expect chosen([wants((950, 990)), wants(atmosphere: :air), wants()]) == [2]
  expect chosen([wants((950, 990))]).is_empty() and chosen([]).is_empty()
}

test "another atmosphere, another time or an incompatible alloy stays out" {
  expect chosen([wants(), wants(atmosphere: :vacuum), wants(minutes: (91, 99)), wants()]) == [0, 3]
  expect chosen([wants(), wants(alloy: "cube"), wants(alloy: "nivarox")]) == [0, 1]
  expect chosen([wants(alloy: "nivarox"), wants(alloy: "cube"), wants()]) == [0, 2]
}

test "the oldest get the places" { expect chosen(List.filled(5, wants())) == [0, 1, 2] }

test "a furnace that strays isn't set at the edge of a range" {
  queue = [wants((300, 320)), wants((320, 340))]
  expect chosen(queue) == [0, 1]
  expect chosen(queue, Furnace { ..tube, tolerance_celsius: 2 }) == [0]
}

test "minutes that are done come off both limits" {
  queue = [Sample { ..wants(), minutes_done: 50 }, wants(), wants(minutes: (5, 40))]
  expect chosen(queue) == [0, 2]
  expect plan_load(tube, queue, Map())?.setting.minutes == 10
}
