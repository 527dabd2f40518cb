import ./fixtures { aging }
import ./rates { Rate }

fn log_of(points: [(Second, Celsius)]) -> Readings {
  points.map(((second, celsius)) => Reading { second, celsius })
}

fn minutes(points: [(Second, Celsius)]) -> Int { time_inside(log_of(points), aging).minutes }

test "only whole minutes count" {
  expect minutes([(0, 310)]) == 0
  expect minutes([(0, 310), (59, 310)]) == 0
  expect minutes([(7, 310), (67, 310)]) == 1
  expect minutes([(0, 310), (60, 310), (119, 310)]) == 1
}

test "the limits themselves are inside the range" {
  expect minutes([(0, 300), (60, 320)]) == 1
  expect minutes([(0, 299.99), (60, 320)]) == 0
  expect minutes([(0, 300), (60, 320.01)]) == 0
}

test "parts of a minute on either side of a dip don't add up" {
  expect minutes([(0, 310), (50, 310), (51, 290), (52, 310), (102, 310)]) == 0
  expect minutes([(0, 310), (60, 310), (61, 290), (62, 310), (122, 310)]) == 2
}

test "a gap in the log earns nothing" {
  readings = log_of([(0, 310), (60, 310), (126, 315), (186, 310)])
  expect time_inside(readings, aging) == TimeInside { minutes: 2, lost_seconds: 0 }
  expect unlogged_seconds(readings) == 66 and peak(readings) == 315
}

test "a gap is unlogged whatever the readings on each side" {
  expect unlogged_seconds(log_of([(0, 20), (66, 20), (131, 310), (231, 999)])) == 166
}

test "one interval of a drifting logger can end two minutes" {
  expect minutes([(0, 310), (55, 310), (120, 310)]) == 2
}

fn unseen(first: Celsius, last: Celsius, heating: Rate?, cooling: Rate?) -> Int {
  rates = Rates { heating_per_minute: heating, cooling_per_minute: cooling }
  unseen_seconds(log_of([(0, first), (60, 310), (120, last)]), aging, rates)
}

test unseen {
  310, 304, 10, 2            => 180
  310, 304, 10, none         => 60
  310, 304, none, 2          => 120
  310, 304, none, none       => 0
  300, 300, 10, 2            => 0
  20, 304, 10, 2             => 120
  310, 20, 10, 2             => 60
  301, 302, 180, 180         => 1
  301, 302.01, 180, 180      => 2
  300.01, 20, 10_000, 10_000 => 1
  10_000, 10_000, 0.01, 0.01 => 116_400_000
}

test "a log's only reading is both its first and its last" {
  rates = Rates { heating_per_minute: 10, cooling_per_minute: 2 }
  expect unseen_seconds(log_of([(0, 310)]), aging, rates) == 360
}

table Pause | seconds: Int {
  blink     | 1
  third     | 20
  most      | 45
  minute    | 60
  drift     | 65
  gap       | 66
}

table Heat | celsius: Celsius {
  cold     | 299.99
  low      | 300
  middle   | 310
  high     | 320
  hot      | 320.01
}

test "it agrees with a stopwatch that ticks each second" (moves: List<(Pause, Heat)>) {
  var readings: List<Reading> = [Reading { second: 0, celsius: 310 }]
  var now = 0, was = Heat.middle, stopwatch = 0, expected = 0, lost = 0
  for (pause, heat) in moves {
    is_good = pause is not :gap and [was, heat].all(h => h is :low | :middle | :high)
    for _ in 0..pause.seconds {
      now += 1
      if not is_good { lost += stopwatch }
      stopwatch = if is_good { stopwatch + 1 } else { 0 }
      if stopwatch == 60 {
        expected += 1
        stopwatch = 0
      }
    }

    readings.push(Reading { second: now, celsius: heat.celsius })
    was = heat
  }

  expect time_inside(readings, aging)
    == TimeInside { minutes: expected, lost_seconds: lost + stopwatch }
}
