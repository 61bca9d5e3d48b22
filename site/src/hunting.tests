import ./curves { Percent }
import ./samples { trace_of }

fn at_speeds(speeds: [Percent]) -> List<Sample> {
  speeds.map(speed => Sample { degrees: 50, speed })
}

fn reversal_seconds(speeds: [Percent]) -> List<Int> {
  quick_reversals(trace_of(at_speeds(speeds))).map(it => it.second)
}

test "a fan that's steady, or only climbs, never reverses" {
  expect reversal_seconds([]) == []
  expect reversal_seconds([30, 30, 30]) == []
  expect reversal_seconds([20, 30, 30, 50, 90]) == []
}

test "a wobble counts from five points, even if it's made of small steps" {
  expect reversal_seconds([30, 34, 30, 34, 30]) == []
  expect reversal_seconds([30, 35, 30, 35, 30]) == [2, 3, 4]
  expect reversal_seconds([30, 33, 36, 38, 36, 34, 32]) == [6]
}

test "a turn is quick for up to a minute after the last" {
  expect reversal_seconds([30] + List.filled(60, Percent(50)) + [30]) == [61]
  expect reversal_seconds([30] + List.filled(61, Percent(50)) + [30]) == []
}

test "a reversal sweeps the degrees between the fan's two extremes" {
  steps: List<(Reading, Percent)> = [(40, 30), (42, 40), (43, 50), (39, 20)]
  reversals = quick_reversals(trace_of(steps.map(((degrees, speed)) => Sample { degrees, speed })))
  expect count_by_degree(reversals)[39..45] == [0, 1, 1, 1, 1, 0]
}

test "an extreme is at the reading where the fan first reached that speed" {
  steps: List<(Reading, Percent)> = [(40, 30), (35, 30), (43, 50), (48, 50), (39, 20)]
  reversals = quick_reversals(trace_of(steps.map(((degrees, speed)) => Sample { degrees, speed })))
  expect reversals.map(it => it.sweep()) == [Band { low: 40, high: 43 }]
}

test "a quiet degree parts two bands" {
  expect bands([10, 50, 9, 0, 10]) == [Band { low: 0, high: 1 }, Band { low: 4, high: 4 }]
}
