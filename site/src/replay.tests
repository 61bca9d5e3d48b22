import ./samples { curves_of, row, three_rows, tower }

test "the fan goes up by the rising curve, down by the falling one, and stops where it stalls" {
  var curves = three_rows()
  curves.set_stall(20)
  trace = run(curves, tower, [100, 100, 100, 100, 0, 0, 0])
  expect trace.degrees == [22, 35, 42, 47, 50, 39, 33]

  // At 42 degrees the rising curve asks for 6%, and at 39 the falling one allows 24%.
  expect trace.speeds == [0, 0, 0, 21, 30, 24, 0]
}

test "neither off nor the stall speed itself counts as less than the stall speed" {
  // The controller asks for 0, 0, 6, 21, 30, 24 and 8%.
  (stall, seconds) = each((0, 0), (6, 0), (7, 1), (21, 2), (22, 3))
  var curves = three_rows()
  curves.set_stall(stall)
  expect run(curves, tower, [100, 100, 100, 100, 0, 0, 0]).stalled_seconds == seconds
}

test "the fan's own cooling feeds back into the temperature" {
  // Half power balances at 22 + 16 + 62.5 / (0.6 + 3.4 * 0.56), which is 62.96.
  trace = run(three_rows(), tower, List.filled(3600, Percent(50)))
  expect trace.at(3599) == Sample { degrees: 63, speed: 56 }
}

test "in a room that's colder than the chart, the fan runs at the first point's speed" {
  curves = curves_of([row((20, 30), (20, 30)), row((30, 80), (30, 80))])
  trace = run(curves, Machine { room: 5 }, [100, 100, 100, 100])
  expect trace.degrees == [5, 18, 25, 30] and trace.speeds == [30, 30, 55, 80]
}
