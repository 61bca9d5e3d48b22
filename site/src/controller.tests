import ./samples { three_rows }

test "a curve is straight between its points, rounded down, and level beyond them" {
  curves = three_rows()
  expect gap_at(curves, 20) == Gap { rising: 0, falling: 0 }
  expect gap_at(curves, 41) == Gap { rising: 3, falling: 29 }
  expect gap_at(curves, 50) == Gap { rising: 30, falling: 52 }
  expect gap_at(curves, 75) == Gap { rising: 80, falling: 100 }
  expect gap_at(curves, 100) == Gap { rising: 90, falling: 100 }
}

test "the speed holds while it's between the curves" {
  gap = gap_at(three_rows(), 50)
  expect gap.next_speed(10) == 30
  expect gap.next_speed(41) == 41
  expect gap.next_speed(70) == 52
}

test "the fan turns at its stall speed, and not below it" {
  expect turning_speed(25, 25) == 25
  expect turning_speed(24, 25) == 0
}
