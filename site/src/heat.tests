import ./samples { tower }

fn reading_after(seconds: Int, machine: Machine, power: Percent, fan: Percent) -> Reading {
  var heat = Heat(machine)
  for _ in 0..seconds { heat.step(machine, power, fan) }
  heat.reading()
}

test "a steady load settles where the heat in equals the heat out" {
  // 22 + 125 / (0.6 + 3.4) + 32 is 85.25.
  expect reading_after(9000, tower, 100, 100) == 85

  // 22 + 12.5 / 0.6 + 3.2 is 46.03.
  expect reading_after(9000, tower, 10, 0) == 46

  // 30 + 30 / (0.4 + 1.1) + 16 is 66.
  expect reading_after(9000, Machine { watts: 60, cooler: :compact, room: 30 }, 50, 50) == 66
}

test "a short burst heats the chip whatever the fan does" {
  // 22 + 32 * (1 - 0.6 * 0.6 * 0.6) is 47.09.
  expect reading_after(3, tower, 100, each(0, 100)) == 47
}

test "a chip with no fan throttles at 100 degrees" {
  var heat = Heat(tower)
  for _ in 0..9000 { heat.step(tower, 100, 0) }
  expect heat.chip == 100.0 and heat.sink < 100.0
}

test "more fan is never hotter, nor colder than the room" (
  machine: Machine,
  power: Percent,
  fan: Percent,
) {
  at_full_speed = reading_after(600, machine, power, 100)
  expect machine.room <= at_full_speed <= reading_after(600, machine, power, fan)
}
