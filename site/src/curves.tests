import json
import ./controller { asked_speed }
import ./plain_model
import ./samples { curves_of, row, three_rows }

test "rows that break a rule make no curves" {
  first = row((40, 30), (35, 30))
  expect Curves.from_rows([first, row((60, 50), (55, 50))]) is not none
  expect Curves.from_rows([first]) is none
  expect Curves.from_rows([first, first]) is none
  expect Curves.from_rows([first, row((60, 20), (55, 50))]) is none
  expect Curves.from_rows([first, row((60, 50), (55, 49))]) is none
  expect Curves.from_rows([first, row((60, 50), (61, 50))]) is none
}

test "saved curves that break a rule aren't read" {
  saved = json.encode(three_rows())
  expect json.try_decode<Curves>(saved) == three_rows()
  (good, bad) = each(
    (`"stall":0`, `"stall":31`),
    (`"limit":20`, `"limit":2`),
    (`"percent":40`, `"percent":29`),
    (`"degrees":50`, `"degrees":50.5`),
    (`"degrees":50`, `"degrees":85`),
  )
  expect json.try_decode<Curves>(saved.replace(good, bad)) is none
}

fn after_move(side: Side, index: Size, degrees: Degrees, percent: Percent) -> List<Row> {
  var curves = three_rows()
  curves.set_stall(20)
  curves.move(Handle { side, index }, Point { degrees, percent })
  curves.rows
}

test "a point with nothing in its way moves alone" {
  expect after_move(:rising, 1, 60, 35)
    == [row((40, 0), (30, 0)), row((60, 35), (45, 40)), row((80, 90), (70, 100))]
}

test "a rising point pushes the falling curve up and left" {
  expect after_move(:rising, 1, 35, 95)
    == [row((34, 0), (30, 0)), row((35, 95), (35, 95)), row((80, 95), (70, 100))]
}

test "a falling point pushes the rising curve down and right" {
  expect after_move(:falling, 1, 75, 20)
    == [row((40, 0), (30, 0)), row((75, 20), (75, 20)), row((80, 90), (76, 100))]
}

test "a point leaves a degree for each of the others" {
  expect after_move(:rising, 0, 100, 0).map(it => it.rising.degrees) == [98, 99, 100]
  expect after_move(:falling, 2, 20, 100).map(it => it.falling.degrees) == [20, 21, 22]
}

test "a speed below the stall speed snaps to the nearer end" {
  expect after_move(:rising, 1, 50, 9)[1].rising.percent == 0
  expect after_move(:rising, 1, 50, 10)[1].rising.percent == 20
}

test "a higher stall speed lifts slow entries, and leaves those that are off" {
  var curves = three_rows()
  curves.set_stall(95)
  expect curves.rows == [row((40, 0), (30, 0)), row((50, 95), (45, 95)), row((80, 95), (70, 100))]
}

test "a lower limit drops the row that matters least" {
  (start, knee, end) = (row((30, 20), (30, 20)), row((50, 20), (50, 20)), row((70, 80), (70, 80)))
  var curves = curves_of([start, knee, row((60, 51), (60, 51)), end])
  curves.set_limit(3)
  expect curves.rows == [start, knee, end]
}

test "a lower limit keeps a row that bends either curve alone, upward or downward" {
  (start, end) = (row((40, 20), (30, 40)), row((80, 60), (70, 80)))
  (knee, straight) = each(
    (row((60, 30), (50, 60)), row((70, 45), (60, 70))),
    (row((60, 50), (50, 60)), row((70, 55), (60, 70))),
    (row((60, 40), (50, 50)), row((70, 50), (60, 65))),
    (row((60, 40), (50, 70)), row((70, 50), (60, 75))),
  )
  var curves = curves_of([start, knee, straight, end])
  curves.set_limit(3)
  expect curves.rows == [start, knee, end]
}

test "a new row goes halfway, but not below the stall speed" {
  var curves = three_rows()
  curves.set_stall(18)
  curves.insert(1)
  expect curves.rows[1] == row((45, 18), (37, 20))
}

test "a row is refused if the table is full, or its neighbors are a degree apart" {
  var full = three_rows()
  full.set_limit(3)
  expect full.insert(1) fails Refusal.table_is_full
  var tight = curves_of([row((50, 30), (40, 30)), row((60, 60), (41, 60))])
  expect tight.insert(1) fails Refusal.no_room
}

test "widening leaves a wider gap alone, and stops at the edge of the chart" {
  var curves = three_rows()
  curves = curves.widened(7)
  expect curves.rows.map(it => it.falling.degrees) == [30, 43, 70]
  curves = curves.widened(40)
  expect curves.rows.map(it => it.falling.degrees) == [20, 21, 40]
}

fn level_at(speed: Percent, stall: Percent) -> Curves {
  var curves = curves_of([row((40, speed), (30, speed)), row((80, speed), (70, speed))])
  curves.set_stall(stall)
  curves
}

test "rounding takes each speed to the nearest five, and leaves the degrees" {
  var curves = curves_of([
    row((41, 0), (32, 2)), row((53, 56), (44, 57)), row((66, 58), (57, 59)),
    row((87, 97), (78, 98)),
  ])
  curves.round_speeds()
  expect curves.rows == [
    row((41, 0), (32, 0)), row((53, 55), (44, 55)), row((66, 60), (57, 60)),
    row((87, 95), (78, 100)),
  ]
}

test "a speed whose nearest five is in the stall zone goes up, and no other does" {
  (stall, speed, expected): (Percent, Percent, Percent) = each(
    (22, 22, 25),
    (21, 21, 25),
    (6, 6, 10),
    (96, 97, 100),
    (20, 22, 20),
    (22, 27, 25),
    (22, 0, 0),
    (2, 2, 0),
  )
  var curves = level_at(speed, stall)
  curves.round_speeds()
  expect curves == level_at(expected, stall)
}

test "every speed, at every stall speed, rounds as in the plain model, and only once" {
  for stall in 0..=100 {
    for speed in 0..=100 {
      var curves = level_at(speed, stall)
      expected = plain_model.rounded(curves)
      for _ in 0..2 {
        curves.round_speeds()
        expect curves == expected
      }
    }
  }
}

test "whatever numbers a save is given, the curves that are read keep the brief's rules" (
  damage: List<(u8, u8)>,
) {
  var pieces: List<Text> = json.encode(three_rows()).split(':').list().map(piece => "{piece}")
  for (place, number) in damage[..min(damage.size, 3)] {
    at = Int(place) % pieces.size
    digits = pieces[at].bytes.skip(0, ascii_set("0123456789"))
    if digits > 0 { pieces[at] = "{number % 110}{pieces[at][digits..]}" }
  }

  loaded = json.try_decode<Curves>(pieces.join(":")) else return
  expect 2 <= loaded.rows.size <= loaded.limit
  for entry in loaded.rows {
    for side in Side.all { expect not (0 < entry.point(side).percent < loaded.stall) }
  }

  for degrees in coolest..=hottest {
    expect asked_speed(loaded, :falling, degrees) >= asked_speed(loaded, :rising, degrees)
  }
}
