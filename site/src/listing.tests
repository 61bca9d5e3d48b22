import ./workload { Load }

fn band(low: Int, high: Int, load: Load) -> Trouble {
  Trouble {
    band: Band { low, high },
    reversals: 10,
    load,
    swing_seconds: 7,
    swing_points: 5,
    example: 0,
  }
}

fn ids_after(troubles: [Trouble]) -> List<Int> {
  before = relisted([], [band(38, 55, :office), band(69, 82, :gaming)])
  relisted(before, troubles).map(it => it.id)
}

expect ids_after([band(38, 55, :office), band(69, 82, :gaming)]) == [1, 2]
expect ids_after([band(69, 82, :gaming)]) == [2]
expect ids_after([band(41, 59, :idle), band(76, 86, :gaming)]) == [1, 2]
expect ids_after([band(34, 47, :office), band(50, 54, :gaming)]) == [1, 2]

// A band that overlaps both goes by its load, and one that overlaps either goes by that.
expect ids_after([band(50, 75, :gaming)]) == [2]
expect ids_after([band(40, 50, :gaming)]) == [1]

// A band that's new gets the next id, and so does the second half of one that has split.
expect ids_after([band(25, 30, :idle), band(38, 45, :office), band(48, 55, :office)]) == [3, 1, 4]

test "every band is listed in order, and no two share an id" (
  old_troubles: List<Trouble>,
  troubles: List<Trouble>,
) {
  listed = relisted(relisted([], old_troubles), troubles)
  expect listed.map(it => it.trouble) == troubles
  expect Set.of(listed.map(it => it.id)).size == troubles.size
}
