test "each hour draws the power of its own load" {
  powers = demand(usual_day())
  expect powers.size == 86_400
  expect powers[..9 * 3600].all(power => 6 <= power <= 26)
  expect powers[9 * 3600..12 * 3600].all(power => 16 <= power <= 62)
  expect powers[19 * 3600..22 * 3600].all(power => power >= 62)
}

test "changing one hour leaves the work of the others as it was" {
  var day = usual_day()
  day[3] = :gaming
  (before, after) = (demand(usual_day()), demand(day))
  expect before != after
  expect before[..3 * 3600] == after[..3 * 3600] and before[4 * 3600..] == after[4 * 3600..]
}
