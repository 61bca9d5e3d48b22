import test_tabs { css, open_tab }
import ./steps { ceiling_field, enter }

with test_tabs

// Each field's name, and the two ends of its range.
const field_ranges: List<(Text, Int, Int)> = [
  ("Stall speed", 0, 100),
  ("Point limit", 2, 20),
  ("Point's temperature", 20, 100),
  ("Point's speed", 0, 100),
  ("Chip's full power (W)", 10, 400),
  ("Room (°C)", 5, 45),
  ("Fan is loud from (%)", 1, 100),
  (ceiling_field, 60, 95),
]

test "each number field takes both ends of its range" {
  set_time_limit(120s)
  (field, low, high) = field_ranges[each(0..field_ranges.size)]

  // The selected point leaves a degree for each of the two rows on either side of it.
  margin = if field == "Point's temperature" { 2 } else { 0 }
  (typed, taken) = each((low, low + margin), (high, high - margin))
  tab = open_tab("/")
  expect tab.count(css("input[type=number]")) == field_ranges.size
  enter(tab, field, "{typed}")
  expect tab.value(field) == "{taken}" and tab.is_enabled("Undo")
  tab.reload()
  expect tab.value(field) == "{taken}"
}

test "each number field refuses a number just outside its range, with a notice" {
  set_time_limit(120s)
  (field, low, high) = field_ranges[each(0..field_ranges.size)]
  tab = open_tab("/")
  before = tab.value(field)
  enter(tab, field, "{each(low - 1, high + 1)}")
  tab.press("tab")
  expect tab.value(field) == before and tab.is_disabled("Undo")
  expect tab.texts(css("#notices p")).map(it => it.starts_with("{field}: ")) == [true]
}
