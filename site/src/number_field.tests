import test_tabs { BrowserTab, css, open_tab }
import ./steps { ceiling_field, enter, factory_rows, number_fields, open_window, table_rows }

with test_tabs

// Each field's name, and the two ends of its range.
const field_ranges: List<(Text, Int, Int)> = [
  ("Stall speed", 0, 100),
  ("Point limit", 2, 20),
  ("Point's temperature", 20, 100),
  ("Point's speed", 0, 100),
  ("Chip's full power (W)", 10, 400),
  ("Room (°C)", 5, 45),
  ("Fan is loud from (%)", 1, 100),
  (ceiling_field, 60, 95),
]

test "each number field takes both ends of its range" {
  set_time_limit(120s)
  (field, low, high) = field_ranges[each(0..field_ranges.size)]

  // The selected point leaves a degree for each of the two rows on either side of it.
  margin = if field == "Point's temperature" { 2 } else { 0 }
  (typed, taken) = each((low, low + margin), (high, high - margin))
  tab = open_tab("/")
  expect tab.count(css("input[type=number]")) == field_ranges.size
  enter(tab, field, "{typed}")
  expect tab.value(field) == "{taken}" and tab.is_enabled("Undo")
  tab.reload()
  expect tab.value(field) == "{taken}"
}

test "each number field refuses a number just outside its range, with a notice" {
  set_time_limit(120s)
  (field, low, high) = field_ranges[each(0..field_ranges.size)]
  tab = open_tab("/")
  before = tab.value(field)
  enter(tab, field, "{each(low - 1, high + 1)}")
  tab.press("tab")
  expect tab.value(field) == before and tab.is_disabled("Undo")
  expect tab.texts(css("#notices p")).map(it => it.starts_with("{field}: ")) == [true]
}

test "text that isn't a whole number in range changes nothing" {
  tab = open_tab("/")
  for field in ["Stall speed", "Point limit", "Point's temperature", "Point's speed"] {
    for text in ["", "-3", "30.5", "101"] { enter(tab, field, text) }
  }

  expect table_rows(tab) == factory_rows
  expect tab.is_visible("5 of 8 points. Every entry is off, or at least 20%.")
}

test "Ctrl+Z in the limit's field brings the rows back, and Ctrl+Shift+Z removes them again" {
  tab = open_tab("/")
  enter(tab, "Point limit", "3")
  tab.press("ctrl+z")
  expect tab.value("Point limit") == "8" and table_rows(tab) == factory_rows
  tab.press("ctrl+shift+z")
  expect tab.value("Point limit") == "3" and table_rows(tab).size == 3
  tab.press("ctrl+z")
  tab.press("tab")
  expect tab.value("Point limit") == "8" and table_rows(tab) == factory_rows
}

test "Ctrl+Z on a limit that's still waiting leaves the stall speed before it alone" {
  tab = open_tab("/")
  enter(tab, "Stall speed", "40")
  tab.type("Point limit", "3")
  tab.press("ctrl+z")
  tab.press("tab")
  expect tab.value("Point limit") == "8" and tab.value("Stall speed") == "40"
  expect table_rows(tab) == ["1 30 40 28 40", "2 40 40 38 40"] + factory_rows[2..]
}

// The whole setup, as it's saved and as the fields show it.
fn setup_and_fields(tab: BrowserTab) -> (Text?, List<Text>) {
  (tab.stored(:local, "setup"), number_fields.map(((field, _)) => tab.value(field)))
}

test "in any field, the keys undo and redo the page's edits, unless some text is waiting" {
  set_time_limit(120s)
  index = each(0..number_fields.size)
  (field, text) = number_fields[index]
  tab = open_window(1280, 800, :mouse)
  tab.click("03:00, Idle")
  before = setup_and_fields(tab)
  enter(tab, field, text)
  after = setup_and_fields(tab)
  expect after.0 != before.0

  // Text that's waiting may be good, out of range or blank, and Enter may have been refused for it.
  for (typed, is_refused) in [("999", true), ("", false), (before.1[index], false)] {
    tab.type(field, typed)
    if is_refused { tab.press("enter") }
    tab.press("ctrl+z")
    expect setup_and_fields(tab) == after and tab.count(css("input:invalid")) == 0
  }

  tab.press("ctrl+z")
  expect setup_and_fields(tab) == before and tab.is_focused(field)
  tab.type(field, "7")
  tab.press("ctrl+shift+z")
  expect setup_and_fields(tab).0 == before.0 and tab.value(field) == "7"
  tab.press("ctrl+z")
  tab.press("ctrl+shift+z")
  expect setup_and_fields(tab) == after

  // The browser reports a change only if it differs from what it thinks the field held.
  tab.type(field, "7")
  for _ in 0..2 { tab.press("ctrl+z") }
  enter(tab, field, text)
  expect setup_and_fields(tab) == after
  tab.press("tab")
  expect setup_and_fields(tab) == after
}

test "Ctrl+Z in a point's field can take its row away, and Ctrl+Shift+Z bring it back" {
  tab = open_tab("/")
  tab.press_in("Rising point 5", "enter")
  tab.click("Add a point")
  tab.press_in("Rising point 6", "enter")
  tab.press_in("Point's speed", "ctrl+z")
  expect table_rows(tab) == factory_rows and tab.is_focused("Point's speed")
  tab.press("ctrl+shift+z")
  expect table_rows(tab).size == 6
}
