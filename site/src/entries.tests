// What becomes of an entry that's been typed, and not yet taken.
import test_tabs { BrowserTab, css, open_tab, wait }
import ./steps {
  ceiling_field, enter, notices, open_phone, round_button, table_rows, table_warnings, widen_button,
}

with test_tabs

// Leaves an entry waiting that takes a warning away, and so moves the table's buttons.
fn type_a_cooler_room() -> BrowserTab {
  tab = open_tab("/")
  tab.click("Copy")
  tab.click("Plateaus")
  enter(tab, "Room (°C)", "30")
  expect table_warnings(tab) == ["For 4 min the chip is above your ceiling of 90 °C."]
  wait(10s)
  tab.scroll_by(css("#controller-table"), 0.0, 5000.0)
  tab.type("Room (°C)", "22")
  expect tab.bounding_box("Copy").y > 0.0
  tab
}

test "Copy copies the table on screen, though the entry before it takes a warning away" {
  set_time_limit(120s)
  tab = type_a_cooler_room()
  tab.click("Copy")
  expect tab.value("Room (°C)") == "22" and notices(tab, "success") == ["Copied the table."]
  expect tab.copied()?.lines().get(1) == "1,30,30,24,30"
}

test "Round answers, though the entry before it takes a warning away" {
  set_time_limit(120s)
  tab = type_a_cooler_room()
  tab.click(round_button)
  expect notices(tab, "info") == ["Every speed is already a multiple of 5."]
}

test "on a phone, Widen widens, though the entry before it brings a warning" {
  set_time_limit(120s)
  tab = open_phone()
  tab.type(ceiling_field, "80")
  tab.tap(widen_button)
  expect tab.value(ceiling_field) == "80" and tab.is_visible("Ceiling 80 °C")
  expect tab.has_text(css("[data-kind]"), "Widened the gap between the curves to 12 °C.")
  expect table_rows(tab)
    == ["1 30 25 20 25", "2 40 28 28 28", "3 54 54 42 54", "4 70 58 58 58", "5 85 100 73 100"]
}
