import test_tabs { css, open_tab }
import ./plain_model
import ./samples { curves_of, row }
import ./setup { Setup }
import ./steps {
  chart, enter, factory_rows, figures, notices, selected_point, set_speed, tab_to, table_rows,
}
import ./words { time_spent }

with test_tabs

test "a higher stall speed lifts the slow points, and says so" {
  tab = open_tab("/")
  enter(tab, "Stall speed", "35")
  expect table_rows(tab) == ["1 30 35 28 35", "2 40 35 38 35"] + factory_rows[2..]
  expect tab.is_visible("Raised the slower points to 35%.")
  expect tab.is_visible("Won't turn below 35%")
}

test "a lower limit trims the table, and then no point can be added" {
  tab = open_tab("/")
  tab.press_in("Rising point 5", "enter")
  enter(tab, "Point limit", "3")
  expect table_rows(tab) == ["1 30 25 28 25", "2 70 58 68 58", "3 85 100 83 100"]
  expect tab.is_visible("Removed 2 points to fit the limit.") and tab.is_visible("Point 3")
  tab.click("Add a point")
  expect tab.is_visible("The controller can't hold any more points.")
  expect tab.is_visible("3 of 3 points. Every entry is off, or at least 20%.")
}

test "the limit's field and the table both say that it's for each curve" {
  tab = open_tab("/")
  expect tab.texts(css("label")).has("Point limit for each curve")
  expect tab.has_text(css("#controller-table"), "counts rows, so it's for each curve.")
}

test "the fields move the selected point, and show where it really went" {
  tab = open_tab("/")
  tab.press_in("Falling point 2", "enter")
  tab.click("Rising")
  enter(tab, "Point's temperature", "45")
  enter(tab, "Point's speed", "12")
  expect table_rows(tab)[..2] == ["1 30 20 28 25", "2 45 20 38 28"]
  expect tab.value("Point's speed") == "20"
  expect tab.is_visible("The fan won't turn at 12%, so the point is at 20%.")
}

test "the speed field's own arrows get across the stall zone" {
  tab = open_tab("/")
  enter(tab, "Point's speed", "0")
  enter(tab, "Point's speed", "1")
  expect tab.value("Point's speed") == "20"
  enter(tab, "Point's speed", "19")
  expect tab.value("Point's speed") == "0"
}

test "a point is added after the selected one, and the last two can't be removed" {
  tab = open_tab("/")
  tab.click("Add a point")
  expect table_rows(tab)[2..5] == ["3 54 54 52 54", "4 62 56 60 56", "5 70 58 68 58"]
  expect tab.is_visible("Point 4")
  for _ in 0..4 { tab.click("Remove the point") }
  expect table_rows(tab) == factory_rows[..2] and tab.is_disabled("Remove the point")
}

test "with the last point selected, the new one goes before it, and is selected" {
  tab = open_tab("/")
  tab.click("Rising point 5")
  tab.click("Add a point")
  expect table_rows(tab) == factory_rows[..4] + ["5 77 79 75 79", "6 85 100 83 100"]
  expect selected_point(tab) == "Rising point 5"
}

test "no point is added between two that are a degree apart, and the page says why" {
  tab = open_tab("/")
  tab.click("Rising point 1")
  enter(tab, "Point's temperature", "39")
  tab.click("Add a point")
  expect notices(tab, "warning")
    == ["There's no whole degree between this point and its neighbor. Move them apart first."]
  expect table_rows(tab) == ["1 39 25 28 25"] + factory_rows[1..]
  tab.click("Undo")
  expect table_rows(tab) == factory_rows and tab.is_disabled("Undo")
}

test "Factory shows as pressed, and is left out of the close-up, just while the curves are its own" {
  pressed_presets = css(`[aria-label="Start from"] [aria-pressed=true]`)
  tab = open_tab("/")
  expect tab.texts(pressed_presets) == ["Factory"] and not tab.is_visible("Factory's fan, %")
  enter(tab, "Stall speed", "35")
  expect tab.texts(pressed_presets) == ["Factory"]
  enter(tab, "Stall speed", "20")
  expect tab.texts(pressed_presets) == [] and tab.is_visible("Factory's fan, %")
}

test "the chart labels the stall zone from a stall speed of 6%" {
  tab = open_tab("/")
  enter(tab, "Stall speed", "6")
  expect tab.is_visible("Won't turn below 6%")
  enter(tab, "Stall speed", "5")
  expect not tab.has_text(chart, "Won't turn below")
}

test "a preset is fitted to the stall speed and the limit" {
  tab = open_tab("/")
  enter(tab, "Stall speed", "40")
  enter(tab, "Point limit", "2")
  tab.click("Plateaus")
  expect table_rows(tab) == ["1 30 40 24 40", "2 95 100 84 100"]
}

test "a fan that never turns has no reversals, but the page warns of the heat" {
  tab = open_tab("/")
  expect tab.count(css(".verdict .alert")) == 0
  set_speed(tab, "Falling point 5", "0")
  expect figures(tab) == ["100 °C", "None", "0", "24 h 0 min"]
  expect tab.is_visible("The chip overheats") and tab.has_text(css(".verdict .alert"), "Too hot")
  no_fan = Setup { curves: curves_of([row((20, 0), (20, 0)), row((99, 0), (99, 0))]) }
  throttled = time_spent(plain_model.figures(no_fan).throttled)
  expect tab.has_text(css(".verdict .alert"), "down for {throttled}.")
}

test "the keyboard alone can remove a point in the middle" {
  tab = open_tab("/")
  for target in ["Rising point 2", "Remove the point"] {
    tab_to(tab, target)
    tab.press("enter")
  }

  expect table_rows(tab) == ["1 30 25 28 25", "2 54 54 52 54", "3 70 58 68 58", "4 85 100 83 100"]
}

test "any point that the keys pick or move is still selected once Tab has reached its controls" {
  set_time_limit(120s)
  (side, key) = (each("Rising", "Falling"), each("enter", "space", "up"))
  tab = open_tab("/")
  for number in 1..=5 {
    tab.press_in("{side} point {number}", key)
    for control in ["Point's temperature", "Point's speed", "Add a point", "Remove the point"] {
      tab_to(tab, control)
      expect tab.is_visible("Point {number}") and tab.attribute(side, "aria-pressed") == "true"
    }
  }
}
