// The button that rounds the speeds to fives.
import test_tabs { css, open_tab, wait }
import ./steps {
  aim, ceiling_field, enter, factory_rows, figure, find, find_button, has_tick, notice_count,
  notices, round_button, says_searching, set_speed, table_rows, table_warnings,
}

with test_tabs

const rounded = "Rounded the speeds to multiples of 5."
const nothing_to_round = "Every speed is already a multiple of 5."

const rounded_factory_rows: List<Text> = [
  "1 30 25 28 25", "2 40 30 38 30", "3 54 55 52 55", "4 70 60 68 60", "5 85 100 83 100",
]

const rounded_factory_csv = """
  point,rising_celsius,rising_percent,falling_celsius,falling_percent
  1,30,25,28,25
  2,40,30,38,30
  3,54,55,52,55
  4,70,60,68,60
  5,85,100,83,100

  """

test "rounding reaches the table, the chart, the report and the CSV, as one step of Undo" {
  tab = open_tab("/")
  tab.click(round_button)
  expect table_rows(tab) == rounded_factory_rows and figure(tab, "Quick reversals") == "3,238"
  expect tab.attribute(css(".curve.rising"), "points") == "20,75 30,75 40,70 54,45 70,40 85,0 100,0"
  expect tab.attribute(css(".curve.falling"), "points")
    == "20,75 28,75 38,70 52,45 68,40 83,0 100,0"
  expect notices(tab, "warning") == ["{rounded} The fan hunts in 2 bands."]
    and notice_count(tab) == 1
  tab.click("Copy")
  tab.click("Download")
  expect tab.copied() == rounded_factory_csv and tab.downloads()[0].text() == rounded_factory_csv
  tab.click(round_button)
  expect notices(tab, "info") == [nothing_to_round] and table_rows(tab) == rounded_factory_rows
  tab.click("Undo")
  expect table_rows(tab) == factory_rows and tab.is_disabled("Undo")
}

test "with nothing to round, it says so, and Undo gains no step" {
  tab = open_tab("/")
  tab.click("Plateaus")
  tab.click(round_button)
  expect notices(tab, "info") == [nothing_to_round] and notice_count(tab) == 1
  tab.click("Undo")
  expect table_rows(tab) == factory_rows and tab.is_disabled("Undo")
}

test "57% goes down with no warning, and 58% goes up with a warning of the noise" {
  tab = open_tab("/")
  tab.click("Plateaus")
  plateaus = table_rows(tab)
  set_speed(tab, "Rising point 3", "57")
  tab.click(round_button)
  expect table_rows(tab) == plateaus
  expect notices(tab, "success") == [rounded] and notice_count(tab) == 1
  set_speed(tab, "Rising point 3", "58")
  tab.click(round_button)
  expect table_rows(tab)[2..4] == ["3 72 60 62 60", "4 88 60 74 60"]
  expect notices(tab, "warning") == ["{rounded} Time spent loud rose from 43 min to 2 h 58 min."]
}

test "the two points of a row are rounded separately" {
  tab = open_tab("/")
  tab.click("Plateaus")
  set_speed(tab, "Rising point 2", "32")
  set_speed(tab, "Falling point 2", "33")
  set_speed(tab, "Rising point 5", "97")
  set_speed(tab, "Falling point 5", "98")
  tab.click(round_button)
  expect table_rows(tab)
    == ["1 30 30 24 30", "2 63 30 53 35", "3 72 55 62 55", "4 88 55 74 55", "5 95 95 84 100"]
  expect notices(tab, "warning") == ["{rounded} Time spent loud rose from 34 min to 38 min."]
}

test "rounding Find's 59% makes it loud, and a reload and a second tab show the same rows" {
  set_time_limit(120s)
  rows: List<Text> = ["1 74 20 64 20", "2 84 60 74 60", "3 89 60 79 60", "4 94 100 84 100"]
  (tab, other) = (open_tab("/"), open_tab("/"))
  enter(tab, ceiling_field, "89")
  find(tab)
  expect notices(tab, "success") == ["Found a quiet table: 20% at rest, 59% when busy."]
  tab.click(round_button)
  expect table_rows(tab) == rows and figure(tab, "Peak temperature") == "88 °C"
  expect notices(tab, "warning") == ["{rounded} Time spent loud rose from none to 2 h 55 min."]
  tab.reload()
  expect table_rows(tab) == rows and table_rows(other) == rows
}

test "rounding down may cost the tick, and then it warns" {
  set_time_limit(120s)
  tab = open_tab("/")
  enter(tab, ceiling_field, "85")
  find(tab)
  set_speed(tab, "Falling point 3", "67")
  expect has_tick(tab)
  from_find = notices(tab, "warning")
  tab.click(round_button)
  expect table_rows(tab)[1..3] == ["2 80 65 70 65", "3 85 65 75 65"] and not has_tick(tab)
  expect notices(tab, "warning") == ["{rounded} The chip goes above your ceiling."] + from_find
  expect table_warnings(tab) == ["For 1 min the chip is above your ceiling of 85 °C."]
}

test "rounding ends a search for good" {
  set_time_limit(120s)
  tab = open_tab("/")
  enter(tab, ceiling_field, "77")
  tab.click(find_button)
  expect says_searching(tab)
  tab.click(round_button)
  expect not says_searching(tab)
  wait(1h)
  expect table_rows(tab) == rounded_factory_rows
}

test "a search goes on if there's nothing to round, and its answer isn't rounded" {
  set_time_limit(120s)
  tab = open_tab("/")
  enter(tab, ceiling_field, "89")
  tab.click(round_button)
  tab.click(find_button)
  tab.click(round_button)
  expect says_searching(tab) and notices(tab, "info") == [nothing_to_round]
  wait(1s)
  expect table_rows(tab)[1] == "2 84 59 74 59"
}

test "later edits and presets still give any whole percentage" {
  tab = open_tab("/")
  tab.click(round_button)
  tab.press_in("Falling point 2", "up")
  expect table_rows(tab)[1] == "2 40 30 38 31"
  tab.click("Factory")
  expect table_rows(tab) == factory_rows
}

test "rounding during a drag drops it, and compares with the curves from before it" {
  tab = open_tab("/")
  aim(tab, 70.0, 58.0)
  tab.pointer_down()
  aim(tab, 97.0, 41.0)

  // The day is loud for 2 h 57 min before and after, which would be a rise from the preview.
  expect figure(tab, "Time spent loud") == "2 h 45 min"
  tab.press_in(round_button, "enter")
  tab.pointer_up()
  expect table_rows(tab) == rounded_factory_rows
  expect notices(tab, "warning") == ["{rounded} The fan hunts in 2 bands."]
  tab.click("Undo")
  expect table_rows(tab) == factory_rows and tab.is_disabled("Undo")
}

test "a drag is dropped even if the curves from before it have nothing to round" {
  tab = open_tab("/")
  tab.click("Plateaus")
  plateaus = table_rows(tab)
  aim(tab, 72.0, 55.0)
  tab.pointer_down()
  aim(tab, 72.0, 43.0)
  expect table_rows(tab)[2] == "3 72 43 62 55"
  tab.press_in(round_button, "enter")
  tab.pointer_up()
  expect table_rows(tab) == plateaus and notices(tab, "info") == [nothing_to_round]
}

test "at a stall speed of 27%, a point at 27% goes up to 30%, and stays there" {
  tab = open_tab("/")
  enter(tab, "Stall speed", "27")
  expect table_rows(tab)[0] == "1 30 27 28 27"
  tab.click(round_button)
  tab.click(round_button)
  expect tab.is_visible(nothing_to_round)
  tab.reload()
  expect table_rows(tab) == ["1 30 30 28 30"] + rounded_factory_rows[1..]
  expect tab.value("Stall speed") == "27"
}

test "the button is in the table's panel, and isn't printed" {
  tab = open_tab("/")
  expect tab.is_visible(css("#controller-table button", text: round_button))
  tab.set_printing(true)
  expect not tab.is_visible(round_button)
}
