import test_tabs { BrowserTab, becomes_true, css, open_tab, wait }
import ./steps {
  aim, ceiling_field, enter, factory_rows, has_tick, headline, notices, report_warnings, table_rows,
}

with test_tabs

const find_button = "Find a quiet table"
const first_find = "Found a quiet table: 20% at rest, 55% when busy."
const as_quiet = "Your table is already as quiet."

fn says_searching(tab: BrowserTab) -> Bool { tab.is_visible("Searching for a quiet table…") }

fn find(tab: BrowserTab) {
  tab.click(find_button)
  expect becomes_true(1m, () => not says_searching(tab))
}

fn notice_count(tab: BrowserTab) -> Int { tab.count(css("[data-kind]")) }

test "Find replaces both curves in one step, and has nothing to add the second time" {
  set_time_limit(120s)
  tab = open_tab("/")
  find(tab)
  expect notices(tab, "success") == [first_find]
  expect table_rows(tab) == ["1 75 20 65 20", "2 85 55 75 55", "3 90 55 80 55", "4 95 100 85 100"]
  expect tab.texts(css(".figure"))[..2] == ["90 °C", "None"] and has_tick(tab)
  expect tab.is_visible("4 of 8 points. Every entry is off, or at least 20%.")
  find(tab)
  expect notices(tab, "info") == [as_quiet]
  tab.click("Undo")
  expect table_rows(tab) == factory_rows and tab.is_disabled("Undo")
}

test "Find warns of the noise that a low ceiling costs, and keeps a table that beats its own" {
  set_time_limit(120s)
  tab = open_tab("/")
  tab.click("Plateaus")
  enter(tab, ceiling_field, "85")
  find(tab)
  expect notices(tab, "warning") == [
    "Found a quiet table: 20% at rest, 70% when busy. Time spent loud rose from 34 min to 2 h 58 min.",
  ]
  expect tab.texts(css(".figure"))[0] == "84 °C"
  tab.press_in("Falling point 3", "enter")
  enter(tab, "Point's speed", "69")
  find(tab)
  expect notices(tab, "info") == [as_quiet] and table_rows(tab)[2] == "3 85 69 75 69"
}

test "Find improves on a table that passes, with a speed just short of loud" {
  set_time_limit(120s)
  tab = open_tab("/")
  tab.click("Plateaus")

  // With no Enter, it's the press on Find that enters the ceiling.
  tab.type(ceiling_field, "89")
  find(tab)
  expect notices(tab, "success") == ["Found a quiet table: 20% at rest, 59% when busy."]
  expect tab.texts(css(".figure"))[1] == "None"
}

test "Find leaves out rows to fit a limit of 3 or 2" {
  set_time_limit(120s)
  (limit, resting, rows) = each(
    ("3", 33, "1 65 33 55 33, 2 80 45 70 45, 3 85 100 75 100"),
    ("2", 45, "1 80 45 70 45, 2 85 100 75 100"),
  )
  tab = open_tab("/")
  enter(tab, "Chip's full power (W)", "65")
  enter(tab, ceiling_field, "80")
  enter(tab, "Stall speed", "33")
  enter(tab, "Point limit", limit)
  find(tab)
  expect table_rows(tab).join(", ") == rows
  expect notices(tab, "success") == ["Found a quiet table: {resting}% at rest, 45% when busy."]
}

test "a ceiling that full speed can't meet changes nothing, and one degree more is met" {
  set_time_limit(120s)
  tab = open_tab("/")
  enter(tab, ceiling_field, "76")
  find(tab)
  expect notices(tab, "warning") == ["Even at full speed the chip reaches 77 °C."]
  expect table_rows(tab) == factory_rows
  tab.click("Undo")
  expect tab.value(ceiling_field) == "90" and tab.is_disabled("Undo")
  enter(tab, ceiling_field, "77")
  find(tab)
  expect table_rows(tab)
    == ["1 62 20 47 20", "2 72 100 57 100", "3 77 100 62 100", "4 82 100 67 100"]
}

test "a weak chip needs no fan, and no fan is enough for a strong one" {
  set_time_limit(120s)
  tab = open_tab("/")
  enter(tab, "Chip's full power (W)", "10")
  find(tab)
  expect notices(tab, "success") == ["Found a quiet table: 0% at rest, 0% when busy."]
  expect tab.texts(css(".figure"))[0] == "68 °C"
  enter(tab, "Chip's full power (W)", "250")
  expect headline(tab) == "The chip overheats"
  expect report_warnings(tab).map(it => it.starts_with("Too hot")) == [true]
  find(tab)
  expect notices(tab, "warning") == ["Even at full speed the chip reaches 100 °C."]
}

test "Cancel ends a search with no result, and another can then be run" {
  set_time_limit(120s)
  tab = open_tab("/")
  tab.click(find_button)
  expect says_searching(tab)
  tab.click("Cancel")
  expect not says_searching(tab) and not tab.is_visible("Cancel")
  wait(1s)
  expect table_rows(tab) == factory_rows and notice_count(tab) == 0
  find(tab)
  expect notices(tab, "success") == [first_find]
}

test "a change to the room, in this tab or another, ends the search for good" {
  set_time_limit(120s)
  (tab, other) = (open_tab("/"), open_tab("/"))
  enter(tab, ceiling_field, "77")
  tab.click(find_button)
  expect says_searching(tab)
  enter(each(tab, other), "Room (°C)", "30")
  expect not says_searching(tab)
  wait(1s)
  expect notice_count(tab) == 0
  wait(1h)
  expect table_rows(tab) == factory_rows and table_rows(other) == factory_rows
}
