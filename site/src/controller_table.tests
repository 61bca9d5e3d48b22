import test_tabs { css, open_tab, wait }
import ./steps {
  ceiling_field, chart, enter, factory_rows, figure, has_tick, headline, notices, report_warnings,
  round_button, set_speed, table_rows, table_warnings, widen_button,
}

with test_tabs

const factory_csv = """
  point,rising_celsius,rising_percent,falling_celsius,falling_percent
  1,30,25,28,25
  2,40,28,38,28
  3,54,54,52,54
  4,70,58,68,58
  5,85,100,83,100

  """

test "the table that's shown is the one that's copied and downloaded" {
  tab = open_tab("/")
  expect tab.texts(css("th")) == ["Point", "Rising °C", "Rising %", "Falling °C", "Falling %"]
  expect table_rows(tab) == factory_rows
  tab.click("Copy")
  expect tab.copied() == factory_csv
  tab.click("Download")
  expect tab.downloads().map(file => file.text()) == [factory_csv]
}

test "a printout has the table alone" {
  tab = open_tab("/")
  expect tab.is_visible(chart) and tab.is_visible("Print")
  tab.set_printing(true)
  expect table_rows(tab).size == 5
  expect not tab.is_visible(chart) and not tab.is_visible("Print")
}

test "an edit reaches the table, the copy and the download" {
  tab = open_tab("/")
  tab.press_in("Falling point 2", "shift+up")

  // All five numbers differ, so no two columns could change places unnoticed.
  expect table_rows(tab)[1] == "2 40 28 38 33"
  tab.click("Copy")
  tab.click("Download")
  edited = factory_csv.replace("2,40,28,38,28", "2,40,28,38,33")
  expect tab.copied() == edited and tab.downloads()[0].text() == edited
}

test "after a lower limit, fan-curve.csv has the rows that are left" {
  tab = open_tab("/")
  enter(tab, "Point limit", "4")
  expect notices(tab, "info") == ["Removed 1 point to fit the limit."]
  tab.click("Download")
  expect tab.downloads().map(file => file.name) == ["fan-curve.csv"]
  expect tab.downloads()[0].text().lines()[1..]
    == ["1,30,25,28,25", "2,54,54,52,54", "3,70,58,68,58", "4,85,100,83,100"]
}

const no_fan_csv = """
  point,rising_celsius,rising_percent,falling_celsius,falling_percent
  1,30,0,28,0
  2,40,0,38,0
  3,54,0,52,0
  4,70,0,68,0
  5,85,0,83,0

  """

test "a table that overheats warns of it on screen, on paper, and as it's copied or downloaded" {
  too_hot: List<Text> = [
    "Too hot: the chip sits at 100 °C and slows itself down for 2 h 56 min. It needs more cooling.",
  ]
  tab = open_tab("/")
  set_speed(tab, "Falling point 5", "0")
  expect report_warnings(tab) == too_hot and table_warnings(tab) == too_hot
  expect headline(tab) == "The chip overheats" and not has_tick(tab)
  tab.set_printing(true)
  expect tab.is_visible(too_hot[0]) and not tab.is_visible(css(".verdict"))
  tab.set_printing(false)

  tab.click("Copy")
  expect notices(tab, "warning") == too_hot and tab.copied() == no_fan_csv
  tab.press_in("Download", "enter")
  expect notices(tab, "warning") == too_hot + too_hot
  expect tab.downloads().map(file => file.text()) == [no_fan_csv]

  tab.click("Undo")
  expect headline(tab) == "The fan hunts in 2 bands"
  expect report_warnings(tab) == [] and table_warnings(tab) == []
}

test "a table above the ceiling warns of it on screen, on paper, and as it's copied or downloaded" {
  above: List<Text> = ["For 29 min the chip is above your ceiling of 85 °C."]
  tab = open_tab("/")
  tab.click("Plateaus")
  tab.click("Copy")
  csv = tab.copied()
  enter(tab, ceiling_field, "85")
  expect headline(tab) == "The chip goes above your ceiling" and not has_tick(tab)
  expect report_warnings(tab) == above and table_warnings(tab) == above
  tab.set_printing(true)
  expect tab.is_visible(above[0]) and not tab.is_visible(css(".verdict"))
  tab.set_printing(false)

  tab.press_in("Copy", "enter")
  expect notices(tab, "warning") == above and tab.copied() == csv
  tab.press_in("Download", "enter")
  expect notices(tab, "warning") == above + above and csv == tab.downloads()[0].text()
}

test "a table whose lines ask for less than the stall speed says for how long" {
  twitching: List<Text> = [
    "For 12 h 12 min the fan is asked for less than its stall speed, and may twitch or hum.",
  ]
  tab = open_tab("/")
  tab.click("Silent idle")
  enter(tab, "Room (°C)", "28")
  enter(tab, ceiling_field, "95")
  expect headline(tab) == "The fan hunts in 1 band"
  expect report_warnings(tab) == twitching and table_warnings(tab) == twitching
  tab.set_printing(true)
  expect tab.is_visible(twitching[0]) and not tab.is_visible(css(".verdict"))
  expect tab.is_visible("6 of 8 points. Every entry is off, or at least 20%.")
  tab.set_printing(false)

  enter(tab, "Stall speed", "0")
  expect report_warnings(tab) == [] and table_warnings(tab) == []
  expect tab.is_visible("6 of 8 points.") and not tab.has_text(css("main"), "Every entry")
}

test "the note under the table always says what the tick doesn't cover, on paper too" {
  set_time_limit(120s)
  caveat = "The replay uses every whole percentage between points. "
    + "A controller that only runs at multiples of 5 may hunt with this table."
  note = css("#controller-table .hint")
  tab = open_tab("/")
  expect tab.has_text(note, caveat)
  tab.click(widen_button)
  wait(10s)
  tab.click(round_button)
  expect has_tick(tab) and figure(tab, "Quick reversals") == "3"
  expect notices(tab, "success") == ["Rounded the speeds to multiples of 5."]
  expect tab.has_text(note, caveat)
  tab.press_in("Copy", "enter")
  csv = tab.copied() else panic("nothing was copied")
  expect csv.lines()[1..].join(" ") == table_rows(tab).map(it => it.replace(" ", ",")).join(" ")
  tab.set_printing(true)
  expect tab.is_visible(note) and tab.has_text(note, caveat)
}
