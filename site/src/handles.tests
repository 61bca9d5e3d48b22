import test_tabs { BrowserTab, css, open_blank_tab, open_tab }
import ./plain_model
import ./setup { Setup }
import ./steps { aim, enter, factory_rows, find, open_phone, slide, table_rows, touch }

with test_tabs

test "a dragged point lands on whole numbers, and the report follows before it's let go" {
  tab = open_tab("/")
  aim(tab, 83.0, 100.0)
  tab.pointer_down()
  aim(tab, 70.3, 99.7)
  var moved = Setup {}
  moved.curves.move(Handle { side: :falling, index: 4 }, Point { degrees: 70, percent: 100 })
  expect tab.texts(css(".figure"))[2] == plain_model.figures(moved).reversals.with_commas()
  tab.pointer_up()
  expect table_rows(tab) == factory_rows[..4] + ["5 85 100 70 100"]
}

test "points that a drag pushes spring back when it retreats" {
  tab = open_tab("/")
  aim(tab, 54.0, 54.0)
  tab.pointer_down()
  aim(tab, 45.0, 70.0)
  expect table_rows(tab)[2..4] == ["3 45 70 45 70", "4 70 70 68 70"]
  aim(tab, 60.0, 50.0)
  tab.pointer_up()
  expect table_rows(tab)[2..4] == ["3 60 50 52 54", "4 70 58 68 58"]
}

test "a drag can't leave a point in the stall zone, or off the chart" {
  tab = open_tab("/")
  aim(tab, 30.0, 25.0)
  tab.pointer_down()
  aim(tab, 30.0, 13.0)
  expect table_rows(tab)[0] == "1 30 20 28 25"
  aim(tab, 30.0, 7.0)
  expect table_rows(tab)[0] == "1 30 0 28 25"
  aim(tab, 15.0, -10.0)
  tab.pointer_up()
  expect table_rows(tab)[0] == "1 20 0 20 25"
}

test "an interrupted touch changes nothing" {
  tab = open_tab("/")
  touch(tab, 54.0, 54.0)
  slide(tab, 60.0, 40.0)
  expect table_rows(tab)[2] == "3 60 40 52 54"
  tab.cancel_touch()
  expect table_rows(tab) == factory_rows
}

test "a second finger doesn't disturb a drag" {
  tab = open_tab("/")
  touch(tab, 54.0, 54.0)
  touch(tab, 70.0, 58.0, finger: 2)
  slide(tab, 80.0, 80.0, finger: 2)
  tab.finger_up(finger: 2)
  slide(tab, 60.0, 40.0)
  tab.finger_up()
  expect table_rows(tab)[2..4] == ["3 60 40 52 54", "4 70 58 68 58"]
}

test "the arrow keys move a point, and step across the stall zone" {
  tab = open_tab("/")
  tab.press_in("Rising point 1", "shift+down")
  tab.press("right")
  expect table_rows(tab)[0] == "1 31 20 28 25"
  tab.press("down")
  expect table_rows(tab)[0] == "1 31 0 28 25"
  tab.press("up")
  tab.press("shift+left")
  expect table_rows(tab)[0] == "1 26 20 26 25"
}

test "a falling point can be pulled out from under its rising twin by its ring" {
  tab = open_tab("/")
  tab.press_in("Rising point 3", "shift+left")
  expect table_rows(tab)[2] == "3 49 54 49 54"
  aim(tab, 47.7, 54.0)
  tab.pointer_down()
  aim(tab, 41.7, 54.0)
  tab.pointer_up()
  expect table_rows(tab)[2] == "3 49 54 43 54"
}

test "on a phone, a finger between two twins gets the one on the selected curve" {
  tab = open_blank_tab()
  tab.add_touch_screen()
  tab.resize(390, 800)
  tab.visit("/")
  (side, moved) = each(("Falling", "3 54 54 52 64"), ("Rising", "3 54 64 52 64"))
  tab.tap(side)
  touch(tab, 53.0, 54.0)
  slide(tab, 53.0, 64.0)
  tab.finger_up()
  expect table_rows(tab)[2] == moved
}

test "a temperature that's typed is kept when another point is pressed" {
  tab = open_tab("/")
  tab.type("Point's temperature", "45")
  tab.click("Rising point 5")
  expect table_rows(tab)[2] == "3 54 54 45 54"
  expect tab.value("Point's temperature") == "85"
}

fn pull_last_falling_point(tab: BrowserTab, by_finger: Bool) {
  if by_finger {
    touch(tab, 83.0, 100.0)
    slide(tab, 75.0, 100.0)
    tab.finger_up()
  } else {
    aim(tab, 83.0, 100.0)
    tab.pointer_down()
    aim(tab, 75.0, 100.0)
    tab.pointer_up()
  }
}

test "an entry in any field and then a drag are two edits, with or without Enter between them" {
  set_time_limit(120s)
  by_finger = each(false, true)
  tab = open_tab("/")
  entries = [
    ("Stall speed", "35"),
    ("Point limit", "6"),
    ("Point's temperature", "45"),
    ("Point's speed", "56"),
    ("Chip's full power (W)", "65"),
    ("Room (°C)", "28"),
    ("Fan is loud from (%)", "45"),
    ("Temperature ceiling (°C)", "80"),
  ]
  expect tab.count(css("input[type=number]")) == entries.size
  for (field, entry) in entries {
    var saves = List<Text?>()
    for presses_enter in [true, false] {
      tab.press_in("Falling point 3", "enter")
      tab.type(field, entry)
      if presses_enter { tab.press("enter") }
      pull_last_falling_point(tab, by_finger)
      expect table_rows(tab)[4] == "5 85 100 75 100"
      saves.push(tab.stored(:local, "setup"))
      for _ in 0..2 { tab.press_in("Factory", "ctrl+z") }
    }

    expect saves[0] is not none and saves[0] == saves[1]
  }
}

test "a press that enters a lower limit drags no point, since the rows have changed under it" {
  tab = open_tab("/")
  tab.type("Point limit", "3")
  (degrees, percent) = each((40.0, 28.0), (85.0, 100.0))
  aim(tab, degrees, percent)
  tab.pointer_down()
  aim(tab, 60.0, 40.0)
  tab.pointer_up()
  expect table_rows(tab) == ["1 30 25 28 25", "2 70 58 68 58", "3 85 100 83 100"]
}

fn selected_point(tab: BrowserTab) -> Text { tab.name_of(css(".knob.selected")) }

fn phone_with_finds_table() -> BrowserTab {
  tab = open_phone()
  find(tab)
  expect table_rows(tab) == ["1 75 20 65 20", "2 85 55 75 55", "3 90 55 80 55", "4 95 100 85 100"]
  tab.tap("Rising")
  tab
}

test "on a phone, a tap in the middle of one of Find's points selects it for Remove" {
  set_time_limit(120s)
  tab = phone_with_finds_table()
  touch(tab, 85.0, 55.0)
  tab.finger_up()
  tab.tap("Remove the point")
  expect table_rows(tab) == ["1 75 20 65 20", "2 90 55 80 55", "3 95 100 85 100"]
}

test "on a phone, a finger in the middle of one of Find's points drags it" {
  set_time_limit(120s)
  tab = phone_with_finds_table()
  touch(tab, 85.0, 55.0)
  slide(tab, 85.0, 45.0)
  tab.finger_up()
  expect table_rows(tab)[1..3] == ["2 85 45 75 55", "3 90 55 80 55"]
}

test "on a phone, a point that's just been added can be dragged" {
  set_time_limit(120s)
  tab = open_phone()
  tab.tap("Rising")
  touch(tab, 30.0, 25.0)
  tab.finger_up()
  tab.tap("Add a point")
  touch(tab, 35.0, 26.0)
  slide(tab, 35.0, 36.0)
  tab.finger_up()
  expect table_rows(tab)[1..3] == ["2 35 36 33 36", "3 40 36 38 36"]
}

test "a click just beside a point's middle selects it, though the next is one degree away" {
  set_time_limit(120s)
  tab = open_tab("/")
  tab.press_in("Rising point 2", "enter")
  enter(tab, "Point's speed", "25")
  enter(tab, "Point's temperature", "31")
  aim(tab, 30.0 + 80.0 / tab.bounding_box(css("#curve-plot")).width, 25.0)
  tab.pointer_down()
  tab.pointer_up()
  expect selected_point(tab) == "Rising point 1" and tab.value("Point's temperature") == "30"

  // The keys go to the same point.
  tab.press("left")
  expect table_rows(tab)[..2] == ["1 29 25 28 25", "2 31 25 31 28"]
}
