import json
import test_tabs { css, open_blank_tab, open_tab }
import ./steps {
  Step, aim, ceiling_field, enter, factory_rows, notice_count, perform, round_button, slide,
  table_rows, touch, widen_button,
}

with test_tabs

test "a whole drag is one step to undo, and a mere click is none" {
  tab = open_tab("/")
  tab.click("Rising point 3")
  expect tab.is_disabled("Undo")
  aim(tab, 54.0, 54.0)
  tab.pointer_down()
  aim(tab, 57.0, 50.0)
  aim(tab, 60.0, 40.0)
  tab.pointer_up()
  tab.press("ctrl+z")
  expect table_rows(tab) == factory_rows and tab.is_disabled("Undo")
  tab.press("ctrl+shift+z")
  expect table_rows(tab)[2] == "3 60 40 52 54"
}

test "Escape drops a drag, though the pointer goes on moving" {
  tab = open_tab("/")
  aim(tab, 54.0, 54.0)
  tab.pointer_down()
  aim(tab, 60.0, 40.0)
  tab.press("escape")
  aim(tab, 65.0, 40.0)
  tab.pointer_up()
  expect table_rows(tab) == factory_rows and tab.is_disabled("Undo")
}

test "once a drag is canceled, another finger can begin one, which the first can't move or end" {
  tab = open_tab("/")
  touch(tab, 54.0, 54.0)
  slide(tab, 60.0, 40.0)
  tab.press("escape")
  touch(tab, 70.0, 58.0, finger: 2)
  slide(tab, 65.0, 35.0)
  tab.finger_up()
  expect table_rows(tab) == factory_rows
  slide(tab, 75.0, 56.0, finger: 2)
  tab.finger_up(finger: 2)
  expect table_rows(tab)[2..4] == ["3 54 54 52 54", "4 75 56 68 58"]
}

test "Ctrl+Z drops a drag and undoes the edit before it, though the pointer goes on moving" {
  tab = open_tab("/")
  enter(tab, "Room (°C)", "25")
  aim(tab, 54.0, 54.0)
  tab.pointer_down()
  aim(tab, 60.0, 40.0)
  expect table_rows(tab)[2] == "3 60 40 52 54"
  tab.press("ctrl+z")
  aim(tab, 65.0, 35.0)
  tab.pointer_up()
  expect table_rows(tab) == factory_rows
  expect tab.value("Room (°C)") == "22" and tab.is_disabled("Undo")
}

test "Undo brings back the points that a lower limit removed, and a reload keeps them" {
  tab = open_tab("/")
  enter(tab, "Stall speed", "22")
  enter(tab, "Point limit", "2")
  tab.click("Undo")
  tab.reload()
  expect table_rows(tab) == factory_rows
  expect tab.value("Point limit") == "8" and tab.value("Stall speed") == "22"
}

test "two tabs share one setup, and neither undoes the other's work" {
  (first, second) = (open_tab("/"), open_tab("/"))
  enter(first, "Stall speed", "22")
  enter(second, "Point limit", "6")
  expect first.is_visible("5 of 6 points. Every entry is off, or at least 22%.")
  expect first.is_disabled("Undo")
}

test "a drag ends if another tab removes its point" {
  tab = open_tab("/")
  aim(tab, 70.0, 58.0)
  tab.pointer_down()
  aim(tab, 75.0, 58.0)
  tab.store(:local, "setup", json.encode(Setup { curves: Preset.factory.curves(20, 2) }))
  aim(tab, 78.0, 58.0)
  tab.pointer_up()
  expect table_rows(tab) == ["1 30 25 28 25", "2 85 100 83 100"]
}

test "a saved setup that breaks a rule gives way to the factory's, and the page says so" {
  tab = open_blank_tab()
  tab.store(:local, "setup", json.encode(Setup {}).replace(`"percent":25`, `"percent":5`))
  tab.visit("/")
  expect table_rows(tab) == factory_rows
  expect tab.has_text(css("main"), "Your saved setup couldn't be read")
}

test "the page still works when nothing can be saved" {
  tab = open_tab("/")
  if each(false, true) { enter(tab, "Room (°C)", "25") }
  tab.set_storage_full(true)
  enter(tab, "Point limit", "2")
  expect table_rows(tab).size == 2
  enter(tab, "Stall speed", "30")
  expect table_rows(tab) == ["1 30 30 28 30", "2 85 100 83 100"]
  tab.set_storage_full(false)
  tab.click("Undo")
  tab.reload()
  expect table_rows(tab) == ["1 30 25 28 25", "2 85 100 83 100"]
}

test "a tab that slept through another's save doesn't erase its curves" {
  tab = open_tab("/")
  newer = Setup { curves: Preset.plateaus.curves(20, 2) }
  tab.store(:local, "setup", json.encode(newer), is_heard: false)
  enter(tab, "Room (°C)", "25")
  tab.reload()
  expect table_rows(tab) == ["1 30 30 24 30", "2 95 100 84 100"]
}

test "no edit replaces a save that its tab hasn't shown" {
  set_time_limit(120s)
  tab = open_tab("/")
  for button in ["02:00, Idle", "03:00, Idle", "Undo"] { tab.click(button) }
  newer = json.encode(Setup { curves: Preset.plateaus.curves(20, 2) })
  tab.store(:local, "setup", newer, is_heard: false)
  step: Step = each(
    :click("Undo"),
    :click("Redo"),
    :click("Silent idle"),
    :click("Add a point"),
    :click("Remove the point"),
    :click(widen_button),
    :click(round_button),
    :click("04:00, Idle"),
    :enter("Stall speed", "35"),
    :enter("Point limit", "3"),
    :enter("Point's temperature", "45"),
    :enter("Point's speed", "12"),
    :enter("Room (°C)", "25"),
    :enter(ceiling_field, "85"),
  )
  perform(tab, step)
  expect tab.stored(:local, "setup") == newer
  expect table_rows(tab) == ["1 30 30 24 30", "2 95 100 84 100"]
  expect tab.is_disabled("Undo") and tab.is_disabled("Redo")
  expect tab.is_visible("Another tab had changed the setup. Here it is, so try that again.")
  expect notice_count(tab) == 1
}

test "a save is either shown or said to be unreadable, until an edit replaces it" {
  set_time_limit(120s)
  own = json.encode(Setup { curves: Preset.plateaus.curves(35, 2) })
  text = each(
    copy own,
    own.first_bytes(40),
    own.replace(`"stall":35`, `"stall":36`),
    own.replace(`"tower"`, `"water"`),
    own.replace(`"gaming",`, ""),
    own.replace(`"loud":60`, `"loud":0`),
  )
  tab = open_tab("/")
  tab.store(:local, "setup", text)
  if each(false, true) { tab.reload() }
  expect (tab.value("Stall speed") == "35") == (text == own)
  expect tab.has_text(css("main"), "couldn't be read") == (text != own)
  tab.click("Silent idle")
  expect not tab.has_text(css("main"), "couldn't be read")
  if text != own { expect tab.stored(:local, "setup.unread") == text }
}
