import test_tabs { BrowserTab, css, open_tab, wait }
import ./steps {
  Device, ceiling_field, chart, enter, factory_rows, find_button, middle_of, notice_count, notices,
  open_phone, open_window, press, press_at, round_button, selected_point, table_rows,
  table_warnings, widen_button,
}

with test_tabs

// Leaves text waiting that takes a warning away, and so moves the table's buttons.
fn type_a_cooler_room() -> BrowserTab {
  tab = open_tab("/")
  tab.click("Copy")
  tab.click("Plateaus")
  enter(tab, "Room (°C)", "30")
  expect table_warnings(tab) == ["For 4 min the chip is above your ceiling of 90 °C."]
  wait(10s)
  tab.scroll_by(css("#controller-table"), 0.0, 5000.0)
  tab.type("Room (°C)", "22")
  expect tab.bounding_box("Copy").y > 0.0
  tab
}

test "Copy copies the table on screen, though the typing before it takes a warning away" {
  set_time_limit(120s)
  tab = type_a_cooler_room()
  tab.click("Copy")
  expect tab.value("Room (°C)") == "22" and notices(tab, "success") == ["Copied the table."]
  expect tab.copied()?.lines().get(1) == "1,30,30,24,30"
}

test "Round answers, though the typing before it takes a warning away" {
  set_time_limit(120s)
  tab = type_a_cooler_room()
  tab.click(round_button)
  expect notices(tab, "info") == ["Every speed is already a multiple of 5."]
}

test "on a phone, Widen widens, though the typing before it brings a warning" {
  set_time_limit(120s)
  tab = open_phone()
  tab.type(ceiling_field, "80")
  tab.tap(widen_button)
  expect tab.value(ceiling_field) == "80" and tab.is_visible("Ceiling 80 °C")
  expect tab.has_text(css("[data-kind]"), "Widened the gap between the curves to 12 °C.")
  expect table_rows(tab)
    == ["1 30 25 20 25", "2 40 28 28 28", "3 54 54 42 54", "4 70 58 58 58", "5 85 100 73 100"]
}

// This has one column, and is too tall to scroll, so a warning moves all that's below it.
fn open_tall_window(device: Device, browser: Str = "tab") -> BrowserTab {
  open_window(if device == :finger { 390 } else { 900 }, 3600, device, browser: browser)
}

// Presses each control after typing a ceiling that makes a warning come or go, and gives all that
// the page shows after each press.
fn screens_after(controls: [Text], device: Device, presses_enter: Bool = false) -> List<Text> {
  tab = open_tall_window(device, browser: "with Enter: {presses_enter}")
  var screens = List<Text>()
  for i, control in controls {
    tab.type(ceiling_field, if i % 2 == 0 { "70" } else { "95" })
    if presses_enter { tab.press("enter") }
    press(tab, device, control)
    expect table_warnings(tab).any(it => it.contains("ceiling")) == (i % 2 == 0)
    screens.push(
      tab.screen()
        + "Focus: {tab.count(css("input:focus, select:focus"))}, copied: {tab.copied() else ""}, "
        + "downloads: {tab.downloads().size}"
    )
  }

  screens
}

test "any control does just the same after typing, with or without Enter between them" {
  set_time_limit(5m)
  device = each(Device.mouse, Device.finger)
  controls: List<Text> = each(
    ["Plateaus", "Factory", "Rising", "Falling", "Add a point", "Remove the point", "Silent idle"],
    ["Copy", "Download", "Print", round_button, widen_button, "Go to the controller table"],
    ["Play", "Pause", "Listen", "10×", "1800×", "1×", "Replay 69–82 °C", "Time of day"],
    [
      "03:00, Idle",
      "Room (°C)",
      css("label", showing: "Room"),
      "Falling point 5",
      find_button,
      "Cooler",
    ],
  )
  with_enter = screens_after(controls, device, presses_enter: true)
  for i, screen in screens_after(controls, device) { expect screen == with_enter[i] }
}

test "Undo takes back the text that's typed before it, and no more" {
  set_time_limit(120s)
  device = each(Device.mouse, Device.finger)
  tab = open_tall_window(device)
  enter(tab, "Stall speed", "22")
  tab.type("Point limit", "3")
  press(tab, device, "Undo")
  expect table_rows(tab) == factory_rows and tab.value("Stall speed") == "22"
  press(tab, device, "Redo")
  expect table_rows(tab).size == 3
}

test "a control that typed text removes or disables doesn't act, nor does one that takes its place" {
  set_time_limit(120s)
  device = each(Device.mouse, Device.finger)
  tab = open_window(if device == :finger { 390 } else { 1280 }, 800, device)
  (field, text, control) = each(
    ("Stall speed", "100", widen_button),
    ("Stall speed", "55", "Replay 38–55 °C"),
    ("Point limit", "2", "Remove the point"),
  )
  tab.type(field, text)
  tab.hover(control)
  press_at(tab, device, control, each(middle_of(tab, control), (9.0, 9.0)))
  expect notice_count(tab) == 1 and tab.is_visible("Play")
  expect tab.bounding_box(css("#controller-table")).y > 800.0
  tab.press_in("Undo", "enter")
  expect table_rows(tab) == factory_rows and tab.is_disabled("Undo")
}

test "Replay plays the band that was pressed, wherever typed text moves it" {
  set_time_limit(120s)
  device = each(Device.mouse, Device.finger)
  (field, text, before, after) = each(
    ("Stall speed", "55", "69–82", "69–82"),
    ("Room (°C)", "35", "38–55", "41–59"),
    ("Chip's full power (W)", "30", "69–82", "50–54"),
  )
  tab = open_tall_window(device)
  tab.type(field, text)
  press(tab, device, "Replay {before} °C")
  expect tab.is_visible("Pause")
  played = tab.texts(css("#now"))
  tab.click("Replay {after} °C")
  expect tab.texts(css("#now")) == played
}

test "a point's field gets the press, though the typing before it removes the selected row" {
  set_time_limit(120s)
  device = each(Device.mouse, Device.finger)
  tab = open_tall_window(device)
  tab.press_in("Rising point 5", "enter")
  tab.type("Point limit", "3")
  press(tab, device, "Point's speed")
  expect tab.is_visible("Point 3") and tab.is_focused("Point's speed")
}

test "a press that's let go off its button takes the text, and does nothing else" {
  set_time_limit(120s)
  tab = open_tab("/")
  tab.type("Stall speed", "22")
  tab.hover("Plateaus")
  tab.pointer_down()
  tab.point_at("Silent idle", 9.0, 9.0)
  tab.pointer_up()
  expect table_rows(tab) == factory_rows and tab.is_visible("Won't turn below 22%")
}

test "a field's arrow steps its own way, whichever way the typing before it moves the field" {
  set_time_limit(120s)
  tab = open_tall_window(:mouse)
  box = tab.bounding_box("Room (°C)")
  (below_middle, rooms) = each((4.0, ["21", "20"]), (-4.0, ["23", "24"]))
  for i, watts in ["300", "105"] {
    tab.type("Chip's full power (W)", watts)
    press_at(tab, :mouse, "Room (°C)", (box.width - 18.0, box.height / 2.0 + below_middle))
    expect tab.value("Room (°C)") == rooms[i] and table_warnings(tab).size == 1 - i
  }

  expect tab.bounding_box("Room (°C)") == box
}

test "text that's refused gives way, with a notice unless it's blank, and the press acts" {
  set_time_limit(120s)
  (device, control) = (each(Device.mouse, Device.finger), each("Rising", "Falling point 5"))
  tab = open_tall_window(device)
  for text in ["", "46"] {
    tab.press_in("Falling point 3", "enter")
    tab.type("Room (°C)", text)
    press(tab, device, control)
    expect tab.value("Room (°C)") == "22"
    expect tab.has_text(css("body"), "Room (°C): ") == (text == "46")
    expect tab.value("Point's temperature") == if control == "Rising" { "54" } else { "83" }
  }
}

test "a button acts though the notice of refused text appears on top of it" {
  set_time_limit(120s)
  device = each(Device.mouse, Device.finger)
  tab = open_window(390, 800, device)
  tab.type("Stall speed", "101")
  before = tab.bounding_box("Remove the point")
  tab.resize(390, (before.y + before.height + 20.0).to_int_clamped(0, 2000))
  press(tab, device, "Remove the point")
  expect table_rows(tab).size == 4 and tab.value("Stall speed") == "20"
  expect tab.bounding_box(css("#notices p")).overlaps(tab.bounding_box("Remove the point"))
}

test "pressing a point doesn't scroll to a field whose text is refused" {
  set_time_limit(120s)
  tab = open_tab("/")
  tab.type("Room (°C)", "-1")
  tab.hover("Rising point 1")
  plot = tab.bounding_box(chart)
  tab.pointer_down()
  tab.pointer_up()
  expect tab.bounding_box(chart) == plot and tab.is_visible("Point 1")
  expect tab.value("Room (°C)") == "22" and tab.is_disabled("Undo")
}

test "two refused numbers, each followed by a press on a point, give a notice each" {
  set_time_limit(120s)
  tab = open_tab("/")
  tab.type(ceiling_field, "96")
  tab.click("Rising point 2")
  tab.type("Stall speed", "101")
  tab.click("Rising point 4")
  names = notices(tab, "warning").map(it => "{it.cut_text(": ").0}")
  expect names == ["Stall speed", ceiling_field]
  expect notice_count(tab) == 2 and tab.count(css("#notices p")) == 0
  expect tab.value(ceiling_field) == "90" and tab.value("Stall speed") == "20"
  expect selected_point(tab) == "Rising point 4" and tab.is_disabled("Undo")
}
