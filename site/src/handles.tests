import json
import random
import test_tabs { BoundingBox, BrowserTab, css, open_tab }
import ./curves { Row }
import ./plain_model
import ./samples { curves_of, row }
import ./setup { Setup }
import ./steps {
  Device, Place, aim, chart, enter, factory_rows, figure, find, number_fields, on_chart, open_phone,
  open_window, open_with, press_at, selected_point, set_speed, slide, stroke, table_rows, touch,
}

with test_tabs

test "a dragged point lands on whole numbers, and the report follows before it's let go" {
  tab = open_tab("/")
  aim(tab, 83.0, 100.0)
  tab.pointer_down()
  aim(tab, 70.3, 99.7)
  var moved = Setup {}
  moved.curves.move(Handle { side: :falling, index: 4 }, Point { degrees: 70, percent: 100 })
  expect figure(tab, "Quick reversals") == plain_model.figures(moved).reversals.with_commas()
  tab.pointer_up()
  expect table_rows(tab) == factory_rows[..4] + ["5 85 100 70 100"]
}

test "points that a drag pushes spring back when it retreats" {
  tab = open_tab("/")
  aim(tab, 54.0, 54.0)
  tab.pointer_down()
  aim(tab, 45.0, 70.0)
  expect table_rows(tab)[2..4] == ["3 45 70 45 70", "4 70 70 68 70"]
  aim(tab, 60.0, 50.0)
  tab.pointer_up()
  expect table_rows(tab)[2..4] == ["3 60 50 52 54", "4 70 58 68 58"]
}

test "a drag can't leave a point in the stall zone, or off the chart" {
  tab = open_tab("/")
  aim(tab, 30.0, 25.0)
  tab.pointer_down()
  aim(tab, 30.0, 13.0)
  expect table_rows(tab)[0] == "1 30 20 28 25"
  aim(tab, 30.0, 7.0)
  expect table_rows(tab)[0] == "1 30 0 28 25"
  aim(tab, 15.0, -10.0)
  tab.pointer_up()
  expect table_rows(tab)[0] == "1 20 0 20 25"
}

test "an interrupted touch changes nothing" {
  tab = open_tab("/")
  touch(tab, 54.0, 54.0)
  slide(tab, 60.0, 40.0)
  expect table_rows(tab)[2] == "3 60 40 52 54"
  tab.cancel_touch()
  expect table_rows(tab) == factory_rows
}

test "a second finger doesn't disturb a drag" {
  tab = open_tab("/")
  touch(tab, 54.0, 54.0)
  touch(tab, 70.0, 58.0, finger: 2)
  slide(tab, 80.0, 80.0, finger: 2)
  tab.finger_up(finger: 2)
  slide(tab, 60.0, 40.0)
  tab.finger_up()
  expect table_rows(tab)[2..4] == ["3 60 40 52 54", "4 70 58 68 58"]
}

test "the arrow keys move a point, and step across the stall zone" {
  tab = open_tab("/")
  tab.press_in("Rising point 1", "shift+down")
  tab.press("right")
  expect table_rows(tab)[0] == "1 31 20 28 25"
  tab.press("down")
  expect table_rows(tab)[0] == "1 31 0 28 25"
  tab.press("up")
  tab.press("shift+left")
  expect table_rows(tab)[0] == "1 26 20 26 25"
}

test "a falling point can be pulled out from under its rising twin by its ring" {
  tab = open_tab("/")
  tab.press_in("Rising point 3", "shift+left")
  expect table_rows(tab)[2] == "3 49 54 49 54"
  stroke(tab, :mouse, chart, on_chart(tab, 47.7, 54.0), on_chart(tab, 41.7, 54.0))
  expect table_rows(tab)[2] == "3 49 54 43 54"
}

test "on a phone, a finger between two twins gets the one on the selected curve" {
  tab = open_phone()
  (side, moved) = each(("Falling", "3 54 54 52 64"), ("Rising", "3 54 64 52 64"))
  tab.tap(side)
  stroke(tab, :finger, chart, on_chart(tab, 53.0, 54.0), on_chart(tab, 53.0, 64.0))
  expect table_rows(tab)[2] == moved
}

test "a temperature that's typed is kept when another point is pressed" {
  tab = open_tab("/")
  tab.type("Point's temperature", "45")
  tab.click("Rising point 5")
  expect table_rows(tab)[2] == "3 54 54 45 54"
  expect tab.value("Point's temperature") == "85"
}

test "typing in any field and then a drag are two edits, with or without Enter between them" {
  set_time_limit(120s)
  device = each(Device.mouse, Device.finger)
  tab = open_tab("/")
  expect tab.count(css("input[type=number]")) == number_fields.size
  for (field, text) in number_fields {
    var saves = List<Text?>()
    for presses_enter in [true, false] {
      tab.press_in("Falling point 3", "enter")
      tab.type(field, text)
      if presses_enter { tab.press("enter") }
      stroke(tab, device, chart, on_chart(tab, 83.0, 100.0), on_chart(tab, 75.0, 100.0))
      expect table_rows(tab)[4] == "5 85 100 75 100"
      saves.push(tab.stored(:local, "setup"))
      for _ in 0..2 { tab.press_in("Factory", "ctrl+z") }
    }

    expect saves[0] is not none and saves[0] == saves[1]
  }
}

test "a press whose waiting text removes its point takes no other" {
  set_time_limit(120s)
  (device, to) = (each(Device.mouse, Device.finger), each((40.0, 28.0), (60.0, 40.0)))
  tab = open_tab("/")
  tab.type("Point limit", "3")
  stroke(tab, device, chart, on_chart(tab, 40.0, 28.0), on_chart(tab, to.0, to.1))
  expect table_rows(tab) == ["1 30 25 28 25", "2 70 58 68 58", "3 85 100 83 100"]
  expect selected_point(tab) == "Falling point 3"
}

test "a press whose waiting text removes other rows drags its own point" {
  set_time_limit(120s)
  device = each(Device.mouse, Device.finger)
  tab = open_tab("/")
  tab.type("Point limit", "3")
  stroke(tab, device, chart, on_chart(tab, 70.0, 58.0), on_chart(tab, 75.0, 50.0))
  expect table_rows(tab) == ["1 30 25 28 25", "2 75 50 68 58", "3 85 100 83 100"]
}

test "a press whose waiting text puts another point in its place selects the one that was there" {
  set_time_limit(120s)
  device = each(Device.mouse, Device.finger)
  tab = open_tab("/")
  set_speed(tab, "Rising point 2", "54")
  tab.type("Point's temperature", "54")
  press_at(tab, device, chart, on_chart(tab, 54.0, 54.0))
  expect table_rows(tab)[1..3] == ["2 54 54 38 54", "3 55 54 52 54"]
  expect selected_point(tab) == "Rising point 3"
}

fn phone_with_finds_table() -> BrowserTab {
  tab = open_phone()
  find(tab)
  expect table_rows(tab) == ["1 75 20 65 20", "2 85 55 75 55", "3 90 55 80 55", "4 95 100 85 100"]
  tab.tap("Rising")
  tab
}

test "on a phone, a tap in the middle of one of Find's points selects it for Remove" {
  set_time_limit(120s)
  tab = phone_with_finds_table()
  press_at(tab, :finger, chart, on_chart(tab, 85.0, 55.0))
  tab.tap("Remove the point")
  expect table_rows(tab) == ["1 75 20 65 20", "2 90 55 80 55", "3 95 100 85 100"]
}

test "on a phone, a finger in the middle of one of Find's points drags it" {
  set_time_limit(120s)
  tab = phone_with_finds_table()
  stroke(tab, :finger, chart, on_chart(tab, 85.0, 55.0), on_chart(tab, 85.0, 45.0))
  expect table_rows(tab)[1..3] == ["2 85 45 75 55", "3 90 55 80 55"]
}

test "on a phone, a point that's just been added can be dragged" {
  set_time_limit(120s)
  tab = open_phone()
  tab.tap("Rising")
  press_at(tab, :finger, chart, on_chart(tab, 30.0, 25.0))
  tab.tap("Add a point")
  stroke(tab, :finger, chart, on_chart(tab, 35.0, 26.0), on_chart(tab, 35.0, 36.0))
  expect table_rows(tab)[1..3] == ["2 35 36 33 36", "3 40 36 38 36"]
}

test "a click just beside a point's middle selects it, though the next is one degree away" {
  set_time_limit(120s)
  tab = open_tab("/")
  set_speed(tab, "Rising point 2", "25")
  enter(tab, "Point's temperature", "31")
  (x, y) = on_chart(tab, 30.0, 25.0)
  press_at(tab, :mouse, chart, (x + 1.0, y))
  expect selected_point(tab) == "Rising point 1" and tab.value("Point's temperature") == "30"

  // The keys go to the same point.
  tab.press("left")
  expect table_rows(tab)[..2] == ["1 29 25 28 25", "2 31 25 31 28"]
}

// Twenty rows that are 1 to 3 degrees apart, with the two curves out of each other's reach.
fn crowded_setup(seed: Int) -> Setup {
  var dice = random.new(seed), degrees = 42, percent = 20
  var rows = List<Row>()
  for _ in 0..20 {
    degrees += 1 + dice.below(3)
    percent += dice.below(3)
    rows.push(row((min(degrees, 81 + rows.size), percent), (degrees - 20, percent + 35)))
  }

  Setup { curves: curves_of(rows) }
}

// These are measured from the dots on screen, in pixels from the chart's corner.
fn middles(tab: BrowserTab, side: Side) -> List<Place> {
  plot = tab.bounding_box(chart)
  tab.bounding_boxes(css(".knob.{side.name}"))
    .map(it => (it.x + it.width / 2.0 - plot.x, it.y + it.height / 2.0 - plot.y))
}

test "a press anywhere within reach takes the curve's nearest point, or the cooler of two" {
  set_time_limit(3m)
  (width, device) = each((390, Device.finger), (390, Device.mouse), (1280, Device.mouse))
  tab = open_window(width, 900, device)
  tab.store(:local, "setup", json.encode(crowded_setup(width)))
  var dice = random.new(width)
  for side in Side.all {
    dots = middles(tab, side)
    reach = if device == :finger { 19.0 } else if side == :falling { 16.0 } else { 8.0 }
    for dot in dots {
      (angle, away) = (dice.float() * 6.283, dice.float() * reach)
      (x, y) = (dot.0 + away * angle.cos(), dot.1 + away * angle.sin())
      distances = dots.map(it => (it.0 - x).hypot(it.1 - y))
      nearest = distances.find_where(it => distances.all(other => it < other + 0.05))
        else panic("one is nearest")
      press_at(tab, device, chart, (x, y))
      expect selected_point(tab) == "{side.label} point {nearest + 1}"
    }

    for i in 1..dots.size {
      (cooler, hotter) = (dots[i - 1], dots[i])
      if (hotter.0 - cooler.0).hypot(hotter.1 - cooler.1) > 2.0 * reach { continue }
      (x, y) = ((cooler.0 + hotter.0) / 2.0, (cooler.1 + hotter.1) / 2.0)
      press_at(tab, device, chart, (x, y))
      expect selected_point(tab) == "{side.label} point {i}"
    }
  }

  expect tab.is_disabled("Undo")
}

test "with ten rows, a click that slips one pixel sideways only selects its point" {
  set_time_limit(120s)

  // Which of these the chart is tight at depends on whether the browser has a scroll bar.
  tab = open_window(each(1137, 1152), 800, :mouse)
  enter(tab, "Point limit", "10")
  for number in [4, 3, 2, 1, 1] {
    tab.press_in("Rising point {number}", "enter")
    tab.click("Add a point")
  }

  tab.click("Rising point 10")
  (rows, plot) = (table_rows(tab), tab.bounding_box(chart))
  expect rows[..4] == ["1 30 25 28 25", "2 32 25 30 25", "3 35 26 33 26", "4 40 28 38 28"]
  (x, y) = middles(tab, :rising)[0]
  stroke(tab, :mouse, chart, (x, y), (x + 1.0, y))
  expect table_rows(tab) == rows and selected_point(tab) == "Rising point 1"
  expect tab.bounding_box(chart) == plot
}

test "at any width of window, the chart has the same place and size whichever point is selected" {
  set_time_limit(3m)
  tab = open_with(crowded_setup(0))
  widths = List.filled_by(225, i => 280 + i * 5)
  var first_boxes = List<BoundingBox>()
  for point in ["Rising point 1", "Falling point 20"] {
    tab.press_in(point, "enter")
    for i, width in widths {
      tab.resize(width, 3600)
      box = tab.bounding_box(chart)
      if first_boxes.size == i { first_boxes.push(box) }
      expect (width, box) == (width, first_boxes[i])
    }
  }
}

test "whatever becomes of the chart, a held point goes only as far as the pointer does" {
  set_time_limit(120s)
  tab = open_tab("/")
  before = tab.bounding_box(chart)
  (x, y) = middles(tab, :rising)[2]
  tab.point_at(chart, x, y)
  tab.pointer_down()
  match each("narrower", "wider", "scrolled") {
    "narrower" => tab.resize(900, 800)
    "wider" => tab.resize(1600, 800)
    else => tab.scroll_by(css(".knob.selected"), 0.0, 60.0)
  }

  after = tab.bounding_box(chart)
  expect after != before
  (same_x, same_y) = (x + before.x - after.x, y + before.y - after.y)
  tab.point_at(chart, same_x + 1.0, same_y)
  expect table_rows(tab) == factory_rows
  tab.point_at(chart, same_x + before.width / 16.0, same_y + before.height / 10.0)
  tab.pointer_up()
  expect table_rows(tab)[2] == "3 59 44 52 54"
}

test "a point shows its place while it's aimed at, and once the keys move it" {
  set_time_limit(120s)
  tab = open_tab("/")
  aim(tab, 54.0, 54.0)
  expect tab.name_of(css(".knobs:hover .aimed")) == "Rising point 3"
  tab.pointer_down()
  tab.pointer_up()
  expect tab.count(css(":focus-visible")) == 0
  tab.press("up")
  expect tab.name_of(css(".knob:focus-visible")) == "Rising point 3"
}
