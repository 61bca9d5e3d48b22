import test_tabs { BrowserTab, css, open_tab, wait }
import ./replay
import ./setup
import ./steps { press_at }

with test_tabs

fn clock(tab: BrowserTab) -> Text { tab.texts(css("#now p"))[0] }

test "the day plays at the chosen pace, and pauses" {
  tab = open_tab("/")
  tab.set_frame_rate(4)
  tab.click("Play")
  wait(3050ms)
  expect clock(tab) == "10:00:48 Office"
  tab.click("10×")
  wait(2050ms)
  tab.click("Pause")
  angle = tab.attribute(css("#rotor"), "transform")
  wait(5s)
  expect clock(tab) == "10:01:08 Office"
  expect angle != "rotate(0)" and tab.attribute(css("#rotor"), "transform") == angle
}

test "the replay stops at midnight, and then starts over" {
  tab = open_tab("/")
  tab.type("Time of day", "1439")
  tab.click("1800×")
  tab.click("Play")
  wait(1s)
  expect clock(tab) == "23:59:59 Idle"
  tab.click("1×")
  tab.click("Play")
  expect tab.texts(css("#now p")) == ["00:00:00 Idle", "22 °C", "25%"]
}

test "the close-up draws the temperature, the fan and the factory's fan" {
  tab = open_tab("/")
  tab.click("Silent idle")
  tab.type("Time of day", "0")
  expect tab.texts(css("#now p")) == ["00:00:00 Idle", "22 °C", "Off"]
  for (line, first) in [("heat", "0,78 "), ("speed", "0,100 1,100 "), ("factory", "0,75 1,75 ")] {
    expect tab.attribute(css("polyline.{line}"), "points")?.starts_with(first) == true
  }
}

test "the readout, the close-up and the mark on the curves show the same second" {
  tab = open_tab("/")
  tab.type("Time of day", "1201")
  usual = setup.Setup {}
  trace = replay.run(usual.curves, usual.machine, workload.demand(usual.day))
  (degrees, speed) = (trace.degrees[72_060], trace.speeds[72_060])
  expect tab.texts(css("#now p")) == ["20:01:00 Gaming", "{degrees} °C", "{speed}%"]
  expect tab.texts(css(".close-up .x-label")) == ["20:00", "20:01", "20:02"]
  shown = trace.speeds[72_000..72_180]
  expect shown.all(level => level >= 63) and shown.any(level => level > 87)
  expect tab.texts(css(".close-up .y-label.heat")) == ["60 °C", "80 °C", "100 °C"]
  expect tab.texts(css(".close-up .y-label.speed")) == ["60%", "80%", "100%"]
  expect tab.attribute(css(".close-up .plot > svg"), "viewBox") == "0 0 180 40"
  expect tab.attribute(css(".close-up .playhead"), "x1") == "60"
  expect tab.attribute(css("polyline.speed"), "points")?.contains(" 60,{100 - speed} ") == true
  expect tab.attribute(css(".trail"), "points")?.ends_with(" {degrees},{100 - speed}") == true
  expect tab.attribute(css(".now"), "d") == "M{degrees},{100 - speed}h0.001"
}

test "a band's button plays a time when the fan hunts there" {
  tab = open_tab("/")
  tab.click("Replay 69–82 °C")
  expect clock(tab).ends_with("Gaming") and tab.is_visible("Pause")
}

test "a band's button plays its moment at 1×, whatever the pace was" {
  tab = open_tab("/")
  tab.click("1800×")
  tab.click("Replay 69–82 °C")
  expect clock(tab) == "20:33:39 Gaming" and tab.is_visible("Pause")
  expect tab.attribute("1×", "aria-pressed") == "true"
  wait(1050ms)
  expect clock(tab) == "20:33:40 Gaming"
}

test "a press on the day's chart moves the playhead there" {
  tab = open_tab("/")
  day = tab.bounding_box(css(".lanes"))
  press_at(tab, :mouse, css(".lanes"), (day.width * 20.5 / 24.0, 20.0))
  expect "20:28" <= clock(tab) <= "20:32"
  expect (tab.bounding_box(css(".marker")).x - day.x - day.width * 20.5 / 24.0).abs() < 3.0
}
