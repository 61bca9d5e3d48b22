import test_tabs { css, open_tab }
import ./plain_model
import ./presets
import ./samples { curves_of, row }
import ./heat { Machine }
import ./setup { Setup }
import ./steps {
  aim, ceiling_field, enter, figure, has_tick, headline, notices, open_with, report_warnings,
  table_rows, table_warnings, widen_button,
}

with test_tabs

const factory_widened =
  "Widened the gap between the curves to 12 °C. Time spent loud rose from 2 h 57 min to 2 h 58 min."

test "widening the gap ends the hunting, and moves only the falling curve" {
  tab = open_tab("/")
  tab.click(widen_button)
  expect tab.is_visible("The fan doesn't hunt") and tab.count(css(".band")) == 0
  expect tab.is_visible(factory_widened)
  expect table_rows(tab)
    == ["1 30 25 20 25", "2 40 28 28 28", "3 54 54 42 54", "4 70 58 58 58", "5 85 100 73 100"]
}

test "if no gap helps, the page says so and changes nothing" {
  // The cliff is at the chart's left edge, so the falling curve has nowhere to go.
  cliff = curves_of([row((20, 20), (20, 20)), row((21, 100), (21, 100))])
  tab = open_with(Setup { curves: cliff, machine: Machine { room: 5 } })
  tab.click(widen_button)
  expect tab.is_visible("No gap of up to 25 °C stops it. Try a flatter rising curve.")
  expect tab.is_disabled("Undo")
}

test "other curves are compared with the factory's" {
  expect plain_model.figures(Setup { curves: presets.Preset.silent_idle.curves(20, 8) })
    == plain_model.Figures { peak: 89, loud: 1739, off: 49_855, reversals: 1 }
  tab = open_tab("/")
  tab.click("Silent idle")
  expect tab.texts(css(".verdict dl > div")) == [
    "Peak temperature 89 °C Factory: 82 °C",
    "Time spent loud 29 min Factory: 2 h 57 min",
    "Quick reversals 1 Factory: 3,275",
    "Time stopped 13 h 51 min Factory: None",
  ]
}

test "a fan that starts and stops every few minutes isn't said to have stopped reversing" {
  tab = open_tab("/")
  enter(tab, "Stall speed", "40")
  enter(tab, "Point limit", "2")
  tab.click("Silent idle")
  tab.click(widen_button)
  expect tab.texts(css(".verdict .muted")) == [
    "There's no temperature at which its speed keeps reversing within 60 seconds. "
      + "Counting slower swings too, it reverses 199 times on this day.",
  ]
}

test "overheating takes the headline from a band, which is still listed, with Widen" {
  tab = open_tab("/")
  enter(tab, "Chip's full power (W)", "250")
  expect headline(tab) == "The chip overheats" and not has_tick(tab)
  expect report_warnings(tab) == [
    "Too hot: the chip sits at 100 °C and slows itself down for 1 h 15 min. It needs more cooling.",
  ]
  expect tab.texts(css(".verdict li strong")) == ["37–58 °C"]
  expect tab.is_enabled(widen_button)
}

test "a peak one degree above the ceiling loses the tick, and one at the ceiling keeps it" {
  tab = open_tab("/")
  tab.click("Plateaus")
  enter(tab, ceiling_field, "88")
  expect report_warnings(tab) == ["For 56 s the chip is above your ceiling of 88 °C."]
  expect not has_tick(tab)
  enter(tab, ceiling_field, "89")
  expect report_warnings(tab) == [] and has_tick(tab)
}

test "a fan that starts a hundred times a day gets no tick" {
  tab = open_tab("/")
  tab.click("Silent idle")
  enter(tab, "Stall speed", "40")
  enter(tab, "Point limit", "2")
  tab.click(widen_button)
  expect tab.has_text(css("main"), "between the curves to 15 °C.") and tab.count(css(".band")) == 0
  expect headline(tab) == "The fan keeps starting and stopping" and not has_tick(tab)
  expect tab.texts(css("#starts")) == [
    "The fan starts 100 times, 16 of them in its worst hour. "
      + "Try keeping it turning, by raising the points that are off.",
  ]
  expect report_warnings(tab)
    == ["For 9 h 21 min the fan is asked for less than its stall speed, and may twitch or hum."]
}

test "five starts in an hour are counted, and keep the tick" {
  tab = open_tab("/")
  tab.click("Silent idle")
  enter(tab, "Stall speed", "35")
  enter(tab, "Chip's full power (W)", "75")
  expect headline(tab) == "The fan doesn't hunt" and has_tick(tab)
  expect tab.texts(css("#starts")) == ["The fan starts 17 times, 5 of them in its worst hour."]
  expect report_warnings(tab)
    == ["For 28 min the fan is asked for less than its stall speed, and may twitch or hum."]
}

test "the starts are given beside a band too, even if there's only one" {
  tab = open_tab("/")
  tab.click("Silent idle")
  enter(tab, "Room (°C)", "28")
  enter(tab, ceiling_field, "95")
  expect headline(tab) == "The fan hunts in 1 band"
  expect tab.has_text(css(".verdict"), "The fan starts 6 times,")
  enter(tab, "Stall speed", "0")
  expect tab.texts(css("#starts")) == ["The fan starts once."]
}

test "a fan that turns from the day's first second has no starts, and nothing to warn of" {
  tab = open_tab("/")
  tab.click("Plateaus")
  expect headline(tab) == "The fan doesn't hunt" and has_tick(tab)
  expect tab.count(css("#starts")) == 0
  expect report_warnings(tab) == [] and table_warnings(tab) == []
}

test "Widen warns when its calm costs noise" {
  tab = open_tab("/")
  enter(tab, "Chip's full power (W)", "65")
  tab.click(widen_button)
  expect notices(tab, "warning") == [
    "Widened the gap between the curves to 12 °C. Time spent loud rose from 1 h 7 min to 2 h 56 min.",
  ]
  expect notices(tab, "success") == []
}

test "Widen doesn't warn if the time spent loud reads the same afterward" {
  // At 110 W it goes from 10,650 to 10,685 seconds.
  (watts, loud) = each(("45", "None"), ("110", "2 h 58 min"))
  tab = open_tab("/")
  enter(tab, "Chip's full power (W)", watts)
  expect figure(tab, "Time spent loud") == loud
  tab.click(widen_button)
  expect figure(tab, "Time spent loud") == loud
  expect notices(tab, "success") == ["Widened the gap between the curves to 12 °C."]
  expect notices(tab, "warning") == []
}

test "Widen in the middle of a drag compares with the curves from before the drag" {
  tab = open_tab("/")
  aim(tab, 54.0, 54.0)
  tab.pointer_down()
  aim(tab, 54.0, 90.0)
  expect figure(tab, "Time spent loud") != "2 h 57 min"
  tab.press_in(widen_button, "enter")
  expect notices(tab, "warning") == [factory_widened]
}

test "Widen warns if its result is above the ceiling, under which the bands were listed" {
  tab = open_tab("/")
  enter(tab, "Chip's full power (W)", "45")
  enter(tab, ceiling_field, "65")
  expect headline(tab) == "The chip goes above your ceiling" and tab.count(css(".verdict li")) > 0
  tab.click(widen_button)
  expect notices(tab, "warning")
    == ["Widened the gap between the curves to 12 °C. The chip goes above your ceiling."]
}

test "Widen's notice gives the noise first, and ends with the headline" {
  // At 50 W it goes from 170 to 660 seconds.
  tab = open_tab("/")
  enter(tab, "Chip's full power (W)", "50")
  enter(tab, ceiling_field, "65")
  tab.click(widen_button)
  expect notices(tab, "warning") == [
    "Widened the gap between the curves to 12 °C. Time spent loud rose from 3 min to 11 min. "
      + "The chip goes above your ceiling.",
  ]
}
