// Steps that the page tests share.
import json
import test_tabs { BrowserTab, becomes_true, css, open_blank_tab }
import ./plain_model
import ./setup { Setup }
import ./words { time_spent }

pub const factory_rows: List<Text> = [
  "1 30 25 28 25", "2 40 28 38 28", "3 54 54 52 54", "4 70 58 68 58", "5 85 100 83 100",
]

pub fn open_with(given: Setup) -> BrowserTab {
  tab = open_blank_tab()
  tab.store(:local, "setup", json.encode(given))
  tab.visit("/")
  tab
}

// What a press is made with.
pub type Device = mouse | finger

// Each `browser` has a save of its own. A window that's to be used by finger has a touch screen.
pub fn open_window(width: Int, height: Int, device: Device, browser: Str = "tab") -> BrowserTab {
  tab = open_blank_tab(browser: browser)
  if device == :finger { tab.add_touch_screen() }
  tab.resize(width, height)
  tab.visit("/")
  tab
}

pub fn open_phone() -> BrowserTab { open_window(390, 800, :finger) }

pub fn table_rows(tab: BrowserTab) -> List<Text> { tab.texts(css("tbody tr")) }

pub fn selected_point(tab: BrowserTab) -> Text { tab.name_of(css(".knob.selected")) }

pub fn headline(tab: BrowserTab) -> Text { tab.texts(css(".verdict h2"))[0] }

pub fn figures(tab: BrowserTab) -> List<Text> { tab.texts(css(".figure")) }

pub fn figure(tab: BrowserTab, label: Str) -> Text {
  index = tab.texts(css(".verdict dt")).find(label) else panic("no figure has that label")
  figures(tab)[index]
}

// What `figures` should give for a setup, by the plain model.
pub fn plain_figures(given: Setup) -> List<Text> {
  got = plain_model.figures(given)
  ["{got.peak} °C", time_spent(got.loud), got.reversals.with_commas(), time_spent(got.off)]
}

// This looks for the tick's own strokes, so a class or a color can't pass for it.
pub fn has_tick(tab: BrowserTab) -> Bool { tab.count(css(`path[d="M20 6 9 17l-5-5"]`)) > 0 }

pub fn report_warnings(tab: BrowserTab) -> List<Text> { tab.texts(css(".verdict .alert")) }

pub fn table_warnings(tab: BrowserTab) -> List<Text> { tab.texts(css("#controller-table .alert")) }

pub fn notices(tab: BrowserTab, kind: Str) -> List<Text> {
  tab.texts(css("[data-kind={kind}]")).map(it => it.replace(" ×", ""))
}

pub fn notice_count(tab: BrowserTab) -> Int { tab.count(css("[data-kind]")) }

// Pixels from an element's top left corner.
pub type Place = (F64, F64)

// Presses at one place on the target, and lets go at another, or at the same.
pub fn stroke(tab: BrowserTab, device: Device, target: Str, from: Place, to: Place) {
  match device {
    :mouse => {
      tab.point_at(target, from.0, from.1)
      tab.pointer_down()
      if to != from { tab.point_at(target, to.0, to.1) }
      tab.pointer_up()
    }
    :finger => {
      tab.finger_down(target, from.0, from.1)
      if to != from { tab.finger_move(target, to.0, to.1) }
      tab.finger_up()
    }
  }
}

pub fn press_at(tab: BrowserTab, device: Device, target: Str, place: Place) {
  stroke(tab, device, target, place, place)
}

// `click` also checks that the control is hit. So would `tap`, but it insists on a click, which a
// finger on a slider never makes.
pub fn press(tab: BrowserTab, device: Device, control: Str) {
  match device {
    :mouse => tab.click(control)
    :finger => press_at(tab, :finger, control, middle_of(tab, control))
  }
}

pub fn middle_of(tab: BrowserTab, target: Str) -> Place {
  box = tab.bounding_box(target)
  (box.width / 2.0, box.height / 2.0)
}

pub const chart = css("#curve-plot")

pub fn on_chart(tab: BrowserTab, degrees: F64, percent: F64) -> Place {
  plot = tab.bounding_box(chart)
  (plot.width * (degrees - 20.0) / 80.0, plot.height * (100.0 - percent) / 100.0)
}

// These three are parts of a stroke on the chart, for a test that does something in mid-drag.
pub fn aim(tab: BrowserTab, degrees: F64, percent: F64) {
  (x, y) = on_chart(tab, degrees, percent)
  tab.point_at(chart, x, y)
}

pub fn touch(tab: BrowserTab, degrees: F64, percent: F64, finger: Int = 1) {
  (x, y) = on_chart(tab, degrees, percent)
  tab.finger_down(chart, x, y, finger: finger)
}

pub fn slide(tab: BrowserTab, degrees: F64, percent: F64, finger: Int = 1) {
  (x, y) = on_chart(tab, degrees, percent)
  tab.finger_move(chart, x, y, finger: finger)
}

pub fn enter(tab: BrowserTab, field: Str, text: Str) {
  tab.type(field, text)
  tab.press("enter")
}

pub fn set_speed(tab: BrowserTab, point: Str, speed: Str) {
  tab.press_in(point, "enter")
  enter(tab, "Point's speed", speed)
}

// For a test that goes through a list of buttons and fields.
pub type Step = click(control: Text) | enter(field: Text, text: Text)

pub fn perform(tab: BrowserTab, step: Step) {
  match step {
    :click(control) => tab.click(control)
    :enter(field, text) => enter(tab, field, text)
  }
}

pub const ceiling_field = "Temperature ceiling (°C)"
pub const find_button = "Find a quiet table"
pub const round_button = "Round speeds to fives"
pub const widen_button = "Widen the gap until it's calm"

// Every number field, with a number that changes a new page.
pub const number_fields: List<(Text, Text)> = [
  ("Stall speed", "35"),
  ("Point limit", "6"),
  ("Point's temperature", "45"),
  ("Point's speed", "56"),
  ("Chip's full power (W)", "65"),
  ("Room (°C)", "28"),
  ("Fan is loud from (%)", "45"),
  (ceiling_field, "80"),
]

pub fn says_searching(tab: BrowserTab) -> Bool { tab.is_visible("Searching for a quiet table…") }

pub fn find(tab: BrowserTab) {
  tab.click(find_button)
  expect becomes_true(1m, () => not says_searching(tab))
}

// Unlike `focus`, this passes through every control on the way, as a keyboard has to.
pub fn tab_to(tab: BrowserTab, target: Str) {
  for _ in 0..80 {
    if tab.is_focused(target) { return }
    tab.press("tab")
  }

  panic("the Tab key never reached the target")
}
