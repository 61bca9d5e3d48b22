import test_tabs { css, open_tab }
import ./plain_model { Figures }
import ./setup { Setup }
import ./steps {
  chart, enter, figure, figures, find, has_tick, headline, notices, report_warnings, widen_button,
}

with test_tabs

test "the first screen draws the factory curves" {
  tab = open_tab("/")
  expect tab.attribute(css(".curve.rising"), "points") == "20,75 30,75 40,72 54,46 70,42 85,0 100,0"
  expect tab.attribute(css(".curve.falling"), "points")
    == "20,75 28,75 38,72 52,46 68,42 83,0 100,0"
  expect tab.attribute(css(".gap"), "points")
    == "20,75 30,75 40,72 54,46 70,42 85,0 100,0 100,0 83,0 68,42 52,46 38,72 28,75 20,75"
  expect tab.attribute(css("#curve-plot .loud-line"), "y1") == "40"
}

test "the first screen reports the factory curves' day" {
  expect plain_model.figures(Setup {})
    == Figures { peak: 82, loud: 10_630, off: 0, reversals: 3275 }
  tab = open_tab("/")
  expect tab.is_visible("The fan hunts in 2 bands")
  expect figures(tab) == ["82 °C", "2 h 57 min", "3,275", "None"]
  expect tab.texts(css(".verdict li p")) == [
    "38–55 °C 2,631 reversals Office: swings by about 11% every 7 s",
    "69–82 °C 644 reversals Gaming: swings by about 14% every 14 s",
  ]
}

const example_csv = """
  point,rising_celsius,rising_percent,falling_celsius,falling_percent
  1,75,30,65,30
  2,85,55,75,55
  3,90,55,80,55
  4,95,100,85,100

  """

test "the example in README.md runs as it's shown" {
  set_time_limit(120s)
  tab = open_tab("/")
  enter(tab, "Stall speed", "30")
  enter(tab, "Point limit", "4")
  expect headline(tab) == "The fan hunts in 2 bands"
  expect tab.texts(css(".verdict li strong")) == ["37–54 °C", "69–82 °C"]
  tab.click(widen_button)
  expect headline(tab) == "The fan doesn't hunt" and has_tick(tab)
  expect figure(tab, "Time spent loud") == "2 h 58 min"
  find(tab)
  expect notices(tab, "success") == ["Found a quiet table: 30% at rest, 55% when busy."]
  expect figure(tab, "Time spent loud") == "None" and figure(tab, "Peak temperature") == "90 °C"
  tab.click("Copy")
  expect tab.copied() == example_csv
}

test "the bands and the stall zone are drawn where their numbers say" {
  tab = open_tab("/")
  plot = tab.bounding_box(chart)
  band = tab.bounding_box(css(".band", text: "38–55 °C"))
  expect ((band.x - plot.x) / plot.width * 80.0 - 17.5).abs() < 0.1
  expect (band.width / plot.width * 80.0 - 18.0).abs() < 0.1
  expect (tab.bounding_box(css(".stall")).height / plot.height - 0.2).abs() < 0.005
}

test "the page fits a phone" {
  tab = open_tab("/")
  tab.resize(360, 740)
  expect not tab.overflows_horizontally(css("html, .panel"))
  table = tab.bounding_box(css("table"))
  expect table.x + table.width <= 360.0
}

test "both of the factory's bands keep their labels on a phone" {
  tab = open_tab("/")
  tab.resize(390, 800)
  expect tab.bounding_boxes(css(".band span")).size == 2
  expect tab.texts(css(".band span")) == ["38–55 °C", "69–82 °C"]
}

test "at any width of window, each band's label shows, and stays within its band" {
  set_time_limit(120s)
  tab = open_tab("/")
  for width in 280..=1280 by 40 {
    tab.resize(width, 800)
    (bands, labels) = (tab.bounding_boxes(css(".band")), tab.bounding_boxes(css(".band span")))
    expect bands.size == 2 and labels.size == 2
    for i, band in bands {
      expect band.x <= labels[i].x and labels[i].x + labels[i].width <= band.x + band.width
    }
  }
}

test "the chart keeps its place and size as the report changes" {
  tab = open_tab("/")
  before = tab.bounding_box(chart)
  tab.click("Silent idle")
  expect tab.bounding_box(chart) == before
}

test "the report has room for both warnings, the starts, a band and Widen" {
  tab = open_tab("/")
  tab.click("Silent idle")
  enter(tab, "Room (°C)", "28")
  enter(tab, "Chip's full power (W)", "200")
  expect report_warnings(tab).size == 2 and tab.is_visible(css("#starts"))
  panel = tab.bounding_box(css(".verdict"))
  widen = tab.bounding_box(widen_button)
  expect widen.y + widen.height <= panel.y + panel.height
}

test "random use never breaks the page" {
  set_time_limit(480s)
  open_tab("/").run_random_steps(60)
}
