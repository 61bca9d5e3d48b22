import test_tabs { css, open_blank_tab, open_tab }
import ./steps { ceiling_field, chart, enter, factory_rows, table_rows }

with test_tabs

test "the ceiling starts at 90, is marked on the chart, and moves no point" {
  tab = open_tab("/")
  expect tab.value(ceiling_field) == "90" and tab.is_visible("Ceiling 90 °C")
  for ceiling in [60, 95] {
    enter(tab, ceiling_field, "{ceiling}")
    expect tab.is_visible("Ceiling {ceiling} °C") and table_rows(tab) == factory_rows
    (plot, line) = (tab.bounding_box(chart), tab.bounding_box(css(".ceiling")))
    expect (20.0 + (line.x - plot.x) / plot.width * 80.0 - F64(ceiling)).abs() < 0.1
  }
}

test "a ceiling that isn't a whole number from 60 to 95 is refused, with a notice" {
  tab = open_tab("/")
  enter(tab, ceiling_field, each("59", "96", "85.5"))
  tab.press("tab")
  expect tab.value(ceiling_field) == "90" and tab.is_disabled("Undo")
  expect tab.has_text(css("body"), "{ceiling_field}: ")
}

test "the ceiling is undone, shared between tabs and saved" {
  (first, second) = (open_tab("/"), open_tab("/"))
  enter(first, ceiling_field, "85")
  enter(first, ceiling_field, "70")
  expect second.value(ceiling_field) == "70"
  first.click("Undo")
  first.reload()
  expect first.value(ceiling_field) == "85" and second.value(ceiling_field) == "85"
}

test "a setup that was saved without a ceiling loads whole, with one of 90" {
  tab = open_blank_tab()
  tab.store(
    :local,
    "setup",
    `{"curves":{"rows":[`
      + `{"rising":{"degrees":30,"percent":35},"falling":{"degrees":24,"percent":35}},`
      + `{"rising":{"degrees":95,"percent":100},"falling":{"degrees":84,"percent":100}}`
      + `],"stall":35,"limit":2},"machine":{"watts":65,"cooler":"compact","room":28},"day":[`
      + `"office",`.repeat(23)
      + `"gaming"],"loud":45}`,
  )
  tab.visit("/")
  expect table_rows(tab) == ["1 30 35 24 35", "2 95 100 84 100"]
  fields = ["Stall speed", "Point limit", "Chip's full power (W)", "Cooler", "Room (°C)"]
  expect fields.map(it => tab.value(it)) == ["35", "2", "65", "compact", "28"]
  expect tab.is_visible("Loud from 45%") and tab.is_visible("23:00, Gaming")
  expect tab.value(ceiling_field) == "90" and not tab.has_text(css("main"), "couldn't be read")
}
