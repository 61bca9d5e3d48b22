import test_tabs { BrowserTab, css, open_tab }
import ./steps { figure }

with test_tabs

// The lowest and the highest value that a ribbon reaches.
fn extremes(tab: BrowserTab, selector: Str) -> (Int?, Int?) {
  points = tab.attribute(css(selector), "points") else panic("a ribbon has points")
  levels =
    points.words().list().filter_map(point => some(100 - try (try point.cut(',').1).to_int()))
  (levels.min(), levels.max())
}

test "the ribbons run from the cold start to the day's peak" {
  tab = open_tab("/")
  expect extremes(tab, "#day-degrees") == (some(22), some(82))

  // At 82 degrees the rising curve asks for 58 + 42 * 12 / 15.
  expect extremes(tab, "#day-speeds") == (some(25), some(91))

  // At 89 degrees this one asks for 55 + 45 / 7.
  tab.click("Silent idle")
  expect extremes(tab, "#day-degrees") == (some(22), some(89))
  expect extremes(tab, "#day-speeds") == (some(0), some(61))
}

test "an hour goes round the three loads, and the day is replayed" {
  tab = open_tab("/")
  expect tab.attribute(css("#day-reversals"), "d")?.starts_with("M32400,") == true
  tab.click("02:00, Idle")
  expect tab.attribute(css("#day-reversals"), "d")?.starts_with("M7200,") == true
  tab.click("02:00, Office")
  for hour in ["02", "19", "20", "21"] { tab.click("{hour}:00, Gaming") }
  expect tab.is_visible("The fan hunts in 1 band") and figure(tab, "Time spent loud") == "None"
}
