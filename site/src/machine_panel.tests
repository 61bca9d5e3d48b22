import test_tabs { css, open_tab }
import ./heat { Machine }
import ./setup { Setup }
import ./steps { enter, figures, plain_figures }

test "the report follows each of the computer's settings" with test_tabs {
  tab = open_tab("/")
  enter(tab, "Chip's full power (W)", "65")
  tab.type("Cooler", "Compact")
  enter(tab, "Room (°C)", "28")
  enter(tab, "Fan is loud from (%)", "45")
  entered = Setup { machine: Machine { watts: 65, cooler: :compact, room: 28 }, loud: 45 }
  expect figures(tab) == plain_figures(entered)
  expect tab.is_visible("Loud from 45%") and tab.attribute(css(".day .loud-line"), "y1") == "55"
}
