import test_tabs { css, open_tab }
import ./heat { Machine }
import ./plain_model
import ./setup { Setup }
import ./steps { enter }
import ./words { time_spent }

test "the report follows each of the computer's settings" with test_tabs {
  tab = open_tab("/")
  enter(tab, "Chip's full power (W)", "65")
  tab.type("Cooler", "Compact")
  enter(tab, "Room (°C)", "28")
  enter(tab, "Fan is loud from (%)", "45")
  day = plain_model.figures(Setup {
    machine: Machine { watts: 65, cooler: :compact, room: 28 },
    loud: 45,
  })

  expect tab.texts(css(".figure"))
    == ["{day.peak} °C", time_spent(day.loud), day.reversals.with_commas(), time_spent(day.off)]
  expect tab.is_visible("Loud from 45%") and tab.attribute(css(".day .loud-line"), "y1") == "55"
}
