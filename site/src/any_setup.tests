// Whatever the setup, the page reassures and warns just as the plain model's day calls for.
import json
import test_tabs { css }
import ./calming
import ./curves { Degrees, Handle, Percent, Point, PointLimit, Side }
import ./heat { Machine }
import ./plain_model
import ./presets { Preset }
import ./samples { curves_of, row }
import ./setup { Ceiling, LoudSpeed, Setup }
import ./steps {
  has_tick, headline, notice_count, notices, open_with, report_warnings, round_button,
  table_warnings, widen_button,
}
import ./words { time_spent }
import ./workload { Load }

with test_tabs

// Curves drawn from scratch nearly always hunt or overheat, so these begin as a preset.
data Choices {
  preset: Preset,
  stall: Percent,
  limit: PointLimit,
  moved: (Side, u8, Point)?,
  machine: Machine,
  ceiling: Ceiling,
}

fn Choices.setup(self) -> Setup {
  var curves = @preset.curves(@stall, @limit)
  if @moved is some((side, index, wanted)) {
    curves.move(Handle { side, index: Int(index) % curves.rows.size }, wanted)
  }

  Setup { curves, machine: @machine, ceiling: @ceiling }
}

fn expect_an_honest_page(given: Setup) {
  tab = open_with(given)
  day = plain_model.figures(given)
  bands = plain_model.troubles(given).size
  (starts, worst_hour) = plain_model.starts(given)
  expect has_tick(tab) == (day.peak <= given.ceiling and bands == 0 and worst_hour < 6)
  expect headline(tab) == plain_model.headline(given)
  expect tab.count(css(".verdict li")) == bands
  expect tab.is_visible(widen_button) == (bands > 0)

  report = tab.texts(css(".verdict"))[0]
  expect report.contains("The fan starts") == (starts > 0)
  expect report.contains("starts once.") == (starts == 1)
  expect report.contains("starts {starts.with_commas()} times, {worst_hour.with_commas()} of them")
    == (starts > 1)
  expect report.contains("Try keeping it turning") == headline(tab).contains("keeps starting")

  var too_hot = List<Text>()
  if day.throttled > 0 {
    too_hot.push(
      "Too hot: the chip sits at 100 °C and slows itself down for {time_spent(day.throttled)}. "
        + "It needs more cooling."
    )
  } else if day.peak > given.ceiling {
    above = time_spent(plain_model.seconds_above_ceiling(given))
    too_hot.push("For {above} the chip is above your ceiling of {given.ceiling} °C.")
  }

  var warnings = copy too_hot
  stalled = plain_model.stalled_seconds(given)
  if stalled > 0 {
    warnings.push(
      "For {time_spent(stalled)} the fan is asked for less than its stall speed, "
        + "and may twitch or hum."
    )
  }

  expect report_warnings(tab) == warnings and table_warnings(tab) == warnings
  tab.click("Copy")
  expect tab.copied() is not none and notices(tab, "warning") == too_hot
  tab.press_in("Download", "enter")
  expect tab.downloads().size == 1 and notices(tab, "warning") == too_hot + too_hot
}

test "no table is passed off as better or worse than it is" (choices: Choices) {
  set_time_limit(120s)
  expect_an_honest_page(choices.setup())
}

test "a calm fan in a hot room, and a few seconds below the stall speed, are both warned of" {
  (curves, machine) = each(
    (Preset.plateaus.curves(0, 2), Machine { watts: 187, cooler: :compact, room: 45 }),
    (Preset.silent_idle.curves(3, 2), Machine { watts: 10, cooler: :compact, room: 5 }),
  )
  expect_an_honest_page(Setup { curves, machine })
}

test "a fan that waits for the day's work before it starts is said to start" {
  var curves = Preset.plateaus.curves(0, 2)
  curves.move(Handle { side: :rising, index: 0 }, Point { degrees: 20, percent: 0 })
  expect_an_honest_page(Setup { curves, machine: Machine { watts: 10, cooler: :compact, room: 5 } })
}

test "the longest table, with thousands of starts, is reported in full" {
  rows = List.filled_by(20, i => {
    point: (Degrees, Percent) = (27 + i, if i < 19 { 0 } else { 100 })
    row(point, point)
  })

  given = Setup { curves: curves_of(rows), day: List.filled(24, Load.office) }
  expect plain_model.starts(given).0 > 2000
  expect_an_honest_page(given)
}

// Presses a button that should turn the given setup into the changed one.
fn expect_announced(button: Str, notice: Str, given: Setup, changed: Setup) {
  before = plain_model.figures(given).loud
  after = plain_model.figures(changed).loud
  var expected = "{notice}", kind = "success"
  if after > before and time_spent(after) != time_spent(before) {
    from = if before == 0 { "none" } else { time_spent(before) }
    expected += " Time spent loud rose from {from} to {time_spent(after)}."
    kind = "warning"
  }

  verdict = plain_model.headline(changed)
  if verdict != "The fan doesn't hunt" {
    expected += " {verdict}."
    kind = "warning"
  }

  tab = open_with(given)
  tab.click(button)
  expect notice_count(tab) == 1 and notices(tab, kind) == [expected]
  expect tab.stored(:local, "setup") == json.encode(changed)
}

fn expect_an_honest_notice(given: Setup) {
  // With no band there's no button, and with no gap that works there's no change.
  gap = calming.calming_gap(given.curves, given.machine, workload.demand(given.day)) else return
  if gap == 0 { return }

  wider = Setup { ..given, curves: given.curves.widened(gap) }
  notice = "Widened the gap between the curves to {gap} °C."
  expect_announced(widen_button, notice, given, wider)
}

test "Widen warns just when the time spent loud is seen to rise, or there's no tick" (
  choices: Choices,
  loud: LoudSpeed,
) {
  set_time_limit(120s)
  expect_an_honest_notice(Setup { ..choices.setup(), loud })
}

test "Widen warns of a rise from 2 h 59 min to 3 h 0 min" {
  machine = Machine { watts: 10, room: 5 }
  expect_an_honest_notice(Setup { curves: Preset.factory.curves(0, 2), machine, loud: 26 })
}

fn expect_honest_rounding(given: Setup) {
  fives = Setup { ..given, curves: plain_model.rounded(given.curves) }
  if fives != given {
    expect_announced(round_button, "Rounded the speeds to multiples of 5.", given, fives)
    return
  }

  tab = open_with(given)
  tab.click(round_button)
  expect notices(tab, "info") == ["Every speed is already a multiple of 5."]
  expect tab.is_disabled("Undo")
}

test "rounding saves the plain model's table, and warns just as Widen does" (
  choices: Choices,
  loud: LoudSpeed,
) {
  set_time_limit(120s)
  expect_honest_rounding(Setup { ..choices.setup(), loud })
}

test "the longest table is rounded in full" {
  var curves =
    curves_of(List.filled_by(20, i => row((24 + 4 * i, 21 + 4 * i), (20 + 4 * i, 22 + 4 * i))))
  curves.set_stall(21)
  expect_honest_rounding(Setup { curves, day: List.filled(24, Load.gaming) })
}
