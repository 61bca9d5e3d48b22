// The proofs stop at the functions that the page calls. These check what it passes to them, with a
// setup that differs from the first screen's in every part.
import test_tabs { css }
import ./heat { Machine }
import ./plain_model
import ./presets { Preset }
import ./samples { curves_of, row }
import ./setup { Setup }
import ./steps { figures, headline, open_with, plain_figures, widen_button }
import ./workload { Load }

with test_tabs

fn night_owl() -> Setup {
  var curves =
    curves_of([row((35, 0), (34, 0)), row((50, 45), (47, 50)), row((90, 100), (89, 100))])
  curves.set_stall(30)
  curves.set_limit(4)
  Setup {
    curves,
    machine: Machine { watts: 150, cooler: :twin_tower, room: 18 },
    day: List.filled_by(24, hour => if hour < 3 { Load.gaming } else { Load.idle }),
    loud: 65,
  }
}

test "the factory's figures are for the owner's own fan, computer and day" {
  tab = open_with(night_owl())
  factory = Setup { ..night_owl(), curves: Preset.factory.curves(30, 4) }
  expect figures(tab) == plain_figures(night_owl())
  expect tab.texts(css(".verdict .hint")) == plain_figures(factory).map(it => "Factory: {it}")
}

test "the bands that are listed are the plain model's" {
  troubles = plain_model.troubles(night_owl())
  expect troubles.any(it => it.load == :gaming)
  expect open_with(night_owl()).texts(css(".verdict li p")) == troubles.map(it => {
    "{it.band.low}–{it.band.high} °C {it.reversals.with_commas()} reversals "
      + "{it.load.label}: swings by about {it.swing_points}% every {it.swing_seconds} s"
  })
}

test "the page widens to the first gap that the plain model finds calm" {
  // These two computers need different gaps.
  furnace = Setup { ..night_owl(), machine: Machine { watts: 250, cooler: :compact } }
  (given, ending) = each((night_owl(), ""), (furnace, " The chip overheats."))
  var gap: Size = 0
  while plain_model.troubles(Setup { ..given, curves: given.curves.widened(gap) }).size > 0 {
    gap += 1
    expect gap <= 25
  }

  tab = open_with(given)
  tab.click(widen_button)
  expect tab.is_visible("Widened the gap between the curves to {gap} °C.{ending}")
  expect tab.count(css(".band")) == 0
  expect headline(tab) == plain_model.headline(Setup { ..given, curves: given.curves.widened(gap) })
}

test "a fan is never called calm without saying how often it still reverses" {
  curves = each(
    curves_of([row((20, 0), (20, 0)), row((99, 0), (99, 0))]),
    curves_of([row((62, 0), (42, 0)), row((63, 100), (43, 100))]),
    curves_of([row((37, 0), (29, 0)), row((38, 100), (30, 100))]),
    Preset.factory.curves(20, 8).widened(12),
    Preset.plateaus.curves(20, 8),
    Preset.silent_idle.curves(20, 3),
  )
  count = plain_model.reversals_at_any_pace(Setup { curves })
  tab = open_with(Setup { curves })
  expect tab.count(css(".band")) == 0 and headline(tab) == plain_model.headline(Setup { curves })
  expect tab.has_text(css(".verdict"), "it reverses {count} times on this day.")
}
