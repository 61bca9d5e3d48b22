import ./presets { Preset }
import ./samples { curves_of, row }
import ./workload { demand, usual_day }

test "the factory curve hunts on the usual day, and the other presets don't" {
  preset = each(Preset.factory, Preset.plateaus, Preset.silent_idle)
  expect hunts(preset.curves(20, 8), Machine {}, demand(usual_day())) == (preset == :factory)
}

// A chip so weak that its heatsink stays at room temperature, in bursts of twenty seconds.
fn gap_for_bursts(curves: Curves, power: Percent) -> Size? {
  machine = Machine { watts: 10, cooler: :twin_tower, room: 45 }
  bursts: List<Percent> = List.filled_by(300, second => if second % 40 < 20 { power } else { 0 })
  calming_gap(curves, machine, bursts)
}

test "the gap that's found is just as wide as the swing in temperature" {
  steep = curves_of([row((46, 20), (46, 20)), row((53, 90), (53, 90))])
  expect gap_for_bursts(steep, 0) == 0
  expect gap_for_bursts(steep, 25) == 8
}

test "the search tries a gap of 25 degrees, and none wider" {
  // The bursts are 27 and 28 degrees high, and on this slope the last two degrees go unheard.
  long = curves_of([row((46, 0), (46, 0)), row((96, 100), (96, 100))])
  expect gap_for_bursts(long, 84) == 25
  expect gap_for_bursts(long, 88) is none
}
