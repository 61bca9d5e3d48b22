// Searches for a falling curve that stops the hunting.
import ./curves { Curves, Percent, hottest }
import ./heat { Machine, Reading }
import ./hunting
import ./replay
import ./report { Report }
import ./workload { Day }

pub const widest_gap = 25

pub fn hunts(curves: Curves, machine: Machine, demand: [Percent]) -> Bool {
  spec found = hunting.quick_reversals(replay.run(curves, machine, demand))
  claim result == any degrees in 0..=hottest { hunting.hunts_at(found, degrees) }

  reversals = hunting.quick_reversals(replay.run(curves, machine, demand))
  bands = hunting.bands(hunting.count_by_degree(reversals))

  // If there's a band, its coolest degree is one at which the fan hunts.
  prove if bands.first() is some(band) { hunting.hunts_at(reversals, band.low) }
  not bands.is_empty()
}

// So a gap that the search calls calm leaves no band in the report.
pub proof fn the_search_and_the_report_agree(
  curves: Curves,
  machine: Machine,
  day: Day,
  loud: Percent,
  ceiling: Reading,
) {
  spec demand = workload.demand(day)
  spec summary = Report(replay.run(curves, machine, demand), day, loud, ceiling)
  claim hunts(curves, machine, demand) == (summary.troubles.size > 0)
}

// The narrowest gap between the curves, in degrees, at which the fan doesn't hunt. A wider gap
// isn't always calmer, so each is tried in turn.
pub fn calming_gap(curves: Curves, machine: Machine, demand: [Percent]) -> Size? {
  claim if result is some(gap) {
    gap <= widest_gap and not hunts(curves.widened(gap), machine, demand)
  }

  claim if result is some(gap) {
    every narrower in 0..gap { hunts(curves.widened(narrower), machine, demand) }
  }

  claim if result is none {
    every gap in 0..=widest_gap { hunts(curves.widened(gap), machine, demand) }
  }

  for gap in 0..=widest_gap {
    if not hunts(curves.widened(gap), machine, demand) { return gap }
  }

  none
}
