// Searches for a falling curve that stops the hunting.
import ./curves { Curves, Percent }
import ./heat { Machine }
import ./hunting
import ./replay

pub const widest_gap = 25

pub fn hunts(curves: Curves, machine: Machine, demand: [Percent]) -> Bool {
  reversals = hunting.quick_reversals(replay.run(curves, machine, demand))
  not hunting.bands(hunting.count_by_degree(reversals)).is_empty()
}

// The narrowest gap between the curves, in degrees, at which the fan doesn't hunt. A wider gap
// isn't always calmer, so each is tried in turn.
pub fn calming_gap(curves: Curves, machine: Machine, demand: [Percent]) -> Size? {
  for gap in 0..=widest_gap {
    var trial = copy curves
    trial.widen(gap)
    if not hunts(trial, machine, demand) { return gap }
  }

  none
}
