// Finds where the fan hunts: the temperatures at which it keeps speeding up and slowing down.
import ./curves { hottest }
import ./heat { Reading }
import ./replay { Sample, Trace }

// A smaller change of speed than this, in percentage points, is taken to go unheard.
pub const audible_change = 5

// A turn is a quick reversal if it comes within this many seconds of the turn before it.
pub const quick_seconds = 60

// A degree is in a band if at least this many quick reversals swept over it.
pub const band_reversals = 10

// The fan was heard to change direction at `second`, having gone as far as `extreme`.
data Turn { second: Int, extreme: Sample }

// The fan went from one extreme to the other, and turned back after only `lasted` seconds.
pub data Reversal { second: Int, lasted: Int, from: Sample, to: Sample }

pub data Band { low: Reading, high: Reading }

fn turns(trace: Trace) -> List<Turn> {
  if trace.speeds.is_empty() { return [] }
  var found = List<Turn>(), extreme = trace.at(0), is_speeding_up = false
  for second, speed in trace.speeds {
    change: Int = Int(speed) - extreme.speed
    progress = if is_speeding_up { change } else { -change }
    if progress > 0 {
      extreme = trace.at(second)
    } else if progress <= -audible_change {
      found.push(Turn { second, extreme })
      extreme = trace.at(second)
      is_speeding_up = not is_speeding_up
    }
  }

  found
}

pub fn quick_reversals(trace: Trace) -> List<Reversal> {
  all = turns(trace)
  var found = List<Reversal>()
  for i in 1..all.size {
    (last, turn) = (all[i - 1], all[i])
    lasted = turn.second - last.second
    if lasted <= quick_seconds {
      found.push(Reversal { second: turn.second, lasted, from: last.extreme, to: turn.extreme })
    }
  }

  found
}

// The temperatures that it swept over.
fn Reversal.sweep(self) -> Band {
  Band { low: min(@from.degrees, @to.degrees), high: max(@from.degrees, @to.degrees) }
}

pub fn Reversal.touches(self, band: Band) -> Bool {
  @sweep().low <= band.high and band.low <= @sweep().high
}

// How many reversals swept over each degree, from 0.
pub fn count_by_degree(reversals: [Reversal]) -> List<Int> {
  var counts = List.filled(hottest + 1, 0)
  for reversal in reversals {
    sweep = reversal.sweep()
    for degrees in sweep.low..=sweep.high { counts[degrees] += 1 }
  }

  counts
}

// Joins the busy degrees into bands, coolest first.
pub fn bands(counts: [Int]) -> List<Band> {
  require counts.size <= hottest + 1
  claim every degrees, count in counts { is_covered(result, degrees) == (count >= band_reversals) }
  claim every i in 1..result.size { result[i - 1].high + 1 < result[i].low }

  var found = List<Band>()
  for degrees, count in counts {
    invariant every band in found { band.low <= band.high < degrees }

    if count < band_reversals { continue }
    if found.last() is some(last) and last.high + 1 == degrees {
      found[found.size - 1].high = degrees
    } else {
      found.push(Band { low: degrees, high: degrees })
    }
  }

  found
}

spec fn is_covered(found: [Band], degrees: Int) -> Bool {
  any band in found { band.low <= degrees <= band.high }
}
