// Finds where the fan hunts: the temperatures at which it keeps speeding up and slowing down.
import ./curves { hottest }
import ./heat { Reading }
import ./replay { Sample, Trace }

// A smaller change of speed than this, in percentage points, is taken to go unheard.
pub const audible_change = 5

// A turn is a quick reversal if it comes within this many seconds of the turn before it.
pub const quick_seconds = 60

// A degree is in a band if at least this many quick reversals swept over it.
pub const band_reversals = 10

// The fan was heard to change direction at `second`, having gone as far as `extreme`.
data Turn { second: Size, extreme: Sample }

// The fan went from one extreme to the other, and turned back after only `lasted` seconds.
pub data Reversal { second: Int, lasted: Int, from: Sample, to: Sample }

pub data Band { low: Reading, high: Reading }

// The turns cut a replay into legs, which are numbered from 0. The fan is taken to be slowing in
// the first, so it speeds up in the odd ones.
spec fn leg_start(found: [Turn], leg: Int) -> Int {
  require 0 <= leg <= found.size

  if leg == 0 { 0 } else { found[leg - 1].second }
}

// How far the speed goes against a leg's direction, from one second to another.
spec fn setback(trace: Trace, leg: Int, from: Int, to: Int) -> Int {
  require 0 <= from < trace.speeds.size and 0 <= to < trace.speeds.size

  change = trace.speeds[to] - trace.speeds[from]
  if leg % 2 == 1 { -change } else { change }
}

// The fan is never heard to turn back in the seconds `start..end`.
spec fn holds_course(trace: Trace, leg: Int, start: Int, end: Int) -> Bool {
  0 <= start <= end <= trace.speeds.size and every later in start..end {
    every earlier in start..later { setback(trace, leg, earlier, later) < audible_change }
  }
}

// Of the seconds `start..end`, `at` is the first in which the fan has gone as far as it will.
spec fn is_extreme(trace: Trace, leg: Int, start: Int, end: Int, at: Int) -> Bool {
  0 <= start <= at < end <= trace.speeds.size
    and every earlier in start..at { setback(trace, leg, at, earlier) > 0 }
    and every later in at..end { setback(trace, leg, at, later) >= 0 }
}

// A leg ends in the first second at which the fan is heard to have turned back.
spec fn ends_leg(trace: Trace, leg: Int, start: Int, turn: Turn) -> Bool {
  start < turn.second < trace.speeds.size
    and holds_course(trace, leg, start, turn.second)
    and any at in start..turn.second {
      is_extreme(trace, leg, start, turn.second, at)
        and turn.extreme == Sample { degrees: trace.degrees[at], speed: trace.speeds[at] }
        and setback(trace, leg, at, turn.second) >= audible_change
    }
}

fn turns(trace: Trace) -> List<Turn> {
  claim every leg, turn in result { ends_leg(trace, leg, leg_start(result, leg), turn) }
  claim holds_course(trace, result.size, leg_start(result, result.size), trace.speeds.size)

  if trace.speeds.is_empty() { return [] }
  var found = List<Turn>(), extreme = trace.at(0), is_speeding_up = false
  spec var extreme_at = 0
  for second, speed in trace.speeds {
    // The legs so far ended where they should, and the one that's under way hasn't ended yet.
    invariant every leg, turn in found { ends_leg(trace, leg, leg_start(found, leg), turn) }
    invariant is_speeding_up == (found.size % 2 == 1)
    invariant holds_course(trace, found.size, leg_start(found, found.size), second)
    invariant is_extreme(
      trace,
      found.size,
      leg_start(found, found.size),
      max(second, 1),
      extreme_at,
    )
    invariant extreme == trace.at(extreme_at)

    change: Int = Int(speed) - extreme.speed
    progress = if is_speeding_up { change } else { -change }
    if progress > 0 {
      extreme = trace.at(second)
      spec extreme_at = second
    } else if progress <= -audible_change {
      found.push(Turn { second, extreme })
      extreme = trace.at(second)
      spec extreme_at = second
      is_speeding_up = not is_speeding_up
    }
  }

  found
}

spec fn swing(last: Turn, turn: Turn) -> Reversal {
  Reversal {
    second: turn.second,
    lasted: turn.second - last.second,
    from: last.extreme,
    to: turn.extreme,
  }
}

pub fn quick_reversals(trace: Trace) -> List<Reversal> {
  spec heard = turns(trace)
  claim result == range_list(1, heard.size)
    .map(i => swing(heard[i - 1], heard[i]))
    .filter(it => it.lasted <= quick_seconds)

  // No reversal is made up: the fan did run at both speeds, and they can be told apart.
  claim every it in result {
    trace.speeds.has(it.from.speed) and trace.speeds.has(it.to.speed)
  }

  claim every it in result { (it.to.speed - it.from.speed).abs() >= audible_change }
  claim every it in result { 0 < it.lasted <= it.second < trace.speeds.size }

  all = turns(trace)
  var found = List<Reversal>()
  for i in 1..all.size {
    (last, turn) = (all[i - 1], all[i])
    lasted: Int = Int(turn.second) - last.second
    if lasted <= quick_seconds {
      found.push(Reversal { second: turn.second, lasted, from: last.extreme, to: turn.extreme })
    }
  }

  found
}

// Every turn but the first is a reversal, however long it was in coming.
pub fn count_at_any_pace(trace: Trace) -> Int {
  claim result >= quick_reversals(trace).size

  max(turns(trace).size, 1) - 1
}

// No surge is missed. If the fan is heard to go one way, back, and the first way again, all within
// a minute, then a quick reversal is found in that time, whatever else the fan was doing.
pub proof fn every_surge_is_found(trace: Trace, start: Int, out: Int, back: Int, end: Int) {
  require 0 <= start < out < back < end < trace.speeds.size and end - start <= quick_seconds
  require any leg in 0..2 {
    setback(trace, leg, start, out) >= audible_change
      and setback(trace, leg, out, back) <= -audible_change
      and setback(trace, leg, back, end) >= audible_change
  }

  claim any it in quick_reversals(trace) { start < it.second <= end }

  // No leg holds audible moves in both directions, so the three moves take at least two turns.
  spec heard = turns(trace)
  spec first = heard.find_where(turn => turn.second > start) else heard.size
  prove leg_start(heard, first) <= start
  prove first < heard.size and heard[first].second <= back
  prove first + 1 < heard.size and heard[first + 1].second <= end
  prove range_list(1, heard.size)[first] == first + 1

  // The swing between those two turns is the reversal that's found.
  prove quick_reversals(trace).has(swing(heard[first], heard[first + 1]))
}

pub spec fn Reversal.swept(self, degrees: Int) -> Bool {
  @from.degrees <= degrees <= @to.degrees or @to.degrees <= degrees <= @from.degrees
}

pub spec fn hunts_at(reversals: [Reversal], degrees: Int) -> Bool {
  reversals.count(it => it.swept(degrees)) >= band_reversals
}

// The temperatures that it swept over.
fn Reversal.sweep(self) -> Band {
  Band { low: min(@from.degrees, @to.degrees), high: max(@from.degrees, @to.degrees) }
}

pub fn Reversal.touches(self, band: Band) -> Bool {
  claim if band.low <= band.high {
    result == any degrees in band.low..=band.high { @swept(degrees) }
  }

  spec first = max(@sweep().low, band.low)
  prove @swept(first) == (first <= @sweep().high)
  @sweep().low <= band.high and band.low <= @sweep().high
}

// How many reversals swept over each degree, from 0.
pub fn count_by_degree(reversals: [Reversal]) -> List<Int> {
  claim result.size == hottest + 1
  claim every degrees, count in result { count == reversals.count(it => it.swept(degrees)) }

  var counts = List.filled(hottest + 1, 0)
  for reversal in reversals {
    sweep = reversal.sweep()
    for degrees in sweep.low..=sweep.high { counts[degrees] += 1 }
  }

  counts
}

// Joins the busy degrees into bands, coolest first.
pub fn bands(counts: [Int]) -> List<Band> {
  require counts.size <= hottest + 1
  claim every degrees, count in counts { is_covered(result, degrees) == (count >= band_reversals) }
  claim every i in 1..result.size { result[i - 1].high + 1 < result[i].low }
  claim every band in result { band.low <= band.high < counts.size }

  var found = List<Band>()
  for degrees, count in counts {
    if count < band_reversals { continue }
    if found.last() is some(last) and last.high + 1 == degrees {
      found[found.size - 1].high = degrees
    } else {
      found.push(Band { low: degrees, high: degrees })
    }
  }

  found
}

spec fn is_covered(found: [Band], degrees: Int) -> Bool {
  any band in found { band.low <= degrees <= band.high }
}
