// The figures that the page gives for a replayed day.
import ./curves { Percent, hottest }
import ./heat { Reading }
import ./hunting { Band, Reversal, band_reversals, hunts_at }
import ./replay { Trace }
import ./workload { Day, Load, day_hours, day_seconds, hour_seconds }

// A fan that starts this often in one hour of the clock keeps starting and stopping.
const restless_starts = 6

// A band in which the fan hunts, and what a typical swing there is like.
pub data Trouble {
  band: Band,
  reversals: Int,
  load: Load,
  // The time from one quick reversal to the next, with any rest between them.
  swing_seconds: Int,
  swing_points: Int,
  // A second at which the fan can be caught doing it.
  example: Int,
}

pub data Report {
  peak: Reading,
  loud_seconds: Int,
  off_seconds: Int,
  throttled_seconds: Int,
  ceiling: Reading,
  above_ceiling_seconds: Int,
  stalled_seconds: Int,
  // The seconds in which the fan turns, after one in which it was stopped.
  starts: List<Int>,
  worst_hour_starts: Int,
  reversals: List<Reversal>,
  troubles: List<Trouble>,
}

spec fn starts_at(trace: Trace, second: Int) -> Bool {
  0 < second < trace.speeds.size and trace.speeds[second - 1] == 0 and trace.speeds[second] != 0
}

spec fn count_in_hour(seconds: [Int], hour: Int) -> Int {
  seconds.count(second => hour * 3600 <= second < (hour + 1) * 3600)
}

// The fan is loud at the speed `loud` and above.
pub fn Report.new(trace: Trace, day: Day, loud: Percent, ceiling: Reading) -> Report {
  require trace.speeds.size <= day_seconds
  claim never panics
  claim every degrees in trace.degrees { degrees <= result.peak }
  claim trace.degrees.is_empty() or trace.degrees.has(result.peak)
  claim result.loud_seconds == trace.speeds.count(speed => speed >= loud)
  claim result.off_seconds == trace.speeds.count_of(0)
  claim result.throttled_seconds == trace.degrees.count(degrees => degrees >= hottest)
  claim result.ceiling == ceiling
  claim result.above_ceiling_seconds == trace.degrees.count(degrees => degrees > ceiling)
  claim result.stalled_seconds == trace.stalled_seconds
  claim result.reversals == hunting.quick_reversals(trace)

  claim result.starts == range_list(1, trace.speeds.size).filter(second => starts_at(trace, second))
  claim every hour in 0..day_hours {
    count_in_hour(result.starts, hour) <= result.worst_hour_starts
  }

  claim any hour in 0..day_hours {
    count_in_hour(result.starts, hour) == result.worst_hour_starts
  }

  spec found = result.troubles
  claim every degrees in 0..=hottest {
    hunts_at(result.reversals, degrees)
      == any it in found { it.band.low <= degrees <= it.band.high }
  }

  claim every it in found { it.band.low <= it.band.high }
  claim every i in 1..found.size { found[i - 1].band.high + 1 < found[i].band.low }
  claim every trouble in found {
    trouble.reversals == result.reversals.count(it => it.touches(trouble.band))
  }

  claim every trouble in found { trouble == describe(trouble.band, result.reversals, day) }

  reversals = hunting.quick_reversals(trace)
  bands = hunting.bands(hunting.count_by_degree(reversals))
  prove every band in bands { hunts_at(reversals, band.low) }
  prove every band in bands { reversals.count(it => it.touches(band)) >= band_reversals }

  starts = start_seconds(trace.speeds)
  Report {
    peak: trace.degrees.max() else 0,
    loud_seconds: trace.speeds.count(speed => speed >= loud),
    off_seconds: trace.speeds.count(speed => speed == 0),
    throttled_seconds: trace.degrees.count(degrees => degrees == hottest),
    ceiling,
    above_ceiling_seconds: trace.degrees.count(degrees => degrees > ceiling),
    stalled_seconds: trace.stalled_seconds,
    worst_hour_starts: most_in_an_hour(starts),
    starts,
    troubles: bands.map(band => describe(band, reversals, day)),
    reversals,
  }
}

fn start_seconds(speeds: [Percent]) -> List<Int> {
  var found = List<Int>()
  for second in 1..speeds.size {
    if speeds[second - 1] == 0 and speeds[second] > 0 { found.push(second) }
  }

  found
}

fn most_in_an_hour(seconds: [Int]) -> Int {
  by_hour = List.filled_by(day_hours, hour => seconds.count(it => it / hour_seconds == hour))
  by_hour.max() else panic("a day has hours")
}

pub type Headline = overheats | above_ceiling | hunts | restarts | calm

// The worst that can be said of the day.
pub fn Report.headline(self) -> Headline {
  if @throttled_seconds > 0 { return :overheats }
  if @above_ceiling_seconds > 0 { return :above_ceiling }
  if not @troubles.is_empty() { return :hunts }
  if @worst_hour_starts >= restless_starts { return :restarts }
  :calm
}

pub proof fn the_headline_is_true_of_the_day(
  trace: Trace,
  day: Day,
  loud: Percent,
  ceiling: Reading,
) {
  require trace.speeds.size <= day_seconds

  spec summary = Report(trace, day, loud, ceiling)
  spec headline = summary.headline()
  spec overheats = any degrees in trace.degrees { degrees >= 100 }
  spec goes_above = any degrees in trace.degrees { degrees > ceiling }
  spec hunts = any degrees in 0..=hottest { hunts_at(hunting.quick_reversals(trace), degrees) }
  spec starts = range_list(1, trace.speeds.size).filter(second => starts_at(trace, second))
  spec restarts = any hour in 0..24 { count_in_hour(starts, hour) >= 6 }
  claim (headline == :overheats) == overheats
  claim (headline == :above_ceiling) == (goes_above and not overheats)
  claim (headline == :hunts) == (hunts and not (overheats or goes_above))
  claim (headline == :restarts) == (restarts and not (overheats or goes_above or hunts))
  claim (headline == :calm) == not (overheats or goes_above or hunts or restarts)

  prove if summary.troubles.first() is some(it) { hunts_at(summary.reversals, it.band.low) }
}

fn describe(band: Band, reversals: [Reversal], day: Day) -> Trouble {
  require every it in reversals { 0 <= it.second < day_seconds }
  require reversals.count(it => it.touches(band)) >= band_reversals
  claim never panics
  claim result.band == band and result.reversals == reversals.count(it => it.touches(band))
  claim any it in reversals { it.touches(band) and it.second == result.example }

  spec loads = reversals.filter(it => it.touches(band)).map(it => day[it.second / hour_seconds])
  claim every other in Load.all { loads.count_of(other) <= loads.count_of(result.load) }

  inside = reversals.filter(it => it.touches(band))
  by_load = Load.all.map(load => (load, during(load, inside, day)))
  (load, typical) = by_load.max_by(((_, found)) => found.size) else panic("there are three loads")
  prove every i, other in Load.all { by_load[i].1.size == loads.count_of(other) }
  prove typical.size == loads.count_of(load)
  prove every it in typical { inside.has(it) }

  // Three loads share at least ten reversals, so the busiest has a wait between two of its own.
  proof three_loads_share_them_all(loads)
  prove typical.size > 1
  seconds = typical.map(it => it.second)
  waits = List.filled_by(seconds.size - 1, i => seconds[i + 1] - seconds[i])
  prove waits.size > 0
  example = median(seconds)
  prove seconds.find(example) is some(i)
    and typical[i].second == example
    and reversals.has(typical[i])
  Trouble {
    band,
    reversals: inside.size,
    load,
    swing_seconds: median(waits),
    swing_points: median(typical.map(it => (Int(it.to.speed) - it.from.speed).abs())),
    example,
  }
}

proof fn three_loads_share_them_all(loads: [Load]) {
  claim loads.size == loads.count_of(:idle) + loads.count_of(:office) + loads.count_of(:gaming)

  if loads.size > 0 { three_loads_share_them_all(loads[..loads.size - 1]) }
}

fn during(load: Load, reversals: [Reversal], day: Day) -> List<Reversal> {
  require every it in reversals { 0 <= it.second < day_seconds }
  claim result.size == reversals.map(it => day[it.second / hour_seconds]).count_of(load)
  claim every it in result { reversals.has(it) }

  reversals.filter(it => day[it.second / hour_seconds] == load)
}

fn median(numbers: [Int]) -> Int {
  require not numbers.is_empty()
  claim numbers.has(result)

  numbers.sorted()[numbers.size / 2]
}
