// The figures that the page gives for a replayed day.
import ./curves { Percent, hottest }
import ./heat { Reading }
import ./hunting { Band, Reversal, band_reversals, hunts_at }
import ./replay { Trace }
import ./workload { Day, Load, day_seconds, hour_seconds }

// A band in which the fan hunts, and what a typical swing there is like.
pub data Trouble {
  band: Band,
  reversals: Int,
  load: Load,
  // The time from one quick reversal to the next, with any rest between them.
  swing_seconds: Int,
  swing_points: Int,
  // A second at which the fan can be caught doing it.
  example: Int,
}

pub data Report {
  peak: Reading,
  loud_seconds: Int,
  off_seconds: Int,
  throttled_seconds: Int,
  stalled_seconds: Int,
  reversals: List<Reversal>,
  troubles: List<Trouble>,
}

// The fan is loud at the speed `loud` and above.
pub fn Report.new(trace: Trace, day: Day, loud: Percent) -> Report {
  require trace.speeds.size <= day_seconds
  claim never panics
  claim every degrees in trace.degrees { degrees <= result.peak }
  claim trace.degrees.is_empty() or trace.degrees.has(result.peak)
  claim result.loud_seconds == trace.speeds.count(speed => speed >= loud)
  claim result.off_seconds == trace.speeds.count_of(0)
  claim result.throttled_seconds == trace.degrees.count(degrees => degrees >= hottest)
  claim result.stalled_seconds == trace.stalled_seconds
  claim result.reversals == hunting.quick_reversals(trace)

  spec found = result.troubles
  claim every degrees in 0..=hottest {
    hunts_at(result.reversals, degrees)
      == any it in found { it.band.low <= degrees <= it.band.high }
  }

  claim every it in found { it.band.low <= it.band.high }
  claim every i in 1..found.size { found[i - 1].band.high + 1 < found[i].band.low }
  claim every trouble in found {
    trouble.reversals == result.reversals.count(it => it.touches(trouble.band))
  }

  claim every trouble in found { trouble == describe(trouble.band, result.reversals, day) }

  reversals = hunting.quick_reversals(trace)
  bands = hunting.bands(hunting.count_by_degree(reversals))
  prove every band in bands { hunts_at(reversals, band.low) }
  prove every band in bands { reversals.count(it => it.touches(band)) >= band_reversals }

  Report {
    peak: trace.degrees.max() else 0,
    loud_seconds: trace.speeds.count(speed => speed >= loud),
    off_seconds: trace.speeds.count(speed => speed == 0),
    throttled_seconds: trace.degrees.count(degrees => degrees == hottest),
    stalled_seconds: trace.stalled_seconds,
    troubles: bands.map(band => describe(band, reversals, day)),
    reversals,
  }
}

pub type Headline = overheats | hunts | calm

// The worst that can be said of the day.
pub fn Report.headline(self) -> Headline {
  if @throttled_seconds > 0 { return :overheats }
  if not @troubles.is_empty() { return :hunts }
  :calm
}

pub proof fn the_headline_is_true_of_the_day(trace: Trace, day: Day, loud: Percent) {
  require trace.speeds.size <= day_seconds

  spec summary = Report(trace, day, loud)
  spec headline = summary.headline()
  spec overheats = any degrees in trace.degrees { degrees >= 100 }
  spec hunts = any degrees in 0..=hottest { hunts_at(hunting.quick_reversals(trace), degrees) }
  claim (headline == :overheats) == overheats
  claim (headline == :hunts) == (hunts and not overheats)
  claim (headline == :calm) == not (overheats or hunts)

  prove if summary.troubles.first() is some(it) { hunts_at(summary.reversals, it.band.low) }
}

fn describe(band: Band, reversals: [Reversal], day: Day) -> Trouble {
  require every it in reversals { 0 <= it.second < day_seconds }
  require reversals.count(it => it.touches(band)) >= band_reversals
  claim never panics
  claim result.band == band and result.reversals == reversals.count(it => it.touches(band))
  claim any it in reversals { it.touches(band) and it.second == result.example }

  spec loads = reversals.filter(it => it.touches(band)).map(it => day[it.second / hour_seconds])
  claim every other in Load.all { loads.count_of(other) <= loads.count_of(result.load) }

  inside = reversals.filter(it => it.touches(band))
  by_load = Load.all.map(load => (load, during(load, inside, day)))
  (load, typical) = by_load.max_by(((_, found)) => found.size) else panic("there are three loads")
  prove every i, other in Load.all { by_load[i].1.size == loads.count_of(other) }
  prove typical.size == loads.count_of(load)
  prove every it in typical { inside.has(it) }

  // Three loads share at least ten reversals, so the busiest has a wait between two of its own.
  proof three_loads_share_them_all(loads)
  prove typical.size > 1
  seconds = typical.map(it => it.second)
  waits = List.filled_by(seconds.size - 1, i => seconds[i + 1] - seconds[i])
  prove waits.size > 0
  example = median(seconds)
  prove seconds.find(example) is some(i)
    and typical[i].second == example
    and reversals.has(typical[i])
  Trouble {
    band,
    reversals: inside.size,
    load,
    swing_seconds: median(waits),
    swing_points: median(typical.map(it => (Int(it.to.speed) - it.from.speed).abs())),
    example,
  }
}

proof fn three_loads_share_them_all(loads: [Load]) {
  claim loads.size == loads.count_of(:idle) + loads.count_of(:office) + loads.count_of(:gaming)

  if loads.size > 0 { three_loads_share_them_all(loads[..loads.size - 1]) }
}

fn during(load: Load, reversals: [Reversal], day: Day) -> List<Reversal> {
  require every it in reversals { 0 <= it.second < day_seconds }
  claim result.size == reversals.map(it => day[it.second / hour_seconds]).count_of(load)
  claim every it in result { reversals.has(it) }

  reversals.filter(it => day[it.second / hour_seconds] == load)
}

fn median(numbers: [Int]) -> Int {
  require not numbers.is_empty()
  claim numbers.has(result)

  numbers.sorted()[numbers.size / 2]
}
