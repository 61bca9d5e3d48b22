// The figures that the page gives for a replayed day.
import ./curves { Percent, hottest }
import ./heat { Reading }
import ./hunting { Band, Reversal }
import ./replay { Trace }
import ./workload { Day, Load, hour_seconds }

// A band in which the fan hunts, and what a typical swing there is like.
pub data Trouble {
  band: Band,
  reversals: Int,
  load: Load,
  swing_seconds: Int,
  swing_points: Int,
  // A second at which the fan can be caught doing it.
  example: Int,
}

pub data Report {
  peak: Reading,
  loud_seconds: Int,
  off_seconds: Int,
  throttled_seconds: Int,
  reversals: List<Reversal>,
  troubles: List<Trouble>,
}

// The fan is loud at the speed `loud` and above.
pub fn Report.new(trace: Trace, day: Day, loud: Percent) -> Report {
  claim every degrees in trace.degrees { degrees <= result.peak }
  claim trace.degrees.is_empty() or trace.degrees.has(result.peak)
  claim result.loud_seconds == trace.speeds.count(speed => speed >= loud)

  reversals = hunting.quick_reversals(trace)
  bands = hunting.bands(hunting.count_by_degree(reversals))
  Report {
    peak: trace.degrees.max() else 0,
    loud_seconds: trace.speeds.count(speed => speed >= loud),
    off_seconds: trace.speeds.count(speed => speed == 0),
    throttled_seconds: trace.degrees.count(degrees => degrees == hottest),
    troubles: bands.map(band => describe(band, reversals, day)),
    reversals,
  }
}

fn describe(band: Band, reversals: [Reversal], day: Day) -> Trouble {
  inside = reversals.filter(it => it.touches(band))
  by_load = Load.all.map(load => (load, inside.filter(it => day[it.second / hour_seconds] == load)))
  (load, typical) = by_load.max_by(((_, found)) => found.size) else panic("there are three loads")
  Trouble {
    band,
    reversals: inside.size,
    load,
    swing_seconds: median(typical.map(it => it.lasted)),
    swing_points: median(typical.map(it => (Int(it.to.speed) - it.from.speed).abs())),
    example: median(typical.map(it => it.second)),
  }
}

fn median(numbers: [Int]) -> Int { numbers.sorted()[numbers.size / 2] }
