// The figures that the page gives for a replayed day.
import ./curves { Percent, hottest }
import ./heat { Reading }
import ./hunting { Band, Reversal }
import ./replay { Sample }
import ./workload { Day, Load, hour_seconds }

// A band in which the fan hunts, and what a typical swing there is like.
pub data Trouble {
  band: Band,
  reversals: Int,
  load: Load,
  swing_seconds: Int,
  swing_points: Int,
  // A second at which the fan can be caught doing it.
  example: Int,
}

pub data Report {
  peak: Reading,
  loud_seconds: Int,
  off_seconds: Int,
  throttled_seconds: Int,
  reversals: List<Reversal>,
  reversals_by_degree: List<Int>,
  troubles: List<Trouble>,
}

// The fan is loud at the speed `loud` and above.
pub fn Report.new(samples: [Sample], day: Day, loud: Percent) -> Report {
  claim every sample in samples { sample.degrees <= result.peak }
  claim samples.is_empty() or any sample in samples { sample.degrees == result.peak }
  claim result.loud_seconds == samples.count(sample => sample.speed >= loud)

  var peak: Reading = 0, loud_seconds = 0, off_seconds = 0, throttled_seconds = 0
  for sample in samples {
    peak = max(peak, sample.degrees)
    if sample.speed >= loud { loud_seconds += 1 }
    if sample.speed == 0 { off_seconds += 1 }
    if sample.degrees == hottest { throttled_seconds += 1 }
  }

  reversals = hunting.quick_reversals(samples)
  reversals_by_degree = hunting.count_by_degree(reversals)
  troubles = hunting.bands(reversals_by_degree).map(band => describe(band, reversals, day))
  Report {
    peak,
    loud_seconds,
    off_seconds,
    throttled_seconds,
    reversals,
    reversals_by_degree,
    troubles,
  }
}

fn describe(band: Band, reversals: [Reversal], day: Day) -> Trouble {
  inside = reversals.filter(it => it.touches(band))
  by_load = Load.all.map(load => (load, inside.filter(it => day[it.second / hour_seconds] == load)))
  (load, typical) = by_load.max_by(((_, found)) => found.size) else panic("there are three loads")
  Trouble {
    band,
    reversals: inside.size,
    load,
    swing_seconds: median(typical.map(it => it.lasted)),
    swing_points: median(typical.map(it => (Int(it.to.speed) - it.from.speed).abs())),
    example: median(typical.map(it => it.second)),
  }
}

fn median(numbers: [Int]) -> Int { numbers.sorted()[numbers.size / 2] }
