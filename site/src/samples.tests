// Curves and a computer that several files' tests share.
import ./curves { Curves, Degrees, Percent, Point, Row }
import ./heat { Machine }
import ./replay { Sample, Trace }

pub const tower = Machine { watts: 125, cooler: :tower, room: 22 }

// Each pair is a point's degrees and then its percentage.
pub fn row(rising: (Degrees, Percent), falling: (Degrees, Percent)) -> Row {
  Row {
    rising: Point { degrees: rising.0, percent: rising.1 },
    falling: Point { degrees: falling.0, percent: falling.1 },
  }
}

pub fn curves_of(rows: [Row]) -> Curves {
  Curves.from_rows(rows) else panic("the test's rows break a rule")
}

pub fn three_rows() -> Curves {
  curves_of([row((40, 0), (30, 0)), row((50, 30), (45, 40)), row((80, 90), (70, 100))])
}

pub fn trace_of(samples: [Sample]) -> Trace {
  Trace {
    degrees: samples.map(it => it.degrees),
    speeds: samples.map(it => it.speed),
    stalled_seconds: 0,
  }
}
