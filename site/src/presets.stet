// Curves to start from.
import ./curves { Curves, Degrees, Percent, Point, PointLimit, Row }

pub table Preset | label: Str {
  factory        | "Factory"
  plateaus       | "Plateaus"
  silent_idle    | "Silent idle"
}

// Each row is the rising point's degrees, the falling point's degrees, and the speed of both.
table outline(preset: Preset) -> List<(Degrees, Degrees, Percent)> {
  :factory     => [(30, 28, 25), (40, 38, 28), (54, 52, 54), (70, 68, 58), (85, 83, 100)]
  :plateaus    => [(30, 24, 30), (63, 53, 30), (72, 62, 55), (88, 74, 55), (95, 84, 100)]
  :silent_idle => [(48, 36, 0), (51, 39, 30), (63, 53, 30), (72, 62, 55), (88, 74, 55), (95, 84, 100)]
}

// The preset, fitted to a fan and a controller.
pub fn Preset.curves(self, stall: Percent, limit: PointLimit) -> Curves {
  claim result.stall == stall and result.limit == limit

  rows = outline(self).map(((rising, falling, percent)) => Row {
    rising: Point { degrees: rising, percent },
    falling: Point { degrees: falling, percent },
  })

  var fitted = Curves.from_rows(rows) else panic("a preset breaks a rule")
  fitted.set_stall(stall)
  fitted.set_limit(limit)
  fitted
}
