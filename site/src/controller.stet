// What a controller does with its table, given a temperature in whole degrees.
import ./curves { Curves, Degrees, Percent, Point, Row, Side }

// The speed on the straight line between two points, rounded down.
fn speed_between(from: Point, to: Point, degrees: Degrees) -> Percent {
  require from.degrees <= degrees < to.degrees and from.percent <= to.percent
  claim from.percent <= result <= to.percent

  climb = to.percent - from.percent
  from.percent + climb * (degrees - from.degrees) / (to.degrees - from.degrees)
}

// How many of a curve's points are at or below this temperature.
fn points_reached(curves: Curves, side: Side, degrees: Degrees) -> Int {
  claim 0 <= result <= curves.rows.size
  claim every i, row in curves.rows { (i < result) == (row.point(side).degrees <= degrees) }

  curves.rows.find_where(row => row.point(side).degrees > degrees) else curves.rows.size
}

// The speed that one curve asks for. It's level before the first point and after the last.
pub fn asked_speed(curves: Curves, side: Side, degrees: Degrees) -> Percent {
  rows = curves.rows
  reached = points_reached(curves, side, degrees)
  if reached == 0 { return rows[0].point(side).percent }
  from = rows[reached - 1].point(side)
  if reached == rows.size { return from.percent }
  speed_between(from, rows[reached].point(side), degrees)
}

pub proof fn falling_never_asks_for_less(curves: Curves, degrees: Degrees) {
  claim asked_speed(curves, :falling, degrees) >= asked_speed(curves, :rising, degrees)

  // The falling curve has reached at least as many points. If it has reached more, it's already
  // past the speed that the rising curve is heading for. That leaves two lines to compare.
  spec reached = points_reached(curves, :rising, degrees)
  if 0 < reached < curves.rows.size and points_reached(curves, :falling, degrees) == reached {
    spec from = curves.rows[reached - 1]
    spec to = curves.rows[reached]
    line_stays_above(from, to, degrees)
  }
}

proof fn line_stays_above(from: Row, to: Row, degrees: Degrees) {
  require from.falling.degrees <= from.rising.degrees <= degrees
  require degrees < to.falling.degrees <= to.rising.degrees
  require from.rising.percent <= from.falling.percent <= to.falling.percent
  require from.rising.percent <= to.rising.percent <= to.falling.percent
  claim speed_between(from.falling, to.falling, degrees)
    >= speed_between(from.rising, to.rising, degrees)

  spec rising_run = to.rising.degrees - from.rising.degrees
  spec rising_done = degrees - from.rising.degrees
  spec rising_climb = to.rising.percent - from.rising.percent
  spec falling_run = to.falling.degrees - from.falling.degrees
  spec falling_done = degrees - from.falling.degrees
  spec falling_climb = to.falling.percent - from.falling.percent

  // The falling line is further along its run, so it would be higher even with the rising speeds.
  prove falling_done * rising_run >= rising_done * falling_run
  prove rising_climb * falling_done / falling_run >= rising_climb * rising_done / rising_run
  prove from.falling.percent + falling_climb * falling_done / falling_run
    >= from.rising.percent + rising_climb * falling_done / falling_run
}

pub proof fn hotter_never_asks_for_less(curves: Curves, side: Side, cool: Degrees, hot: Degrees) {
  require cool <= hot
  claim asked_speed(curves, side, cool) <= asked_speed(curves, side, hot)
}

pub proof fn curves_pass_through_their_points(curves: Curves, side: Side, index: Int) {
  require 0 <= index < curves.rows.size

  spec point = curves.rows[index].point(side)
  claim asked_speed(curves, side, point.degrees) == point.percent
}

// Calm isn't bought with cooling.
pub proof fn widening_never_asks_for_less(curves: Curves, gap: Size, side: Side, degrees: Degrees) {
  spec wider = curves.widened(gap)
  claim asked_speed(wider, side, degrees) >= asked_speed(curves, side, degrees)

  // The new curve lies to the old one as a falling curve does to its rising one.
  spec reached = points_reached(curves, side, degrees)
  if 0 < reached < curves.rows.size and points_reached(wider, side, degrees) == reached {
    spec from = Row {
      rising: curves.rows[reached - 1].point(side),
      falling: wider.rows[reached - 1].point(side),
    }

    spec to = Row {
      rising: curves.rows[reached].point(side),
      falling: wider.rows[reached].point(side),
    }

    line_stays_above(from, to, degrees)
  }
}

// The two curves' speeds at one temperature.
pub data Gap { rising: Percent, falling: Percent } where rising <= falling

pub fn gap_at(curves: Curves, degrees: Degrees) -> Gap {
  // This is why the two speeds are always in order.
  proof falling_never_asks_for_less(curves, degrees)
  Gap {
    rising: asked_speed(curves, :rising, degrees),
    falling: asked_speed(curves, :falling, degrees),
  }
}

// The rising curve pushes the speed up and the falling one lets it down. Between them it holds.
pub fn Gap.next_speed(self, speed: Percent) -> Percent {
  claim if speed < @rising { result == @rising }
  claim if speed > @falling { result == @falling }
  claim if @rising <= speed <= @falling { result == speed }

  speed.clamp(@rising, @falling)
}

// The line from a point that's off to the next one passes through speeds too low to turn the fan.
pub fn turning_speed(asked: Percent, stall: Percent) -> Percent {
  if asked < stall { 0 } else { asked }
}
