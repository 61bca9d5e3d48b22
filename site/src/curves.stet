// The rising and falling curves, held as the very table that the controller is given. The brief's
// rules are claims on that table's type, so no edit can break them.
import json { Json }
import ./ranges { Within }

pub const coolest = 20
pub const hottest = 100
pub const fewest_points = 2
pub const most_points = 20

pub type Degrees = Within<coolest, hottest>
pub type Percent = Within<0, 100>
pub type PointLimit = Within<fewest_points, most_points>

pub table Side | label: Str {
  rising       | "Rising"
  falling      | "Falling"
}

pub data Point is Json { degrees: Degrees, percent: Percent }

// A row of the table has one point of each curve.
pub data Row is Json { rising: Point, falling: Point }

pub fn Row.point(self, side: Side) -> Point {
  match side {
    :rising => @rising
    :falling => @falling
  }
}

// Names one point: the curve that it's on, and its row.
pub data Handle { side: Side, index: Size }

pub type Curves {
  pub readonly rows: List<Row>,
  // The lowest speed at which the fan turns.
  pub readonly stall: Percent,
  pub readonly limit: PointLimit,
}
  claim fewest_points <= @rows.size <= @limit
  claim every row in @rows { row.rising.percent == 0 or row.rising.percent >= @stall }
  claim every row in @rows { row.falling.percent == 0 or row.falling.percent >= @stall }
  claim every row in @rows { is_paired(row) }
  // allow(slow-guard): a table has at most 20 rows.
  claim every later in 0..@rows.size {
    every earlier in 0..later { climbs(@rows[earlier], @rows[later], later - earlier) }
  }

pub Curves is Json

// A falling point is never hotter or slower than its rising twin. That is what keeps the whole
// falling curve on or above the rising one, as controller.stet proves.
fn is_paired(row: Row) -> Bool {
  row.falling.degrees <= row.rising.degrees and row.falling.percent >= row.rising.percent
}

// Each curve gains at least a degree with each row, and never loses speed.
fn climbs(from: Row, to: Row, rows_apart: Int) -> Bool {
  to.rising.degrees - from.rising.degrees >= rows_apart
    and to.falling.degrees - from.falling.degrees >= rows_apart
    and to.rising.percent >= from.rising.percent
    and to.falling.percent >= from.falling.percent
}

// Makes curves for a fan that never stalls, or returns none if the rows break a rule.
pub fn Curves.from_rows(rows: [Row]) -> Curves? {
  claim if result is some(made) {
    made.rows == rows and made.stall == 0 and made.limit == most_points
  }

  claim if result is none {
    every valid: Curves { valid.rows != rows }
  }

  if not (fewest_points <= rows.size <= most_points and rows.all(is_paired)) { return none }
  for later in 0..rows.size {
    for earlier in 0..later {
      if not climbs(rows[earlier], rows[later], later - earlier) { return none }
    }
  }

  Curves { rows, stall: 0, limit: most_points }
}

pub fn Curves.point(self, handle: Handle) -> Point {
  require handle.index < @rows.size

  @rows[handle.index].point(handle.side)
}

// A speed that's too low to turn the fan becomes off or the stall speed, whichever is nearer.
pub fn Curves.nearest_speed(self, percent: Percent) -> Percent {
  claim result == 0 or result >= @stall
  claim every other: Percent {
    if other == 0 or other >= @stall { (result - percent).abs() <= (other - percent).abs() }
  }

  if percent >= @stall { percent } else if percent * 2 >= @stall { @stall } else { 0 }
}

// Moves a point as near to `wanted` as it can go. It pushes along any points that are in its way,
// and stops where they would run out of degrees.
pub fn Curves.move(edit self, handle: Handle, wanted: Point) {
  require handle.index < @rows.size
  claim @rows.size == old @rows.size and @stall == old @stall and @limit == old @limit
  claim if coolest + handle.index <= wanted.degrees <= hottest - (@rows.size - 1 - handle.index) {
    @point(handle).degrees == wanted.degrees
  }

  claim @point(handle).percent == @nearest_speed(wanted.percent)

  // No table of this size has that point any nearer to the degrees that were wanted.
  claim every other: Curves {
    if other.rows.size == @rows.size {
      is_between(wanted.degrees, @point(handle).degrees, other.point(handle).degrees)
    }
  }

  // Each point goes no further than it would in any other table with the moved point there.
  claim every other: Curves {
    if other.rows.size == @rows.size and other.point(handle) == @point(handle) {
      every i, was in old @rows {
        is_on_the_way(was.rising, @rows[i].rising, other.rows[i].rising)
          and is_on_the_way(was.falling, @rows[i].falling, other.rows[i].falling)
      }
    }
  }

  rows_after = @rows.size - 1 - handle.index
  target = Point {
    degrees: wanted.degrees.clamp(coolest + handle.index, hottest - rows_after),
    percent: @nearest_speed(wanted.percent),
  }

  @rows = List.filled_by(@rows.size, index => Row {
    rising: pushed(@rows[index].rising, Handle { side: :rising, index }, handle, target),
    falling: pushed(@rows[index].falling, Handle { side: :falling, index }, handle, target),
  })
}

spec fn is_between(from: Int, value: Int, to: Int) -> Bool {
  from <= value <= to or to <= value <= from
}

spec fn is_on_the_way(from: Point, point: Point, to: Point) -> Bool {
  is_between(from.degrees, point.degrees, to.degrees)
    and is_between(from.percent, point.percent, to.percent)
}

// Where the point that `own` names ends up, when the point `mover` goes to `target`.
fn pushed(point: Point, own: Handle, mover: Handle, target: Point) -> Point {
  // A rising point pushes the other curve up and left, and a falling one pushes it down and right.
  goes_up_and_left = own.side == :falling or mover.side == :rising
  goes_down_and_right = own.side == :rising or mover.side == :falling
  offset: Int = Int(own.index) - mover.index
  var degrees: Int = point.degrees, percent = point.percent
  if offset <= 0 and goes_up_and_left { degrees = min(degrees, target.degrees + offset) }
  if offset >= 0 and goes_up_and_left { percent = max(percent, target.percent) }
  if offset >= 0 and goes_down_and_right { degrees = max(degrees, target.degrees + offset) }
  if offset <= 0 and goes_down_and_right { percent = min(percent, target.percent) }
  Point { degrees, percent }
}

// An entry that the fan could no longer turn at goes up to the new stall speed, and never to off,
// since that could leave a hot chip with no fan.
pub fn Curves.set_stall(edit self, stall: Percent) {
  claim @stall == stall and @limit == old @limit and @rows.size == old @rows.size
  claim every i, row in old @rows {
    every side: Side {
      (was, now) = (row.point(side), @rows[i].point(side))
      if 0 < was.percent < stall { now == Point { ..was, percent: stall } } else { now == was }
    }
  }

  @rows =
    @rows.map(row => Row { rising: lifted(row.rising, stall), falling: lifted(row.falling, stall) })
  @stall = stall
}

fn lifted(point: Point, stall: Percent) -> Point {
  if point.percent == 0 { point } else { Point { ..point, percent: max(point.percent, stall) } }
}

// Drops rows until the table fits, starting with those that bend the curves least.
pub fn Curves.set_limit(edit self, limit: PointLimit) {
  claim @limit == limit and @stall == old @stall and @rows.size == min(old @rows.size, limit)
  claim @rows.first() == old @rows.first() and @rows.last() == old @rows.last()
  claim if old @rows.size <= limit { @rows == old @rows }

  // Rows always climb, so those that are left are also in their old order.
  claim every row in @rows { (old @rows).has(row) }

  while @rows.size > limit { _ = @remove(straightest_row(@rows)) }
  @limit = limit
}

fn straightest_row(rows: [Row]) -> Size {
  require rows.size >= 3
  claim 0 < result < rows.size - 1
  claim every index in 1..rows.size - 1 { bend(rows, result) <= bend(rows, index) }

  var best = 1
  for index in 2..rows.size - 1 {
    if bend(rows, index) < bend(rows, best) { best = index }
  }

  best
}

// Twice the area by which the curves would change without this row.
fn bend(rows: [Row], index: Size) -> Int {
  require 0 < index < rows.size - 1
  claim never panics

  Side.all.sum(side => {
    (a, b, c) = (rows[index - 1].point(side), rows[index].point(side), rows[index + 1].point(side))
    (
      (b.degrees - a.degrees) * (c.percent - a.percent)
        - (c.degrees - a.degrees) * (b.percent - a.percent)
    ).abs()
  })
}

// Returns false if the curves have no row to spare.
pub fn Curves.remove(edit self, index: Size) -> Bool {
  require index < @rows.size
  claim result == (old @rows.size > fewest_points) and @stall == old @stall and @limit == old @limit
  claim @rows == if result { (old @rows)[..index] + (old @rows)[index + 1..] } else { old @rows }

  if @rows.size == fewest_points { return false }
  _ = @rows.remove(index)
  true
}

pub type Refusal = table_is_full | no_room

// Adds a row at `index`, halfway between the row that was there and the one before it.
pub fn Curves.insert(edit self, index: Size) {
  require 0 < index < @rows.size
  claim if fails {
    identical(self, old self)
  } else {
    @rows == (old @rows)[..index] + [@rows[index]] + (old @rows)[index..]
  }

  claim @stall == old @stall and @limit == old @limit
  spec has_room = every side: Side {
    (old @rows)[index].point(side).degrees - (old @rows)[index - 1].point(side).degrees >= 2
  }

  claim succeeds == (old @rows.size < @limit and has_room)
  claim if succeeds {
    every side: Side {
      (before, after) = (@rows[index - 1].point(side), @rows[index + 1].point(side))
      added = @rows[index].point(side)
      added.degrees == (before.degrees + after.degrees) / 2
        and added.percent == @nearest_speed((before.percent + after.percent) / 2)
    }
  }

  if @rows.size == @limit { fail Refusal.table_is_full }
  (from, to) = (@rows[index - 1], @rows[index])
  if not climbs(from, to, 2) { fail Refusal.no_room }
  rising = @halfway(from.rising, to.rising)
  falling = @halfway(from.falling, to.falling)
  @rows.insert(index, Row { rising, falling })
}

fn Curves.halfway(self, from: Point, to: Point) -> Point {
  Point {
    degrees: (from.degrees + to.degrees) / 2,
    percent: @nearest_speed((from.percent + to.percent) / 2),
  }
}

// Slides each falling point left until it's `gap` degrees from its twin, or runs out of room.
pub fn Curves.widened(self, gap: Size) -> Curves {
  claim result.rows.size == @rows.size and result.stall == @stall and result.limit == @limit
  claim every i, was in @rows { result.rows[i].rising == was.rising }
  claim every i, was in @rows { result.rows[i].falling.percent == was.falling.percent }
  claim every i, was in @rows {
    was.width() <= result.rows[i].width() <= max(was.width(), gap)
  }

  // A point only stops short if every degree to its left is taken.
  claim every i, row in result.rows { row.width() >= gap or row.falling.degrees == coolest + i }

  rows = List.filled_by(@rows.size, index => {
    Row { rising, falling } = @rows[index]
    degrees = max(coolest + index, min(falling.degrees, Int(rising.degrees) - gap))
    Row { rising, falling: Point { ..falling, degrees } }
  })

  Curves { rows, stall: @stall, limit: @limit }
}

spec fn Row.width(self) -> Int { @rising.degrees - @falling.degrees }

// The speed some steps away. A step into the speeds at which the fan stalls goes right across them.
pub fn Curves.stepped_speed(self, percent: Percent, step: Int) -> Percent {
  claim result == 0 or result >= @stall

  // A step never gets stuck, or goes the wrong way.
  claim if step > 0 { result >= min(percent + step, 100) }
  claim if step < 0 { result <= max(percent + step, 0) }

  // Nor does it go past a speed that would have done.
  claim every other: Percent {
    if other == 0 or other >= @stall {
      other == result or not is_between(percent + step, other, result)
    }
  }

  next = (percent + step).clamp(0, 100)
  if next == 0 or next >= @stall { next } else if step > 0 { @stall } else { 0 }
}

// Puts each speed at the nearest multiple of 5 that's outside the stall zone.
pub fn Curves.round_speeds(edit self) {
  claim @rows.size == old @rows.size and @stall == old @stall and @limit == old @limit
  claim every i, row in old @rows {
    every side: Side {
      (was, now) = (row.point(side), @rows[i].point(side))
      now.degrees == was.degrees and is_nearest_five(now.percent, was.percent, @stall)
    }
  }

  // It changes nothing just when there's nothing to round, as is so the second time.
  claim @is_in_fives()
  claim (self == old self) == (old self).is_in_fives()

  // Rounding costs a point 2% of fan at most, never starts a fan that's off, and only stops one
  // that was barely turning.
  claim every i, row in old @rows {
    every side: Side {
      (was, now) = (row.point(side).percent, @rows[i].point(side).percent)
      was - 2 <= now <= was + 4 and (now == 0) == (was <= 2)
    }
  }

  @rows = @rows.map(row => Row {
    rising: rounded(row.rising, @stall),
    falling: rounded(row.falling, @stall),
  })
}

spec fn Curves.is_in_fives(self) -> Bool {
  every row in @rows { row.rising.percent % 5 == 0 and row.falling.percent % 5 == 0 }
}

spec fn is_nearest_five(speed: Percent, to: Percent, stall: Percent) -> Bool {
  speed % 5 == 0 and every other: Percent {
    if other % 5 == 0 and not (0 < other < stall) { (speed - to).abs() <= (other - to).abs() }
  }
}

fn rounded(point: Point, stall: Percent) -> Point {
  nearest = (Int(point.percent) + 2) / 5 * 5
  Point { ..point, percent: if 0 < nearest < stall { nearest + 5 } else { nearest } }
}
