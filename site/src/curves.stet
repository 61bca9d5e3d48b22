// The rising and falling curves, held as the very table that the controller is given. The brief's
// rules are claims on that table's type, so no edit can break them.
import json { Json }

pub const coolest = 20
pub const hottest = 100
pub const fewest_points = 2
pub const most_points = 20

pub type Degrees = Int where coolest <= it <= hottest, "Give whole degrees from 20 to 100."
pub type Percent = Int where 0 <= it <= 100, "Give a whole percentage from 0 to 100."
pub type PointLimit = Int where fewest_points <= it <= most_points, "Give 2 to 20 points."

pub table Side | label: Str {
  rising       | "Rising"
  falling      | "Falling"
}

pub data Point is Json { degrees: Degrees, percent: Percent }

// A row of the table has one point of each curve.
pub data Row is Json { rising: Point, falling: Point }

pub fn Row.point(self, side: Side) -> Point {
  match side {
    :rising => @rising
    :falling => @falling
  }
}

pub type Curves {
  pub readonly rows: List<Row>,
  // The lowest speed at which the fan turns.
  pub readonly stall: Percent,
  pub readonly limit: PointLimit,
}
  claim fewest_points <= @rows.size <= @limit
  claim every row in @rows { row.rising.percent == 0 or row.rising.percent >= @stall }
  claim every row in @rows { row.falling.percent == 0 or row.falling.percent >= @stall }
  claim every row in @rows { is_paired(row) }
  // allow(slow-guard): a table has at most 20 rows.
  claim every later in 0..@rows.size {
    every earlier in 0..later { climbs(@rows[earlier], @rows[later], later - earlier) }
  }

pub Curves is Json

// A falling point is never hotter or slower than its rising twin. That is what keeps the whole
// falling curve on or above the rising one, as controller.stet proves.
fn is_paired(row: Row) -> Bool {
  row.falling.degrees <= row.rising.degrees and row.falling.percent >= row.rising.percent
}

// Each curve gains at least a degree with each row, and never loses speed.
fn climbs(from: Row, to: Row, rows_apart: Int) -> Bool {
  to.rising.degrees - from.rising.degrees >= rows_apart
    and to.falling.degrees - from.falling.degrees >= rows_apart
    and to.rising.percent >= from.rising.percent
    and to.falling.percent >= from.falling.percent
}

// Makes curves for a fan that never stalls, or returns none if the rows break a rule.
pub fn Curves.from_rows(rows: [Row]) -> Curves? {
  if not (fewest_points <= rows.size <= most_points and rows.all(is_paired)) { return none }
  for later in 0..rows.size {
    for earlier in 0..later {
      if not climbs(rows[earlier], rows[later], later - earlier) { return none }
    }
  }

  Curves { rows, stall: 0, limit: most_points }
}
