// Searches tables of one shape for the quietest that stays under the owner's ceiling.
import ./curves { Curves, Degrees, Percent, Point, Row }
import ./heat { Reading }
import ./replay
import ./report { Report }
import ./setup { Setup }
import ./workload { day_seconds }

// One table of that shape. Its falling points are `gap` degrees cooler than its rising ones.
pub data Plan { resting: Percent, busy: Percent, gap: Int }

const full_speed = Plan { resting: 100, busy: 100, gap: 10 }

fn is_offered(speed: Percent, given: Setup) -> Bool {
  spec is_named = speed == given.curves.stall or speed % 5 == 0 or speed + 1 == given.loud
  claim result == (is_named and not (0 < speed < given.curves.stall))

  stall = given.curves.stall
  speed == 0 or speed == stall or (speed > stall and (speed % 5 == 0 or speed == given.loud - 1))
}

fn Plan.is_tried(self, given: Setup) -> Bool {
  is_offered(@resting, given)
    and is_offered(@busy, given)
    and @gap is 10 | 15 | 20
    and if given.curves.limit == 2 { @resting == @busy } else { @resting <= @busy }
}

fn Plan.row(self, degrees: Degrees, percent: Percent) -> Row {
  Row { rising: Point { degrees, percent }, falling: Point { degrees: degrees - @gap, percent } }
}

pub fn Plan.curves(self, given: Setup) -> Curves {
  require @is_tried(given)
  claim never panics
  claim result.stall == given.curves.stall and result.limit == given.curves.limit
  claim result.rows.size == min(result.limit, 4)
  claim every row in result.rows {
    row.falling.percent == row.rising.percent and row.falling.degrees + @gap == row.rising.degrees
  }

  claim every i, row in result.rows {
    (above, speed) = (row.rising.degrees - given.ceiling, row.rising.percent)
    match result.rows.size - i {
      1 => above == 5 and speed == 100
      2 => above == 0 and speed == @busy
      else => if i == 0 {
        above == -15 and speed == @resting
      } else {
        above == -5 and speed == @busy
      }
    }
  }

  (ceiling, limit) = (given.ceiling, given.curves.limit)
  var rows = List<Row>()
  if limit >= 3 { rows.push(@row(ceiling - 15, @resting)) }
  if limit >= 4 { rows.push(@row(ceiling - 5, @busy)) }
  rows.push(@row(ceiling, @busy))
  rows.push(@row(ceiling + 5, 100))

  var made = Curves.from_rows(rows) else panic("a plan breaks a rule")
  made.set_stall(given.curves.stall)
  made.set_limit(limit)
  made
}

spec fn stays_cool(curves: Curves, given: Setup, demand: [Percent]) -> Bool {
  every degrees in replay.run(curves, given.machine, demand).degrees { degrees <= given.ceiling }
}

fn passes(curves: Curves, given: Setup, demand: [Percent]) -> Bool {
  require demand.size <= day_seconds
  spec trace = replay.run(curves, given.machine, demand)
  spec has_tick = Report(trace, given.day, given.loud, given.ceiling).headline() == :calm
  claim result == (has_tick and trace.stalled_seconds == 0)
  claim if result { stays_cool(curves, given, demand) }

  summary = Report(replay.run(curves, given.machine, demand), given.day, given.loud, given.ceiling)
  summary.headline() == :calm and summary.stalled_seconds == 0
}

spec fn Plan.qualifies(self, given: Setup, demand: [Percent]) -> Bool {
  require demand.size <= day_seconds

  @is_tried(given) and passes(@curves(given), given, demand)
}

spec fn Plan.ranks_before(self, other: Plan) -> Bool {
  (@busy, @resting, @gap) < (other.busy, other.resting, other.gap)
}

// A faster fan may hunt where a slower one doesn't, so each table is tried in the order of its
// rank.
fn winner(given: Setup, demand: [Percent]) -> Plan? {
  require demand.size <= day_seconds
  claim if result is some(best) { best.qualifies(given, demand) }
  claim every other: Plan {
    if other.qualifies(given, demand) { result is some(best) and not other.ranks_before(best) }
  }

  for busy in 0..=100 {
    for resting in 0..=busy {
      for gap in 10..=20 by 5 {
        plan = Plan { resting, busy, gap }
        if plan.is_tried(given) and passes(plan.curves(given), given, demand) { return plan }
      }
    }
  }

  none
}

pub type Outcome = none_passes(full_speed_peak: Reading) | already_as_quiet | found(Plan)

pub fn search(given: Setup, demand: [Percent]) -> Outcome {
  require 0 < demand.size <= day_seconds
  claim (result is :none_passes(_)) == (winner(given, demand) is none)
  claim if winner(given, demand) is some(best) {
    own = replay.run(given.curves, given.machine, demand).speeds
    rival = replay.run(best.curves(given), given.machine, demand).speeds
    is_kept = passes(given.curves, given, demand) and is_as_quiet(own, rival)
    result == if is_kept { :already_as_quiet } else { :found(best) }
  }

  // Quiet is never bought with heat, whether the table is a new one or the owner's.
  claim if result is :found(plan) { stays_cool(plan.curves(given), given, demand) }
  claim if result is :already_as_quiet { stays_cool(given.curves, given, demand) }

  // It only gives up if a fan that's always at 100% can't meet the ceiling.
  spec flat_out = replay.run(full_speed.curves(given), given.machine, demand)
  claim if result is :none_passes(peak) {
    peak > given.ceiling
      and flat_out.degrees.max() == peak
      and every speed in flat_out.speeds { speed == 100 }
  }

  plan = winner(given, demand) else {
    proof full_speed_only_fails_by_heat(given, demand)
    readings = replay.run(full_speed.curves(given), given.machine, demand).degrees
    return :none_passes(readings.max() else panic("there's a reading for each second"))
  }

  own = replay.run(given.curves, given.machine, demand).speeds
  rival = replay.run(plan.curves(given), given.machine, demand).speeds
  if passes(given.curves, given, demand) and is_as_quiet(own, rival) { return :already_as_quiet }
  :found(plan)
}

proof fn full_speed_only_fails_by_heat(given: Setup, demand: [Percent]) {
  require demand.size <= day_seconds

  spec curves = full_speed.curves(given)
  claim if stays_cool(curves, given, demand) { full_speed.qualifies(given, demand) }

  // A fan that never changes speed has no reversals and no starts.
  spec trace = replay.run(curves, given.machine, demand)
  spec summary = Report(trace, given.day, given.loud, given.ceiling)
  prove every speed in trace.speeds { speed == 100 }
  prove summary.reversals.first() is none
  prove summary.troubles.first() is none
  prove summary.starts.is_empty()
  prove summary.worst_hour_starts == 0
}

// The two days are equally long, so their totals compare as their exact averages do.
fn is_as_quiet(own: [Percent], rival: [Percent]) -> Bool {
  require own.size == rival.size > 0
  spec is_never_faster = every speed in own {
    any other in rival { speed <= other }
  }

  claim result == (is_never_faster and own.sum(it => Int(it)) <= rival.sum(it => Int(it)))

  fastest = rival.max() else panic("there's a speed for each second")
  own.all(speed => speed <= fastest) and own.sum(it => Int(it)) <= rival.sum(it => Int(it))
}
