// Searches tables of one shape for the quietest that stays under the owner's ceiling.
import ./curves { Curves, Degrees, Percent, Point, Row }
import ./heat { Reading }
import ./replay
import ./report { Report }
import ./setup { Setup }
import ./workload { day_seconds }

// One table of that shape. Its falling points are `gap` degrees cooler than its rising ones.
pub data Plan { resting: Percent, busy: Percent, gap: Int }

fn is_offered(speed: Percent, given: Setup) -> Bool {
  stall = given.curves.stall
  speed == 0 or speed == stall or (speed > stall and (speed % 5 == 0 or speed == given.loud - 1))
}

fn Plan.is_tried(self, given: Setup) -> Bool {
  is_offered(@resting, given)
    and is_offered(@busy, given)
    and @gap is 10 | 15 | 20
    and if given.curves.limit == 2 { @resting == @busy } else { @resting <= @busy }
}

fn Plan.row(self, degrees: Degrees, percent: Percent) -> Row {
  Row { rising: Point { degrees, percent }, falling: Point { degrees: degrees - @gap, percent } }
}

pub fn Plan.curves(self, given: Setup) -> Curves {
  require @is_tried(given)

  (ceiling, limit) = (given.ceiling, given.curves.limit)
  var rows = List<Row>()
  if limit >= 3 { rows.push(@row(ceiling - 15, @resting)) }
  if limit >= 4 { rows.push(@row(ceiling - 5, @busy)) }
  rows.push(@row(ceiling, @busy))
  rows.push(@row(ceiling + 5, 100))

  var made = Curves.from_rows(rows) else panic("a plan breaks a rule")
  made.set_stall(given.curves.stall)
  made.set_limit(limit)
  made
}

fn passes(curves: Curves, given: Setup, demand: [Percent]) -> Bool {
  require demand.size <= day_seconds

  summary = Report(replay.run(curves, given.machine, demand), given.day, given.loud, given.ceiling)
  summary.headline() == :calm and summary.stalled_seconds == 0
}

// A faster fan may hunt where a slower one doesn't, so each table is tried in the order of its
// rank.
fn winner(given: Setup, demand: [Percent]) -> Plan? {
  require demand.size <= day_seconds

  for busy in 0..=100 {
    for resting in 0..=busy {
      for gap in 10..=20 by 5 {
        plan = Plan { resting, busy, gap }
        if plan.is_tried(given) and passes(plan.curves(given), given, demand) { return plan }
      }
    }
  }

  none
}

pub type Outcome = none_passes(full_speed_peak: Reading) | already_as_quiet | found(Plan)

pub fn search(given: Setup, demand: [Percent]) -> Outcome {
  require 0 < demand.size <= day_seconds

  plan = winner(given, demand) else {
    full_speed = Plan { resting: 100, busy: 100, gap: 10 }.curves(given)
    readings = replay.run(full_speed, given.machine, demand).degrees
    return :none_passes(readings.max() else panic("there's a reading for each second"))
  }

  own = replay.run(given.curves, given.machine, demand).speeds
  rival = replay.run(plan.curves(given), given.machine, demand).speeds
  if passes(given.curves, given, demand) and is_as_quiet(own, rival) { return :already_as_quiet }
  :found(plan)
}

// The two days are equally long, so their totals compare as their exact averages do.
fn is_as_quiet(own: [Percent], rival: [Percent]) -> Bool {
  require own.size == rival.size > 0

  fastest = rival.max() else panic("there's a speed for each second")
  own.all(speed => speed <= fastest) and own.sum(it => Int(it)) <= rival.sum(it => Int(it))
}
