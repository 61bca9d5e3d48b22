// A second working of the day's figures and bands, from README.md's description. It shares only the
// workload and some types with the page, so keep it apart from the code that it checks.
import ./curves { Curves, Degrees, Percent, Point }
import ./hunting { Band }
import ./quieting { Outcome, Plan }
import ./report { Trouble }
import ./samples { curves_of, row }
import ./setup { Setup }
import ./workload { Load }

pub data Figures {
  peak: Int = 0,
  loud: Int = 0,
  off: Int = 0,
  throttled: Int = 0,
  reversals: Int = 0,
}

fn speed_on(points: [Point], degrees: Int) -> Int {
  var speed: Int = points[0].percent
  for i in 1..points.size {
    run = points[i].degrees - points[i - 1].degrees
    done = (degrees - points[i - 1].degrees).clamp(0, run)
    speed += (points[i].percent - points[i - 1].percent) * done / run
  }

  speed
}

// Each second's reading, what the controller then asked for, and how fast the fan turned.
data Replayed { readings: List<Int>, requests: List<Int>, speeds: List<Int> }

fn replayed(given: Setup) -> Replayed { replayed_on(given, workload.demand(given.day)) }

fn replayed_on(given: Setup, demand: [Percent]) -> Replayed {
  rising = given.curves.rows.map(row => row.rising)
  falling = given.curves.rows.map(row => row.falling)
  (room, cooler) = (F64(given.machine.room), given.machine.cooler)
  var chip = room, sink = room, asked = 0
  var readings = List<Int>(), requests = List<Int>(), speeds = List<Int>()
  for power in demand {
    degrees = chip.round().to_int() else panic("the chip's temperature is a number")
    asked = min(max(asked, speed_on(rising, degrees)), speed_on(falling, degrees))
    speed = if asked >= given.curves.stall { asked } else { 0 }
    readings.push(degrees)
    requests.push(asked)
    speeds.push(speed)
    shed = (cooler.still + cooler.blown * F64(speed) / 100.0) * (sink - room)
    gained = (chip - sink) / 32.0 * F64(given.machine.watts)
    chip = min(100.0, 0.6 * chip + 0.4 * (sink + 0.32 * F64(power)))
    sink += (gained - shed) / cooler.capacity
  }

  Replayed { readings, requests, speeds }
}

pub fn figures(given: Setup) -> Figures {
  Replayed { readings, speeds, .. } = replayed(given)
  Figures {
    peak: readings.max() else panic("a day isn't empty"),
    throttled: readings.count(degrees => degrees >= 100),
    loud: speeds.count(speed => speed >= given.loud),
    off: speeds.count(speed => speed == 0),
    reversals: quick_swings(readings, speeds).size,
  }
}

pub fn seconds_above_ceiling(given: Setup) -> Int {
  replayed(given).readings.count(degrees => degrees > given.ceiling)
}

pub fn stalled_seconds(given: Setup) -> Int {
  replayed(given).requests.count(asked => 0 < asked < given.curves.stall)
}

// The day's starts, and the most in one hour of the clock.
pub fn starts(given: Setup) -> (Int, Int) { starts_in(replayed(given)) }

fn starts_in(day: Replayed) -> (Int, Int) {
  var all = 0, this_hour = 0, most = 0, was_stopped = false
  for second, speed in day.speeds {
    if second % 3600 == 0 { this_hour = 0 }
    if was_stopped and speed != 0 { (all, this_hour) = (all + 1, this_hour + 1) }
    most = max(most, this_hour)
    was_stopped = speed == 0
  }

  (all, most)
}

fn turning_seconds(speeds: [Int]) -> List<Int> {
  var low = speeds[0], high = speeds[0], turns = List<Int>()
  for second, speed in speeds {
    (low, high) = (min(low, speed), max(high, speed))
    moved_back = if turns.size % 2 == 0 { speed - low } else { high - speed }
    if moved_back < 5 { continue }
    turns.push(second)
    (low, high) = (speed, speed)
  }

  turns
}

// The day's first rise doesn't reverse anything.
pub fn reversals_at_any_pace(given: Setup) -> Int {
  max(turning_seconds(replayed(given).speeds).size, 1) - 1
}

data Swing { second: Int, points: Int, coolest: Int, hottest: Int }

fn quick_swings(readings: [Int], speeds: [Int]) -> List<Swing> {
  var last_turn = 0, from = 0, quick = List<Swing>()
  for i, second in turning_seconds(speeds) {
    stretch = speeds[last_turn..second]
    furthest = if i % 2 == 0 { stretch.min() } else { stretch.max() }
    to = last_turn + (stretch.find_where(speed => furthest == speed) else panic("turns are apart"))
    if i > 0 and second - last_turn <= 60 {
      quick.push(Swing {
        second,
        points: (speeds[to] - speeds[from]).abs(),
        coolest: min(readings[from], readings[to]),
        hottest: max(readings[from], readings[to]),
      })
    }

    (last_turn, from) = (second, to)
  }

  quick
}

pub fn troubles(given: Setup) -> List<Trouble> { troubles_in(replayed(given), given.day) }

fn troubles_in(day: Replayed, loads: [Load]) -> List<Trouble> {
  swings = quick_swings(day.readings, day.speeds)
  var found = List<Trouble>(), low = 0
  for degrees in 0..=101 {
    if swings.count(it => it.coolest <= degrees <= it.hottest) >= 10 { continue }
    if low < degrees {
      found.push(trouble_in(Band { low, high: degrees - 1 }, swings, loads))
    }

    low = degrees + 1
  }

  found
}

fn trouble_in(band: Band, swings: [Swing], day: [Load]) -> Trouble {
  inside = swings.filter(it => not (it.hottest < band.low or it.coolest > band.high))
  var load = Load.idle, typical = List<Swing>()
  for candidate in Load.all {
    own = inside.filter(it => day[it.second / 3600] == candidate)
    if own.size > typical.size { (load, typical) = (candidate, own) }
  }

  var waits = List<Int>()
  for i in 1..typical.size { waits.push(typical[i].second - typical[i - 1].second) }
  middle = typical.size / 2
  Trouble {
    band,
    reversals: inside.size,
    load,
    swing_seconds: waits.sorted()[waits.size / 2],
    swing_points: typical.sorted_by(it => it.points)[middle].points,
    example: typical[middle].second,
  }
}

pub fn headline(given: Setup) -> Text {
  peak = figures(given).peak
  if peak >= 100 { return "The chip overheats" }
  if peak > given.ceiling { return "The chip goes above your ceiling" }
  match troubles(given).size {
    0 if starts(given).1 >= 6 => "The fan keeps starting and stopping"
    0 => "The fan doesn't hunt"
    1 => "The fan hunts in 1 band"
    bands => "The fan hunts in {bands} bands"
  }
}

fn passes(given: Setup, demand: [Percent]) -> Bool {
  day = replayed_on(given, demand)
  day.readings.all(degrees => degrees <= given.ceiling)
    and day.requests == day.speeds
    and starts_in(day).1 < 6
    and troubles_in(day, given.day).is_empty()
}

fn with_plan(given: Setup, plan: Plan) -> Setup {
  c = given.ceiling
  var points: List<(Degrees, Percent)> = [
    (c - 15, plan.resting),
    (c - 5, plan.busy),
    (c, plan.busy),
    (c + 5, 100),
  ]
  if given.curves.limit == 3 { points.remove_range(1, 2) }
  if given.curves.limit == 2 { points.remove_range(0, 2) }
  var curves = curves_of(points.map(it => row(it, (it.0 - plan.gap, it.1))))
  curves.set_stall(given.curves.stall)
  Setup { ..given, curves }
}

pub fn search(given: Setup, demand: [Percent]) -> Outcome {
  var speeds: List<Percent> = [given.curves.stall, given.loud - 1]
  for fives in 0..=20 { speeds.push(fives * 5) }
  speeds.retain(speed => not (0 < speed < given.curves.stall))

  var plans = List<Plan>()
  for gap in [10, 15, 20] {
    for resting in speeds {
      for busy in speeds { plans.push(Plan { resting, busy, gap }) }
    }
  }

  plans.retain(it => it.resting == it.busy or (it.resting < it.busy and given.curves.limit > 2))
  plans.sort_by(it => (it.busy, it.resting, it.gap))
  best = plans.first_where(it => passes(with_plan(given, it), demand)) else {
    flat_out = curves_of([row((20, 100), (20, 100)), row((99, 100), (99, 100))])
    peak = replayed_on(Setup { ..given, curves: flat_out }, demand).readings.max()
    return :none_passes(peak else panic("a day isn't empty"))
  }

  (own, rival) = (noise(given, demand), noise(with_plan(given, best), demand))
  if passes(given, demand) and own.0 <= rival.0 and own.1 <= rival.1 { return :already_as_quiet }
  :found(best)
}

// The fastest speed, and the average.
fn noise(given: Setup, demand: [Percent]) -> (Int, F64) {
  speeds = replayed_on(given, demand).speeds
  (speeds.max() else panic("a day isn't empty"), F64(speeds.sum()) / F64(speeds.size))
}

// The speeds that a controller with steps of 5% can be given are tried one by one.
fn to_fives(point: Point, stall: Percent) -> (Degrees, Percent) {
  var best: Percent = 0
  for speed in 5..=100 by 5 {
    if speed >= stall and (speed - point.percent).abs() < (best - point.percent).abs() {
      best = speed
    }
  }

  (point.degrees, best)
}

pub fn rounded(curves: Curves) -> Curves {
  stall = curves.stall
  var fives =
    curves_of(curves.rows.map(it => row(to_fives(it.rising, stall), to_fives(it.falling, stall))))
  fives.set_stall(stall)
  fives.set_limit(curves.limit)
  fives
}
