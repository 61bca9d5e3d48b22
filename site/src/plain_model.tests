// A second working of the day's figures, from README.md's description. It shares only the workload
// with the page, so keep it apart from the code that it checks.
import ./curves { Point }
import ./setup { Setup }
import ./workload

pub data Figures {
  peak: Int = 0,
  loud: Int = 0,
  off: Int = 0,
  throttled: Int = 0,
  reversals: Int = 0,
}

fn speed_on(points: [Point], degrees: Int) -> Int {
  var speed: Int = points[0].percent
  for i in 1..points.size {
    run = points[i].degrees - points[i - 1].degrees
    done = (degrees - points[i - 1].degrees).clamp(0, run)
    speed += (points[i].percent - points[i - 1].percent) * done / run
  }

  speed
}

pub fn figures(given: Setup) -> Figures {
  rising = given.curves.rows.map(row => row.rising)
  falling = given.curves.rows.map(row => row.falling)
  (room, cooler) = (F64(given.machine.room), given.machine.cooler)
  var chip = room, sink = room, asked = 0, speeds = List<Int>(), peak = 0, throttled = 0
  for power in workload.demand(given.day) {
    degrees = chip.round().to_int() else panic("the chip's temperature is a number")
    asked = min(max(asked, speed_on(rising, degrees)), speed_on(falling, degrees))
    speed = if asked >= given.curves.stall { asked } else { 0 }
    speeds.push(speed)
    peak = max(peak, degrees)
    if degrees >= 100 { throttled += 1 }
    shed = (cooler.still + cooler.blown * F64(speed) / 100.0) * (sink - room)
    gained = (chip - sink) / 32.0 * F64(given.machine.watts)
    chip = min(100.0, 0.6 * chip + 0.4 * (sink + 0.32 * F64(power)))
    sink += (gained - shed) / cooler.capacity
  }

  Figures {
    peak,
    throttled,
    loud: speeds.count(speed => speed >= given.loud),
    off: speeds.count(speed => speed == 0),
    reversals: count_reversals(speeds),
  }
}

fn count_reversals(speeds: [Int]) -> Int {
  var low = speeds[0], high = speeds[0], turns = 0, last_turn = -1000, quick = 0
  for second, speed in speeds {
    (low, high) = (min(low, speed), max(high, speed))
    moved_back = if turns % 2 == 0 { speed - low } else { high - speed }
    if moved_back < 5 { continue }
    if second - last_turn <= 60 { quick += 1 }
    (low, high, turns, last_turn) = (speed, speed, turns + 1, second)
  }

  quick
}
