// Runs a workload through the heat model, with the controller following its table.
import ./controller { asked_speed, falling_never_asks_for_less, gap_at, turning_speed }
import ./curves { Curves, Percent, Side, coolest, hottest }
import ./heat { Heat, Machine, Reading }

// One second: what the sensor read, and how fast the fan then turned.
pub data Sample { degrees: Reading, speed: Percent }

// A sample for each second. As a list of records, a day's worth would make dragging stutter.
pub data Trace {
  degrees: List<Reading>,
  speeds: List<Percent>,
  // How long the controller asked for more than off, but less than the stall speed.
  stalled_seconds: Int,
} where degrees.size == speeds.size

pub fn Trace.at(self, second: Int) -> Sample {
  Sample { degrees: @degrees[second], speed: @speeds[second] }
}

// No point is below `coolest`, and a curve is level before its first point.
spec fn speed_at(curves: Curves, side: Side, reading: Reading) -> Percent {
  asked_speed(curves, side, max(reading, coolest))
}

// What the controller asks for once it has seen these readings. It starts with the fan off.
spec fn asked_after(curves: Curves, readings: [Reading]) -> Percent {
  claim if readings.last() is some(reading) {
    speed_at(curves, :rising, reading) <= result <= speed_at(curves, :falling, reading)
  }

  latest = readings.last() else return 0
  held = asked_after(curves, readings[..readings.size - 1])
  (least, most) = (speed_at(curves, :rising, latest), speed_at(curves, :falling, latest))
  proof falling_never_asks_for_less(curves, max(latest, coolest))
  if held < least { least } else if held > most { most } else { held }
}

// The computer after some seconds of this work, with its fan at these speeds.
spec fn heat_after(machine: Machine, demand: [Percent], speeds: [Percent]) -> Heat {
  require speeds.size <= demand.size

  speed = speeds.last() else return Heat(machine)
  second = speeds.size - 1
  stepped(heat_after(machine, demand, speeds[..second]), machine, demand[second], speed)
}

fn stepped(take heat: Heat, machine: Machine, power: Percent, speed: Percent) -> Heat {
  heat.step(machine, power, speed)
  heat
}

pub fn run(curves: Curves, machine: Machine, demand: [Percent]) -> Trace {
  claim never panics
  claim result.speeds.size == demand.size
  claim every speed in result.speeds { speed == 0 or speed >= curves.stall }
  claim every second, speed in result.speeds {
    asked = asked_after(curves, result.degrees[..second + 1])
    speed == if asked >= curves.stall { asked } else { 0 }
  }

  claim result.stalled_seconds == range_list(0, demand.size).count(second => {
    0 < asked_after(curves, result.degrees[..second + 1]) < curves.stall
  })

  claim every second, reading in result.degrees {
    reading == heat_after(machine, demand, result.speeds[..second]).reading()
  }

  // Whatever came before, a hot chip is never short of fan, and a cool one never gets too much.
  claim every second, speed in result.speeds {
    least = speed_at(curves, :rising, result.degrees[second])
    (speed >= least or least < curves.stall)
      and speed <= speed_at(curves, :falling, result.degrees[second])
  }

  // The whole day is replayed at each step of a drag, so each degree is looked up only once.
  gaps = List.filled_by(hottest + 1, degrees => gap_at(curves, max(degrees, coolest)))
  var readings = List.filled(demand.size, Reading(0)), speeds = List.filled(demand.size, Percent(0))
  var heat = Heat(machine), asked: Percent = 0, stalled_seconds = 0
  for second, power in demand {
    invariant asked == asked_after(curves, readings[..second])
    invariant every past in 0..second {
      speeds[past] == turning_speed(asked_after(curves, readings[..past + 1]), curves.stall)
    }

    invariant stalled_seconds == range_list(0, second)
      .count(past => { 0 < asked_after(curves, readings[..past + 1]) < curves.stall })

    invariant identical(heat, heat_after(machine, demand, speeds[..second]))
    invariant every past in 0..second {
      readings[past] == heat_after(machine, demand, speeds[..past]).reading()
    }

    degrees = heat.reading()
    asked = gaps[degrees].next_speed(asked)
    speed = turning_speed(asked, curves.stall)
    if 0 < asked < curves.stall { stalled_seconds += 1 }
    spec earlier_readings = readings
    spec earlier_speeds = speeds
    readings[second] = degrees
    speeds[second] = speed
    prove every past in 0..=second { readings[..past] == earlier_readings[..past] }
    prove every past in 0..=second { speeds[..past] == earlier_speeds[..past] }
    heat.step(machine, power, speed)
  }

  Trace { degrees: readings, speeds, stalled_seconds }
}
