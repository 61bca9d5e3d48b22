// Runs a workload through the heat model, with the controller following its table.
import ./controller { gap_at, turning_speed }
import ./curves { Curves, Percent, coolest, hottest }
import ./heat { Heat, Machine, Reading }

// One second: what the sensor read, and how fast the fan then turned.
pub data Sample { degrees: Reading, speed: Percent }

// A sample for each second. As a list of records, a day's worth would make dragging stutter.
pub data Trace { degrees: List<Reading>, speeds: List<Percent> } where degrees.size == speeds.size

pub fn Trace.at(self, second: Int) -> Sample {
  Sample { degrees: @degrees[second], speed: @speeds[second] }
}

pub fn run(curves: Curves, machine: Machine, demand: [Percent]) -> Trace {
  claim result.speeds.size == demand.size
  claim every speed in result.speeds { speed == 0 or speed >= curves.stall }

  // The whole day is replayed at each step of a drag, so each degree is looked up only once.
  gaps = List.filled_by(hottest + 1, degrees => gap_at(curves, max(degrees, coolest)))
  var readings = List.filled(demand.size, Reading(0)), speeds = List.filled(demand.size, Percent(0))
  var heat = Heat(machine), asked: Percent = 0
  for second, power in demand {
    degrees = heat.reading()
    asked = gaps[degrees].next_speed(asked)
    speed = turning_speed(asked, curves.stall)
    readings[second] = degrees
    speeds[second] = speed
    heat.step(machine, power, speed)
  }

  Trace { degrees: readings, speeds }
}
