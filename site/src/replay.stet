// Runs a workload through the heat model, with the controller following its table.
import ./controller { gap_at, turning_speed }
import ./curves { Curves, Percent, coolest, hottest }
import ./heat { Heat, Machine, Reading }

// One second: what the sensor read, and how fast the fan then turned.
pub data Sample { degrees: Reading, speed: Percent }

pub fn run(curves: Curves, machine: Machine, demand: [Percent]) -> List<Sample> {
  claim result.size == demand.size
  claim every sample in result { sample.speed == 0 or sample.speed >= curves.stall }

  // The whole day is replayed at each step of a drag, so each degree is looked up only once.
  gaps = List.filled_by(hottest + 1, degrees => gap_at(curves, max(degrees, coolest)))
  var samples = List<Sample>(), heat = Heat(machine), asked: Percent = 0
  for power in demand {
    degrees = heat.reading()
    asked = gaps[degrees].next_speed(asked)
    speed = turning_speed(asked, curves.stall)
    samples.push(Sample { degrees, speed })
    heat.step(machine, power, speed)
  }

  samples
}
