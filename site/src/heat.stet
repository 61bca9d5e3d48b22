// A small chip that heats in seconds, on a heavy heatsink that takes minutes. The sensor is in the
// chip and the fan cools the heatsink, which is why a fan can chase bursts that it can't cool.
import json { Json }
import ./curves { Percent, hottest }
import ./ranges { Within }

// How far above its heatsink a chip settles at full power, and how quickly.
const full_power_rise = 32.0
const chip_seconds = 2.5

pub type Watts = Within<10, 400>
pub type RoomDegrees = Within<5, 45>

// A heatsink sheds `still` watts for each degree above the room with its fan off, and `blown` more
// at full speed. It takes `capacity` joules to warm it by a degree.
pub table Cooler | label: Str   | still: F64 | blown: F64 | capacity: F64 {
  compact        | "Compact"    | 0.4        | 2.2        | 200.0
  tower          | "Tower"      | 0.6        | 3.4        | 400.0
  twin_tower     | "Twin tower" | 1.0        | 5.5        | 750.0
}

pub Cooler is Json

pub data Machine is Json { watts: Watts = 105, cooler: Cooler = :tower, room: RoomDegrees = 22 }

// What the sensor reports, in whole degrees.
pub type Reading = Int where 0 <= it <= hottest

pub type Heat { chip: F64, sink: F64 }

// A computer that has just been switched on.
pub fn Heat.new(machine: Machine) -> Heat {
  Heat { chip: F64(machine.room), sink: F64(machine.room) }
}

pub fn Heat.reading(self) -> Reading { (@chip + 0.5).to_int_clamped(0, hottest) }

// Lets a second pass. A chip at its hottest slows itself down, and so gets no hotter.
pub fn Heat.step(edit self, machine: Machine, power: Percent, fan: Percent) {
  rise = @chip - @sink
  watts_in = F64(machine.watts) * rise / full_power_rise
  cooling = machine.cooler.still + machine.cooler.blown * F64(fan) / 100.0
  watts_out = cooling * (@sink - F64(machine.room))
  settled_rise = full_power_rise * F64(power) / 100.0
  @chip = min(@chip + (settled_rise - rise) / chip_seconds, F64(hottest))
  @sink += (watts_in - watts_out) / machine.cooler.capacity
}
