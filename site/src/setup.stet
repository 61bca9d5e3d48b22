// Everything that the owner can change. It's what is saved, and what Undo brings back.
import json { Json }
import ./curves { Curves }
import ./heat { Machine }
import ./presets { Preset }
import ./ranges { Within }
import ./workload { Day, usual_day }

pub type LoudSpeed = Within<1, 100>

// How hot the owner lets the chip get.
pub type Ceiling = Within<60, 95>

pub data Setup is Json {
  curves: Curves = Preset.factory.curves(20, 8),
  machine: Machine = Machine {},
  day: Day = usual_day(),
  loud: LoudSpeed = 60,
  ceiling: Ceiling = 90,
}
