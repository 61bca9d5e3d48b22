// Everything that the owner can change. It's what is saved, and what Undo brings back.
import json { Json }
import ./curves { Curves }
import ./heat { Machine }
import ./presets { Preset }
import ./workload { Day, usual_day }

pub type LoudSpeed = Int where 1 <= it <= 100, "Give a whole percentage from 1 to 100."

// How hot the owner lets the chip get.
pub type Ceiling = Int where 60 <= it <= 95, "Give whole degrees from 60 to 95."

pub data Setup is Json {
  curves: Curves = Preset.factory.curves(20, 8),
  machine: Machine = Machine {},
  day: Day = usual_day(),
  loud: LoudSpeed = 60,
  ceiling: Ceiling = 90,
}
