// Made-up work for the chip: stretches of rest with bursts between them, a second at a time.
import json { Json }
import random
import ./curves { Percent }

pub const hour_seconds = 3600
pub const day_hours = 24
pub const day_seconds = day_hours * hour_seconds

pub table Load | label: Str {
  idle         | "Idle"
  office       | "Office"
  gaming       | "Gaming"
}

pub Load is Json

// The load for each hour, from midnight.
pub type Day = List<Load> where it.size == day_hours

pub fn usual_day() -> Day { List.filled_by(day_hours, usual_load) }

table usual_load(hour: Int) -> Load {
  9..=11 or 13..=16 => :office
  19..=21           => :gaming
  else              => :idle
}

// The least and the most that a stretch of work uses of the chip's power, and that it lasts.
data Stretch { power: (Percent, Percent), seconds: (Size, Size) }

table stretch(load: Load, is_burst: Bool) -> Stretch {
  :idle   | false => Stretch { power: (6, 9), seconds: (20, 150) }
  :idle   | true  => Stretch { power: (12, 26), seconds: (1, 4) }
  :office | false => Stretch { power: (16, 24), seconds: (4, 20) }
  :office | true  => Stretch { power: (35, 62), seconds: (2, 7) }
  :gaming | false => Stretch { power: (62, 78), seconds: (4, 18) }
  :gaming | true  => Stretch { power: (82, 100), seconds: (5, 30) }
}

// The share of its full power that the chip wants in each second of the day.
pub fn demand(day: Day) -> List<Percent> {
  claim result.size == day_seconds

  var powers = List<Percent>()
  for hour, load in day { powers.extend(hour_of(load, hour)) }
  powers
}

// Each hour has a fixed seed, so two curves are always judged on the very same work.
fn hour_of(load: Load, hour: Size) -> List<Percent> {
  var dice = random.new(u64(hour))
  var powers = List<Percent>(), is_burst = false
  while powers.size < hour_seconds {
    Stretch { power, seconds } = stretch(load, is_burst)
    length = seconds.0 + dice.below(seconds.1 - seconds.0 + 1)
    powers.grow_by(length, power.0 + dice.below(power.1 - power.0 + 1))
    is_burst = not is_burst
  }

  powers.truncate(hour_seconds)
  powers
}
