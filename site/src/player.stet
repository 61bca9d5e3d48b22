// The moment of the day that's being watched.
import ./results
import ./workload { day_seconds, hour_seconds }

const last_second = day_seconds - 1

// The page opens in an office hour, so that the factory's fan is seen to hunt. The 45 seconds keep
// the playhead clear of the close-up's left edge.
const opening_second = 10 * hour_seconds + 45

// The replay moves on by `stride` seconds at each `tick`.
pub table Pace | label: Str | tick: Duration | stride: Int {
  real         | "1×"       | 1s             | 1
  brisk        | "10×"      | 100ms          | 1
  whole_day    | "1800×"    | 500ms          | 900
}

pub var second = opening_second
pub var is_playing = false
pub var pace = Pace.real
pub live sample = results.trace.at(@second)

task advance {
  run while @is_playing
  restart on @pace

  while @second < last_second {
    await sleep(@pace.tick)
    @second = min(@second + @pace.stride, last_second)
  }

  @is_playing = false
}

pub fn play() {
  if @second == last_second { @second = 0 }
  @is_playing = true
}

pub fn pause() { @is_playing = false }

pub fn seek(to: Int) { @second = to }

pub fn set_pace(chosen: Pace) { @pace = chosen }
