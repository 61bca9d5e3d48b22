// A few minutes of the day, a second at a time.
import ./editor
import ./player
import ./results
import ./timeline
import ./words

// A day is a whole number of these.
const window_seconds = 180

live start = player.second - player.second % window_seconds
live degrees = in_window(results.trace.degrees, @start)
live speeds = in_window(results.trace.speeds, @start)
live factory_speeds = in_window(results.factory_trace.speeds, @start)

// Degrees and percentages both run up to 100, so they share an axis.
live axis = timeline.axis_for(@degrees + @speeds + @factory_speeds)

fn in_window(values: [Int], from: Int) -> List<Int> { values[from..from + window_seconds] }

pub view CloseUp() {
  <div class="close-up">
    <div class="row hint">
      <h2>"Three minutes, close up"</h2>
      <span><span class="swatch heat"></span>"Temperature, °C"</span>
      <span><span class="swatch speed"></span>"Fan, %"</span>
      if not results.is_factory {
        <span><span class="swatch factory"></span>"Factory's fan, %"</span>
      }
    </div>
    <div class="plot">
      <Lines/>
      for height in [0, 50, 100] {
        level = @axis.low + (@axis.high - @axis.low) * height / 100
        <span class="y-label heat" style.bottom="{height}%">"{level} °C"</span>
        <span class="y-label speed" style.bottom="{height}%">"{level}%"</span>
      }
      for x in 0..window_seconds by 60 {
        <span class="x-label" style.left="{F64(x) * 100.0 / F64(window_seconds)}%">
          {words.clock_time(@start + x)}
        </span>
      }
    </div>
  </div>
}

view Lines() {
  live top = 100 - @axis.high
  live bottom = 100 - @axis.low
  live loud_y = 100 - editor.settled.loud
  live now_x = player.second - @start

  <svg
    viewBox="0 {@top} {window_seconds} {@bottom - @top}"
    preserveAspectRatio="none"
    role="img"
    aria-label="Temperature and fan speed from {words.clock_time(@start)}"
  >
    for x in 0..=window_seconds by 15 {
      <line class="grid-line" x1={x} x2={x} y1={@top} y2={@bottom}/>
    }
    if @top <= @loud_y <= @bottom {
      <line class="loud-line" x1="0" x2={window_seconds} y1={@loud_y} y2={@loud_y}/>
    }
    if not results.is_factory {
      <polyline class="factory" points={timeline.line(@factory_speeds)}/>
    }
    <polyline class="heat" points={timeline.line(@degrees)}/>
    <polyline class="speed" points={timeline.line(@speeds)}/>
    <line class="playhead" x1={@now_x} x2={@now_x} y1={@top} y2={@bottom}/>
  </svg>
}
