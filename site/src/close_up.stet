// A few minutes of the day, a second at a time.
import ./editor
import ./player
import ./results
import ./timeline
import ./words

// A day is a whole number of these.
const window_seconds = 180

pub view CloseUp() {
  live start = player.second - player.second % window_seconds
  live loud_y = 100 - editor.current.loud

  fn points(values: [Int]) -> Text { timeline.line(values[@start..@start + window_seconds]) }

  <div class="close-up">
    <div class="row hint">
      <h2>"Three minutes, close up"</h2>
      <span><span class="swatch heat"></span>"Temperature, °C"</span>
      <span><span class="swatch speed"></span>"Fan, %"</span>
      <span class.unused={results.is_factory}>
        <span class="swatch factory"></span>"Factory's fan, %"
      </span>
    </div>
    <div class="plot">
      <svg
        viewBox="0 0 {window_seconds} 100"
        preserveAspectRatio="none"
        role="img"
        aria-label="Temperature and fan speed from {words.clock_time(@start)}"
      >
        for x in 0..=window_seconds by 15 {
          <line class="grid-line" x1={x} x2={x} y1="0" y2="100"/>
        }
        <line class="loud-line" x1="0" x2={window_seconds} y1={@loud_y} y2={@loud_y}/>
        if not results.is_factory {
          <polyline class="factory" points={points(results.factory_trace.speeds)}/>
        }
        <polyline class="heat" points={points(results.trace.degrees)}/>
        <polyline class="speed" points={points(results.trace.speeds)}/>
        <line
          class="playhead"
          x1={player.second - @start}
          x2={player.second - @start}
          y1="0"
          y2="100"
        />
      </svg>
      for level in [0, 50, 100] {
        <span class="y-label" style.bottom="{level}%">"{level}"</span>
      }
      for x in 0..window_seconds by 60 {
        <span class="x-label" style.left="{F64(x) * 100.0 / F64(window_seconds)}%">
          {words.clock_time(@start + x)}
        </span>
      }
    </div>
  </div>
}
