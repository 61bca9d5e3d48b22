// The whole day at a glance, over the hours that set its workload.
import icons { Icon }
import ./editor
import ./player
import ./presses
import ./results
import ./timeline
import ./words
import ./workload { Load, day_hours, day_seconds }

table next_load(load: Load) -> Load {
  :idle   => :office
  :office => :gaming
  :gaming => :idle
}

pub view DayChart() {
  live loud_y = 100 - editor.settled.loud

  <div class="day">
    <div class="lanes">
      <Lane label="Temperature through the day" unit="°">
        <polygon id="day-degrees" class="heat" points={timeline.ribbon(results.trace.degrees)}/>
      </Lane>
      <Lane label="Fan speed through the day" unit="%">
        <path id="day-reversals" d={timeline.reversal_marks(results.summary.reversals)}/>
        <line class="loud-line" x1="0" x2={day_seconds} y1={@loud_y} y2={@loud_y}/>
        <polygon id="day-speeds" class="speed" points={timeline.ribbon(results.trace.speeds)}/>
      </Lane>
      <Scrubber/>
    </div>
    <Hours/>
  </div>
}

view Lane(label: Str, unit: Str, children: view()) {
  <div class="plot">
    <svg viewBox="0 0 {day_seconds} 100" preserveAspectRatio="none" role="img" aria-label={label}>
      for x in 0..=day_seconds by day_seconds / day_hours {
        <line class="grid-line" x1={x} x2={x} y1="0" y2="100"/>
      }
      children()
    </svg>
    <span class="title" aria-hidden="true">{label}</span>
    for level in [0, 50, 100] {
      <span class="y-label" style.bottom="{level}%">"{level}{unit}"</span>
    }
  </div>
}

// An unseen slider lies over the lanes, so that the pointer and the keys both move the playhead.
// A finger doesn't give it the focus, and so wouldn't take a field's waiting text.
view Scrubber() {
  <input
    type="range"
    aria-label="Time of day"
    aria-valuetext={words.clock_time(player.second)}
    min="0"
    max={day_seconds / 60 - 1}
    value={player.second / 60}
    on.pointerdown={if event.touch { presses.take_text_and_drop_click() }}
    on.input={player.seek(value * 60)}
  />
  <div class="marker" style.left="{F64(player.second) * 100.0 / F64(day_seconds)}%"></div>
}

view Hours() {
  <div class="hours" role="group" aria-label="The day's workload">
    for hour, load in editor.settled.day key hour {
      <button
        class="plain {load.name}"
        aria-label="{hour.zero_pad(2)}:00, {load.label}"
        on.click={editor.change(it => it.day[hour] = next_load(it.day[hour]))}
      >
        <LoadIcon load={load}/>
        "{hour.zero_pad(2)}"
      </button>
    }
  </div>
}

view LoadIcon(load: Load) {
  match load {
    :idle => <Icon name={icons.moon}/>
    :office => <Icon name={icons.briefcase}/>
    :gaming => <Icon name={icons.gamepad_2}/>
  }
}
