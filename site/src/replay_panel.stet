// The replayed day, and the controls that play it.
import icons { Icon }
import ./close_up { CloseUp }
import ./day_chart { DayChart }
import ./editor
import ./fan { Fan }
import ./player { Pace }
import ./sound { ListenButton }
import ./words
import ./workload { hour_seconds }

pub view ReplayPanel() {
  <section class="panel full" aria-label="Replay">
    <div id="player" class="player">
      <div class="stack"><Readout/><Controls/></div>
      <CloseUp/>
    </div>
    <DayChart/>
    <p class="hint">
      "Pink marks the times with quick reversals. Press anywhere in the day to look closer. "
      "Press an hour below it to switch between idle, office and gaming."
    </p>
  </section>
}

view Readout() {
  live load = editor.settled.day[player.second / hour_seconds]

  <div class="readout">
    <Fan/>
    <div id="now">
      <p class="muted">
        "{words.clock_time(player.second)}:{(player.second % 60).zero_pad(2)} {@load.label}"
      </p>
      <p class="reading heat">"{player.sample.degrees} °C"</p>
      <p class="reading speed">
        if player.sample.speed == 0 { "Off" } else { "{player.sample.speed}%" }
      </p>
    </div>
  </div>
}

view Controls() {
  <div class="controls">
    <button on.click={if player.is_playing { player.pause() } else { player.play() }}>
      if player.is_playing {
        <Icon name={icons.pause}/>"Pause"
      } else {
        <Icon name={icons.play}/>"Play"
      }
    </button>
    <ListenButton/>
    <div class="segmented" role="group" aria-label="Pace">
      for pace in Pace.all {
        <button aria-pressed={player.pace == pace} on.click={player.set_pace(pace)}>
          {pace.label}
        </button>
      }
    </div>
  </div>
}
