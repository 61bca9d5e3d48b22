// The replayed day.
import ./day_chart { DayChart }

pub view ReplayPanel() {
  <section class="panel full" aria-label="Replay">
    <DayChart/>
    <p class="hint">
      "Pink marks the times with quick reversals. "
      "Press an hour to switch it between idle, office and gaming."
    </p>
  </section>
}
