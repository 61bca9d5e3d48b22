// What the owner has to be told about his table, wherever he meets it.
import widgets/toasts
import ./report { Report }
import ./results
import ./words

fn too_hot(summary: Report) -> Text {
  "Too hot: the chip sits at 100 °C and slows itself down for "
    + "{words.time_spent(summary.throttled_seconds)}. It needs more cooling."
}

// The CSV has no place for a warning, so it's given as a notice.
pub fn warn_if_too_hot(summary: Report) {
  claim if summary.throttled_seconds > 0 { toasts.show(kind: :warning) called }

  if summary.throttled_seconds > 0 { toasts.show(too_hot(summary), kind: :warning) }
}

pub view Warnings() {
  live summary = results.summary

  if @summary.throttled_seconds > 0 { <p class="alert danger">{too_hot(@summary)}</p> }
  if @summary.stalled_seconds > 0 {
    <p class="alert warning">
      "For {words.time_spent(@summary.stalled_seconds)} the fan is asked for less than its stall "
      "speed, and may twitch or hum."
    </p>
  }
}
