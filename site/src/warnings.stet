// What the owner has to be told about his table, wherever he meets it.
import widgets/toasts
import ./report { Report }
import ./results
import ./words

fn heat_warning(summary: Report) -> Text? {
  if summary.throttled_seconds > 0 {
    "Too hot: the chip sits at 100 °C and slows itself down for "
      + "{words.time_spent(summary.throttled_seconds)}. It needs more cooling."
  } else if summary.above_ceiling_seconds > 0 {
    "For {words.time_spent(summary.above_ceiling_seconds)} the chip is above your ceiling of "
      + "{summary.ceiling} °C."
  } else {
    none
  }
}

// The CSV has no place for a warning, so it's given as a notice.
pub fn warn_if_too_hot(summary: Report) {
  claim if summary.throttled_seconds > 0 { toasts.show(kind: :warning) called }
  claim if summary.above_ceiling_seconds > 0 { toasts.show(kind: :warning) called }

  if heat_warning(summary) is some(warning) { toasts.show(warning, kind: :warning) }
}

pub view Warnings() {
  live summary = results.summary

  if heat_warning(@summary) is some(warning) { <p class="alert danger">{warning}</p> }
  if @summary.stalled_seconds > 0 {
    <p class="alert warning">
      "For {words.time_spent(@summary.stalled_seconds)} the fan is asked for less than its stall "
      "speed, and may twitch or hum."
    </p>
  }
}
