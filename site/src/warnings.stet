// What the owner has to be told about his table, wherever he meets it.
import widgets/toasts
import ./report { Report }
import ./results
import ./words

fn heat_warning(summary: Report) -> Text? {
  if summary.throttled_seconds > 0 {
    "Too hot: the chip sits at 100 °C and slows itself down for "
      + "{words.time_spent(summary.throttled_seconds)}. It needs more cooling."
  } else if summary.above_ceiling_seconds > 0 {
    "For {words.time_spent(summary.above_ceiling_seconds)} the chip is above your ceiling of "
      + "{summary.ceiling} °C."
  } else {
    none
  }
}

// The CSV has no place for a warning, so it's given as a notice.
pub fn warn_if_too_hot(summary: Report) {
  claim if summary.throttled_seconds > 0 { toasts.show(kind: :warning) called }
  claim if summary.above_ceiling_seconds > 0 { toasts.show(kind: :warning) called }

  if heat_warning(summary) is some(warning) { toasts.show(warning, kind: :warning) }
}

// Tells of a table that the page chose, and owns up to any more noise or a missing tick.
pub fn announce_table(notice: Str, loud_seconds_before: Int, summary: Report) {
  claim if summary.headline() != :calm { toasts.show(kind: :warning) called }

  var drawbacks = ""
  (from, to) = (words.time_spent(loud_seconds_before), words.time_spent(summary.loud_seconds))
  if summary.loud_seconds > loud_seconds_before and to != from {
    drawbacks += " Time spent loud rose from {from.lower_ascii()} to {to}."
  }

  if summary.headline() != :calm { drawbacks += " {words.headline(summary)}." }
  toasts.show("{notice}{drawbacks}", kind: if drawbacks.is_empty() { :success } else { :warning })
}

pub view Warnings() {
  live summary = results.summary

  if heat_warning(@summary) is some(warning) { <p class="alert danger">{warning}</p> }
  if @summary.stalled_seconds > 0 {
    <p class="alert warning">
      "For {words.time_spent(@summary.stalled_seconds)} the fan is asked for less than its stall "
      "speed, and may twitch or hum."
    </p>
  }
}
