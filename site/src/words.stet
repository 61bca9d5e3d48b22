// How the page writes its figures.
import ./hunting { Band }
import ./report { Report }

pub fn time_spent(seconds: Int) -> Text {
  if seconds == 0 { return "None" }
  if seconds < 60 { return "{seconds} s" }
  minutes = (seconds + 30) / 60
  if minutes < 60 { "{minutes} min" } else { "{minutes / 60} h {minutes % 60} min" }
}

expect [0, 59, 89, 90].map(time_spent) == ["None", "59 s", "1 min", "2 min"]
expect [3590, 10_630].map(time_spent) == ["1 h 0 min", "2 h 57 min"]

pub fn headline(summary: Report) -> Text {
  match summary.headline() {
    :overheats => "The chip overheats"
    :above_ceiling => "The chip goes above your ceiling"
    :hunts => "The fan hunts in {summary.troubles.size.with_noun("band", "bands")}"
    :restarts => "The fan keeps starting and stopping"
    :calm => "The fan doesn't hunt"
  }
}

pub fn band_name(band: Band) -> Text {
  if band.low == band.high { "{band.low} °C" } else { "{band.low}–{band.high} °C" }
}

pub fn clock_time(second: Int) -> Text {
  "{(second / 3600).zero_pad(2)}:{(second / 60 % 60).zero_pad(2)}"
}
