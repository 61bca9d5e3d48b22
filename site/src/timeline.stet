// Turns a day of seconds into shapes that are small enough to draw.
import ./hunting { Reversal }

pub const slot_seconds = 300

pub data Span { low: Int, high: Int }

// An average would hide the very swings that matter, so each slot keeps both of its extremes.
fn span_of(values: [Int]) -> Span {
  require not values.is_empty()
  claim every value in values { result.low <= value <= result.high }
  claim values.has(result.low) and values.has(result.high)

  var low = values[0], high = values[0]
  for value in values {
    low = min(low, value)
    high = max(high, value)
  }

  Span { low, high }
}

// An axis that has room for every value, and ends on multiples of ten.
pub fn axis_for(values: [Int]) -> Span {
  span = span_of(values)
  Span { low: max(0, span.low - 3) / 10 * 10, high: min(100, span.high + 3).ceil_div(10) * 10 }
}

// SVG points that go out along each slot's highest value, and back along its lowest.
pub fn ribbon(values: [Int]) -> Text {
  var top = List<Text>(), bottom = List<Text>()
  for start in 0..values.size by slot_seconds {
    end = min(start + slot_seconds, values.size)
    span = span_of(values[start..end])
    top.push("{start},{100 - span.high} {end},{100 - span.high}")
    bottom.push("{end},{100 - span.low} {start},{100 - span.low}")
  }

  (top + bottom.reversed()).join(" ")
}

// SVG points, one for each second.
pub fn line(values: [Int]) -> Text {
  List.filled_by(values.size, second => "{second},{100 - values[second]}").join(" ")
}

// An SVG path that fills each slot in which the fan reversed quickly.
pub fn reversal_marks(reversals: [Reversal]) -> Text {
  var path = ""
  for slot in Set.of(reversals.map(it => it.second / slot_seconds)) {
    path.add("M{slot * slot_seconds},0h{slot_seconds}v100h-{slot_seconds}z")
  }

  path
}
