// The controller's table, as it leaves the page.
import fields
import ./controller { asked_speed, falling_never_asks_for_less }
import ./curves { Curves, Degrees, Side }

pub data Entry {
  number: Int,
  rising_degrees: Int,
  rising_percent: Int,
  falling_degrees: Int,
  falling_percent: Int,
}

pub Entry is fields.Fields

pub fn entries(curves: Curves) -> List<Entry> {
  claim result.size == curves.rows.size <= curves.limit
  claim every entry in result { not (0 < entry.rising_percent < curves.stall) }
  claim every entry in result { not (0 < entry.falling_percent < curves.stall) }
  claim every i, row in curves.rows {
    result[i].number == i + 1
      and result[i].rising_degrees == row.rising.degrees
      and result[i].rising_percent == row.rising.percent
      and result[i].falling_degrees == row.falling.degrees
      and result[i].falling_percent == row.falling.percent
  }

  List.filled_by(curves.rows.size, index => {
    row = curves.rows[index]
    Entry {
      number: index + 1,
      rising_degrees: row.rising.degrees,
      rising_percent: row.rising.percent,
      falling_degrees: row.falling.degrees,
      falling_percent: row.falling.percent,
    }
  })
}

// The degrees and the percentage in one curve's two columns.
spec fn columns(entry: Entry, side: Side) -> (Int, Int) {
  match side {
    :rising => (entry.rising_degrees, entry.rising_percent)
    :falling => (entry.falling_degrees, entry.falling_percent)
  }
}

// What a controller asks for when all that it has is the printed numbers.
spec fn printed_speed(printed: [Entry], side: Side, degrees: Int) -> Int {
  require printed.size > 0

  next = printed.find_where(entry => columns(entry, side).0 > degrees)
    else return columns(printed[printed.size - 1], side).1

  (to_degrees, to_percent) = columns(printed[next], side)
  if next == 0 { return to_percent }
  (from_degrees, from_percent) = columns(printed[next - 1], side)
  from_percent
    + (to_percent - from_percent) * (degrees - from_degrees) / (to_degrees - from_degrees)
}

pub proof fn the_printed_table_is_the_one_replayed(curves: Curves, side: Side, degrees: Degrees) {
  claim printed_speed(entries(curves), side, degrees) == asked_speed(curves, side, degrees)
}

pub proof fn printed_falling_never_asks_for_less(curves: Curves, degrees: Degrees) {
  claim printed_speed(entries(curves), :falling, degrees)
    >= printed_speed(entries(curves), :rising, degrees)

  // Both printed curves are the replayed ones, of which this is known.
  the_printed_table_is_the_one_replayed(curves, :falling, degrees)
  the_printed_table_is_the_one_replayed(curves, :rising, degrees)
  falling_never_asks_for_less(curves, degrees)
}

spec fn csv_line(entry: Entry) -> [u8] {
  (rising, falling) = (columns(entry, :rising), columns(entry, :falling))
  "{entry.number},{rising.0},{rising.1},{falling.0},{falling.1}\n".bytes
}

pub fn as_csv(curves: Curves) -> Text {
  claim result.bytes
    == "point,rising_celsius,rising_percent,falling_celsius,falling_percent\n".bytes
      + entries(curves).flat_map(csv_line)

  var text = "point,rising_celsius,rising_percent,falling_celsius,falling_percent\n"
  for entry in entries(curves) {
    text.add("{entry.number},{entry.rising_degrees},{entry.rising_percent},")
    text.add("{entry.falling_degrees},{entry.falling_percent}\n")
  }

  text
}
