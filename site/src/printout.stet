// The controller's table, as it leaves the page.
import fields
import ./curves { Curves }

pub data Entry {
  number: Int,
  rising_degrees: Int,
  rising_percent: Int,
  falling_degrees: Int,
  falling_percent: Int,
}

pub Entry is fields.Fields

pub fn entries(curves: Curves) -> List<Entry> {
  claim result.size == curves.rows.size <= curves.limit
  claim every entry in result { not (0 < entry.rising_percent < curves.stall) }
  claim every entry in result { not (0 < entry.falling_percent < curves.stall) }

  List.filled_by(curves.rows.size, index => {
    row = curves.rows[index]
    Entry {
      number: index + 1,
      rising_degrees: row.rising.degrees,
      rising_percent: row.rising.percent,
      falling_degrees: row.falling.degrees,
      falling_percent: row.falling.percent,
    }
  })
}

pub fn as_csv(curves: Curves) -> Text {
  var text = "point,rising_celsius,rising_percent,falling_celsius,falling_percent\n"
  for entry in entries(curves) {
    text.add("{entry.number},{entry.rising_degrees},{entry.rising_percent},")
    text.add("{entry.falling_degrees},{entry.falling_percent}\n")
  }

  text
}
