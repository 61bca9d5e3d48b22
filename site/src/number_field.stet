// The field in which each of the setup's numbers is typed.
import ./ranges { Within }

// `on.take` only hears a whole number in range. Stet refuses any other text, with a notice.
pub view NumberField<low, high>(number: Within<low, high>, on.take: Within<low, high>, ...input) {
  // Typing overwrites `value`, so `data-taken` keeps the number for `taken_text` in entries.stet.
  <input
    type="number"
    min={low}
    max={high}
    value={number}
    data-taken={number}
    on.change={on.take(value)}
    ...
  />
}
