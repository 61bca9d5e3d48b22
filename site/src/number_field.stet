// The field in which each of the setup's numbers is typed, and the text that's waiting in one.
// Typed text waits until Enter, or until the focus leaves, and is then taken into the setup.
import browser
import widgets/toasts
import ./ranges { Within }

// `on.take` only hears a whole number in range. Stet refuses any other text, with a notice.
pub view NumberField<low, high>(number: Within<low, high>, on.take: Within<low, high>, ...input) {
  // Typing overwrites `value`, so `data-taken` keeps the setup's number for `taken_text`.
  <input
    type="number"
    min={low}
    max={high}
    value={number}
    data-taken={number}
    on.change={on.take(value)}
    ...
  />
}

fn taken_text(field: HTMLInputElement) -> Text {
  field.get_attribute("data-taken") else panic("every number field is a NumberField")
}

// Only this field can have text waiting, so it's the one that the functions below act on.
fn focused_field() -> HTMLInputElement? {
  (try document.query_selector("input[type=number]:focus")).as<HTMLInputElement>()
}

fn is_refused(field: HTMLInputElement) -> Bool {
  faults = field.validity
  field.value.is_empty() or faults.range_underflow or faults.range_overflow or faults.step_mismatch
}

pub fn is_text_waiting() -> Bool {
  field = focused_field() else return false
  field.value.to_float() != taken_text(field).to_float()
}

// Whether a field has the focus, and holds a whole number in range.
pub fn has_good_text() -> Bool { focused_field() is some(field) and not is_refused(field) }

pub fn take_text() {
  if focused_field() is some(field) { field.blur() }
}

// The browser's undo could go on to text that's been taken, even in another field. This types the
// number back, since after an assignment the browser may fail to report the next change.
pub fn discard_text() {
  field = focused_field() else return
  (left, top) = (window.scroll_x, window.scroll_y)
  field.select()
  _ = document.exec_command(:insert_text, taken_text(field))

  // If Enter was refused, the field is marked as wrong until it's left.
  field.blur()
  field.focus()
  field.select()

  // Typing brings the field into view, which would take the chart from under a press.
  window.scroll_to(left, top)
}

// Stet clears and explains refused text only if it's the person who leaves the field, so this has
// to come before `take_text` wherever the text may be bad.
pub fn discard_refused_text() {
  field = focused_field() else return
  if not is_refused(field) { return }
  name = field.aria_label else field.closest("label")?.text_content else ""
  why = field.validation_message
  if not why.is_empty() { toasts.show("{name.trim()}: {why}", kind: :warning) }
  discard_text()
}
