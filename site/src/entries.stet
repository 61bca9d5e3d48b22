// An entry waits in its field until Enter, or until the focus leaves. Taking it can move anything
// on the page, since warnings come and go, so it mustn't move a control in the middle of a click.
import browser
import widgets/toasts

// A press that began while a field had the focus. An input's `top` is where it was then.
type Press = on_input(input: HTMLElement, top: F64) | on_other(control: HTMLElement)

var pending: Press? = none

// Whether the press has already done its work, so that its click is for nothing.
var is_press_spent = false

fn focused_field() -> HTMLInputElement? {
  (try document.query_selector("input[type=number]:focus")).as<HTMLInputElement>()
}

// Each number field has the setup's own value in this attribute.
fn taken_text(field: HTMLInputElement) -> Text {
  field.get_attribute("data-taken") else panic("a number field has no data-taken")
}

pub fn is_waiting() -> Bool {
  field = focused_field() else return false
  field.value.to_float() != taken_text(field).to_float()
}

// The browser's undo could go on to text that's been taken, even in another field. This types the
// value back, since after an assignment the browser may fail to report the next entry.
pub fn discard() {
  field = focused_field() else return
  (left, top) = (window.scroll_x, window.scroll_y)
  field.select()
  _ = document.exec_command(:insert_text, taken_text(field))

  // If Enter was refused, the field is marked as wrong until it's left.
  field.blur()
  field.focus()
  field.select()

  // Typing brings the field into view, which would take the chart from under a press.
  window.scroll_to(left, top)
}

fn is_refused(field: HTMLInputElement) -> Bool {
  faults = field.validity
  field.value.is_empty() or faults.range_underflow or faults.range_overflow or faults.step_mismatch
}

fn take_entry() {
  if focused_field() is some(field) { field.blur() }
}

// This is for a control that acts as it's pressed. The click that follows would go to whatever the
// entry had moved under the finger, so it's dropped.
pub fn take_at_once() {
  @is_press_spent = true

  // Stet clears and explains a refused entry only if it's the person who leaves the field.
  if focused_field() is some(field) and is_refused(field) {
    name = field.aria_label else field.closest("label")?.text_content else ""
    why = field.validation_message
    if not why.is_empty() { toasts.show("{name.trim()}: {why}", kind: :warning) }
    discard()
  }

  take_entry()
}

// These listen to the whole document, so that no control can be left out. A tap sends the mouse's
// events too, as the finger lifts.
pub fn watch_presses() {
  document.on_pointerdown(_ => forget_press(), capture: true)
  document.on_mousedown(event => begin_click(event), capture: true)
  document.on_focusin(_ => hold_still(), capture: true)
  document.on_mouseup(_ => end_click(), capture: true)
  document.on_click(event => drop_if_spent(event), capture: true)
}

fn forget_press() {
  @is_press_spent = false
  if @pending.take() is some(:on_input(input, _)) { input.style.set_property("translate", none) }
}

// Preventing the default leaves the focus where it is, and a select shut. An input needs its
// default, and a refused entry moves nothing.
fn begin_click(event: MouseEvent) {
  if @is_press_spent { event.prevent_default() }
  field = focused_field() else return
  if @is_press_spent or event.button != 0 or is_refused(field) { return }
  target = event.target?.as<browser.Element>() else return
  control = target.closest("button, label, input, select")?.as<HTMLElement>() else return
  if control.matches("input") {
    @pending = :on_input(control, control.get_bounding_client_rect().top)
  } else if not control.matches("select") or control.supports("showPicker") {
    @pending = :on_other(control)
    event.prevent_default()
  }
}

// So a pressed input takes the focus at once, and the entry may move it. It's shown where it was
// until it's let go, or the browser would pick the wrong one of its arrows.
fn hold_still() {
  if @pending is some(:on_input(input, top)) and input.matches(":focus") {
    input.style.set_property("translate", "0 {top - input.get_bounding_client_rect().top}px")
  }
}

// By now the browser has settled which control gets the click, and it sends that next, unless the
// entry removes or disables the control.
fn end_click() {
  press = @pending else return
  forget_press()
  :on_other(control) = press else return
  take_entry()
  control.focus(focus_visible: false, prevent_scroll: true)
  if control.as<HTMLSelectElement>() is some(select) { select.show_picker() }
}

// A click that's made by a key has no `detail`, and belongs to no press.
fn drop_if_spent(click: MouseEvent) {
  if not @is_press_spent or click.detail == 0 { return }
  click.prevent_default()
  click.stop_propagation()
}
