// An entry waits in its field until Enter, or until the focus leaves. Taking it can move anything
// on the page, since warnings come and go, so it mustn't be taken in the middle of a click.
import browser

// The control that's being pressed, while a field still has the focus.
var pressed: HTMLElement? = none

// Whether the press has already done its work, so that its click is for nothing.
var is_press_spent = false

fn focused_field() -> HTMLInputElement? {
  (try document.query_selector("input[type=number]:focus")).as<HTMLInputElement>()
}

fn take_entry() {
  if focused_field() is some(field) { field.blur() }
}

// This is for a control that acts as it's pressed. The click that follows would go to whatever the
// entry had moved under the finger, so it's dropped.
pub fn take_at_once() {
  @is_press_spent = true
  take_entry()
}

// These listen to the whole document, so that no control can be left out.
pub fn watch_presses() {
  document.on_pointerdown(_ => @is_press_spent = false, capture: true)
  document.on_mousedown(event => begin_click(event), capture: true)
  document.on_mouseup(_ => end_click(), capture: true)
  document.on_click(event => drop_if_spent(event), capture: true)
}

// A tap sends the mouse's events too, as the finger lifts.
fn begin_click(event: MouseEvent) {
  @pressed = if @is_press_spent { none } else { clicked_from_field(event) }

  // This keeps the focus where it is.
  if @is_press_spent or @pressed is not none { event.prevent_default() }
}

// An input acts as it's pressed, and so does a select that only the browser can open.
fn clicked_from_field(event: MouseEvent) -> HTMLElement? {
  if event.button != 0 or focused_field() is none { return none }
  target = try event.target?.as<browser.Element>()
  control = try target.closest("button, label, input, select")?.as<HTMLElement>()
  if control.matches("input") { return none }
  if control.matches("select") and not control.supports("showPicker") { return none }
  control
}

// By now the browser has settled which control gets the click, and it sends that next, unless the
// entry removes or disables the control.
fn end_click() {
  control = @pressed.take() else return
  take_entry()
  control.focus(focus_visible: false, prevent_scroll: true)
  if control.as<HTMLSelectElement>() is some(select) { select.show_picker() }
}

// A click that's made by a key has no `detail`, and belongs to no press.
fn drop_if_spent(click: MouseEvent) {
  if not @is_press_spent or click.detail == 0 { return }
  click.prevent_default()
  click.stop_propagation()
}
