// Makes a press act on the control that was pressed, though it first takes a field's waiting text.
// Taking text can move anything on the page, since warnings come and go. Left alone, the browser
// would take it as the button goes down, and the click would miss.
//
// One press sends these events, in this order. A finger sends the last four as it lifts.
//
//   pointerdown  The last press is forgotten. A point or the day's slider may act now.
//   mousedown    If a number field has the focus, the pressed control is noted.
//   focusin      A pressed input gets the focus, which takes the text, so the input is held still.
//   mouseup      Any other control is now sure of its click, so the text is taken.
//   click        The control acts, unless the press already did so at pointerdown.
//
// Refused text moves nothing, but its notice may appear under the pointer. The rule for `#notices`
// in style.css lets the click through that.
import browser
import ./number_field

// What the latest press still needs.
type Press =
  | ordinary
  // The input has to stay at `top`, where it was pressed, until it's let go.
  | on_input(input: HTMLElement, top: F64)
  // The text waits until the control is let go.
  | on_other(control: HTMLElement)
  // It acted at pointerdown, so its click has to be dropped.
  | spent

var press = Press.ordinary

// These listen to the whole document, so that no control can be left out.
pub fn listen() {
  document.on_pointerdown(_ => forget_press(), capture: true)
  document.on_mousedown(event => note_control(event), capture: true)
  document.on_focusin(_ => hold_input_still(), capture: true)
  document.on_mouseup(_ => let_go(), capture: true)
  document.on_click(event => drop_spent_click(event), capture: true)
}

fn forget_press() {
  if @press is :on_input(input, _) { input.style.set_property("translate", none) }
  @press = :ordinary
}

// A control that acts at pointerdown calls this first. The click that follows would go to whatever
// the text had moved under the pointer.
pub fn take_text_and_drop_click() {
  @press = :spent
  number_field.discard_refused_text()
  number_field.take_text()
}

// Preventing the default leaves the focus where it is, and a select shut.
fn note_control(event: MouseEvent) {
  if @press is :spent {
    event.prevent_default()
    return
  }

  if event.button != 0 or not number_field.has_good_text() { return }
  target = event.target?.as<browser.Element>() else return
  control = target.closest("button, label, input, select")?.as<HTMLElement>() else return
  if control.matches("input") {
    // An input needs its default, for its caret, its arrows or its slider.
    @press = :on_input(control, control.get_bounding_client_rect().top)
  } else if not control.matches("select") or control.supports("showPicker") {
    @press = :on_other(control)
    event.prevent_default()
  }
}

// The text may have moved the pressed input. It's shown where it was, or the browser would pick the
// wrong one of its arrows.
fn hold_input_still() {
  if @press is :on_input(input, top) and input.matches(":focus") {
    input.style.set_property("translate", "0 {top - input.get_bounding_client_rect().top}px")
  }
}

// By now the browser has settled which control gets the click, and it sends that next, unless the
// text removes or disables the control.
fn let_go() {
  match @press {
    :on_input(_, _) => forget_press()
    :on_other(control) => {
      forget_press()
      number_field.take_text()

      // This is the default that `note_control` prevented.
      control.focus(focus_visible: false, prevent_scroll: true)
      if control.as<HTMLSelectElement>() is some(select) { select.show_picker() }
    }
    :ordinary | :spent => {}
  }
}

// A click that's made by a key has no `detail`, and belongs to no press.
fn drop_spent_click(click: MouseEvent) {
  if @press is not :spent or click.detail == 0 { return }
  click.prevent_default()
  click.stop_propagation()
}
