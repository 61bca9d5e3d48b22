// The points on the curve chart, which move by the pointer or by the arrow keys.
import browser
import page
import ./curves { Handle, Point, Row, Side, coolest, hottest }
import ./drag
import ./editor
import ./presses

// Distances that differ by less than this are equal, since a browser rounds its positions.
const tie_pixels = 0.05

// The point that shows its place under the pointer: the one that a press would take, or has taken.
var aimed: Handle? = none

fn plot_box() -> page.Rect {
  page.rect("#curve-plot") else panic("a handle is always in the plot")
}

// The browser picks the curve, by which knob is on top. A curve's knobs all have the same reach, so
// the nearest of them is within it too. Of two that are as near, this gives the cooler.
fn nearest(side: Side, rows: [Row], event: PointerEvent) -> Handle {
  plot = plot_box()
  distances = rows.map(row => {
    point = row.point(side)
    x = plot.x + plot.width * across(F64(point.degrees)) / 100.0
    y = plot.y + plot.height * F64(100 - point.percent) / 100.0
    (event.client_x - x).hypot(event.client_y - y)
  })

  index = distances.find_where(it => distances.all(other => it < other + tie_pixels))
  Handle { side, index: index else panic("a curve has points") }
}

// `shown` has the rows as they were drawn, before the press took any waiting text.
fn press_point(side: Side, take shown: List<Row>, event: PointerEvent) {
  if event.button != 0 or drag.under_way is not none { return }
  pressed = nearest(side, shown, event)
  drag.note_press(event)
  @aimed = none
  presses.take_text_and_drop_click()

  // The text may move the chart or renumber its knobs, and a drag needs both as they end up.
  await next_draw()
  if drag.is_held_by(event) and find_again(pressed, shown) is some(handle) {
    begin_drag(handle, event)
  }
}

// If the text was a lower point limit, the point's row may have a new number, or be gone.
fn find_again(pressed: Handle, shown: [Row]) -> Handle? {
  if editor.settled.curves.rows.size == shown.size { return pressed }
  Handle { ..pressed, index: try editor.settled.curves.rows.find(shown[pressed.index]) }
}

fn begin_drag(handle: Handle, press: PointerEvent) {
  @aimed = handle
  focus(handle, by_key: false)
  editor.select_to_drag(handle)
  drag.begin(handle, editor.settled.curves.point(handle), press, plot_box())
}

fn finish_drag(event: PointerEvent) {
  if drag.let_go(event) is some(finished) { editor.move(finished.handle, finished.wanted) }
}

// A knob keeps its ring, or its lack of one, until it loses the focus.
fn focus(handle: Handle, by_key: Bool) {
  knob = document.query_selector(".knob.{handle.side.name}:nth-child({handle.index + 1})")
    else panic("every point has a knob")
  if by_key and knob.matches(":focus-visible") { return }
  knob.blur()
  knob.focus(focus_visible: by_key, prevent_scroll: true)
}

table direction(key: Str) -> (Int, Int)? {
  "ArrowLeft"  => (-1, 0)
  "ArrowRight" => (1, 0)
  "ArrowDown"  => (0, -1)
  "ArrowUp"    => (0, 1)
  else         => none
}

fn nudge(handle: Handle, event: KeyEvent) {
  (right, up) = direction(event.key) else return
  event.prevent_default()
  editor.select(handle)
  focus(handle, by_key: true)
  stride = if event.shift { 5 } else { 1 }
  point = editor.previewed_curves.point(handle)
  degrees = (point.degrees + right * stride).clamp(coolest, hottest)
  percent = editor.previewed_curves.stepped_speed(point.percent, up * stride)
  editor.move(handle, Point { degrees, percent })
}

// How far across the chart a temperature is, as a percentage.
pub fn across(degrees: F64) -> F64 {
  ((degrees - F64(coolest)) * 100.0 / F64(hottest - coolest)).clamp(0.0, 100.0)
}

pub view Handles() {
  for side in Side.all { <Knobs side={side} rows={editor.previewed_curves.rows}/> }
}

// This hears the pointer for all of a curve's knobs, since the one on top may not be the nearest.
view Knobs(side: Side, rows: [Row]) {
  <div
    class="knobs"
    on.pointerdown={await press_point(side, rows, event)}
    on.pointermove={
      if drag.is_free() { @aimed = nearest(side, rows, event) } else { drag.follow(event) }
    }
    on.pointerup={finish_drag(event)}
    on.pointercancel={drag.let_go(event)}
  >
    for index, row in rows key index {
      <Knob handle={Handle { side, index }} point={row.point(side)}/>
    }
  </div>
}

// The focus alone doesn't select a point, since Tab passes the others on its way to the fields.
view Knob(handle: Handle, point: Point) {
  <button
    class="plain knob {handle.side.name}"
    class.aimed={@aimed == handle}
    class.selected={editor.selected == handle}
    class.in-front={editor.selected.side == handle.side}
    aria-label="{handle.side.label} point {handle.index + 1}"
    aria-description="{point.degrees} °C, {point.percent}%. Enter selects it, and arrows move it."
    data-place="{point.degrees}° {point.percent}%"
    style.left="{across(F64(point.degrees))}%"
    style.bottom="{point.percent}%"
    on.click={editor.select(handle)}
    on.keydown={nudge(handle, event)}
  ></button>
}
