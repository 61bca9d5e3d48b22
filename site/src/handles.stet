// The points on the curve chart, which move by the pointer or by the arrow keys.
import browser
import page
import ./curves { Handle, Point, Row, Side, coolest, hottest }
import ./editor
import ./presses

// Distances that differ by less than this are equal, since a browser rounds its positions.
const tie_pixels = 0.05

// How things stood as a point was taken. A drag is measured from this, and not against the chart,
// which may move or change size under a pointer that's still.
data Grip { point: Point, press: PointerEvent, plot: page.Rect }

// The pointer that's down on a point.
var pointer: Int? = none
var grip: Grip? = none

// The point that a press would take, or has taken.
var aimed: Handle? = none

fn plot_box() -> page.Rect {
  page.rect("#curve-plot") else panic("a handle is always in the plot")
}

// The browser picks the curve, by which knob is on top. A curve's knobs all have the same reach, so
// the nearest of them is within it too. Of two that are as near, this gives the cooler.
fn nearest(side: Side, rows: [Row], event: PointerEvent) -> Handle {
  plot = plot_box()
  distances = rows.map(row => {
    point = row.point(side)
    x = plot.x + plot.width * across(F64(point.degrees)) / 100.0
    y = plot.y + plot.height * F64(100 - point.percent) / 100.0
    (event.client_x - x).hypot(event.client_y - y)
  })

  index = distances.find_where(it => distances.all(other => it < other + tie_pixels))
  Handle { side, index: index else panic("a curve has points") }
}

// `shown` has the rows as they were drawn, before the press took any text.
fn take_hold(side: Side, take shown: List<Row>, event: PointerEvent) {
  if event.button != 0 or editor.is_dragging() { return }
  var handle = nearest(side, shown, event)
  @pointer = event.id
  @aimed = none
  presses.take_text_and_drop_click()
  await next_draw()
  if not is_holding(event) { return }

  // If the text was a lower point limit, the row may have a new number, or be gone.
  if editor.previewed_curves.rows.size != shown.size {
    handle.index = editor.previewed_curves.rows.find(shown[handle.index]) else return
  }

  @grip = Grip { point: editor.previewed_curves.point(handle), press: event, plot: plot_box() }
  @aimed = handle
  focus(handle, by_key: false)
  editor.begin_drag(handle)
}

// A knob keeps its ring, or its lack of one, until it loses the focus.
fn focus(handle: Handle, by_key: Bool) {
  knob = document.query_selector(".knob.{handle.side.name}:nth-child({handle.index + 1})")
    else panic("every point has a knob")
  if by_key and knob.matches(":focus-visible") { return }
  knob.blur()
  knob.focus(focus_visible: by_key, prevent_scroll: true)
}

fn is_holding(event: PointerEvent) -> Bool { @pointer == event.id }

fn pull(event: PointerEvent) {
  if not is_holding(event) { return }
  Grip { point, press, plot } = @grip else return
  hotter = F64(hottest - coolest) * (event.client_x - press.client_x) / plot.width
  faster = 100.0 * (press.client_y - event.client_y) / plot.height
  editor.drag_to(Point {
    degrees: (F64(point.degrees) + hotter).round().to_int_clamped(coolest, hottest),
    percent: (F64(point.percent) + faster).round().to_int_clamped(0, 100),
  })
}

// Returns false if it was some other pointer that had hold.
fn let_go(event: PointerEvent) -> Bool {
  if not is_holding(event) { return false }
  @pointer = none
  true
}

table direction(key: Str) -> (Int, Int)? {
  "ArrowLeft"  => (-1, 0)
  "ArrowRight" => (1, 0)
  "ArrowDown"  => (0, -1)
  "ArrowUp"    => (0, 1)
  else         => none
}

fn nudge(handle: Handle, event: KeyEvent) {
  (right, up) = direction(event.key) else return
  event.prevent_default()
  editor.select(handle)
  focus(handle, by_key: true)
  stride = if event.shift { 5 } else { 1 }
  point = editor.previewed_curves.point(handle)
  degrees = (point.degrees + right * stride).clamp(coolest, hottest)
  percent = editor.previewed_curves.stepped_speed(point.percent, up * stride)
  editor.move(handle, Point { degrees, percent })
}

// How far across the chart a temperature is, as a percentage.
pub fn across(degrees: F64) -> F64 {
  ((degrees - F64(coolest)) * 100.0 / F64(hottest - coolest)).clamp(0.0, 100.0)
}

pub view Handles() {
  for side in Side.all { <Knobs side={side} rows={editor.previewed_curves.rows}/> }
}

// This hears the pointer for all of a curve's knobs, since the one on top may not be the nearest.
view Knobs(side: Side, rows: [Row]) {
  <div
    class="knobs"
    on.pointerdown={await take_hold(side, rows, event)}
    on.pointermove={
      if @pointer is none { @aimed = nearest(side, rows, event) } else { pull(event) }
    }
    on.pointerup={if let_go(event) { editor.finish_drag() }}
    on.pointercancel={if let_go(event) { editor.cancel_drag() }}
  >
    for index, row in rows key index {
      <Knob handle={Handle { side, index }} point={row.point(side)}/>
    }
  </div>
}

// The focus alone doesn't select a point, since Tab passes the others on its way to the fields.
view Knob(handle: Handle, point: Point) {
  <button
    class="plain knob {handle.side.name}"
    class.aimed={@aimed == handle}
    class.selected={editor.selected == handle}
    class.in-front={editor.selected.side == handle.side}
    aria-label="{handle.side.label} point {handle.index + 1}"
    aria-description="{point.degrees} °C, {point.percent}%. Enter selects it, and arrows move it."
    data-place="{point.degrees}° {point.percent}%"
    style.left="{across(F64(point.degrees))}%"
    style.bottom="{point.percent}%"
    on.click={editor.select(handle)}
    on.keydown={nudge(handle, event)}
  ></button>
}
