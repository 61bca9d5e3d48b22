// The points on the curve chart, which move by the pointer or by the arrow keys.
import browser
import page
import ./curves { Handle, Point, Side, coolest, hottest }
import ./editor

// A place on the chart in degrees and percent, before it's rounded.
data Place { degrees: F64, percent: F64 }

// The pointer that has hold of a point, and how far the point's middle is from that pointer.
var pointer: Int? = none
var offset = Place { degrees: 0.0, percent: 0.0 }

fn place_of(event: PointerEvent) -> Place {
  plot = page.rect("#curve-plot") else panic("a handle is always in the plot")
  Place {
    degrees: F64(coolest) + F64(hottest - coolest) * (event.client_x - plot.x) / plot.width,
    percent: 100.0 - 100.0 * (event.client_y - plot.y) / plot.height,
  }
}

fn take_hold(handle: Handle, event: PointerEvent) {
  if event.button != 0 or editor.is_dragging() or handle.index >= editor.curves.rows.size { return }
  @pointer = event.id
  row_count = editor.curves.rows.size

  // A field gives up what's typed in it only as it loses the focus, so that has to come first.
  if document.query_selector("input:focus") is some(field) {
    field.blur()
    await next_draw()
  }

  // If that was a lower point limit, this row may now be another, or gone.
  if not is_holding(event) or editor.curves.rows.size != row_count { return }
  (point, at) = (editor.curves.point(handle), place_of(event))
  @offset = Place {
    degrees: F64(point.degrees) - at.degrees,
    percent: F64(point.percent) - at.percent,
  }

  editor.begin_drag(handle)
}

fn is_holding(event: PointerEvent) -> Bool { @pointer == event.id }

fn pull(event: PointerEvent) {
  if not is_holding(event) { return }
  at = place_of(event)
  editor.drag_to(Point {
    degrees: (at.degrees + @offset.degrees).round().to_int_clamped(coolest, hottest),
    percent: (at.percent + @offset.percent).round().to_int_clamped(0, 100),
  })
}

// Returns false if it was some other pointer that had hold.
fn let_go(event: PointerEvent) -> Bool {
  if not is_holding(event) { return false }
  @pointer = none
  true
}

table direction(key: Str) -> (Int, Int)? {
  "ArrowLeft"  => (-1, 0)
  "ArrowRight" => (1, 0)
  "ArrowDown"  => (0, -1)
  "ArrowUp"    => (0, 1)
  else         => none
}

fn nudge(handle: Handle, event: KeyEvent) {
  (right, up) = direction(event.key) else return
  event.prevent_default()
  editor.select(handle)
  stride = if event.shift { 5 } else { 1 }
  point = editor.curves.point(handle)
  degrees = (point.degrees + right * stride).clamp(coolest, hottest)
  percent = editor.curves.stepped_speed(point.percent, up * stride)
  editor.move(handle, Point { degrees, percent })
}

// How far across the chart a temperature is, as a percentage.
pub fn across(degrees: F64) -> F64 {
  ((degrees - F64(coolest)) * 100.0 / F64(hottest - coolest)).clamp(0.0, 100.0)
}

pub view Handles() {
  for side in Side.all {
    for index, row in editor.curves.rows key index {
      <Knob handle={Handle { side, index }} point={row.point(side)}/>
    }
  }
}

// The focus alone doesn't select a point, since Tab passes the others on its way to the fields.
view Knob(handle: Handle, point: Point) {
  <button
    class="plain knob {handle.side.name}"
    class.selected={editor.selected == handle}
    class.in-front={editor.selected.side == handle.side}
    aria-label="{handle.side.label} point {handle.index + 1}"
    aria-description="{point.degrees} °C, {point.percent}%. Enter selects it, and arrows move it."
    data-place="{point.degrees}° {point.percent}%"
    style.left="{across(F64(point.degrees))}%"
    style.bottom="{point.percent}%"
    on.click={editor.select(handle)}
    on.keydown={nudge(handle, event)}
    on.pointerdown={await take_hold(handle, event)}
    on.pointermove={pull(event)}
    on.pointerup={if let_go(event) { editor.finish_drag() }}
    on.pointercancel={if let_go(event) { editor.cancel_drag() }}
  ></button>
}
