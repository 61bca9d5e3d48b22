// All that's known of a drag, from the press on a point until it's let go. A drag is only a preview
// until then, so points that it has pushed spring back, and one that's canceled leaves no trace.
import page
import ./curves { Handle, Point, coolest, hottest }

// `from`, `press` and `plot` are as they stood when it began. It's measured from those, and not
// against the chart, which may move or change size under a pointer that's still.
pub data Drag { handle: Handle, wanted: Point, from: Point, press: PointerEvent, plot: page.Rect }

type Hold =
  | free
  // A pointer is down on a point, but its drag hasn't begun, or has been canceled.
  | pressed(pointer: Int)
  | dragging(Drag)

var hold = Hold.free

pub live under_way: Drag? = if @hold is :dragging(it) { it } else { none }

pub fn is_free() -> Bool { @hold is :free }

// Only the pointer that pressed the point can move it or let it go.
pub fn is_held_by(event: PointerEvent) -> Bool {
  match @hold {
    :free => false
    :pressed(pointer) => pointer == event.id
    :dragging(it) => it.press.id == event.id
  }
}

pub fn note_press(event: PointerEvent) { @hold = :pressed(event.id) }

pub fn begin(handle: Handle, from: Point, press: PointerEvent, plot: page.Rect) {
  @hold = :dragging(Drag { handle, wanted: from, from, press, plot })
}

pub fn follow(event: PointerEvent) {
  held = @under_way else return
  if not is_held_by(event) { return }
  hotter = F64(hottest - coolest) * (event.client_x - held.press.client_x) / held.plot.width
  faster = 100.0 * (held.press.client_y - event.client_y) / held.plot.height
  wanted = Point {
    degrees: (F64(held.from.degrees) + hotter).round().to_int_clamped(coolest, hottest),
    percent: (F64(held.from.percent) + faster).round().to_int_clamped(0, 100),
  }

  if wanted != held.wanted { @hold = :dragging(Drag { ..held, wanted }) }
}

pub fn cancel() {
  if @under_way is some(held) { @hold = :pressed(held.press.id) }
}

// Returns the drag that this pointer was making, if any.
pub fn let_go(event: PointerEvent) -> ignorable Drag? {
  if not is_held_by(event) { return none }
  finished = copy @under_way
  @hold = :free
  finished
}
