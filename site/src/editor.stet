// The setup that's being edited, and every change that can be made to it.
import ./curves { Curves, Handle, Point }
import ./setup { Setup }

// A drag is only a preview until it's let go, so points that it has pushed spring back, and an
// interrupted one leaves no trace.
data Drag { handle: Handle, wanted: Point }

var drag: Drag? = none
var picked = Handle { side: :falling, index: 2 }

pub var current = Setup {}
pub live curves = with_drag(@current.curves, @drag)

// The row that was picked may since have been removed.
pub live selected = Handle { ..@picked, index: min(@picked.index, @current.curves.rows.size - 1) }

fn with_drag(take settled: Curves, held: Drag?) -> Curves {
  if held is some(Drag { handle, wanted }) { settled.move(handle, wanted) }
  settled
}

// Every edit comes through here.
pub fn change(make_change: fn(edit Setup)) {
  cancel_drag()
  var next = @current
  make_change(edit next)
  @current = next
}

pub fn select(handle: Handle) { @picked = handle }

pub fn move(handle: Handle, wanted: Point) { change(it => it.curves.move(handle, wanted)) }

pub fn begin_drag(handle: Handle) {
  select(handle)
  @drag = Drag { handle, wanted: @current.curves.point(handle) }
}

pub fn is_dragging() -> Bool { @drag is not none }

pub fn drag_to(wanted: Point) {
  if @drag is some(held) and held.wanted != wanted { @drag = Drag { ..held, wanted } }
}

pub fn finish_drag() {
  if @drag is some(Drag { handle, wanted }) { move(handle, wanted) }
}

pub fn cancel_drag() { @drag = none }
