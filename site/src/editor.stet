// The setup that's being edited, and every change that can be made to it.
import storage
import extra/undo
import widgets/toasts
import ./curves { Curves, Handle, Percent, Point, PointLimit, Refusal }
import ./drag { Drag }
import ./presets { Preset }
import ./setup { Setup }

var picked = Handle { side: :falling, index: 2 }
var history = undo.History<Setup>.new()

// This goes up whenever the setup changes, in any tab, or a drag begins.
pub var revision = 0

live saved = storage.slot("setup", Setup {}, on.outside_change: forget_edits())

// The setup as it's saved, which a drag only changes once it's let go.
pub live settled = @saved.value

// The curves that the page shows and replays, with any drag that's under way.
pub live previewed_curves = with_drag(@settled.curves, drag.under_way)

pub live is_save_unreadable = @saved.is_unreadable
pub live can_undo = @history.can_undo()
pub live can_redo = @history.can_redo()

// The row that was picked may since have been removed.
pub live selected = Handle { ..@picked, index: min(@picked.index, @settled.curves.rows.size - 1) }

fn with_drag(take curves: Curves, held: Drag?) -> Curves {
  if held is some(Drag { handle, wanted, .. }) and handle.index < curves.rows.size {
    curves.move(handle, wanted)
  }

  curves
}

// Every edit comes through here. Returns false if another tab's save got in its way.
pub fn change(make_change: fn(edit Setup)) -> ignorable Bool {
  drag.cancel()
  var next = copy @settled
  make_change(edit next)
  if next == @settled { return true }
  @history.record(@settled)
  save(next)
}

// A tab that was frozen may not have heard of another's save, and mustn't write over it.
fn save(next: Setup) -> ignorable Bool {
  @revision += 1
  shown = copy @settled
  is_saved = @saved.change(newest => {
    if newest != shown { return false }
    newest = copy next
    true
  })

  if not is_saved {
    forget_edits()
    toasts.show("Another tab had changed the setup. Here it is, so try that again.", kind: :warning)
  }

  is_saved
}

pub fn step_back() {
  drag.cancel()
  var next = copy @settled
  if @history.undo(edit next) { save(next) }
}

pub fn step_forward() {
  drag.cancel()
  var next = copy @settled
  if @history.redo(edit next) { save(next) }
}

// Another tab has saved. An Undo here would erase its work, and a held point may be gone.
fn forget_edits() {
  drag.cancel()
  @history.clear()
  @revision += 1
}

pub fn select(handle: Handle) { @picked = handle }

// A drag is an edit in the making, so it counts as a revision even if the point never moves.
pub fn select_to_drag(handle: Handle) {
  select(handle)
  @revision += 1
}

pub fn move(handle: Handle, wanted: Point) -> ignorable Bool {
  change(it => it.curves.move(handle, wanted))
}

// A number field's arrows step by one, and would never leave the stall zone's edge if each step
// snapped back to it.
pub fn set_speed(handle: Handle, typed: Percent) {
  point = @previewed_curves.point(handle)
  step: Int = Int(typed) - point.percent
  percent = if step.abs() == 1 {
    @previewed_curves.stepped_speed(point.percent, step)
  } else {
    @previewed_curves.nearest_speed(typed)
  }

  if not move(handle, Point { ..point, percent }) { return }
  if percent != typed {
    toasts.show("The fan won't turn at {typed}%, so the point is at {percent}%.")
  }
}

pub fn set_stall(stall: Percent) {
  before = copy @settled.curves.rows
  if not change(it => it.curves.set_stall(stall)) { return }
  if @settled.curves.rows != before { toasts.show("Raised the slower points to {stall}%.") }
}

pub fn set_limit(limit: PointLimit) {
  extra: Int = Int(@settled.curves.rows.size) - limit
  if not change(it => it.curves.set_limit(limit)) { return }
  if extra > 0 {
    toasts.show("Removed {extra.with_noun("point", "points")} to fit the limit.")
  }
}

// Adds a point after the selected one, or before it if that's the last.
pub fn add_point() {
  handle = Handle { ..@selected, index: min(@selected.index + 1, @settled.curves.rows.size - 1) }
  var longer = copy @settled.curves
  longer.insert(handle.index) catch refusal {
    toasts.show(explain(refusal), kind: :warning)
    return
  }

  if change(it => it.curves = copy longer) { select(handle) }
}

table explain(refusal: Refusal) -> Str {
  :table_is_full => "The controller can't hold any more points."
  :no_room       => "There's no whole degree between this point and its neighbor. Move them apart first."
}

pub fn remove_point() {
  index = @selected.index
  change(it => { _ = it.curves.remove(index) })
}

pub fn fitted(preset: Preset) -> Curves {
  preset.curves(@settled.curves.stall, @settled.curves.limit)
}

pub fn use_preset(preset: Preset) {
  chosen = fitted(preset)
  change(it => it.curves = copy chosen)
}
