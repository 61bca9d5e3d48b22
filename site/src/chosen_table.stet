// How Widen, Round and Find each put in the table that they chose.
import ./curves { Curves }
import ./drag
import ./editor
import ./results
import ./warnings { announce_table }

// Replaces the settled curves, as one step of Undo, and announces it.
pub fn put_in(chosen: Curves, notice: Str) {
  // The results follow the preview, which mustn't count as "before".
  drag.cancel()
  loud_before = results.summary.loud_seconds
  if not editor.change(it => it.curves = copy chosen) { return }
  announce_table(notice, loud_before, results.summary)
}
