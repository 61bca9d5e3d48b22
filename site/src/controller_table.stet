// The table to put in the controller, and the ways to take it there.
import browser
import icons { Icon }
import extra/data_table
import widgets/toasts
import ./chosen_table
import ./drag
import ./editor
import ./printout
import ./results
import ./warnings { Warnings, warn_if_too_hot }

action copy_table() {
  skip if running

  warn_if_too_hot(results.summary)
  if await Clipboard.write(printout.as_csv(editor.previewed_curves)) {
    toasts.show("Copied the table.", kind: :success)
  } else {
    toasts.show("This browser wouldn't copy the table. Download it instead.", kind: :error)
  }
}

fn download_table() {
  warn_if_too_hot(results.summary)
  Files.download(File([printout.as_csv(editor.previewed_curves)], "fan-curve.csv"))
}

fn round_speeds() {
  var rounded = copy editor.settled.curves
  rounded.round_speeds()
  if rounded == editor.settled.curves {
    drag.cancel()
    toasts.show("Every speed is already a multiple of 5.")
  } else {
    chosen_table.put_in(rounded, "Rounded the speeds to multiples of 5.")
  }
}

// A controller needs its points in order, so the columns can't be sorted.
fn column(field: Str, label: Str) -> data_table.Column {
  data_table.column(field, label, sortable: false, numeric: true)
}

pub view ControllerTable() {
  live curves = editor.previewed_curves
  live columns = [
    column("number", "Point"),
    column("rising_degrees", "Rising °C"),
    column("rising_percent", "Rising %"),
    column("falling_degrees", "Falling °C"),
    column("falling_percent", "Falling %"),
  ]
  live table = data_table.table(printout.entries(@curves), entry => "{entry.number}", @columns)

  <section id="controller-table" class="panel printed" aria-label="Controller table">
    <div class="bar">
      <h2>"Controller table"</h2>
      <button class="small end" on.click={round_speeds()}>"Round speeds to fives"</button>
      <div class="row">
        <button class="small" on.click={copy_table()}><Icon name={icons.clipboard}/>"Copy"</button>
        <button class="small" on.click={download_table()}>
          <Icon name={icons.download}/>"Download"
        </button>
        <button class="small" on.click={Window.print()}><Icon name={icons.printer}/>"Print"</button>
      </div>
    </div>
    <Warnings/>
    <p>
      "{@curves.rows.size} of {@curves.limit} points."
      if @curves.stall > 0 { " Every entry is off, or at least {@curves.stall}%." }
    </p>
    <data_table.Table table={@table} label="Points" cards={false}/>
    <p class="hint">
      "For a controller that draws straight lines between points, speeds up by the rising curve "
      "and slows down by the falling one. The point limit counts rows, so it's for each curve. "
      "The heat model is a rough one, so watch your real temperatures after you enter this. "
      "The replay uses every whole percentage between points. "
      "A controller that only runs at multiples of 5 may hunt with this table."
    </p>
  </section>
}
