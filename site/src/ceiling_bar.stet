// The owner's temperature ceiling, and the search for a quiet table that stays under it.
import ./editor
import ./finder
import ./number_field { NumberField }

pub view CeilingBar() {
  <div class="ceiling-bar">
    <div class="bar">
      <label class="inline">
        "Temperature ceiling (°C)"
        <NumberField
          number={editor.settled.ceiling}
          on.take={editor.change(it => it.ceiling = value)}
        />
      </label>
      <button on.click={finder.start()}>"Find a quiet table"</button>
    </div>
    // This takes the focus when Cancel goes.
    <div id="search-status" role="status" tabindex="-1">
      if finder.is_searching {
        <p class="bar">
          <span class="row"><span class="spinner"></span>"Searching for a quiet table…"</span>
          <button class="small" on.click={finder.cancel()}>"Cancel"</button>
        </p>
      }
    </div>
  </div>
}
