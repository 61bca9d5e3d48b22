// What the heat model needs to know about the computer.
import ./editor
import ./heat { Cooler }
import ./hunting { audible_change, band_reversals, quick_seconds }

pub view MachinePanel() {
  live machine = editor.current.machine

  <section class="panel" aria-label="Your computer">
    <h2>"Your computer"</h2>
    <div class="pairs">
      <label>
        "Chip's full power (W)"
        <input
          type="number"
          min="10"
          max="400"
          value={@machine.watts}
          data-taken={@machine.watts}
          on.change={editor.change(it => it.machine.watts = value)}
        />
      </label>
      <label>
        "Cooler"
        <select value={@machine.cooler} on.change={editor.change(it => it.machine.cooler = value)}>
          for cooler in Cooler.all { <option value={cooler.name}>{cooler.label}</option> }
        </select>
      </label>
      <label>
        "Room (°C)"
        <input
          type="number"
          min="5"
          max="45"
          value={@machine.room}
          data-taken={@machine.room}
          on.change={editor.change(it => it.machine.room = value)}
        />
      </label>
      <label>
        "Fan is loud from (%)"
        <input
          type="number"
          min="1"
          max="100"
          value={editor.current.loud}
          data-taken={editor.current.loud}
          on.change={editor.change(it => it.loud = value)}
        />
      </label>
    </div>
    <h2>"What counts as hunting"</h2>
    <p class="muted">
      "The fan reverses when its speed turns back by {audible_change} percentage points or more. "
      "A reversal is quick if it comes within {quick_seconds} seconds of the last one. "
      "A band is a run of degrees, each of which at least {band_reversals} quick reversals "
      "swept over in the day."
    </p>
  </section>
}
