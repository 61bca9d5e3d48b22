// What the heat model needs to know about the computer.
import ./editor
import ./heat { Cooler }
import ./hunting { audible_change, band_reversals, quick_seconds }
import ./number_field { NumberField }

pub view MachinePanel() {
  live machine = editor.settled.machine

  <section class="panel" aria-label="Your computer">
    <h2>"Your computer"</h2>
    <div class="pairs">
      <label>
        "Chip's full power (W)"
        <NumberField
          number={@machine.watts}
          on.take={editor.change(it => it.machine.watts = value)}
        />
      </label>
      <label>
        "Cooler"
        <select value={@machine.cooler} on.change={editor.change(it => it.machine.cooler = value)}>
          for cooler in Cooler.all { <option value={cooler.name}>{cooler.label}</option> }
        </select>
      </label>
      <label>
        "Room (°C)"
        <NumberField number={@machine.room} on.take={editor.change(it => it.machine.room = value)}/>
      </label>
      <label>
        "Fan is loud from (%)"
        <NumberField number={editor.settled.loud} on.take={editor.change(it => it.loud = value)}/>
      </label>
    </div>
    <h2>"What counts as hunting"</h2>
    <p class="muted">
      "The fan reverses when its speed turns back by {audible_change} percentage points or more. "
      "A reversal is quick if it comes within {quick_seconds} seconds of the last one. "
      "A band is a run of degrees, each of which at least {band_reversals} quick reversals "
      "swept over in the day."
    </p>
  </section>
}
