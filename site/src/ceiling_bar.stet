// The owner's temperature ceiling.
import ./editor

pub view CeilingBar() {
  <div class="bar">
    <label class="inline">
      "Temperature ceiling (°C)"
      <input
        type="number"
        min="60"
        max="95"
        value={editor.current.ceiling}
        on.change={editor.change(it => it.ceiling = value)}
      />
    </label>
  </div>
}
