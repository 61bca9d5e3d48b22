// The curve chart, with the fan's limits above it and the selected point below.
import icons { Icon }
import ./curve_chart { CurveChart }
import ./curves { Handle, Point, Side, coolest, fewest_points, hottest, most_points }
import ./editor
import ./presets { Preset }

pub view CurvePanel() {
  <section class="panel" aria-label="Curves">
    <div class="bar">
      <div class="segmented" role="group" aria-label="Start from">
        for preset in Preset.all {
          <button
            aria-pressed={editor.curves == editor.fitted(preset)}
            on.click={editor.use_preset(preset)}
          >
            {preset.label}
          </button>
        }
      </div>
      <Limits/>
    </div>
    <CurveChart/>
    <div class="bar"><SideChoice/><SelectedPoint/><AddAndRemove/></div>
  </section>
}

view Limits() {
  <div class="row">
    <label class="inline">
      "Stall speed"
      <input
        type="number"
        aria-label="Stall speed"
        min="0"
        max="100"
        value={editor.curves.stall}
        data-taken={editor.curves.stall}
        on.change={editor.set_stall(value)}
      />
      "%"
    </label>
    <label class="inline">
      "Point limit"
      <input
        type="number"
        aria-label="Point limit"
        min={fewest_points}
        max={most_points}
        value={editor.curves.limit}
        data-taken={editor.curves.limit}
        on.change={editor.set_limit(value)}
      />
      "for each curve"
    </label>
  </div>
}

// This is the chart's legend too.
view SideChoice() {
  <div class="segmented" role="group" aria-label="Curve">
    for side in Side.all {
      <button
        aria-pressed={editor.selected.side == side}
        on.click={editor.select(Handle { ..editor.selected, side })}
      >
        <span class="swatch {side.name}"></span>
        {side.label}
      </button>
    }
  </div>
}

view SelectedPoint() {
  live handle = editor.selected
  live point = editor.curves.point(@handle)

  <div class="row">
    <label class="inline">
      <strong>"Point " <span class="row-number">"{@handle.index + 1}"</span></strong>
      <input
        type="number"
        aria-label="Point's temperature"
        min={coolest}
        max={hottest}
        value={@point.degrees}
        data-taken={@point.degrees}
        on.change={editor.move(@handle, Point { ..@point, degrees: value })}
      />
      "°C"
    </label>
    <label class="inline">
      <input
        type="number"
        aria-label="Point's speed"
        min="0"
        max="100"
        value={@point.percent}
        data-taken={@point.percent}
        on.change={editor.set_speed(@handle, value)}
      />
      "%"
    </label>
  </div>
}

view AddAndRemove() {
  <div class="row">
    <button class="small" aria-label="Add a point" on.click={editor.add_point()}>
      <Icon name={icons.plus}/>"Add"
    </button>
    <button
      class="small"
      aria-label="Remove the point"
      disabled={editor.curves.rows.size == fewest_points}
      on.click={editor.remove_point()}
    >
      <Icon name={icons.minus}/>"Remove"
    </button>
  </div>
}
