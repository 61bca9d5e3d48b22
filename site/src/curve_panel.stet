// The curve chart, with the fan's limits above it and the selected point below.
import icons { Icon }
import ./curve_chart { CurveChart }
import ./curves { Handle, Point, Side, fewest_points }
import ./editor
import ./number_field { NumberField }
import ./presets { Preset }

pub view CurvePanel() {
  <section class="panel" aria-label="Curves">
    <div class="bar">
      <div class="segmented" role="group" aria-label="Start from">
        for preset in Preset.all {
          <button
            aria-pressed={editor.previewed_curves == editor.fitted(preset)}
            on.click={editor.use_preset(preset)}
          >
            {preset.label}
          </button>
        }
      </div>
      <Limits/>
    </div>
    <CurveChart/>
    <div class="bar"><SideChoice/><SelectedPoint/><AddAndRemove/></div>
  </section>
}

view Limits() {
  <div class="row">
    <label class="inline">
      "Stall speed"
      <NumberField
        aria-label="Stall speed"
        number={editor.settled.curves.stall}
        on.take={editor.set_stall(value)}
      />
      "%"
    </label>
    <label class="inline">
      "Point limit"
      <NumberField
        aria-label="Point limit"
        number={editor.settled.curves.limit}
        on.take={editor.set_limit(value)}
      />
      "for each curve"
    </label>
  </div>
}

// This is the chart's legend too.
view SideChoice() {
  <div class="segmented" role="group" aria-label="Curve">
    for side in Side.all {
      <button
        aria-pressed={editor.selected.side == side}
        on.click={editor.select(Handle { ..editor.selected, side })}
      >
        <span class="swatch {side.name}"></span>
        {side.label}
      </button>
    }
  </div>
}

view SelectedPoint() {
  live handle = editor.selected
  live point = editor.previewed_curves.point(@handle)

  <div class="row">
    <label class="inline">
      <strong>"Point " <span class="row-number">"{@handle.index + 1}"</span></strong>
      <NumberField
        aria-label="Point's temperature"
        number={@point.degrees}
        on.take={editor.move(@handle, Point { ..@point, degrees: value })}
      />
      "°C"
    </label>
    <label class="inline">
      <NumberField
        aria-label="Point's speed"
        number={@point.percent}
        on.take={editor.set_speed(@handle, value)}
      />
      "%"
    </label>
  </div>
}

view AddAndRemove() {
  <div class="row">
    <button class="small" aria-label="Add a point" on.click={editor.add_point()}>
      <Icon name={icons.plus}/>"Add"
    </button>
    <button
      class="small"
      aria-label="Remove the point"
      disabled={editor.settled.curves.rows.size == fewest_points}
      on.click={editor.remove_point()}
    >
      <Icon name={icons.minus}/>"Remove"
    </button>
  </div>
}
