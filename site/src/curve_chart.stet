// Fan speed against temperature.
import ./curves { Side, coolest, hottest }
import ./editor
import ./handles { Handles, across }
import ./hunting { Band }
import ./player
import ./results
import ./words

const span = hottest - coolest
const trail_seconds = 15

// When the chart is at its shortest, a lower stall zone is too thin to hold its label.
const lowest_labeled_stall = 6

// A curve's corners from edge to edge, as SVG points.
fn corners(side: Side) -> List<Text> {
  points = editor.previewed_curves.rows.map(row => row.point(side))
  var found: List<Text> = ["{coolest},{100 - points[0].percent}"]
  for point in points { found.push("{point.degrees},{100 - point.percent}") }
  found.push("{hottest},{100 - points[points.size - 1].percent}")
  found
}

pub view CurveChart() {
  <div id="curve-plot" class="plot">
    for i, trouble in results.summary.troubles key i { <HuntingBand band={trouble.band}/> }
    <div class="ceiling" style.left="{across(F64(editor.settled.ceiling))}%">
      <span>"Ceiling {editor.settled.ceiling} °C"</span>
    </div>
    <div class="stall" style.height="{editor.settled.curves.stall}%">
      if editor.settled.curves.stall >= lowest_labeled_stall {
        <span>"Won't turn below {editor.settled.curves.stall}%"</span>
      }
    </div>
    <Drawing/>
    <span class="loud-label" style.top="{100 - editor.settled.loud}%">
      "Loud from {editor.settled.loud}%"
    </span>
    for degrees in coolest..=hottest by 10 {
      <span class="x-label" style.left="{across(F64(degrees))}%">"{degrees}°"</span>
    }
    for percent in 0..=100 by 20 {
      <span class="y-label" style.bottom="{percent}%">"{percent}%"</span>
    }
    <span
      class="now-label"
      style.left="{across(F64(player.sample.degrees))}%"
      style.bottom="{player.sample.speed}%"
    >
      {words.clock_time(player.second)}
    </span>
    <Handles/>
  </div>
}

view Drawing() {
  live loud_y = 100 - editor.settled.loud

  <svg
    viewBox="{coolest} 0 {span} 100"
    preserveAspectRatio="none"
    role="img"
    aria-label="Fan speed against temperature"
  >
    for x in coolest..=hottest by 10 { <line class="grid-line" x1={x} x2={x} y1="0" y2="100"/> }
    for y in 0..=100 by 20 {
      <line class="grid-line" x1={coolest} x2={hottest} y1={y} y2={y}/>
    }
    <line class="loud-line" x1={coolest} x2={hottest} y1={@loud_y} y2={@loud_y}/>
    <polygon class="gap" points={(corners(:rising) + corners(:falling).reversed()).join(" ")}/>
    <polyline class="curve falling" points={corners(:falling).join(" ")}/>
    <polyline class="curve rising" points={corners(:rising).join(" ")}/>
    <Trail/>
  </svg>
}

// Where the replay is now, and where it has just been.
view Trail() {
  live count = min(player.second, trail_seconds) + 1
  live places = List.filled_by(@count, ago => place_at(player.second - ago))

  <polyline class="trail" points={@places.reversed().join(" ")}/>

  // A circle would be stretched with the chart, but a line's round cap isn't.
  <path class="now" d="M{@places[0]}h0.001"/>
}

fn place_at(second: Int) -> Text {
  sample = results.trace.at(second)
  "{max(sample.degrees, coolest)},{100 - sample.speed}"
}

// A reading stands for the half degree on each side of it.
view HuntingBand(band: Band) {
  live left = across(F64(band.low) - 0.5)

  <div class="band" style.left="{@left}%" style.width="{across(F64(band.high) + 0.5) - @left}%">
    <span>{words.band_name(band)}</span>
  </div>
}
