// A fan that turns while the day plays.
import ./player

const blades = 7

// At full speed a blade moves less than halfway to the next in a frame, so it never seems to
// reverse.
const degrees_per_percent_second = 11.0

pub view Fan() {
  var angle = 0.0

  task spin {
    run while player.is_playing
    if Window.matches_media("(prefers-reduced-motion: reduce)") { return }

    var last_frame = await Window.next_frame()
    loop {
      now = await Window.next_frame()
      seconds = min(now - last_frame, 50.0) / 1000.0
      last_frame = now
      @angle += F64(player.sample.speed) * degrees_per_percent_second * seconds
      if @angle >= 360.0 { @angle -= 360.0 }
    }
  }

  <svg viewBox="-50 -50 100 100" aria-hidden="true">
    <rect x="-50" y="-50" width="100" height="100" rx="14"/>
    for x in [-40, 40] {
      for y in [-40, 40] { <circle class="hole" cx={x} cy={y} r="3"/> }
    }
    <circle class="opening" r="45"/>
    <g id="rotor" transform="rotate({@angle})">
      for blade in 0..blades {
        <path
          transform="rotate({F64(blade) * 360.0 / F64(blades)})"
          d="M-6,-12 C-12,-24 -9,-36 -1,-42 A42,42 0 0 1 24,-34.5 C13,-30 7,-21 6,-12 Z"
        />
      }
    </g>
    <circle class="hub" r="14"/>
  </svg>
}
