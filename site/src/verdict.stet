// What the replayed day was like.
import icons { Icon }
import ./report { Trouble }
import ./results
import ./words

pub view Verdict() {
  live summary = results.summary
  live band_count = @summary.troubles.size

  <section class="panel verdict" aria-label="Report">
    <h2 class.hunts={@band_count > 0} aria-live="polite">
      if @band_count > 0 {
        <Icon name={icons.activity}/>
        "The fan hunts in {@band_count.with_noun("band", "bands")}"
      } else {
        <Icon name={icons.check}/>
        "The fan doesn't hunt"
      }
    </h2>
    if @summary.throttled_seconds > 0 {
      <p class="alert danger">
        "Too hot: the chip sits at 100 °C and slows itself down for "
        "{words.time_spent(@summary.throttled_seconds)}. It needs more cooling."
      </p>
    }
    <dl>
      <Figure label="Peak temperature" now="{@summary.peak} °C"/>
      <Figure label="Time spent loud" now={words.time_spent(@summary.loud_seconds)}/>
      <Figure label="Quick reversals" now={@summary.reversals.size.with_commas()}/>
      <Figure label="Time stopped" now={words.time_spent(@summary.off_seconds)}/>
    </dl>
    if @band_count > 0 {
      <ul>
        for i, trouble in @summary.troubles key i { <TroubleRow trouble={trouble}/> }
      </ul>
    } else {
      <p class="muted">"There's no temperature at which its speed keeps reversing on this day."</p>
    }
  </section>
}

view Figure(label: Str, now: Str) {
  <div>
    <dt>{label}</dt>
    <dd class="figure">{now}</dd>
  </div>
}

view TroubleRow(trouble: Trouble) {
  <li>
    <p>
      <strong>{words.band_name(trouble.band)}</strong>
      " {trouble.reversals.with_commas()} reversals"
      <small>
        "{trouble.load.label}: swings by about {trouble.swing_points}% every {trouble.swing_seconds} s"
      </small>
    </p>
  </li>
}
