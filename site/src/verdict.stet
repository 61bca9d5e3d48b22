// What the replayed day was like.
import icons { Icon }
import widgets/toasts
import ./calming
import ./ceiling_bar { CeilingBar }
import ./chosen_table
import ./editor
import ./hunting
import ./listing { Listed, relisted }
import ./player
import ./report { Report, Trouble }
import ./results
import ./warnings { Warnings }
import ./words

table Figure | label: Str {
  peak       | "Peak temperature"
  loud       | "Time spent loud"
  reversals  | "Quick reversals"
  stopped    | "Time stopped"
}

fn Figure.read_from(self, summary: Report) -> Text {
  match self {
    :peak => "{summary.peak} °C"
    :loud => words.time_spent(summary.loud_seconds)
    :reversals => summary.reversals.size.with_commas()
    :stopped => words.time_spent(summary.off_seconds)
  }
}

fn widen() {
  curves = copy editor.settled.curves
  gap = calming.calming_gap(curves, editor.settled.machine, results.demand) else {
    toasts.show(
      "No gap of up to {calming.widest_gap} °C stops it. Try a flatter rising curve.",
      kind: :warning,
    )
    return
  }

  chosen_table.put_in(curves.widened(gap), "Widened the gap between the curves to {gap} °C.")
}

fn watch(trouble: Trouble) {
  player.seek(trouble.example)
  player.set_pace(:real)
  player.play()
  Window.scroll_into_view("player")
}

pub view Verdict() {
  live summary = results.summary
  live headline = @summary.headline()
  live band_count = @summary.troubles.size

  <section class="panel verdict" aria-label="Report">
    // This comes first, so that it stays under the pointer as the warnings come and go.
    <CeilingBar/>
    if editor.is_save_unreadable {
      <p class="alert warning" role="alert">
        "Your saved setup couldn't be read, so this is the factory's. "
        "Check the stall speed and the point limit."
      </p>
    }
    <h2 class={@headline.name} aria-live="polite">
      match @headline {
        :overheats => <Icon name={icons.flame}/>
        :above_ceiling => <Icon name={icons.thermometer}/>
        :hunts => <Icon name={icons.activity}/>
        :restarts => <Icon name={icons.power}/>
        :calm => <Icon name={icons.check}/>
      }
      {words.headline(@summary)}
    </h2>
    <Warnings/>
    <dl>
      for figure in Figure.all { <FigureTile figure={figure}/> }
    </dl>
    if not @summary.starts.is_empty() { <Starts/> }
    if @band_count > 0 {
      <TroubleList troubles={@summary.troubles}/>
      <button class="primary" on.click={widen()}>
        <Icon name={icons.wand_sparkles}/>"Widen the gap until it's calm"
      </button>
    } else {
      <p class="muted">
        "There's no temperature at which its speed keeps reversing within "
        "{hunting.quick_seconds} seconds. Counting slower swings too, it reverses "
        "{hunting.count_at_any_pace(results.trace).with_noun("time", "times")} on this day."
      </p>
      <button class="primary" on.click={Window.scroll_into_view("controller-table")}>
        <Icon name={icons.arrow_down}/>"Go to the controller table"
      </button>
    }
  </section>
}

view FigureTile(figure: Figure) {
  <div>
    <dt>{figure.label}</dt>
    <dd class="figure">{figure.read_from(results.summary)}</dd>
    if not results.is_factory {
      <dd class="hint">"Factory: {figure.read_from(results.factory_summary)}"</dd>
    }
  </div>
}

view Starts() {
  live summary = results.summary

  <p id="starts">
    if @summary.starts.size == 1 {
      "The fan starts once."
    } else {
      "The fan starts {@summary.starts.size.with_commas()} times, "
      "{@summary.worst_hour_starts.with_commas()} of them in its worst hour."
    }
    if @summary.headline() == :restarts {
      " Try keeping it turning, by raising the points that are off."
    }
  </p>
}

view TroubleList(troubles: [Trouble]) {
  var listed: List<Listed> = relisted([], troubles)

  task follow {
    restart on troubles

    @listed = relisted(@listed, troubles)
  }

  <ul>
    for it in @listed { <TroubleRow trouble={it.trouble}/> }
  </ul>
}

view TroubleRow(trouble: Trouble) {
  <li>
    <p>
      <strong>{words.band_name(trouble.band)}</strong>
      " {trouble.reversals.with_commas()} reversals"
      <small>
        "{trouble.load.label}: swings by about {trouble.swing_points}% every {trouble.swing_seconds} s"
      </small>
    </p>
    <button
      class="small"
      aria-label="Replay {words.band_name(trouble.band)}"
      on.click={watch(trouble)}
    >
      <Icon name={icons.play}/>"Replay"
    </button>
  </li>
}
