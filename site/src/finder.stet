// Runs the search for a quiet table in a worker, and acts on what it finds.
import worker
import widgets/toasts
import ./editor
import ./quieting { Outcome }
import ./results
import ./setup { Setup }
import ./warnings { announce_table }
import ./workload

// The editor's revision as the search began. So any edit ends the search, even one that's undone.
var began_at: Int? = none

pub live is_searching = @began_at == editor.revision

pub fn start() {
  // It's the settled curves that the winner is compared with, and that it replaces.
  editor.cancel_drag()
  @began_at = editor.revision
}

pub fn cancel() { @began_at = none }

task search {
  run while @is_searching
  restart on @began_at

  given = copy editor.settled
  answer = await worker.run(() => quieting.search(given, workload.demand(given.day)))
  @began_at = none
  if answer is some(outcome) {
    conclude(given, outcome)
  } else {
    toasts.show("The search couldn't start. Reload the page, and try again.", kind: :error)
  }
}

fn conclude(searched: Setup, outcome: Outcome) {
  if searched != editor.settled { panic("a search outlived its setup") }

  match outcome {
    :none_passes(peak) => {
      toasts.show("Even at full speed the chip reaches {peak} °C.", kind: :warning)
    }
    :already_as_quiet => toasts.show("Your table is already as quiet.")
    :found(plan) => {
      loud_before = results.summary.loud_seconds
      if not editor.change(it => it.curves = plan.curves(searched)) { return }
      notice = "Found a quiet table: {plan.resting}% at rest, {plan.busy}% when busy."
      announce_table(notice, loud_before, results.summary)
    }
  }
}
