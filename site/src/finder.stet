// Runs the search for a quiet table in a worker, and acts on what it finds.
import worker
import widgets/toasts
import ./editor
import ./quieting { Outcome }
import ./results
import ./setup { Setup }
import ./warnings { announce_table }
import ./workload

// A search belongs to the revision at which it began, so any edit ends it, even one that's undone.
var revision: Int? = none

pub live is_searching = @revision == editor.revision

pub fn start() {
  // It's the settled curves that the winner is compared with, and that it replaces.
  editor.cancel_drag()
  @revision = editor.revision
}

pub fn cancel() { @revision = none }

task search {
  run while @is_searching
  restart on @revision

  given = copy editor.current
  answer = await worker.run(() => quieting.search(given, workload.demand(given.day)))
  @revision = none
  if answer is some(outcome) {
    conclude(given, outcome)
  } else {
    toasts.show("The search couldn't start. Reload the page, and try again.", kind: :error)
  }
}

fn conclude(searched: Setup, outcome: Outcome) {
  if searched != editor.current { panic("a search outlived its setup") }

  match outcome {
    :none_passes(peak) => {
      toasts.show("Even at full speed the chip reaches {peak} °C.", kind: :warning)
    }
    :already_as_quiet => toasts.show("Your table is already as quiet.")
    :found(plan) => {
      loud_before = results.summary.loud_seconds
      if not editor.change(it => it.curves = plan.curves(searched)) { return }
      notice = "Found a quiet table: {plan.resting}% at rest, {plan.busy}% when busy."
      announce_table(notice, loud_before, results.summary)
    }
  }
}
