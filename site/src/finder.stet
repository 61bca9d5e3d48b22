// Runs the search for a quiet table in a worker, and acts on what it finds.
import worker
import widgets/toasts
import ./chosen_table
import ./drag
import ./editor
import ./quieting { Outcome }
import ./setup { Setup }
import ./workload

// The editor's revision as the search began. So any edit ends the search, even one that's undone.
var began_at: Int? = none

pub live is_searching = @began_at == editor.revision

pub fn start() {
  // Letting go of a held point would be an edit, and so would end the search.
  drag.cancel()
  @began_at = editor.revision
}

pub fn cancel() { @began_at = none }

task search {
  run while @is_searching
  restart on @began_at

  given = copy editor.settled
  answer = await worker.run(() => quieting.search(given, workload.demand(given.day)))
  @began_at = none
  if answer is some(outcome) {
    conclude(given, outcome)
  } else {
    toasts.show("The search couldn't start. Reload the page, and try again.", kind: :error)
  }
}

fn conclude(searched: Setup, outcome: Outcome) {
  if searched != editor.settled { panic("a search outlived its setup") }

  match outcome {
    :none_passes(peak) => {
      toasts.show("Even at full speed the chip reaches {peak} °C.", kind: :warning)
    }
    :already_as_quiet => toasts.show("Your table is already as quiet.")
    :found(plan) => {
      notice = "Found a quiet table: {plan.resting}% at rest, {plan.busy}% when busy."
      chosen_table.put_in(plan.curves(searched), notice)
    }
  }
}
