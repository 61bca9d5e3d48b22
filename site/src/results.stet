// The day, replayed with whatever is in the editor.
import ./editor
import ./replay
import ./report { Report }
import ./workload

// Each input is a live value of its own, so that an edit only repeats the work that it affects.
live day = editor.settled.day
live machine = editor.settled.machine
live loud = editor.settled.loud
live ceiling = editor.settled.ceiling
live factory_curves = editor.fitted(:factory)

pub live demand = workload.demand(@day)
pub live trace = replay.run(editor.previewed_curves, @machine, @demand)
pub live summary = Report(@trace, @day, @loud, @ceiling)

// The same computer and the same day with the factory's curves, to compare with.
pub live is_factory = editor.previewed_curves == @factory_curves
pub live factory_trace = replay.run(@factory_curves, @machine, @demand)
pub live factory_summary = Report(@factory_trace, @day, @loud, @ceiling)
