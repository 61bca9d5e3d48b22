// The day, replayed with whatever is in the editor.
import ./editor
import ./replay
import ./report { Report }
import ./workload

// Each input is a live value of its own, so that an edit only repeats the work that it affects.
live day = editor.current.day
live machine = editor.current.machine
live loud = editor.current.loud
live ceiling = editor.current.ceiling
live factory_curves = editor.fitted(:factory)

pub live demand = workload.demand(@day)
pub live trace = replay.run(editor.curves, @machine, @demand)
pub live summary = Report(@trace, @day, @loud, @ceiling)

// The same computer and the same day with the factory's curves, to compare with.
pub live is_factory = editor.curves == @factory_curves
pub live factory_trace = replay.run(@factory_curves, @machine, @demand)
pub live factory_summary = Report(@factory_trace, @day, @loud, @ceiling)
