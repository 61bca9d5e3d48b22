// The day, replayed with whatever is in the editor.
import ./editor
import ./replay
import ./report { Report }
import ./workload

live day = editor.current.day

pub live demand = workload.demand(@day)
pub live trace = replay.run(editor.curves, editor.current.machine, @demand)
pub live summary = Report(@trace, @day, editor.current.loud)
