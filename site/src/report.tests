import ./heat { Machine }
import ./plain_model { Figures }
import ./presets { Preset }
import ./samples { trace_of }
import ./setup { Setup }
import ./workload { usual_day }

fn held(seconds: Size, degrees: Reading, speed: Percent) -> List<replay.Sample> {
  List.filled(seconds, replay.Sample { degrees, speed })
}

test "the peak and the times are added up over every second" {
  samples = held(7, 30, 0) + held(100, 70, 59) + held(20, 100, 60) + held(3, 99, 100)
  report = Report(trace_of(samples), usual_day(), 60)
  expect report is Report { peak: 100, loud_seconds: 23, off_seconds: 7, throttled_seconds: 20, .. }
  expect report.troubles == []
}

test "two spells of hunting are told apart, each with its own load" {
  var day = usual_day(), samples = List<replay.Sample>()
  day[1] = :gaming
  for _ in 0..6 { samples += held(4, 40, 20) + held(4, 44, 30) }
  samples += held(3552, 44, 30)
  for _ in 0..8 { samples += held(9, 75, 90) + held(9, 70, 60) }

  [idle, gaming] =
    Report(trace_of(samples), day, 60).troubles else panic("there should be two bands")
  expect idle == Trouble {
    band: Band { low: 40, high: 44 },
    reversals: 10,
    load: :idle,
    swing_seconds: 4,
    swing_points: 10,
    example: 28,
  }

  expect gaming == Trouble {
    band: Band { low: 70, high: 75 },
    reversals: 14,
    load: :gaming,
    swing_seconds: 9,
    swing_points: 30,
    example: 3681,
  }
}

test "a whole day agrees with the plain model" {
  given = Setup {
    curves: each(Preset.factory.curves(20, 8), Preset.silent_idle.curves(35, 4)),
    machine: each(Machine {}, Machine { watts: 180, cooler: :compact, room: 8 }),
  }

  trace = replay.run(given.curves, given.machine, workload.demand(given.day))
  report = Report(trace, given.day, given.loud)
  expect plain_model.figures(given) == Figures {
    peak: report.peak,
    loud: report.loud_seconds,
    off: report.off_seconds,
    throttled: report.throttled_seconds,
    reversals: report.reversals.size,
  }
}
