import ./curves { Handle, Point, Side }
import ./heat { Machine }
import ./plain_model { Figures }
import ./presets { Preset }
import ./samples { trace_of }
import ./setup { Ceiling, LoudSpeed, Setup }
import ./workload { usual_day }

fn held(seconds: Size, degrees: Reading, speed: Percent) -> List<replay.Sample> {
  List.filled(seconds, replay.Sample { degrees, speed })
}

test "the peak and the times are added up over every second" {
  samples = held(7, 30, 0) + held(100, 70, 59) + held(20, 100, 60) + held(3, 99, 100)
  report = Report(trace_of(samples), usual_day(), 60, 90)
  expect report is Report { peak: 100, loud_seconds: 23, off_seconds: 7, throttled_seconds: 20, .. }
  expect report.troubles == []
}

test "a replay with no seconds has nothing to report" {
  report = Report(trace_of([]), usual_day(), 60, 90)
  expect report.peak == 0 and report.reversals == [] and report.troubles == []
}

// The fan turns in just these seconds, and too slowly to be heard reversing.
fn report_of_blips(seconds: [Int]) -> Report {
  var samples = held(86_400, 40, 0)
  for second in seconds { samples[second].speed = 1 }
  Report(trace_of(samples), usual_day(), 60, 90)
}

test "the day's first second is never a start, and its last can be" {
  expect report_of_blips([0, 1, 3, 4, 86_399]).starts == [3, 86_399]
  expect report_of_blips([1]).starts == [1]
}

test "six starts take the headline only if they're in one hour of the clock" {
  expect report_of_blips([3590, 3592, 3594, 3596, 3598, 3600]).headline() == :calm
  expect report_of_blips([3600, 4000, 5000, 6000, 7000, 7199]).headline() == :restarts
  expect report_of_blips([82_800, 83_000, 84_000, 85_000, 86_000, 86_399]).headline() == :restarts
}

test "one second at 100 °C takes the headline" {
  expect Report(trace_of(held(9, 99, 50)), usual_day(), 60, 90).headline() == :above_ceiling
  expect Report(trace_of(held(9, 99, 50) + held(1, 100, 50)), usual_day(), 60, 90).headline()
    == :overheats
}

test "one second above the ceiling takes the headline, and any time at it doesn't" {
  expect Report(trace_of(held(9, 75, 50)), usual_day(), 60, 75).headline() == :calm
  expect Report(trace_of(held(9, 75, 50) + held(1, 76, 50)), usual_day(), 60, 75).headline()
    == :above_ceiling
}

test "hunting at the sensor's ends, up to the day's last second, makes a band" {
  var samples = held(86_389, 0, 0)
  for i in 0..11 {
    samples += if i % 2 == 0 { held(1, 100, 100) } else { held(1, 0, 0) }
  }

  troubles = Report(trace_of(samples), usual_day(), 60, 90).troubles
  expect troubles.map(it => (it.band, it.reversals)) == [(Band { low: 0, high: 100 }, 10)]
}

test "two spells of hunting are told apart, each with its own load" {
  var day = usual_day(), samples = List<replay.Sample>()
  day[1] = :gaming
  for _ in 0..6 { samples += held(4, 40, 20) + held(4, 44, 30) }
  samples += held(3552, 44, 30)
  for _ in 0..8 { samples += held(9, 75, 90) + held(9, 70, 60) }

  [idle, gaming] =
    Report(trace_of(samples), day, 60, 90).troubles else panic("there should be two bands")
  expect idle == Trouble {
    band: Band { low: 40, high: 44 },
    reversals: 10,
    load: :idle,
    swing_seconds: 4,
    swing_points: 10,
    example: 28,
  }

  expect gaming == Trouble {
    band: Band { low: 70, high: 75 },
    reversals: 14,
    load: :gaming,
    swing_seconds: 9,
    swing_points: 30,
    example: 3681,
  }
}

fn expect_the_plain_report(given: Setup) {
  trace = replay.run(given.curves, given.machine, workload.demand(given.day))
  report = Report(trace, given.day, given.loud, given.ceiling)
  expect plain_model.figures(given) == Figures {
    peak: report.peak,
    loud: report.loud_seconds,
    off: report.off_seconds,
    throttled: report.throttled_seconds,
    reversals: report.reversals.size,
  }

  expect report.above_ceiling_seconds == plain_model.seconds_above_ceiling(given)
  expect report.stalled_seconds == plain_model.stalled_seconds(given)
  expect plain_model.starts(given) == (Int(report.starts.size), report.worst_hour_starts)
  expect report.troubles == plain_model.troubles(given)
  for trouble in report.troubles { expect_a_true_pace(trouble, report.reversals, given.day) }
}

// Someone who times the swings finds that most don't take longer than he was told, nor less time.
fn expect_a_true_pace(trouble: Trouble, reversals: [Reversal], day: Day) {
  timed = reversals.filter(it => it.touches(trouble.band) and day[it.second / 3600] == trouble.load)
  var late = 0, early = 0
  for i in 1..timed.size {
    due = timed[i - 1].second + trouble.swing_seconds
    if timed[i].second > due { late += 1 }
    if timed[i].second < due { early += 1 }
  }

  expect late * 2 < timed.size and early * 2 < timed.size
}

test "a whole day agrees with the plain model" {
  expect_the_plain_report(Setup {
    curves: each(Preset.factory.curves(20, 8), Preset.silent_idle.curves(35, 4)),
    machine: each(Machine {}, Machine { watts: 180, cooler: :compact, room: 8 }),
  })
}

test "any curves, computer and day agree with the plain model" (
  moves: List<(Side, u8, Point)>,
  stall: Percent,
  machine: Machine,
  loads: List<Load>,
  loud: LoudSpeed,
  ceiling: Ceiling,
) {
  set_time_limit(120s)
  var curves = Preset.factory.curves(stall, 8), day = usual_day()
  for (side, index, wanted) in moves { curves.move(Handle { side, index: index % 5 }, wanted) }
  for i, load in loads { day[i % 24] = load }
  expect_the_plain_report(Setup { curves, machine, day, loud, ceiling })
}

test "a brief surge every hundred seconds is said to come that often" {
  var samples = List<replay.Sample>()
  for _ in 0..12 { samples += held(98, 32, 25) + held(2, 36, 50) }
  expect Report(trace_of(samples), usual_day(), 60, 90).troubles.map(it => it.swing_seconds)
    == [100]
}
