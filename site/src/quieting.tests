import ./curves { Handle, PointLimit }
import ./heat { Machine }
import ./plain_model
import ./presets { Preset }
import ./samples { curves_of, row }
import ./setup { Ceiling, LoudSpeed }
import ./workload { hour_seconds, usual_day }

fn search_the_day(given: Setup) -> Outcome { search(given, workload.demand(given.day)) }

test "the speeds are off, the stall speed, the fives and one below loud, outside the stall zone" {
  (loud, expected): (LoudSpeed, List<Int>) =
    each((93, [0, 83, 85, 90, 92, 95, 100]), (83, [0, 83, 85, 90, 95, 100]))
  given = Setup { curves: Preset.factory.curves(83, 8), loud }
  expect List.filled_by(101, it => Int(it)).filter(speed => is_offered(speed, given)) == expected
}

test "a plan's rows fit the chart at both ends of the ceiling's range" {
  plan = Plan { resting: 0, busy: 40, gap: 20 }
  expect plan.curves(Setup { ceiling: 60 }).rows[0] == row((45, 0), (25, 0))
  expect plan.curves(Setup { ceiling: 95 }).rows[3] == row((100, 100), (80, 100))
}

test "a table is as quiet only if neither its fastest speed nor its exact average is higher" {
  expect is_as_quiet([20, 50, 20], [50, 20, 20])
  expect not is_as_quiet([0, 51, 0], [50, 20, 20])
  expect not is_as_quiet([21, 50, 20], [50, 20, 20])
}

test "a quieter table is replaced if it doesn't pass" {
  var curves = curves_of([row((20, 20), (20, 20)), row((99, 20), (99, 20))])
  curves.set_stall(20)
  expect search_the_day(Setup { curves }) == :found(Plan { resting: 20, busy: 55, gap: 10 })
}

test "the widest gap wins where the narrower ones don't pass" {
  set_time_limit(120s)
  machine = Machine { watts: 107, cooler: :compact, room: 5 }
  given = Setup { curves: Preset.factory.curves(0, 3), machine, ceiling: 73 }
  outcome = search_the_day(given)
  expect outcome is :found(Plan { gap: 20, .. })
  expect outcome == plain_model.search(given, workload.demand(given.day))
}

// A few minutes of gaming and then of office work, so that hundreds of tables are quick to try.
fn short_demand() -> List<Percent> {
  day = workload.demand(usual_day())
  day[19 * hour_seconds..][..400] + day[9 * hour_seconds..][..200]
}

test "the search agrees with the plain model, and finds nothing better the second time" (
  preset: Preset,
  stall: Percent,
  limit: PointLimit,
  machine: Machine,
  loud: LoudSpeed,
  ceiling: Ceiling,
) {
  set_time_limit(120s)
  given = Setup { curves: preset.curves(stall, limit), machine, loud, ceiling }
  demand = short_demand()
  outcome = search(given, demand)
  expect outcome == plain_model.search(given, demand)
  if outcome is :none_passes(peak) { expect peak > ceiling }
  if outcome is :found(plan) {
    expect search(Setup { ..given, curves: plan.curves(given) }, demand) == :already_as_quiet
  }
}
