import ./bounds
import ./fixed_point { default_iterations }
import ./input
import ./model
import ./samples { UpTo30 }
import ./search

test "leaves a cheap trunk small, so that a full one isn't swamped" {
  hours = input.parse("""
    trunk full installed=30 max=30 module=30 price=1
    trunk cheap installed=10 module=30 price=1
    trunk dear installed=10 module=30 price=1000
    route local via=full traffic=11 target=1%
    route feeding via=cheap,full traffic=10 target=40%
    route across via=cheap,dear traffic=0.1 target=30%
    route other via=dear traffic=10 target=40%
    """)
  expect model.worst_excess(hours, [0, 1, each(0, 1)]) > 0.0
  expect search.find_plan(hours, default_iterations, 0).plan.order == [0, 0, 1]
}

const narrow = """
  trunk full installed=10000 max=10000 module=1 price=1
  trunk feeder installed=0 module=1 price=1
  route local via=full traffic=5500 target=1%
  route feeding via=feeder,full traffic=5000 target=10.3%
  """

test "holds back by less than a step, where only a few sizes will do" {
  hours = input.parse(narrow)
  found = search.find_plan(hours, default_iterations, 0).plan
  expect model.worst_excess(hours, found.order) <= 0.0
  expect model.worst_excess(hours, [0, found.order[1] + 5]) > 0.0
}

test "stops holding back when its budget is spent" {
  hours = input.parse(narrow)
  least = bounds.least_order(hours)
  steps: List<Size> = [1, 1]
  _ = adding.add(hours, steps, [0, 5000], default_iterations) catch Stuck(stuck) {
    expect hold_back(
      hours,
      steps,
      least,
      stuck,
      default_iterations,
      budget.of_work(300),
    ) fails Stuck { .. }

    _ = hold_back(hours, steps, least, stuck, default_iterations, Budget(:holding_back, 0))
    return
  }

  panic("that much on the feeder swamps the full trunk")
}

test "falls back on the order that it would give with no ceilings" {
  hours = input.parse("""
    trunk a installed=0 reserved=2 module=2 price=6
    trunk b installed=3 reserved=12 module=1 price=1
    trunk full installed=3 reserved=2 max=52 module=1 price=15
    route r0 via=full,a traffic=7.5 target=2% class=priority
    route r1 via=b traffic=7.5 target=2% class=priority
    route r2 via=full,b,a traffic=25 target=1% class=priority
    route r3 via=full,b traffic=12 target=40%
    """)
  expect search.find_plan(hours, default_iterations, 0).plan.plans[0].circuits == [50, 54, 52]
}

test "a plan is never lost to ceilings that it fits" (
  seed: u64,
  trunks: UpTo30,
  routes: UpTo30,
  is_capped: [Bool; 30],
) {
  unlimited = samples.random_hours(seed, trunks, routes)
  effort: u32 = each(0, 1)
  known = search.find_plan(unlimited, default_iterations, effort).plan
  ceilings = List.filled_by(trunks, at => if is_capped[at] {
    u32.of(known.plans[0].circuits[at])
  } else {
    none
  })

  hours = samples.with_ceilings(unlimited, ceilings)
  found = search.find_plan(hours, default_iterations, effort)
  expect not found.is_cheapest or found.plan.cost() <= known.cost()
}
