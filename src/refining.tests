import ./fixed_point { default_iterations }
import ./samples { UpTo6 }
import ./search
import ./steps { first_steps }

// The model is too slow for so many, so this asks `accept`, which doesn't use the bounds.
pub fn expect_none_accepted_with_less(found: JointPlan) {
  for trunk, modules in found.order {
    if modules == 0 { continue }
    var order = copy found.order
    order[trunk] -= 1
    expect joint.accept(found.hours, order, default_iterations) fails :misses_target
  }
}

test "nor can one on more heavy trunks than are trimmed in large steps" {
  hours = samples.heavy_hours(0, coarse_trims + 8, 40)
  expect first_steps(hours).count(step => step > 1) > coarse_trims
  expect_none_accepted_with_less(search.find_plan(hours, default_iterations, 0).plan)
}

test "however soon the exchanges are cut off, no module is spare" (
  seed: u64,
  trunks: UpTo6,
  routes: UpTo6,
  extra: [u16; 6],
) {
  hours = each(samples.random_hours(seed, trunks, routes), samples.heavy_hours(seed, trunks, 2))
  least = bounds.least_order(hours)
  steps = first_steps(hours)
  wasteful = List.filled_by(trunks, at => Size(least[at] + extra[at] % 1000))
  best = adding.add(hours, steps, wasteful, default_iterations)
  var refiner = Refiner(best, default_iterations, least, steps)
  refiner.refine(budget.of_work(each(0, 3000)))
  expect_none_accepted_with_less(refiner.best)
}
