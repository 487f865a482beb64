import ./fixed_point { default_iterations }
import ./samples { UpTo6 }
import ./search
import ./spare_modules { expect_none_spare_by_accept }
import ./steps { first_steps }

test "no module is spare on more heavy trunks than are trimmed in large steps" {
  hours = samples.heavy_hours(0, coarse_trims + 8, 40)
  expect first_steps(hours).count(step => step > 1) > coarse_trims
  expect_none_spare_by_accept(search.find_plan(hours, default_iterations, 0).plan)
}

test "however soon the exchanges are cut off, no module is spare" (
  seed: u64,
  trunks: UpTo6,
  routes: UpTo6,
  extra: [u16; 6],
) {
  hours = each(samples.random_hours(seed, trunks, routes), samples.heavy_hours(seed, trunks, 2))
  least = bounds.least_order(hours)
  steps = first_steps(hours)
  wasteful = List.filled_by(trunks, at => Size(least[at] + extra[at] % 1000))
  best = adding.add(hours, steps, wasteful, default_iterations)
  var refiner = Refiner(best, default_iterations, least, steps)
  refiner.refine(budget.of_work(each(0, 3000)))
  expect_none_spare_by_accept(refiner.best)
}
