import ./fixed_point { default_iterations }
import ./model
import ./samples { UpTo6 }
import ./search

test "lists the hours that the model says would miss" (
  seed: u64,
  trunks: UpTo6,
  routes: UpTo6,
  count: UpTo6,
) {
  file = samples.random_file(seed, trunks, routes)
  hours = samples.hours_of(samples.variations(seed, file, count))
  found = search.find_plan(hours, default_iterations, 0).plan
  for trunk, listed in by_trunk(found, default_iterations) {
    expect listed.is_empty() == (found.order[trunk] == 0)
    if not listed.is_empty() { expect listed == model.needed_for(hours, found.order, trunk) }
  }
}

test "an hour that wouldn't converge without the module needs it too" {
  strict = samples.overloaded(target_percent: 100) + "\nroute local via=a traffic=0 target=1%"
  lenient = strict.replace("=1%", "=100%")
  hours = samples.hours_of([lenient, strict.replace("500", "0"), strict])
  accepted = joint.accept(hours, [1, 0], 3)
  expect by_trunk(accepted, 3)[0] == [0, 2]
  expect by_trunk(accepted, default_iterations)[0] == [2]
}
