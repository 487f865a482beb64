import ./model
import ./samples
import ./search

type Few = Int where 1 <= it <= 6

test "lists the hours that the model says would miss" (
  seed: u64,
  trunks: Few,
  routes: Few,
  count: Few,
) {
  file = samples.random_file(seed, trunks, routes)
  hours = samples.hours_of(samples.variations(seed, file, count))
  found = search.find_plan(hours, 10_000, 0).plan
  for trunk, listed in by_trunk(found, 10_000) {
    expect listed.is_empty() == (found.order[trunk] == 0)
    if not listed.is_empty() { expect listed == model.needed_for(hours, found.order, trunk) }
  }
}

test "an hour that wouldn't converge without the module needs it too" {
  strict = """
    trunk a installed=100 module=1000 price=1
    trunk b installed=100 module=1000 price=1
    route through via=a,b traffic=500 target=100%
    route local via=a traffic=0 target=1%
    """
  lenient = strict.replace("=1%", "=100%")
  hours = samples.hours_of([lenient, strict.replace("500", "0"), strict])
  accepted = joint.accept(hours, [1, 0], 3)
  expect by_trunk(accepted, 3)[0] == [0, 2]
  expect by_trunk(accepted, 10_000)[0] == [2]
}
