import ./fixed_point { default_iterations }
import ./input
import ./plan
import ./samples { UpTo6, UpTo30 }
import ./search

test "finds the smallest count that is enough" (needed: u32) {
  expect smallest_where(count => count >= needed) == needed
}

test "20 erlangs at 1% need 30 circuits, on top of the reserve" {
  hours = input.parse("""
    trunk t installed=10 reserved=5 module=1 price=1
    trunk unused installed=0 module=1 price=1
    route r via=t traffic=20 target=1%
    """)
  expect least_order(hours) == [25, 0]
}

test "no order below the bound is accepted" (
  seed: u64,
  trunks: UpTo6,
  routes: UpTo6,
  extra: [u8; 6],
) {
  hours = samples.random_hours(seed, trunks, routes)
  least = least_order(hours)
  for trunk, modules in least {
    if modules == 0 { continue }
    var order = List.filled_by(trunks, at => Size(least[at] + extra[at]))
    order[trunk] = modules - 1
    expect joint.accept(hours, order, default_iterations) fails :misses_target
  }
}

test "a plan's trunks block no less than their best case" (
  seed: u64,
  trunks: UpTo30,
  routes: UpTo30,
) {
  hours = each(samples.random_hours(seed, trunks, routes), samples.heavy_hours(seed, 3, 3))
  found = search.find_plan(hours, default_iterations, 0).plan
  for trunk, modules in found.order {
    best = best_case(hours.networks[0], trunk, modules)
    expect best.ordinary <= found.plans[0].blocking[trunk].ordinary + 5e-12
    expect best.priority <= found.plans[0].blocking[trunk].priority + 5e-12
  }
}

// The proof about the cheapest order leaves out the orders that have such a module.
test "a module on a trunk that blocks nothing changes no figure" (
  seed: u64,
  trunks: UpTo30,
  routes: UpTo30,
) {
  hours = samples.random_hours(seed, trunks, routes)
  var order = least_order(hours)
  trunk = routes % trunks
  hour = hours.networks[0]
  while not blocks_nothing(hour, trunk, order[trunk]) { order[trunk] += 1 }

  before = fixed_point.solve(hour, plan.circuits_with(hour, order), default_iterations)
  order[trunk] += 1
  expect fixed_point.solve(hour, plan.circuits_with(hour, order), default_iterations) == before
}

test "a route is out of reach if its trunks block too much when they're full" {
  hours = input.parse("""
    trunk a installed=10 reserved=5 module=1 price=1
    trunk b installed=0 module=1 price=1
    route quiet via=a traffic=0 target=100%
    route r via=a,b traffic=20 target=1%
    """)
  miss = Miss { hour: 0, route: 1 }
  expect out_of_reach(samples.with_ceilings(hours, [35, none])) is none
  expect out_of_reach(samples.with_ceilings(hours, [34, none])) == miss
  expect out_of_reach(samples.with_ceilings(hours, [35, 30])) == miss
  expect out_of_reach(samples.with_ceilings(hours, [none, 0])) == miss
}
