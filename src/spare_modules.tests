import ./fixed_point { default_iterations }
import ./input
import ./joint
import ./model
import ./plan { Order }
import ./samples { UpTo6 }
import ./search { find_plan, order_for }
import ./steps { first_steps }

// Each order that has one module fewer on one trunk.
fn with_one_fewer(order: Order) -> List<Order> {
  var orders = List<Order>()
  for trunk, modules in order {
    if modules == 0 { continue }
    var fewer = copy order
    fewer[trunk] -= 1
    orders.push(fewer)
  }

  orders
}

pub fn expect_none_spare_by_model(found: JointPlan) {
  for order in with_one_fewer(found.order) { expect model.worst_excess(found.hours, order) > 0.0 }
}

// The model is too slow for many heavy trunks, so this asks `accept`, which doesn't use the bounds.
pub fn expect_none_spare_by_accept(found: JointPlan) {
  for order in with_one_fewer(found.order) {
    expect joint.accept(found.hours, order, default_iterations) fails :misses_target
  }
}

test "trims the cheap modules that a later, larger one made needless" {
  expect order_for("""
    trunk small installed=30 module=1 price=1
    trunk b installed=30 module=30 price=100
    trunk c installed=30 module=30 price=100
    trunk d installed=30 module=30 price=500
    route long via=small,b,c traffic=10 target=1%
    route other via=b,c,d traffic=10 target=1%
    route on_small via=small traffic=10 target=1%
    route on_d via=d traffic=10 target=1%
    """)
    == [0, 1, 1, 0]
}

test "by the model, no module of a plan can be left out" (seed: u64, trunks: UpTo6, routes: UpTo6) {
  hours = samples.random_hours(seed, trunks, routes)
  expect_none_spare_by_model(find_plan(hours, default_iterations, each(0, 1)).plan)
}

test "no module is spare where the search moves several modules at a time" {
  seed = each(0..12)
  hours = samples.heavy_hours(u64(seed), 2 + seed % 3, 3)
  expect first_steps(hours).any(step => step > 1)

  found = find_plan(hours, default_iterations, 0).plan
  expect model.worst_excess(hours, found.order) <= 1e-10
  expect_none_spare_by_model(found)
}

test "no module is spare on a network of thirty trunks" {
  hours = samples.random_hours(u64(each(0..4)), 30, 40)
  found = find_plan(hours, default_iterations, 1).plan
  expect model.worst_excess(hours, found.order) <= 1e-10
  expect_none_spare_by_model(found)
}

test "no heavy network's plan is accepted with a module fewer" (
  seed: u64,
  trunks: UpTo6,
  routes: UpTo6,
) {
  hours = samples.heavy_hours(seed, trunks + 2, routes + 2)
  expect_none_spare_by_accept(find_plan(hours, default_iterations, 0).plan)
}

test "huge trunks are sized to the single circuit" {
  hours = input.parse("""
    trunk a installed=0 reserved=5 module=1 price=3
    trunk b installed=0 module=1 price=2
    route r via=a,b traffic=100000 target=1%
    route s via=b traffic=50000 target=2%
    """)
  expect_none_spare_by_accept(find_plan(hours, default_iterations, 0).plan)
}
