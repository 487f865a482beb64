import ./busy_hours { Miss }
import ./fixed_point { default_iterations }
import ./input
import ./model
import ./samples { UpTo6 }
import ./spare_modules { expect_none_spare_by_model }

// With no effort, so that the exhaustive stage can't make up for a fault in the others.
pub fn order_for(text: Str) -> Order {
  hours = input.parse(text)
  find_plan(hours, default_iterations, 0).plan.order
}

// One hour, with no ceilings.

test "a network with room to spare needs no order" {
  expect order_for("trunk t installed=900 module=30 price=1\nroute r via=t traffic=5 target=1%")
    == [0]
}

test "buys on the cheaper trunk when either would do" {
  text = """
    trunk a installed=30 module=30 price=99
    trunk b installed=30 module=30 price=100
    route r via=a,b traffic=20 target=1%
    """
  expect order_for(text) == [1, 0]
  expect order_for(text.replace("99", "101")) == [0, 1]
}

test "gets past a trunk that is swamped by priority calls" {
  hours = input.parse("""
    trunk cheap installed=3 module=1 price=0.01
    trunk swamped installed=0 reserved=60 module=1 price=1000
    trunk roomy installed=300 module=1 price=1
    route r via=cheap,swamped traffic=1 target=1%
    route flood via=swamped,roomy traffic=200 target=100% class=priority
    """)
  expect model.worst_excess(hours, find_plan(hours, default_iterations, 0).plan.order) <= 0.0
}

test "the model agrees that a plan meets every target" (seed: u64, trunks: UpTo6, routes: UpTo6) {
  hours = samples.random_hours(seed, trunks, routes)
  expect model.worst_excess(hours, find_plan(hours, default_iterations, each(0, 1)).plan.order)
    <= 1e-10
}

test "a dear trunk beside a nearly free one gets no more than it needs alone" {
  alone = """
    trunk dear installed=0 module=1 price=1000000000
    trunk cheap installed=0 module=1 price=0.01
    route r via=dear traffic=1000000 target=0.01%
    """
  expect order_for(alone.replace("via=dear", "via=dear,cheap"))[0] == order_for(alone)[0]
}

// Several hours.

test "by the model, a plan serves every hour and has nothing spare" (
  seed: u64,
  trunks: UpTo6,
  routes: UpTo6,
  count: UpTo6,
) {
  hours =
    samples.hours_of(samples.variations(seed, samples.random_file(seed, trunks, routes), count))
  found = find_plan(hours, default_iterations, each(0, 1)).plan
  expect model.worst_excess(hours, found.order) <= 1e-10
  expect_none_spare_by_model(found)
}

test "gives up with the first hour that doesn't converge" {
  quiet = samples.overloaded(erlangs: 0, target_percent: 100)
  slow = samples.overloaded(target_percent: 100)
  hours = samples.hours_of([quiet, slow, quiet, slow])
  expect find_plan(hours, 3, 0) fails NotConverged { hour: 1 }
}

test "doesn't give up on one hour while another still misses a target" {
  hours = samples.hours_of([samples.overloaded(target_percent: 100), samples.overloaded()])
  expect find_plan(hours, 3, 0).plan.order == [1, 1]
}

test "buys one module for both hours, where each alone would buy a cheaper one of its own" {
  day = """
    trunk hub installed=30 module=30 price=19
    trunk north installed=30 module=30 price=10
    trunk south installed=30 module=30 price=10
    route to_north via=hub,north traffic=20 target=1%
    route to_south via=hub,south traffic=0 target=1%
    """
  evening = day
    .replace("north traffic=20", "north traffic=0")
    .replace("south traffic=0", "south traffic=20")
  expect order_for(day) == [0, 1, 0] and order_for(evening) == [0, 0, 1]

  hours = samples.hours_of([day, evening])
  expect find_plan(hours, default_iterations, 0).plan.order == [1, 0, 0]
}

// Ceilings.

const pair = """
  trunk cheap installed=30 module=30 price=1
  trunk dear installed=30 module=30 price=1000
  route r via=cheap,dear traffic=20 target=1%
  """

test "goes on with a dearer trunk when the cheap one is full" {
  (ceiling, order) = each((30, [0, 1]), (59, [0, 1]), (60, [1, 0]))
  hours = samples.with_ceilings(input.parse(pair), [u32(ceiling), none])
  expect find_plan(hours, default_iterations, 0).plan.order == order
}

test "says that no order fits only once they're all ruled out" {
  hours = samples.with_ceilings(
    samples.hours_of([pair.replace("1%", "2%"), pair.replace("1%", "1.55%")]),
    [30, 30],
  )
  miss = Miss { hour: 1, route: 0 }
  expect no_room(hours, 1) == NoRoom { miss, outlook: :ruled_out }
  expect no_room(hours, 0) == NoRoom { miss, outlook: :open }
}

fn no_room(hours: BusyHours, effort: u32) -> NoRoom? {
  _ = find_plan(hours, default_iterations, effort) catch NoRoom(failure) { return failure }
  none
}

test "a trunk that has room for less than a step is filled to its last module" {
  hours = input.parse("""
    trunk cheap installed=0 module=1 price=0.01
    trunk dear installed=0 module=1 price=1000000
    route r via=cheap,dear traffic=10000 target=0.1%
    """)
  ceiling = bounds.least_order(hours)[0] + 25
  expect first_steps(hours)[0] > 25

  found = find_plan(samples.with_ceilings(hours, [u32(ceiling), none]), default_iterations, 0).plan
  expect found.order[0] == ceiling
}

test "by the model, a plan with ceilings fits, meets its targets and has nothing spare" (
  seed: u64,
  trunks: UpTo6,
  routes: UpTo6,
) {
  file = samples.random_file(seed, trunks, routes)
  unlimited = input.parse(file)
  circuits = find_plan(unlimited, default_iterations, 0).plan.plans[0].circuits
  hours = input.parse(samples.capped_near(seed, file, circuits))
  found = find_plan(hours, default_iterations, each(0, 1)) catch NoRoom(failure) {
    expect not model.fits(hours, order_for(file))
    via = hours.networks[0].routes[failure.miss.route].via
    expect via.any(trunk => hours.trunks[trunk].max_circuits is not none)
    return
  }

  expect model.fits(hours, found.plan.order)
  expect model.worst_excess(hours, found.plan.order) <= 1e-10
  expect_none_spare_by_model(found.plan)
}
