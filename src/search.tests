import ./busy_hours { Miss }
import ./fixed_point { default_iterations }
import ./input
import ./model
import ./refining { expect_none_accepted_with_less }
import ./samples { UpTo6 }

// With no effort, so that the exhaustive stage can't make up for a fault in the others.
fn order_for(text: Str) -> Order {
  hours = input.parse(text)
  find_plan(hours, default_iterations, 0).plan.order
}

test "a network with room to spare needs no order" {
  expect order_for("trunk t installed=900 module=30 price=1\nroute r via=t traffic=5 target=1%")
    == [0]
}

// Circuits, the erlangs that reach them and the percentage that Erlang B then blocks, all exact.
const exact_cases: List<(Int, F64, F64)> = [
  (1, 0.25, 20.0),
  (1, 0.28, 21.875),
  (1, 0.6, 37.5),
  (1, 1.0, 50.0),
  (1, 1.5, 60.0),
  (1, 4.0, 80.0),
  (1, 9.0, 90.0),
  (1, 19.0, 95.0),
  (1, 99.0, 99.0),
  (2, 1.0, 20.0),
  (2, 2.0, 40.0),
  (2, 4.5, 64.8),
  (2, 6.0, 72.0),
  (3, 1.0, 6.25),
]

// The cases in a row, with one route through them all. Each has a local route that makes up the
// rest of its erlangs, and whose target is `short` millionths of a percent under its blocking.
fn tied_file(cases: [(Int, F64, F64)], short: Int) -> Text {
  var passing = 1.0, least_carried = F64.infinity(), file = ""
  for (_, erlangs, percent) in cases {
    passing *= 1.0 - percent / 100.0
    least_carried = min(least_carried, erlangs * (1.0 - percent / 100.0))
  }

  through = (least_carried / passing * 0.999).floor()
  for at, (circuits, erlangs, percent) in cases {
    local = erlangs - through * passing / (1.0 - percent / 100.0)
    target = (percent - F64(short) / 1e6).to_fixed(6)
    file += "trunk t{at} installed={circuits} module=1 price=1\n"
    file += "route r{at} via=t{at} traffic={local} target={target}%\n"
  }

  via = List.filled_by(cases.size, at => "t{at}").join(",")
  file + "route through via={via} traffic={through} target=100%"
}

test "routes that are exactly on their targets meet them, on trunks that thin each other too" (
  picks: [u8; 4],
) {
  cases = picks[..each(1..=4)].map(pick => exact_cases[Int(pick) % exact_cases.size])
  nothing = List.filled(cases.size, Size(0))
  expect order_for(tied_file(cases, 0)) == nothing
  expect joint.accept(
    input.parse(tied_file(cases, 1)),
    nothing,
    default_iterations,
  ) fails :misses_target
}

test "so does one whose calculation takes most of the iterations" {
  expect order_for(tied_file([(1, 999.0, 99.9), (1, 999.0, 99.9)], 0)) == [0, 0]
}

test "buys on the cheaper trunk when either would do" {
  text = """
    trunk a installed=30 module=30 price=99
    trunk b installed=30 module=30 price=100
    route r via=a,b traffic=20 target=1%
    """
  expect order_for(text) == [1, 0]
  expect order_for(text.replace("99", "101")) == [0, 1]
}

test "gets past a trunk that is swamped by priority calls" {
  hours = input.parse("""
    trunk cheap installed=3 module=1 price=0.01
    trunk swamped installed=0 reserved=60 module=1 price=1000
    trunk roomy installed=300 module=1 price=1
    route r via=cheap,swamped traffic=1 target=1%
    route flood via=swamped,roomy traffic=200 target=100% class=priority
    """)
  expect model.worst_excess(hours, find_plan(hours, default_iterations, 0).plan.order) <= 0.0
}

test "the model agrees that a plan meets every target" (seed: u64, trunks: UpTo6, routes: UpTo6) {
  hours = samples.random_hours(seed, trunks, routes)
  expect model.worst_excess(hours, find_plan(hours, default_iterations, each(0, 1)).plan.order)
    <= 1e-10
}

test "trims the cheap modules that a later, larger one made needless" {
  expect order_for("""
    trunk small installed=30 module=1 price=1
    trunk b installed=30 module=30 price=100
    trunk c installed=30 module=30 price=100
    trunk d installed=30 module=30 price=500
    route long via=small,b,c traffic=10 target=1%
    route other via=b,c,d traffic=10 target=1%
    route on_small via=small traffic=10 target=1%
    route on_d via=d traffic=10 target=1%
    """)
    == [0, 1, 1, 0]
}

fn expect_no_spare_module(found: JointPlan) {
  for trunk, modules in found.order {
    if modules == 0 { continue }
    var order = copy found.order
    order[trunk] -= 1
    expect model.worst_excess(found.hours, order) > 0.0
  }
}

test "by the model, no module of a plan can be left out" (seed: u64, trunks: UpTo6, routes: UpTo6) {
  hours = samples.random_hours(seed, trunks, routes)
  expect_no_spare_module(find_plan(hours, default_iterations, each(0, 1)).plan)
}

test "nor can one where the search moves several modules at a time" {
  seed = each(0..12)
  hours = samples.heavy_hours(u64(seed), 2 + seed % 3, 3)
  expect first_steps(hours).any(step => step > 1)

  found = find_plan(hours, default_iterations, 0).plan
  expect model.worst_excess(hours, found.order) <= 1e-10
  expect_no_spare_module(found)
}

test "nor can one on a network of thirty trunks" {
  hours = samples.random_hours(u64(each(0..4)), 30, 40)
  found = find_plan(hours, default_iterations, 1).plan
  expect model.worst_excess(hours, found.order) <= 1e-10
  expect_no_spare_module(found)
}

test "nor is any heavy network's plan accepted without one" (
  seed: u64,
  trunks: UpTo6,
  routes: UpTo6,
) {
  hours = samples.heavy_hours(seed, trunks + 2, routes + 2)
  expect_none_accepted_with_less(find_plan(hours, default_iterations, 0).plan)
}

test "huge trunks are sized to the single circuit" {
  hours = input.parse("""
    trunk a installed=0 reserved=5 module=1 price=3
    trunk b installed=0 module=1 price=2
    route r via=a,b traffic=100000 target=1%
    route s via=b traffic=50000 target=2%
    """)
  var order = copy find_plan(hours, default_iterations, 0).plan.order
  order[each(0, 1)] -= 1
  expect joint.accept(hours, order, default_iterations) fails :misses_target
}

test "a dear trunk beside a nearly free one gets no more than it needs alone" {
  alone = """
    trunk dear installed=0 module=1 price=1000000000
    trunk cheap installed=0 module=1 price=0.01
    route r via=dear traffic=1000000 target=0.01%
    """
  expect order_for(alone.replace("via=dear", "via=dear,cheap"))[0] == order_for(alone)[0]
}

test "by the model, a plan serves every hour and has nothing spare" (
  seed: u64,
  trunks: UpTo6,
  routes: UpTo6,
  count: UpTo6,
) {
  hours =
    samples.hours_of(samples.variations(seed, samples.random_file(seed, trunks, routes), count))
  found = find_plan(hours, default_iterations, each(0, 1)).plan
  expect model.worst_excess(hours, found.order) <= 1e-10
  expect_no_spare_module(found)
}

test "gives up with the first hour that doesn't converge" {
  quiet = samples.overloaded(erlangs: 0, target_percent: 100)
  slow = samples.overloaded(target_percent: 100)
  hours = samples.hours_of([quiet, slow, quiet, slow])
  expect find_plan(hours, 3, 0) fails NotConverged { hour: 1 }
}

test "doesn't give up on one hour while another still misses a target" {
  hours = samples.hours_of([samples.overloaded(target_percent: 100), samples.overloaded()])
  expect find_plan(hours, 3, 0).plan.order == [1, 1]
}

test "buys one module for both hours, where each alone would buy a cheaper one of its own" {
  day = """
    trunk hub installed=30 module=30 price=19
    trunk north installed=30 module=30 price=10
    trunk south installed=30 module=30 price=10
    route to_north via=hub,north traffic=20 target=1%
    route to_south via=hub,south traffic=0 target=1%
    """
  evening = day
    .replace("north traffic=20", "north traffic=0")
    .replace("south traffic=0", "south traffic=20")
  expect order_for(day) == [0, 1, 0] and order_for(evening) == [0, 0, 1]

  hours = samples.hours_of([day, evening])
  expect find_plan(hours, default_iterations, 0).plan.order == [1, 0, 0]
}

const pair = """
  trunk cheap installed=30 module=30 price=1
  trunk dear installed=30 module=30 price=1000
  route r via=cheap,dear traffic=20 target=1%
  """

test "goes on with a dearer trunk when the cheap one is full" {
  (ceiling, order) = each((30, [0, 1]), (59, [0, 1]), (60, [1, 0]))
  hours = samples.with_ceilings(input.parse(pair), [u32(ceiling), none])
  expect find_plan(hours, default_iterations, 0).plan.order == order
}

test "says that no order fits only once they're all ruled out" {
  hours = samples.with_ceilings(
    samples.hours_of([pair.replace("1%", "2%"), pair.replace("1%", "1.55%")]),
    [30, 30],
  )
  miss = Miss { hour: 1, route: 0 }
  expect no_room(hours, 1) == NoRoom { miss, outlook: :ruled_out }
  expect no_room(hours, 0) == NoRoom { miss, outlook: :open }
}

fn no_room(hours: BusyHours, effort: u32) -> NoRoom? {
  _ = find_plan(hours, default_iterations, effort) catch NoRoom(failure) { return failure }
  none
}

test "a trunk that has room for less than a step is filled to its last module" {
  hours = input.parse("""
    trunk cheap installed=0 module=1 price=0.01
    trunk dear installed=0 module=1 price=1000000
    route r via=cheap,dear traffic=10000 target=0.1%
    """)
  ceiling = bounds.least_order(hours)[0] + 25
  expect first_steps(hours)[0] > 25

  found = find_plan(samples.with_ceilings(hours, [u32(ceiling), none]), default_iterations, 0).plan
  expect found.order[0] == ceiling
}

test "by the model, a plan with ceilings fits, meets its targets and has nothing spare" (
  seed: u64,
  trunks: UpTo6,
  routes: UpTo6,
) {
  file = samples.random_file(seed, trunks, routes)
  unlimited = input.parse(file)
  circuits = find_plan(unlimited, default_iterations, 0).plan.plans[0].circuits
  hours = input.parse(samples.capped_near(seed, file, circuits))
  found = find_plan(hours, default_iterations, each(0, 1)) catch NoRoom(failure) {
    expect not model.fits(hours, order_for(file))
    via = hours.networks[0].routes[failure.miss.route].via
    expect via.any(trunk => hours.trunks[trunk].max_circuits is not none)
    return
  }

  expect model.fits(hours, found.plan.order)
  expect model.worst_excess(hours, found.plan.order) <= 1e-10
  expect_no_spare_module(found.plan)
}
