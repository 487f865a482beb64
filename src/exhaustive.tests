import ./fixed_point { default_iterations }
import ./input
import ./model
import ./no_plan { NoRoom }
import ./samples { UpTo3 }
import ./search

const pair = """
  trunk a installed=30 module=30 price=900
  trunk unused installed=0 module=1 price=0.01
  trunk b installed=30 module=30 price=800
  route r via=a,b traffic=20 target=1%
  """

test "finds the cheapest order, and wastes no effort on an idle trunk" {
  hours = input.parse(pair)
  expect improve(hours, [0, 0, 0], [5, 5, 5], 100, 1)
    == Outcome { order: [0, 0, 1], is_cheapest: true }
}

test "doesn't call an order the cheapest if it ran out of effort, or couldn't solve a cheaper one" {
  hours = input.parse(pair)
  expect improve(hours, [0, 0, 0], [5, 5, 5], 100, 0)
    == Outcome { order: [5, 5, 5], is_cheapest: false }

  lenient = input.parse(pair.replace("1%", "2%"))
  expect not improve(lenient, [0, 0, 0], [0, 1, 0], 1, 1).is_cheapest
}

test "a cheaper order that can't be solved in one hour is ruled out only if another misses" {
  // As installed, this takes over ten iterations.
  slow = pair.replace("traffic=20 target=1%", "traffic=40 target=100%")

  // This takes fewer. It's over its target by too little for the bounds to tell.
  missing = pair.replace("traffic=20 target=1%", "traffic=20 target=1.55%")
  for (other, is_cheapest) in [(missing, true), (pair.replace("traffic=20", "traffic=0"), false)] {
    var files: List<Text> = [slow]
    files.insert(each(0, 1), other)
    hours = samples.hours_of(files)
    expect improve(hours, [0, 0, 0], [0, 0, 1], 10, 1).is_cheapest == is_cheapest
  }
}

test "with no order to start from, finds the cheapest that fits or rules them all out" {
  roomy = samples.with_ceilings(input.parse(pair), [60, none, 59])
  expect improve(roomy, [0, 0, 0], none, 100, 1) == Outcome { order: [1, 0, 0], is_cheapest: true }

  full = samples.with_ceilings(input.parse(pair), [59, none, 59])
  expect improve(full, [0, 0, 0], none, 100, 1) == Outcome { order: none, is_cheapest: true }
  expect improve(full, [0, 0, 0], none, 100, 0) == Outcome { order: none, is_cheapest: false }
}

// Every order that `is_in_range`. That is asked of an order's beginnings too, and once it's false
// it has to stay so with more modules.
fn all_orders(hours: BusyHours, is_in_range: fn(Order) -> Bool) -> List<Order> {
  var orders: List<Order> = [[]]
  for trunk in 0..hours.trunks.size {
    for beginning in replace(edit orders, []) {
      var order = beginning + [0]
      while is_in_range(order) {
        orders.push(order)
        order[trunk] += 1
      }
    }
  }

  orders
}

// The least that any of the orders costs, of those that the judge passes.
fn least_cost(hours: BusyHours, orders: [Order], passes: fn(Order) -> Bool) -> i128? {
  orders.filter(passes).map(order => plan.cost_of(hours.trunks, order)).min()
}

fn orders_up_to(hours: BusyHours, cost: i128) -> List<Order> {
  all_orders(hours, order => plan.cost_of(hours.trunks, order) <= cost)
}

// This judge is the model, which has to be clear of its own error.
fn least_by_model(hours: BusyHours, up_to: i128) -> i128? {
  least_cost(hours, orders_up_to(hours, up_to), order => model.worst_excess(hours, order) < -1e-10)
}

// This one is `accept`, which is quicker, and uses none of the bounds.
fn least_accepted(hours: BusyHours, up_to: i128) -> i128? {
  least_cost(hours, orders_up_to(hours, up_to), order => {
    _ = joint.accept(hours, order, default_iterations) catch plan.Rejection(_) { return false }
    true
  })
}

test "trying every cheaper order on the model finds none" (
  seed: u64,
  trunks: UpTo3,
  routes: UpTo3,
) {
  hours = samples.coarse_hours(seed, trunks, routes + 1)
  found = search.find_plan(hours, default_iterations, 100)
  expect found.is_cheapest
  expect least_by_model(hours, found.plan.cost() - 1) is none
}

// Only the exhaustive stage finds its cheapest order.
const triangle = """
  trunk a installed=20 module=2 price=4
  trunk b installed=20 module=4 price=6
  trunk c installed=20 module=2 price=9
  route ab via=a,b traffic=10 target=2%
  route bc via=b,c traffic=8 target=1%
  route ac via=a,c traffic=5 target=1%
  """

test "the plan takes up a saving that adding, exchanging and trimming missed" {
  hours = input.parse(triangle)
  found = search.find_plan(hours, default_iterations, 100)
  expect found.is_cheapest
    and found.plan.cost() < search.find_plan(hours, default_iterations, 0).plan.cost()
  expect least_by_model(hours, found.plan.cost()) == found.plan.cost()
}

// Rounding puts `tie` a last digit above its target, or above its margin, at its own traffic. With
// the trickle it's just on that.
test "a route that is on its target only by rounding doesn't hide a cheaper order" {
  (tie, trickle) = each(
    ("0.23456790123456792 target=19%", "2.7755575615628914e-17"),
    ("0.4705882352962803 target=32%", "5.551115123125783e-17"),
  )
  hours = input.parse(
    triangle + "\n" + """
      trunk single installed=1 module=30 price=1000
      trunk roomy installed=30 module=30 price=1000
      route tie via=single traffic={tie}
      route trickle via=single,roomy traffic={trickle} target=100%
      """
  )
  found = search.find_plan(hours, default_iterations, 100)
  expect found.is_cheapest and found.plan.cost() == 3800
}

// Both the search and, from a poor start, the exhaustive stage by itself have to find the cheapest.
fn expect_cheapest_is_found(hours: BusyHours) {
  found = search.find_plan(hours, default_iterations, 100)
  expect found.is_cheapest
  expect least_accepted(hours, found.plan.cost()) == found.plan.cost()

  poor = found.plan.order.map(modules => Size(modules + 1))
  outcome = improve(hours, bounds.least_order(hours), poor, default_iterations, 100)
  expect outcome.is_cheapest
  expect outcome.order.map(order => plan.cost_of(hours.trunks, order)) == found.plan.cost()
}

test "trying every cheaper order finds none on five and six trunks" {
  set_time_limit(120s)
  seed = each(0..12)
  expect_cheapest_is_found(samples.coarse_hours(u64(seed), 5 + seed % 2, 4))
}

test "no cheaper order serves several hours" (
  seed: u64,
  trunks: UpTo3,
  routes: UpTo3,
  count: UpTo3,
) {
  file = samples.coarse_file(seed, trunks, routes + 1)
  expect_cheapest_is_found(samples.hours_of(samples.variations(seed, file, count + 1)))
}

// Parts that share no route are independent, so the cheapest order is the cheapest for each part.
test "the cheapest order for 27 trunks is that of their nine separate parts" {
  seed = each(5, 6, 12, 13, 17, 20, 22)  // With these, the stage finishes within its effort.
  var parts: List<Text> = [triangle + "\n"]
  for at in 0..8 {
    file = samples.coarse_file(u64(8 * seed + at), 3, 3)
    parts.insert(
      if at < seed % 9 { 0 } else { parts.size },
      file
        .replace("trunk t", "trunk {at}t")
        .replace("=t", "={at}t")
        .replace(",t", ",{at}t")
        .replace("route r", "route {at}r"),
    )
  }

  var expected: i128 = 0
  for file in parts {
    hours = input.parse(file)
    known = search.find_plan(hours, default_iterations, 0).plan
    expected += least_accepted(hours, known.cost()) else panic("that plan's order is accepted")
  }

  whole = input.parse(parts.join(""))
  found = search.find_plan(whole, default_iterations, 100)
  expect found.is_cheapest and found.plan.cost() == expected
  expect search.find_plan(whole, default_iterations, 0).plan.cost() > expected
}

test "on 26 connected trunks, moving modules from one to another never saves money" {
  seed: u64 = each(0, 1, 3, 8, 14, 16)  // With these, the stage finishes within its effort.
  hours = samples.coarse_hours(seed, 26, 20)
  found = search.find_plan(hours, default_iterations, 100)
  expect found.is_cheapest
  for shrunk, modules in found.plan.order {
    for removed in 1..=min(modules, 2) {
      for grown, trunk in hours.trunks {
        var order = copy found.plan.order
        order[shrunk] -= removed
        order[grown] += Int((hours.trunks[shrunk].cost_of(removed) - 1) / trunk.cost_of(1))
        expect joint.accept(hours, order, default_iterations) fails :misses_target
      }
    }
  }
}

test "with ceilings, the plan is the model's cheapest, or the model has none either" {
  set_time_limit(120s)
  var dearer = 0, refused = 0
  for count in 0..150 {
    seed = u64(count)
    trunks = 2 + count % 2
    file = samples.merged(
      seed,
      samples.variations(seed, samples.tight_file(seed, trunks, 2), 1 + count / 2 % 2),
    )
    unlimited = input.parse(file)
    known = search.find_plan(unlimited, default_iterations, 100).plan

    // One trunk loses its last module, though the lower bound doesn't say that it's needed.
    least = bounds.least_order(unlimited)
    short = unlimited.trunk_positions().find_where(at => known.order[at] > least[at]) else continue
    circuits = known.plans[0].circuits
    capped = input.parse(samples.capped_near(seed, file, circuits))
    var ceilings = capped.trunks.map(trunk => trunk.max_circuits)
    ceilings[short] = u32(circuits[short] - 1)
    hours = samples.with_ceilings(unlimited, ceilings)

    fitting = all_orders(hours, order => {
      model.fits(hours, order) and order[order.size - 1] <= known.order[order.size - 1] + 4
    })

    expected = least_cost(hours, fitting, order => model.worst_excess(hours, order) <= 0.0)
    found = search.find_plan(hours, default_iterations, 100) catch NoRoom(failure) {
      expect failure.outlook == :ruled_out and expected is none
      refused += 1
      continue
    }

    expect model.fits(hours, found.plan.order)
    expect found.is_cheapest and expected == found.plan.cost()
    if found.plan.cost() > known.cost() { dearer += 1 }
  }

  // The ceilings have to bite, or this would test little.
  expect dearer >= 20 and refused >= 20
}
