import ./fixed_point { default_iterations }
import ./input
import ./model
import ./no_plan { NoRoom }
import ./samples { UpTo3 }
import ./search

const pair = """
  trunk a installed=30 module=30 price=900
  trunk unused installed=0 module=1 price=0.01
  trunk b installed=30 module=30 price=800
  route r via=a,b traffic=20 target=1%
  """

test "finds the cheapest order, and wastes no effort on an idle trunk" {
  hours = input.parse(pair)
  expect improve(hours, [0, 0, 0], [5, 5, 5], 100, 1)
    == Outcome { order: [0, 0, 1], is_cheapest: true }
}

test "doesn't call an order the cheapest if it ran out of effort, or couldn't solve a cheaper one" {
  hours = input.parse(pair)
  expect improve(hours, [0, 0, 0], [5, 5, 5], 100, 0)
    == Outcome { order: [5, 5, 5], is_cheapest: false }

  lenient = input.parse(pair.replace("1%", "2%"))
  expect not improve(lenient, [0, 0, 0], [0, 1, 0], 1, 1).is_cheapest
}

test "with no order to start from, finds the cheapest that fits or rules them all out" {
  roomy = samples.with_ceilings(input.parse(pair), [60, none, 59])
  expect improve(roomy, [0, 0, 0], none, 100, 1) == Outcome { order: [1, 0, 0], is_cheapest: true }

  full = samples.with_ceilings(input.parse(pair), [59, none, 59])
  expect improve(full, [0, 0, 0], none, 100, 1) == Outcome { order: none, is_cheapest: true }
  expect improve(full, [0, 0, 0], none, 100, 0) == Outcome { order: none, is_cheapest: false }
}

// Whether the model accepts an order that begins with `chosen` and adds less than `budget` öre.
fn model_has_order(hours: BusyHours, chosen: List<Size>, budget: i128) -> Bool {
  if chosen.size == hours.trunks.size { return model.worst_excess(hours, chosen) < -1e-10 }

  var modules: Size = 0, left = budget
  while left > 0 {
    if model_has_order(hours, chosen + [modules], left) { return true }
    modules += 1
    left -= hours.trunks[chosen.size].price.units
  }

  false
}

test "trying every cheaper order on the model finds none" (
  seed: u64,
  trunks: UpTo3,
  routes: UpTo3,
) {
  hours = samples.coarse_hours(seed, trunks, routes + 1)
  found = search.find_plan(hours, default_iterations, 100)
  expect found.is_cheapest
  expect not model_has_order(hours, [], found.plan.cost())
}

// Only the exhaustive stage finds its cheapest order.
const triangle = """
  trunk a installed=20 module=2 price=4
  trunk b installed=20 module=4 price=6
  trunk c installed=20 module=2 price=9
  route ab via=a,b traffic=10 target=2%
  route bc via=b,c traffic=8 target=1%
  route ac via=a,c traffic=5 target=1%
  """

test "the plan takes up a saving that adding, exchanging and trimming missed" {
  hours = input.parse(triangle)
  found = search.find_plan(hours, default_iterations, 100)
  expect found.is_cheapest
    and found.plan.cost() < search.find_plan(hours, default_iterations, 0).plan.cost()
  expect not model_has_order(hours, [], found.plan.cost())
  expect model_has_order(hours, [], found.plan.cost() + 1)
}

// Rounding puts `tie` a last digit above its target, or above its margin, at its own traffic. With
// the trickle it's just on that.
test "a route that is on its target only by rounding doesn't hide a cheaper order" {
  (tie, trickle) = each(
    ("0.23456790123456792 target=19%", "2.7755575615628914e-17"),
    ("0.4705882352962803 target=32%", "5.551115123125783e-17"),
  )
  hours = input.parse(
    triangle + "\n" + """
      trunk single installed=1 module=30 price=1000
      trunk roomy installed=30 module=30 price=1000
      route tie via=single traffic={tie}
      route trickle via=single,roomy traffic={trickle} target=100%
      """
  )
  found = search.find_plan(hours, default_iterations, 100)
  expect found.is_cheapest and found.plan.cost() == 3800
}

// The least that an acceptable order costs, if it begins with `chosen` and that's below `limit`. It
// asks `accept` about every order, and so uses none of the bounds.
fn least_cost(hours: BusyHours, chosen: List<Size>, limit: i128) -> i128 {
  if chosen.size == hours.trunks.size {
    return (joint.accept(hours, chosen, default_iterations) catch plan.Rejection(_) {
      return limit
    }).cost()
  }

  var least = limit, order = chosen + [0]
  while plan.cost_of(hours.trunks, order) < least {
    least = least_cost(hours, order, least)
    order[chosen.size] += 1
  }

  least
}

fn cost_in(hours: BusyHours, outcome: Outcome) -> i128? {
  outcome.order.map(order => plan.cost_of(hours.trunks, order))
}

test "trying every cheaper order finds none on five and six trunks" {
  set_time_limit(120s)
  seed = each(0..12)
  hours = samples.coarse_hours(u64(seed), 5 + seed % 2, 4)
  found = search.find_plan(hours, default_iterations, 100)
  expect found.is_cheapest
  expect least_cost(hours, [], found.plan.cost() + 1) == found.plan.cost()

  // From a poor start, the exhaustive stage has to find that order by itself.
  poor = found.plan.order.map(modules => Size(modules + 1))
  outcome = improve(hours, bounds.least_order(hours), poor, default_iterations, 100)
  expect outcome.is_cheapest and cost_in(hours, outcome) == found.plan.cost()
}

// Parts that share no route are independent, so the cheapest order is the cheapest for each part.
test "the cheapest order for 27 trunks is that of their nine separate parts" {
  seed = each(5, 6, 12, 13, 17, 20, 22)  // With these, the stage finishes within its effort.
  var parts: List<Text> = [triangle + "\n"]
  for at in 0..8 {
    file = samples.coarse_file(u64(8 * seed + at), 3, 3)
    parts.insert(
      if at < seed % 9 { 0 } else { parts.size },
      file
        .replace("trunk t", "trunk {at}t")
        .replace("=t", "={at}t")
        .replace(",t", ",{at}t")
        .replace("route r", "route {at}r"),
    )
  }

  var expected: i128 = 0
  for file in parts {
    hours = input.parse(file)
    expected += least_cost(
      hours,
      [],
      search.find_plan(hours, default_iterations, 0).plan.cost() + 1,
    )
  }

  whole = input.parse(parts.join(""))
  found = search.find_plan(whole, default_iterations, 100)
  expect found.is_cheapest and found.plan.cost() == expected
  expect search.find_plan(whole, default_iterations, 0).plan.cost() > expected
}

test "on 26 connected trunks, moving modules from one to another never saves money" {
  seed: u64 = each(0, 1, 3, 8, 14, 16)  // With these, the stage finishes within its effort.
  hours = samples.coarse_hours(seed, 26, 20)
  found = search.find_plan(hours, default_iterations, 100)
  expect found.is_cheapest
  for shrunk, modules in found.plan.order {
    for removed in 1..=min(modules, 2) {
      for grown, trunk in hours.trunks {
        var order = copy found.plan.order
        order[shrunk] -= removed
        order[grown] += Int((hours.trunks[shrunk].cost_of(removed) - 1) / trunk.cost_of(1))
        expect joint.accept(hours, order, default_iterations) fails :misses_target
      }
    }
  }
}

test "no cheaper order serves several hours" (
  seed: u64,
  trunks: UpTo3,
  routes: UpTo3,
  count: UpTo3,
) {
  file = samples.coarse_file(seed, trunks, routes + 1)
  hours = samples.hours_of(samples.variations(seed, file, count + 1))
  found = search.find_plan(hours, default_iterations, 100)
  expect found.is_cheapest
  expect least_cost(hours, [], found.plan.cost() + 1) == found.plan.cost()

  poor = found.plan.order.map(modules => Size(modules + 1))
  outcome = improve(hours, bounds.least_order(hours), poor, default_iterations, 100)
  expect outcome.is_cheapest and cost_in(hours, outcome) == found.plan.cost()
}

test "a cheaper order that can't be solved in one hour is ruled out only if another misses" {
  // As installed, this takes over ten iterations.
  slow = pair.replace("traffic=20 target=1%", "traffic=40 target=100%")

  // This takes fewer. It's over its target by too little for the bounds to tell.
  missing = pair.replace("traffic=20 target=1%", "traffic=20 target=1.55%")
  for (other, is_cheapest) in [(missing, true), (pair.replace("traffic=20", "traffic=0"), false)] {
    var files: List<Text> = [slow]
    files.insert(each(0, 1), other)
    hours = samples.hours_of(files)
    expect improve(hours, [0, 0, 0], [0, 0, 1], 10, 1).is_cheapest == is_cheapest
  }
}

// What the cheapest order that fits costs by the model, with at most `most` modules on each trunk.
fn model_least_cost(hours: BusyHours, chosen: List<Size>, most: [Size]) -> i128? {
  if not model.fits(hours, chosen) { return none }
  if chosen.size == most.size {
    if model.worst_excess(hours, chosen) > 0.0 { return none }
    return plan.cost_of(hours.trunks, chosen)
  }

  choices = List.filled_by(most[chosen.size] + 1, modules => chosen + [Size(modules)])
  choices.filter_map(choice => model_least_cost(hours, choice, most)).min()
}

test "with ceilings, the plan is the model's cheapest, or the model has none either" {
  set_time_limit(120s)
  var dearer = 0, refused = 0
  for count in 0..150 {
    seed = u64(count)
    trunks = 2 + count % 2
    file = samples.merged(
      seed,
      samples.variations(seed, samples.tight_file(seed, trunks, 2), 1 + count / 2 % 2),
    )
    unlimited = input.parse(file)
    known = search.find_plan(unlimited, default_iterations, 100).plan

    // One trunk loses its last module, though the lower bound doesn't say that it's needed.
    least = bounds.least_order(unlimited)
    short = unlimited.trunk_positions().find_where(at => known.order[at] > least[at]) else continue
    circuits = known.plans[0].circuits
    capped = input.parse(samples.capped_near(seed, file, circuits))
    var ceilings = capped.trunks.map(trunk => trunk.max_circuits)
    ceilings[short] = u32(circuits[short] - 1)
    hours = samples.with_ceilings(unlimited, ceilings)

    expected = model_least_cost(hours, [], known.order.map(modules => Size(modules + 4)))
    found = search.find_plan(hours, default_iterations, 100) catch NoRoom(failure) {
      expect failure.outlook == :ruled_out and expected is none
      refused += 1
      continue
    }

    expect model.fits(hours, found.plan.order)
    expect found.is_cheapest and expected == found.plan.cost()
    if found.plan.cost() > known.cost() { dearer += 1 }
  }

  // The ceilings have to bite, or this would test little.
  expect dearer >= 20 and refused >= 20
}
