import ./input
import ./model
import ./samples
import ./search

type Few = Int where 1 <= it <= 3

const pair = """
  trunk a installed=30 module=30 price=900
  trunk unused installed=0 module=1 price=0.01
  trunk b installed=30 module=30 price=800
  route r via=a,b traffic=20 target=1%
  """

test "finds the cheapest order, and wastes no effort on an idle trunk" {
  network = input.parse(pair)
  expect improve(network, [0, 0, 0], [5, 5, 5], 100, 1)
    == Outcome { order: [0, 0, 1], is_cheapest: true }
}

test "doesn't call an order the cheapest if it ran out of effort, or couldn't solve a cheaper one" {
  network = input.parse(pair)
  expect improve(network, [0, 0, 0], [5, 5, 5], 100, 0)
    == Outcome { order: [5, 5, 5], is_cheapest: false }

  lenient = input.parse(pair.replace("1%", "2%"))
  expect not improve(lenient, [0, 0, 0], [0, 1, 0], 1, 1).is_cheapest
}

// Whether the model accepts an order that begins with `chosen` and adds less than `budget` öre.
fn model_has_order(network: Network, chosen: List<Size>, budget: i128) -> Bool {
  if chosen.size == network.trunks.size { return model.worst_excess(network, chosen) < -1e-10 }

  var modules: Size = 0, left = budget
  while left > 0 {
    if model_has_order(network, chosen + [modules], left) { return true }
    modules += 1
    left -= network.trunks[chosen.size].price.units
  }

  false
}

test "trying every cheaper order on the model finds none" (seed: u64, trunks: Few, routes: Few) {
  network = samples.coarse_network(seed, trunks, routes + 1)
  found = search.find_plan(network, 10_000, 100)
  expect found.is_cheapest
  expect not model_has_order(network, [], found.plan.cost())
}

// Only the exhaustive stage finds its cheapest order.
const triangle = """
  trunk a installed=20 module=2 price=4
  trunk b installed=20 module=4 price=6
  trunk c installed=20 module=2 price=9
  route ab via=a,b traffic=10 target=2%
  route bc via=b,c traffic=8 target=1%
  route ac via=a,c traffic=5 target=1%
  """

test "the plan takes up a saving that adding, exchanging and trimming missed" {
  network = input.parse(triangle)
  found = search.find_plan(network, 10_000, 100)
  expect found.is_cheapest and found.plan.cost() < search.find_plan(network, 10_000, 0).plan.cost()
  expect not model_has_order(network, [], found.plan.cost())
  expect model_has_order(network, [], found.plan.cost() + 1)
}

// Rounding puts `tie` a last digit above its target at its own traffic, and on it with the trickle.
test "a route that is on its target only by rounding doesn't hide a cheaper order" {
  network = input.parse(
    triangle + "\n" + """
      trunk single installed=1 module=30 price=1000
      trunk roomy installed=30 module=30 price=1000
      route tie via=single traffic=0.23456790123456792 target=19%
      route trickle via=single,roomy traffic=2.7755575615628914e-17 target=100%
      """
  )
  found = search.find_plan(network, 10_000, 100)
  expect found.is_cheapest and found.plan.cost() == 3800
}
