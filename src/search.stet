// Looks for the cheapest order that is accepted.
import parallel
import ./bounds
import ./busy_hours { BusyHours }
import ./exhaustive
import ./fixed_point
import ./network { Network }
import ./plan { Order, Plan }
import ./sketch { Sketch }

// `is_cheapest` says that every cheaper order was ruled out.
pub data Found { plan: Plan, is_cheapest: Bool }
pub data NotConverged {}

type Search {
  network: read Network,
  max_iterations: Size,
  least: Order,
  steps: List<Size>,  // how many modules to move at a time on each trunk
  best: Plan,
}
  claim identical(@best.network, @network)
  claim bounds.is_lower_bound(@network, @least)
  claim @steps.size == @network.trunks.size and every step in @steps { step >= 1 }
  claim every method {
    identical(@network, old @network) and @max_iterations == old @max_iterations
  }
  claim every method {
    plan.exact_cost(@network.trunks, @best.order)
      <= plan.exact_cost(@network.trunks, old @best.order)
  }

// Whether the order would be rejected with this many modules fewer on one trunk.
pub spec fn is_needed(
  network: Network,
  max_iterations: Size,
  order: [Size],
  trunk: Size,
  modules: Size,
) -> Bool {
  require trunk < order.size

  order[trunk] < modules or every rival: Plan {
    if bounds.is_rival(network, max_iterations, rival) {
      rival.order != order.with_item_at(trunk, order[trunk] - modules)
    }
  }
}

pub spec fn has_no_spare_module(found: Plan, max_iterations: Size) -> Bool {
  every trunk in 0..found.order.size {
    is_needed(found.network, max_iterations, found.order, trunk, 1)
  }
}

// Whether the order's calculation stops short of converging, with no route over its target there.
pub spec fn is_stalled(network: Network, order: Order, max_iterations: Size) -> Bool {
  if not (plan.circuits_with(network, order) returns _) { return false }
  circuits = plan.circuits_with(network, order)
  if not (fixed_point.solve(network, circuits, max_iterations) returns _) { return false }
  solution = fixed_point.solve(network, circuits, max_iterations)
  not solution.has_converged
    and every route in network.routes { plan.meets_target(route, solution.blocking) }
}

// `effort` limits the last stage, which tries every order that might still be cheaper.
pub fn find_plan(hours: BusyHours, max_iterations: Size, effort: u32) -> Found {
  require hours.networks.size == 1

  claim if succeeds { identical(result.plan.network, hours.networks[0]) }

  // No network is refused for any other reason than the one that the engineer is given.
  claim if fails {
    any order: Order { is_stalled(hours.networks[0], order, max_iterations) }
  }

  // The engineer is never told to buy a module that the plan would be accepted without.
  claim if succeeds { has_no_spare_module(result.plan, max_iterations) }
  claim if succeeds and result.is_cheapest {
    exhaustive.is_least_cost(
      hours.networks[0],
      max_iterations,
      plan.exact_cost(hours.networks[0].trunks, result.plan.order),
    )
  }

  least = bounds.least_order(hours.networks[0])
  steps = first_steps(hours.networks[0])
  best = add(hours.networks[0], steps, least, max_iterations) else fail NotConverged {}

  var search = Search { network: hours.networks[0], max_iterations, least, steps, best }
  search.refine()
  outcome =
    exhaustive.improve(hours.networks[0], search.least, search.best.order, max_iterations, effort)
  if search.adopt(outcome.order) { search.refine() }
  Found { plan: search.best, is_cheapest: outcome.is_cheapest }
}

// A step is one module, or about a 256th of the traffic if that's more, so that a huge trunk with
// small modules takes few steps too.
fn first_steps(network: Network) -> List<Size> {
  claim result.size == network.trunks.size and every step in result { step >= 1 }

  List.filled_by(network.trunks.size, trunk => {
    load = bounds.full_load(network, trunk)
    erlangs = load.total().floor().to_int() else panic("each route's traffic fits in 32 bits")
    Size(1 + Size(erlangs) / 256 / network.trunks[trunk].module_size)
  })
}

// Adds to the order until every route meets its target. More circuits on one trunk let more traffic
// through to the others, so this may take several rounds.
// Returns none if the calculation doesn't converge for the order that it ends with.
fn add(network: Network, steps: [Size], take order: Order, max_iterations: Size) -> Plan? {
  from network
  claim if result is some(found) { identical(found.network, network) }
  claim if result is none {
    any last: Order { is_stalled(network, last, max_iterations) }
  }

  loop {
    // Overload converges slowly, but even an unfinished solution shows where to add.
    solution = fixed_point.solve(network, plan.circuits_with(network, order), max_iterations)
    var missing = List<Size>()
    for at, route in network.routes {
      invariant if missing.is_empty() {
        every earlier in network.routes[..at] { plan.meets_target(earlier, solution.blocking) }
      }

      if not plan.meets_target(route, solution.blocking) { missing.push(at) }
    }

    if missing.is_empty() {
      if not solution.has_converged { return none }
      return plan.accept(network, order, max_iterations) catch plan.Rejection(_) {
        panic("the same order was just solved, and met every target")
      }
    }

    var draft = Sketch(network, steps, order, solution.blocking)
    draft.add_for(missing)
    order = draft.order
  }
}

// Exchanges and trims in ever smaller steps, until not even a single module can be trimmed.
fn Search.refine(edit self) {
  claim has_no_spare_module(@best, @max_iterations)

  loop {
    while @exchange(@network.trunk_positions()) or @trim() {}
    if not @shrink_steps() { return }
  }
}

// Halves the dearest steps, and returns false if all are down to one module. The cheap ones wait,
// or it could take a vast number of them to make up for one dear step.
fn Search.shrink_steps(edit self) -> Bool {
  claim if not result {
    identical(self, old self) and every step in @steps { step == 1 }
  }

  coarse = @network.trunk_positions().filter(trunk => @steps[trunk] > 1)
  costs = coarse.map(trunk => @network.trunks[trunk].cost_of(@steps[trunk]))
  dearest = costs.max() else return false
  for at, trunk in coarse {
    if costs[at] > dearest / 2 { @steps[trunk] = @steps[trunk].ceil_div(2) }
  }

  true
}

// Moves capacity between these trunks and their neighbors. Returns whether that saved money.
//
// Solving the network is the slow part, so all the exchanges are sketched and then solved together.
// If one that the sketch misjudged spoils them, each half of the trunks gets a try of its own.
fn Search.exchange(edit self, trunks: [Size]) -> Bool {
  var draft = Sketch(@network, @steps, @best.order, @best.blocking)
  for trunk in trunks { draft.exchange_around(trunk) }
  if draft.order == @best.order { return false }
  if add(@network, @steps, draft.order, @max_iterations) is some(found) and @adopt(found.order) {
    return true
  }

  if trunks.size == 1 { return false }
  half = trunks.size / 2
  has_improved = @exchange(trunks[..half])
  @exchange(trunks[half..]) or has_improved
}

// Takes a step off each trunk that can spare it, the dearest first. Returns whether any could.
fn Search.trim(edit self) -> Bool {
  claim if not result {
    every trunk, step in @steps {
      is_needed(@network, @max_iterations, @best.order, trunk, step)
    }
  }

  can_spare = parallel.map(@network.trunk_positions(), trunk => @can_spare_step(trunk))
  spare = @network.trunk_positions().filter(trunk => can_spare[trunk])

  // Two trunks may each be able to spare a step when they can't both, so solve them again.
  for trunk in sketch.dearest_first(@network.trunks, @steps, spare) {
    if @trimmed(trunk) is some(order) { _ = @adopt(order) }
  }

  not spare.is_empty()
}

fn Search.can_spare_step(self, trunk: Size) -> Bool {
  require trunk < @steps.size

  claim result or is_needed(@network, @max_iterations, @best.order, trunk, @steps[trunk])

  order = @trimmed(trunk) else return false
  _ = plan.accept(@network, order, @max_iterations) catch plan.Rejection(_) { return false }
  true
}

// The best order with a step less on one trunk, unless that is known to be too little.
fn Search.trimmed(self, trunk: Size) -> Order? {
  if @best.order[trunk] - @steps[trunk] < @least[trunk] { return none }
  var order = copy @best.order
  order[trunk] -= @steps[trunk]
  order
}

// Makes the order the best so far if it's cheaper and is accepted. Returns whether it did.
fn Search.adopt(edit self, take order: Order) -> Bool {
  claim if not result { identical(self, old self) }
  claim if plan.is_acceptable(@network, old order, @max_iterations) {
    plan.exact_cost(@network.trunks, @best.order) <= plan.exact_cost(@network.trunks, old order)
  }

  if plan.cost_of(@network.trunks, order) >= @best.cost() { return false }
  @best = plan.accept(@network, order, @max_iterations) catch plan.Rejection(_) { return false }
  true
}
