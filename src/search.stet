// Looks for the cheapest order that is accepted.
import ./bounds
import ./fixed_point
import ./network { Network }
import ./plan { Order, Plan }
import ./sketch { Sketch }

pub data NotConverged {}

type Search {
  network: read Network,
  max_iterations: Size,
  least: Order,
  steps: List<Size>,  // how many modules to move at a time on each trunk
  best: Plan,
}

pub fn find_plan(network: Network, max_iterations: Size) -> Plan {
  least = bounds.least_order(network)
  steps = first_steps(network)
  best = add(network, steps, least, max_iterations) else fail NotConverged {}

  var search = Search { network, max_iterations, least, steps, best }
  loop {
    while search.trim() {}
    if search.steps.all(step => step == 1) { return search.best }
    for edit step in search.steps { step = step.ceil_div(2) }
  }
}

// A step is one module, or about a 256th of the traffic if that's more, so that a huge trunk with
// small modules takes few steps too.
fn first_steps(network: Network) -> List<Size> {
  List.filled_by(network.trunks.size, trunk => {
    traffic = network.routes_over[trunk].sum(route => F64(network.routes[route].traffic))
    erlangs = traffic.floor().to_int() else panic("each route's traffic fits in 32 bits")
    Size(1 + erlangs / 256 / network.trunks[trunk].module_size)
  })
}

// Adds to the order until every route meets its target. More circuits on one trunk let more traffic
// through to the others, so this may take several rounds.
// Returns none if the calculation doesn't converge for the order that it ends with.
fn add(network: Network, steps: [Size], take order: Order, max_iterations: Size) -> Plan? {
  from network

  loop {
    // Overload converges slowly, but even an unfinished solution shows where to add.
    solution = fixed_point.solve(network, plan.circuits_with(network, order), max_iterations)
    var missing = List<Size>()
    for at, route in network.routes {
      if not plan.meets_target(route, solution.blocking) { missing.push(at) }
    }

    if missing.is_empty() {
      return plan.accept(network, order, max_iterations) catch plan.Rejection(_) { return none }
    }

    var draft = Sketch(network, steps, order, solution.blocking)
    draft.add_for(missing)
    order = draft.order
  }
}

// Takes a step off each trunk that can spare it, the dearest first. Returns whether any could.
fn Search.trim(edit self) -> Bool {
  var has_improved = false
  for trunk in sketch.dearest_first(@network, @steps) {
    if @best.order[trunk] - @steps[trunk] < @least[trunk] { continue }
    var order = copy @best.order
    order[trunk] -= @steps[trunk]
    if @adopt(order) { has_improved = true }
  }

  has_improved
}

// Makes the order the best so far if it's cheaper and is accepted. Returns whether it did.
fn Search.adopt(edit self, take order: Order) -> Bool {
  if plan.cost_of(@network, order) >= @best.cost() { return false }
  @best = plan.accept(@network, order, @max_iterations) catch plan.Rejection(_) { return false }
  true
}
