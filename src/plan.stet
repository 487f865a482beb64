// What it takes for an order to be accepted in one hour. Only `accept` can make a Plan of it, and
// the JointPlan that is printed needs one for every hour.
import ./erlang { ByClass }
import ./fixed_point { Solution }
import ./memo { Memo }
import ./network { Network, Route, Trunk }
import ./textbook

part proofs/plan

// How many modules to add to each trunk.
pub type Order = List<Size>

pub type Plan {
  pub readonly network: read Network,
  pub readonly order: Order,
  pub readonly circuits: List<Size>,     // on each trunk, once the order is installed
  pub readonly blocking: List<ByClass>,  // on each trunk, with those circuits
}
  claim @order.size == @circuits.size == @blocking.size == @network.trunks.size

  // Capacity is added only in whole modules.
  claim every at, trunk in @network.trunks {
    @circuits[at] == Int(trunk.installed) + @order[at] * Int(trunk.module_size)
  }

  // No installed circuit is removed.
  claim every at, trunk in @network.trunks { @circuits[at] >= trunk.installed }

  // No trunk gets more circuits than its `max`.
  claim every at, trunk in @network.trunks { trunk.is_within_max(@circuits[at]) }

  // The calculation converged.
  claim textbook.is_solution(@network, @circuits, @blocking)

  // Every route meets its own target.
  claim every route in @network.routes {
    fixed_point.route_blocking(route, @blocking) <= route.allowed_blocking()
  }

  claim every route in @network.routes { textbook.is_within_target(route, @blocking) }

pub spec fn Plan.chain(self, trunk: Size) -> textbook.Chain {
  textbook.chain_in(@network, @blocking, trunk, @circuits.get(trunk) else 0)
}

// Whether solving the plan's circuits gives its figures, so that `accept` would make this plan.
pub spec fn Plan.is_solved_in(self, max_iterations: Size) -> Bool {
  if not (fixed_point.solve(@network, @circuits, max_iterations) returns _) { return false }
  solution = fixed_point.solve(@network, @circuits, max_iterations)
  solution.has_converged and identical(solution.blocking, @blocking)
}

// A plan never shows less ordinary blocking on a trunk than its unreserved circuits alone would
// have, apart from the tolerance and rounding.
pub proof fn reserve_is_not_counted(accepted: Plan, at: Size) {
  require at < accepted.circuits.size

  spec reserved = accepted.network.reserved[at]

  require reserved <= accepted.circuits[at]

  spec chain = accepted.chain(at)

  require chain.is_in_range(), chain.priority <= F64(chain.unreserved())

  spec without_reserve = textbook.Chain { ..chain, circuits: chain.unreserved(), reserved: 0 }
  claim accepted.blocking[at].ordinary
    >= without_reserve.ordinary_blocking() - F64(Int(reserved) + 1) * 1e-15 - 2e-12

  load = ByClass { ordinary: chain.ordinary, priority: chain.priority }
  erlang.reserve_never_helps_ordinary_calls(chain.unreserved(), reserved, load)
  prove 0.0 <= without_reserve.ordinary_blocking() <= 1.0
  prove chain.ordinary_blocking()
    >= without_reserve.ordinary_blocking() - F64(Int(reserved) + 1) * 1e-15
  prove (accepted.blocking[at].ordinary - chain.ordinary_blocking()).abs() <= 1e-12
  close_to_larger(
    accepted.blocking[at].ordinary,
    chain.ordinary_blocking(),
    without_reserve.ordinary_blocking() - F64(Int(reserved) + 1) * 1e-15,
  )
}

pub type Rejection = over_max | misses_target | not_converged

pub spec fn fits(trunks: [Trunk], order: [Size]) -> Bool {
  order.size == trunks.size and every at, trunk in trunks {
    trunk.is_within_max(Int(trunk.installed) + order[at] * Int(trunk.module_size))
  }
}

// Whether the order fits, and its calculation converges with every route within its target.
pub spec fn is_acceptable(network: Network, order: Order, max_iterations: Size) -> Bool {
  if not fits(network.trunks, order) { return false }
  if not (circuits_with(network, order) returns _) { return false }
  circuits = circuits_with(network, order)
  if not (fixed_point.solve(network, circuits, max_iterations) returns _) { return false }
  solution = fixed_point.solve(network, circuits, max_iterations)
  solution.has_converged
    and every route in network.routes { meets_target(route, solution.blocking) }
}

// Whether the calculation ends with no route over its target, and with this `has_converged`.
pub spec fn ends_within_targets(
  network: Network,
  order: Order,
  max_iterations: Size,
  has_converged: Bool,
) -> Bool {
  if not (circuits_with(network, order) returns _) { return false }
  circuits = circuits_with(network, order)
  if not (fixed_point.solve(network, circuits, max_iterations) returns _) { return false }
  solution = fixed_point.solve(network, circuits, max_iterations)
  solution.has_converged == has_converged
    and every route in network.routes { meets_target(route, solution.blocking) }
}

// How an order does in one hour, whether or not it fits.
pub type Trial {
  pub readonly circuits: List<Size>,
  pub readonly solution: Solution,
  pub readonly meets_targets: Bool,  // by where the calculation ended, even if it didn't converge
}

// Solves the network with the order installed. A memo only makes that quicker.
pub fn Trial.new(
  network: Network,
  order: Order,
  max_iterations: Size,
  known: read Memo? = none,
) -> Trial {
  claim if result.meets_targets {
    ends_within_targets(network, order, max_iterations, result.solution.has_converged)
  }

  circuits = circuits_with(network, order)
  solution = if known is some(earlier) {
    memo.solve(network, circuits, max_iterations, earlier)
  } else {
    fixed_point.solve(network, circuits, max_iterations)
  }

  Trial {
    meets_targets: network.routes.all(route => meets_target(route, solution.blocking)),
    circuits,
    solution,
  }
}

// A calculation that didn't converge can't show that a route misses its target.
pub fn Trial.rejection(self) -> Rejection? {
  if not @solution.has_converged { return :not_converged }
  if @meets_targets { none } else { :misses_target }
}

// Solves the network with the order installed, and fails with a Rejection if it isn't good enough.
pub fn accept(network: Network, take order: Order, max_iterations: Size) -> Plan {
  require order.size == network.trunks.size

  claim if succeeds {
    result.order == old order and identical(result.network, network)
  }

  // It's rejected only if it doesn't fit, doesn't converge or misses a target.
  claim if succeeds { result.is_solved_in(max_iterations) }
  claim if is_acceptable(network, old order, max_iterations) { succeeds }
  claim every other: Plan {
    if identical(other.network, network)
        and other.order == old order
        and other.is_solved_in(max_iterations) {
      succeeds
    }
  }

  for at, trunk in network.trunks {
    if not trunk.has_room_for(order[at]) { fail Rejection.over_max }
  }

  trial = Trial(network, order, max_iterations)
  if trial.rejection() is some(reason) { fail reason }
  Plan { network, order, circuits: trial.circuits, blocking: trial.solution.blocking }
}

pub fn meets_target(route: Route, blocking: [ByClass]) -> Bool {
  claim if result and textbook.are_chances(blocking) { textbook.is_within_target(route, blocking) }

  // Rounding never makes a route miss a target that it's on.
  claim if textbook.are_chances(blocking) and route.via.size <= 900 {
    result or textbook.lost_share(route, blocking) > F64(route.target.units) / 1e8
  }

  fixed_point.route_blocking(route, blocking) <= route.allowed_blocking()
}

pub fn circuits_with(network: Network, order: [Size]) -> List<Size> {
  claim every other: Plan {
    if identical(other.network, network) and other.order == order { other.circuits == result }
  }

  List.filled_by(network.trunks.size, at => network.trunks[at].circuits_with(order[at]))
}

pub spec fn exact_cost(trunks: [Trunk], order: [Size]) -> Int {
  range_list(0, order.size).sum(at => order[at] * (trunks.get(at)?.price.units else 0))
}

// The price of a whole order, in öre.
pub fn cost_of(trunks: [Trunk], order: [Size]) -> i128 {
  claim result == exact_cost(trunks, order)

  var total: i128 = 0
  for at, modules in order { total += trunks[at].cost_of(modules) }
  total
}
