// What it takes for an order to be accepted. The search may propose any order, but only `accept`
// can make a Plan of it, and only a Plan is ever printed.
import ./erlang { ByClass }
import ./fixed_point
import ./network { Network, Route }

// How many modules to add to each trunk.
pub type Order = List<Size>

pub type Plan {
  pub readonly network: read Network,
  pub readonly order: Order,
  pub readonly circuits: List<Size>,     // on each trunk, once the order is installed
  pub readonly blocking: List<ByClass>,  // on each trunk, with those circuits
}
  claim @order.size == @circuits.size == @blocking.size == @network.trunks.size

  // Capacity is added only in whole modules.
  claim every at, trunk in @network.trunks {
    @circuits[at] == Int(trunk.installed) + @order[at] * Int(trunk.module_size)
  }

  // No installed circuit is removed.
  claim every at, trunk in @network.trunks { @circuits[at] >= trunk.installed }

  // The calculation converged.
  claim fixed_point.is_fixed_point(@network, @circuits, @blocking)

  // Every route meets its own target.
  claim every route in @network.routes {
    fixed_point.route_blocking(route, @blocking) <= route.allowed_blocking()
  }

pub type Rejection = misses_target | not_converged

// Solves the network with the order installed, and fails with a Rejection if it isn't good enough.
pub fn accept(network: Network, take order: Order, max_iterations: Size) -> Plan {
  require order.size == network.trunks.size

  claim if succeeds {
    result.order == old order and identical(result.network, network)
  }

  circuits = circuits_with(network, order)
  solution = fixed_point.solve(network, circuits, max_iterations)
  if not solution.has_converged { fail Rejection.not_converged }
  if not network.routes.all(route => meets_target(route, solution.blocking)) {
    fail Rejection.misses_target
  }

  Plan { network, order, circuits, blocking: solution.blocking }
}

pub fn meets_target(route: Route, blocking: [ByClass]) -> Bool {
  fixed_point.route_blocking(route, blocking) <= route.allowed_blocking()
}

pub fn circuits_with(network: Network, order: [Size]) -> List<Size> {
  List.filled_by(network.trunks.size, at => network.trunks[at].circuits_with(order[at]))
}

// The price of a whole order, in öre.
pub fn cost_of(network: Network, order: [Size]) -> i128 {
  claim result == range_list(0, order.size).sum(at => order[at] * network.trunks[at].price.units)

  var total: i128 = 0
  for at, modules in order { total += network.trunks[at].cost_of(modules) }
  total
}

pub fn Plan.cost(self) -> i128 { cost_of(@network, @order) }
