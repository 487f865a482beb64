// What holds of every acceptable order, which tells the search where it needn't look.
import ./busy_hours { BusyHours, Miss }
import ./erlang { ByClass }
import ./fixed_point
import ./joint { JointPlan }
import ./network { Network, Route }
import ./plan { Order, Plan }
import ./textbook

part proofs/bounds

// Rounding and the fixed point's tolerance can put a figure slightly on the wrong side of its
// bound, so each bound leaves this much room for every trunk of a route. It only makes the search
// try more orders, and is no part of the margin by which a route may be over its target.
const slack = 1e-11

fn slack_for(route: Route) -> F64 { F64(route.via.size) * slack }

// The bounds are proved for any plan for the network, given that its trunks' blocking is monotone.
pub spec fn apply_to(network: Network, rival: Plan) -> Bool {
  identical(rival.network, network)
    and every trunk in 0..network.trunks.size { rival.chain(trunk).is_monotone() }
}

pub spec fn apply_to_all(hours: BusyHours, rival: JointPlan) -> Bool {
  identical(rival.hours, hours)
    and every hour, network in hours.networks { apply_to(network, rival.plans[hour]) }
}

// A plan that `accept` would make of some order.
pub spec fn is_rival(hours: BusyHours, max_iterations: Size, rival: JointPlan) -> Bool {
  apply_to_all(hours, rival) and rival.is_solved_in(max_iterations)
}

// The least traffic that a trunk is offered under any acceptable order.
fn least_load(network: Network, trunk: Size) -> ByClass {
  require trunk < network.trunks.size

  claim every blocking: List<ByClass> {
    if textbook.meets_targets(network, blocking) {
      0.0 <= result.ordinary <= textbook.offered(network.routes, blocking, trunk, :ordinary)
        and 0.0 <= result.priority <= textbook.offered(network.routes, blocking, trunk, :priority)
    }
  } by {
    fixed_point.other_routes_add_nothing(network.routes, network.routes.size, blocking, trunk)
  }

  var load = ByClass {}
  for done, at in network.routes_over[trunk] {
    // The routes so far bring at least this much under any acceptable order.
    invariant is_least_so_far(network, trunk, done, load)

    proof adding_least(network, trunk, done, load)

    load.add(network.routes[at].class, least_traffic(network.routes[at]))
  }

  load
}

// A route that meets its target can't have lost more than that share on its other trunks.
fn least_traffic(route: Route) -> F64 {
  if route.via.size == 1 { return route.traffic }
  kept = route.traffic * (1.0 - route.allowed_blocking())
  max(kept - (route.traffic + 1.0) * slack_for(route), 0.0)
}

// The traffic that a trunk is offered if no other trunk blocks anything.
pub fn full_load(network: Network, trunk: Size) -> ByClass {
  require trunk < network.trunks.size

  claim every blocking: List<ByClass> {
    if textbook.meets_targets(network, blocking) {
      result.ordinary >= textbook.offered(network.routes, blocking, trunk, :ordinary)
        and result.priority >= textbook.offered(network.routes, blocking, trunk, :priority)
    }
  } by {
    fixed_point.other_routes_add_nothing(network.routes, network.routes.size, blocking, trunk)
  }

  var load = ByClass {}
  for done, at in network.routes_over[trunk] {
    invariant is_full_so_far(network, trunk, done, load)

    proof adding_full(network, trunk, done, load)

    load.add(network.routes[at].class, network.routes[at].traffic)
  }

  load
}

// Whether a trunk with these modules blocks nothing, even at its full traffic.
pub fn blocks_nothing(network: Network, trunk: Size, modules: Size) -> Bool {
  require trunk < network.trunks.size

  claim every rival: Plan {
    if result and apply_to(network, rival) and rival.order[trunk] > modules {
      has_idle_module(rival, trunk)
    }
  } by {
    group = network.trunks[trunk]
    prove group.circuits_with(modules) <= rival.circuits[trunk] - group.module_size
  }

  network.blocking_with(trunk, modules, full_load(network, trunk)).ordinary == 0.0
}

// Whether the plan buys a module for a trunk that would block nothing without it.
pub spec fn has_idle_module(rival: Plan, trunk: Size) -> Bool {
  require trunk < rival.order.size

  chain = rival.chain(trunk)
  rival.order[trunk] > 0 and any harder: textbook.Chain {
    harder.circuits <= chain.circuits - rival.network.trunks[trunk].module_size
      and harder.reserved == chain.reserved
      and harder.ordinary >= chain.ordinary
      and harder.priority >= chain.priority
      and harder.ordinary_blocking() == 0.0
  }
}

// The least blocking that a trunk with these modules has under any acceptable order.
pub fn best_case(network: Network, trunk: Size, modules: Size) -> ByClass {
  require trunk < network.trunks.size

  claim every rival: Plan {
    if apply_to(network, rival) and rival.order[trunk] <= modules {
      is_best_case(result, rival.blocking[trunk])
    }
  } by {
    easier_is_best_case(rival, trunk, modules, least_load(network, trunk))
  }

  network.blocking_with(trunk, modules, least_load(network, trunk))
}

// The slack covers a best case that is this little above the real figure.
pub spec fn is_best_case(least: ByClass, real: ByClass) -> Bool {
  0.0 <= least.ordinary <= 1.0
    and least.ordinary <= real.ordinary + 5e-12
    and 0.0 <= least.priority <= 1.0
    and least.priority <= real.priority + 5e-12
}

pub spec fn are_best_cases(least: [ByClass], real: [ByClass]) -> Bool {
  least.size == real.size
    and textbook.are_chances(real)
    and every at in 0..real.size { is_best_case(least[at], real[at]) }
}

// False only if the route misses its target whenever its trunks block at least this much.
pub fn may_meet_target(route: Route, best_cases: [ByClass]) -> Bool {
  claim every blocking: List<ByClass> {
    if are_best_cases(best_cases, blocking) and textbook.is_within_target(route, blocking) {
      result
    }
  } by {
    best_case_loses_less(route, best_cases, blocking)
  }

  fixed_point.route_blocking(route, best_cases) <= route.allowed_blocking() + slack_for(route)
}

// A route whose trunks' ceilings rule out every order, however far the other trunks grow.
pub fn out_of_reach(hours: BusyHours) -> Miss? {
  claim if result is not none {
    every rival: JointPlan { not apply_to_all(hours, rival) }
  }

  if not hours.has_ceiling() { return none }
  for hour, network in hours.networks {
    if out_of_reach_in(network) is some(route) { return Miss { hour, route } }
  }

  none
}

fn out_of_reach_in(network: Network) -> Size? {
  claim if result is not none {
    every rival: Plan { not apply_to(network, rival) }
  }

  best_cases = List.filled_by(network.trunks.size, trunk => best_case_when_full(network, trunk))
  network.routes.find_where(route => not may_meet_target(route, best_cases))
}

fn best_case_when_full(network: Network, trunk: Size) -> ByClass {
  require trunk < network.trunks.size

  claim every rival: Plan {
    if apply_to(network, rival) { is_best_case(result, rival.blocking[trunk]) }
  }

  most = network.trunks[trunk].most_modules() else return ByClass {}
  best_case(network, trunk, most)
}

// With fewer modules than these, a trunk would make a route miss in some hour, all by itself.
// They always fit, since a trunk that needs more than it has room for is only filled.
pub fn least_order(hours: BusyHours) -> Order {
  claim is_lower_bound(hours, result)

  List.filled_by(hours.trunks.size, trunk => least_for_all(hours, trunk))
}

pub spec fn is_lower_bound(hours: BusyHours, least: [Size]) -> Bool {
  least.size == hours.trunks.size and every rival: JointPlan {
    if apply_to_all(hours, rival) {
      every trunk, modules in least { modules <= rival.order[trunk] }
    }
  }
}

fn least_for_all(hours: BusyHours, trunk: Size) -> Size {
  require trunk < hours.trunks.size

  claim every rival: JointPlan {
    if apply_to_all(hours, rival) { result <= rival.order[trunk] }
  }

  var least: Size = 0
  for network in hours.networks { least = max(least, least_modules(network, trunk)) }
  least
}

fn least_modules(network: Network, trunk: Size) -> Size {
  require trunk < network.trunks.size

  claim every rival: Plan {
    if apply_to(network, rival) { result <= rival.order[trunk] }
  }

  smallest_where(modules => {
    not network.trunks[trunk].has_room_for(modules + 1) or may_be_enough(network, trunk, modules)
  })
}

// Whether the routes over a trunk might meet their targets if no other trunk blocked anything.
pub fn may_be_enough(network: Network, trunk: Size, modules: Size) -> Bool {
  require trunk < network.trunks.size

  claim every rival: Plan {
    if apply_to(network, rival) and rival.order[trunk] <= modules { result }
  } by {
    best_case_is_enough(rival, trunk, best_case(network, trunk, modules))
  }

  blocking = best_case(network, trunk, modules)
  network.routes_over[trunk].all(at => {
    route = network.routes[at]
    blocking.get(route.class) <= route.allowed_blocking() + slack_for(route)
  })
}

// `is_enough` has to be true from some count upward, and false below it.
fn smallest_where(is_enough: fn(Size) -> Bool) -> Size {
  claim is_enough(result) and (result == 0 or not is_enough(result - 1))

  var low: Size = 0, high: Size = 0
  while not is_enough(high) {
    low = high + 1
    high = 2 * high + 1
  }

  while low < high {
    invariant low <= high and is_enough(high) and (low == 0 or not is_enough(low - 1))

    middle = (low + high) / 2
    if is_enough(middle) { high = middle } else { low = middle + 1 }
  }

  high
}
