// Slow and plain versions of the calculations, from the textbook. They call none of the code's.
import ./busy_hours { BusyHours }
import ./network { Network, Route }

// The ordinary and the priority blocking of one trunk, from the chance of every state.
pub fn trunk_blocking(circuits: Int, reserved: Int, ordinary: F64, priority: F64) -> (F64, F64) {
  var weights: List<F64> = [1.0]
  for busy in 0..circuits {
    arriving = if busy < circuits - reserved { ordinary + priority } else { priority }
    weights.push(weights[busy] * arriving / F64(busy + 1))

    // Only their ratios matter, and on a large trunk they would overflow.
    if weights[busy + 1] > 1e250 {
      for edit weight in weights { weight *= 1e-250 }
    }
  }

  total = weights.sum()
  (weights[max(circuits - reserved, 0)..].sum() / total, weights[circuits] / total)
}

// The chance that a call gets through every trunk of its route, apart from `skipped`.
fn passing(route: Route, blocking: [(F64, F64)], skipped: Int?) -> F64 {
  var chance = 1.0
  for trunk in route.via {
    if skipped is some(at) and at == trunk { continue }
    chance *= 1.0 - if route.class == :priority { blocking[trunk].1 } else { blocking[trunk].0 }
  }

  chance
}

// The ordinary and the priority erlangs that reach a trunk.
fn thinned_traffic(network: Network, blocking: [(F64, F64)], trunk: Int) -> (F64, F64) {
  var ordinary = 0.0, priority = 0.0
  for route in network.routes {
    if not route.via.has(trunk) { continue }
    thinned = route.traffic * passing(route, blocking, trunk)
    if route.class == :priority { priority += thinned } else { ordinary += thinned }
  }

  (ordinary, priority)
}

// A pair has the ordinary figure, and then the priority one.
pub data Solved {
  trunk_traffic: List<(F64, F64)>,
  trunk_blocking: List<(F64, F64)>,
  route_blocking: List<F64>,
}

// Every round moves all the trunks a little toward what their traffic gives.
pub fn solve(network: Network, circuits: [Size]) -> Solved {
  var blocking = List.filled(circuits.size, (0.5, 0.5)), change = 1.0
  while change > 1e-13 {
    before = copy blocking
    change = 0.0
    for at, (was_ordinary, was_priority) in before {
      (ordinary, priority) = thinned_traffic(network, before, at)
      next = trunk_blocking(circuits[at], network.reserved[at], ordinary, priority)
      change += (next.0 - was_ordinary).abs() + (next.1 - was_priority).abs()
      blocking[at] = (0.7 * was_ordinary + 0.3 * next.0, 0.7 * was_priority + 0.3 * next.1)
    }
  }

  // A NaN would pass for a route that is within its target.
  if change.is_nan() { panic("the model overflowed") }

  Solved {
    trunk_traffic: List.filled_by(circuits.size, at => thinned_traffic(network, blocking, at)),
    route_blocking: network.routes.map(route => 1.0 - passing(route, blocking, none)),
    trunk_blocking: blocking,
  }
}

pub fn circuits_with(network: Network, order: [Size]) -> List<Size> {
  List.filled_by(order.size, at => {
    Size(network.trunks[at].installed + order[at] * network.trunks[at].module_size)
  })
}

pub fn fits(hours: BusyHours, order: [Size]) -> Bool {
  for at, circuits in circuits_with(hours.networks[0], order) {
    if hours.trunks[at].max_circuits is some(ceiling) and circuits > ceiling { return false }
  }

  true
}

// A route meets its target if it's over by no more than this.
const margin = 1e-12

// The most that any route is above its target and the margin, once the order is installed.
fn excess_in(network: Network, order: [Size]) -> F64 {
  var worst = -1.0
  for at, blocking in solve(network, circuits_with(network, order)).route_blocking {
    worst = max(worst, blocking - F64(network.routes[at].target.units) / 1e8 - margin)
  }

  worst
}

// The same, over all the hours. Each is solved by itself, on the same circuits.
pub fn worst_excess(hours: BusyHours, order: [Size]) -> F64 {
  var worst = -1.0
  for network in hours.networks { worst = max(worst, excess_in(network, order)) }
  worst
}

// The hours that would miss a target with one module fewer on a trunk.
pub fn needed_for(hours: BusyHours, order: [Size], trunk: Size) -> List<Size> {
  var fewer = copy order, missing = List<Size>()
  fewer[trunk] -= 1
  for hour, network in hours.networks {
    if excess_in(network, fewer) > 0.0 { missing.push(hour) }
  }

  missing
}
