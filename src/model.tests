// Slow and plain versions of the calculations, from the textbook. They call none of the code's.
import ./network { Network, Route }

// The ordinary and the priority blocking of one trunk, from the chance of every state.
pub fn trunk_blocking(circuits: Int, reserved: Int, ordinary: F64, priority: F64) -> (F64, F64) {
  var weights: List<F64> = [1.0]
  for busy in 0..circuits {
    arriving = if busy < circuits - reserved { ordinary + priority } else { priority }
    weights.push(weights[busy] * arriving / F64(busy + 1))
  }

  total = weights.sum()
  (weights[max(circuits - reserved, 0)..].sum() / total, weights[circuits] / total)
}

// The chance that a call gets through every trunk of its route, apart from `skipped`.
fn passing(route: Route, blocking: [(F64, F64)], skipped: Int?) -> F64 {
  var chance = 1.0
  for trunk in route.via {
    if skipped is some(at) and at == trunk { continue }
    chance *= 1.0 - if route.class == :priority { blocking[trunk].1 } else { blocking[trunk].0 }
  }

  chance
}

// Each route's blocking. Every round moves all the trunks a little toward what their traffic gives.
pub fn route_blocking(network: Network, circuits: [Size]) -> List<F64> {
  var blocking = List.filled(circuits.size, (0.5, 0.5)), change = 1.0
  while change > 1e-13 {
    before = copy blocking
    change = 0.0
    for at, (was_ordinary, was_priority) in before {
      var ordinary = 0.0, priority = 0.0
      for route in network.routes {
        if not route.via.has(at) { continue }
        thinned = route.traffic * passing(route, before, at)
        if route.class == :priority { priority += thinned } else { ordinary += thinned }
      }

      next = trunk_blocking(circuits[at], network.trunks[at].reserved, ordinary, priority)
      change += (next.0 - was_ordinary).abs() + (next.1 - was_priority).abs()
      blocking[at] = (0.7 * was_ordinary + 0.3 * next.0, 0.7 * was_priority + 0.3 * next.1)
    }
  }

  network.routes.map(route => 1.0 - passing(route, blocking, none))
}

// The most that any route is above its target, once the order is installed.
pub fn worst_excess(network: Network, order: [Size]) -> F64 {
  circuits = List.filled_by(order.size, at => {
    Size(network.trunks[at].installed + order[at] * network.trunks[at].module_size)
  })

  var worst = -1.0
  for at, blocking in route_blocking(network, circuits) {
    worst = max(worst, blocking - F64(network.routes[at].target.units) / 1e8)
  }

  worst
}
