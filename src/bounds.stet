// What holds of every acceptable order, which tells the search where it needn't look.
import ./erlang { ByClass }
import ./network { Network }
import ./plan { Order }

// The least traffic that a trunk is offered under any acceptable order. A route that meets its
// target can't have lost more than that share on its other trunks.
pub fn least_load(network: Network, trunk: Size) -> ByClass {
  var load = ByClass {}
  for at in network.routes_over[trunk] {
    route = network.routes[at]
    lost = if route.via.size > 1 { route.allowed_blocking() } else { 0.0 }
    load.add(route.class, route.traffic * (1.0 - lost))
  }

  load
}

// The traffic that a trunk is offered if no other trunk blocks anything.
pub fn full_load(network: Network, trunk: Size) -> ByClass {
  var load = ByClass {}
  for at in network.routes_over[trunk] {
    load.add(network.routes[at].class, network.routes[at].traffic)
  }

  load
}

// With fewer modules than these, a trunk would make one of its routes miss all by itself.
pub fn least_order(network: Network) -> Order {
  List.filled_by(network.trunks.size, at => {
    trunk = network.trunks[at]
    load = least_load(network, at)
    smallest_where(modules => is_enough_alone(network, at, trunk.blocking_with(modules, load)))
  })
}

// Whether the routes over a trunk would meet their targets if no other trunk blocked anything.
pub fn is_enough_alone(network: Network, trunk: Size, blocking: ByClass) -> Bool {
  network.routes_over[trunk].all(at => {
    route = network.routes[at]
    blocking.get(route.class) <= route.allowed_blocking()
  })
}

// `is_enough` has to be true from some count upward, and false below it.
fn smallest_where(is_enough: fn(Size) -> Bool) -> Size {
  var low: Size = 0, high: Size = 0
  while not is_enough(high) {
    low = high + 1
    high = 2 * high + 1
  }

  while low < high {
    middle = (low + high) / 2
    if is_enough(middle) { high = middle } else { low = middle + 1 }
  }

  high
}
