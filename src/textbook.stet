// What the figures have to be, in the terms of a textbook on teletraffic. The claims are stated in
// these functions, which never run and call none of the code's. Keep them apart from it.
import ./erlang { ByClass, Class }
import ./network { Route }

pub spec fn are_chances(blocking: [ByClass]) -> Bool {
  every trunk in blocking {
    0.0 <= trunk.ordinary <= 1.0 and 0.0 <= trunk.priority <= 1.0
  }
}

// The chance that one trunk turns away a call of this class.
pub spec fn refusal(blocking: [ByClass], trunk: Size, class: Class) -> F64 {
  chances = blocking.get(trunk) else return 0.0
  if class == :priority { chances.priority } else { chances.ordinary }
}

// What is left of an amount of traffic after these trunks, which block independently.
pub spec fn surviving(amount: F64, trunks: [Size], class: Class, blocking: [ByClass]) -> F64 {
  last = trunks.last() else return amount
  surviving(amount, trunks[..trunks.size - 1], class, blocking)
    * (1.0 - refusal(blocking, last, class))
}

// The share of a route's calls that don't get through all of its trunks.
pub spec fn lost_share(route: Route, blocking: [ByClass]) -> F64 {
  1.0 - surviving(1.0, route.via, route.class, blocking)
}

// The erlangs of one class that reach a trunk: of each route over it, what the others let through.
pub spec fn offered(routes: [Route], blocking: [ByClass], trunk: Size, class: Class) -> F64 {
  route = routes.last() else return 0.0
  before = offered(routes[..routes.size - 1], blocking, trunk, class)
  if route.class != class or not route.via.has(trunk) { return before }
  before + surviving(route.traffic, route.via.filter(other => other != trunk), class, blocking)
}
