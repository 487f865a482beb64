// What the figures have to be, in the terms of a textbook on teletraffic. The claims are stated in
// these functions, which never run and call none of the code's. Keep them apart from it.
import ./erlang { ByClass, Class }
import ./network { Network, Route }

pub spec fn are_chances(blocking: [ByClass]) -> Bool {
  every trunk in blocking {
    0.0 <= trunk.ordinary <= 1.0 and 0.0 <= trunk.priority <= 1.0
  }
}

// The chance that one trunk turns away a call of this class.
pub spec fn refusal(blocking: [ByClass], trunk: Size, class: Class) -> F64 {
  chances = blocking.get(trunk) else return 0.0
  if class == :priority { chances.priority } else { chances.ordinary }
}

// What is left of an amount of traffic after these trunks, which block independently.
pub spec fn surviving(amount: F64, trunks: [Size], class: Class, blocking: [ByClass]) -> F64 {
  last = trunks.last() else return amount
  surviving(amount, trunks[..trunks.size - 1], class, blocking)
    * (1.0 - refusal(blocking, last, class))
}

// The share of a route's calls that don't get through all of its trunks.
pub spec fn lost_share(route: Route, blocking: [ByClass]) -> F64 {
  1.0 - surviving(1.0, route.via, route.class, blocking)
}

// The erlangs of one class that reach a trunk: of each route over it, what the others let through.
pub spec fn offered(routes: [Route], blocking: [ByClass], trunk: Size, class: Class) -> F64 {
  route = routes.last() else return 0.0
  before = offered(routes[..routes.size - 1], blocking, trunk, class)
  if route.class != class or not route.via.has(trunk) { return before }
  before + surviving(route.traffic, route.via.filter(other => other != trunk), class, blocking)
}

// One trunk and the erlangs that it's offered. Its state is the number of busy circuits.
pub spec data Chain { circuits: Size, reserved: Size, ordinary: F64, priority: F64 }

// Up to here, a float holds each count exactly.
pub spec fn Chain.is_in_range(self) -> Bool {
  @circuits <= 1_000_000_000_000_000 and 0.0 <= @ordinary <= 1e15 and 0.0 <= @priority <= 1e15
}

// The circuits that ordinary calls can count on. With this many busy or more, they're turned away.
pub spec fn Chain.unreserved(self) -> Int { max(@circuits - @reserved, 0) }

pub spec fn Chain.ordinary_blocking(self) -> F64 { @weight_from(@unreserved()) / @weight_from(0) }
pub spec fn Chain.priority_blocking(self) -> F64 { @weight_from(@circuits) / @weight_from(0) }

// The erlangs that are let in, in a state that has a free circuit.
pub spec fn Chain.arriving(self, busy: Int) -> F64 {
  if busy < @unreserved() { @ordinary + @priority } else { @priority }
}

// The likeliest state.
pub spec fn Chain.peak(self) -> Int {
  claim 0 <= result <= @circuits

  with_all_calls = (@ordinary + @priority).floor().to_int_clamped(0, @unreserved())
  max(with_all_calls, @priority.floor().to_int_clamped(0, @circuits))
}

// How likely a state is, beside the peak. Calls begin as often as they end, so
// weight(n) * arriving(n) = weight(n + 1) * (n + 1).
pub spec fn Chain.weight(self, busy: Int) -> F64 {
  decreases (busy - @peak()).abs()

  if not (0 <= busy <= @circuits) { return 0.0 }
  if busy < @peak() { return @weight(busy + 1) * (F64(busy + 1) / @arriving(busy)) }
  if busy > @peak() { return @weight(busy - 1) * (@arriving(busy - 1) / F64(busy)) }
  1.0
}

// The weight of the states with at least `first` busy circuits. The sum goes outward from the peak,
// and stops where a weight is too small to survive rounding.
pub spec fn Chain.weight_from(self, first: Int) -> F64 {
  @add_upward(@add_downward(0.0, @peak(), first), @peak() + 1, first)
}

pub spec fn Chain.add_downward(self, sum: F64, busy: Int, first: Int) -> F64 {
  decreases busy + 1

  if busy < 0 or @weight(busy) < 1e-20 { return sum }
  @add_downward(if busy >= first { sum + @weight(busy) } else { sum }, busy - 1, first)
}

pub spec fn Chain.add_upward(self, sum: F64, busy: Int, first: Int) -> F64 {
  decreases @circuits - busy + 1

  if busy > @circuits or @weight(busy) < 1e-20 { return sum }
  @add_upward(if busy >= first { sum + @weight(busy) } else { sum }, busy + 1, first)
}

// With more circuits or less traffic, the trunk would block no more than it does, apart from
// rounding. That's a theorem of exact arithmetic, but of these floats it's only tested.
pub spec fn Chain.is_monotone(self) -> Bool {
  every circuits: Size {
    every load: ByClass {
      if circuits >= @circuits
          and 0.0 <= load.ordinary <= @ordinary
          and 0.0 <= load.priority <= @priority {
        easier = chain_of(circuits, @reserved, load)
        is_no_worse(easier.ordinary_blocking(), @ordinary_blocking())
          and is_no_worse(easier.priority_blocking(), @priority_blocking())
      }
    }
  }
}

pub spec fn is_no_worse(chance: F64, other: F64) -> Bool {
  0.0 <= chance <= 1.0 and chance <= other + 3e-12
}

pub spec fn chain_of(circuits: Size, reserved: Size, load: ByClass) -> Chain {
  Chain { circuits, reserved, ordinary: load.ordinary, priority: load.priority }
}

// A trunk with this many circuits, and the traffic that the other trunks let through to it.
pub spec fn chain_in(network: Network, blocking: [ByClass], trunk: Size, circuits: Size) -> Chain {
  Chain {
    circuits,
    reserved: network.reserved.get(trunk) else 0,
    ordinary: offered(network.routes, blocking, trunk, :ordinary),
    priority: offered(network.routes, blocking, trunk, :priority),
  }
}

// The Erlang fixed point: each trunk's blocking is what its thinned traffic gives, within 1e-12.
pub spec fn is_solution(network: Network, circuits: [Size], blocking: [ByClass]) -> Bool {
  are_chances(blocking) and every trunk in 0..network.trunks.size {
    chain = chain_in(network, blocking, trunk, circuits.get(trunk) else 0)
    (refusal(blocking, trunk, :ordinary) - chain.ordinary_blocking()).abs() <= 1e-12
      and (refusal(blocking, trunk, :priority) - chain.priority_blocking()).abs() <= 1e-12
  }
}

// Whether a route loses no more than its target and the margin of 1e-12, apart from rounding at
// each trunk. A target is counted in millionths of a percent.
pub spec fn is_within_target(route: Route, blocking: [ByClass]) -> Bool {
  lost_share(route, blocking)
    <= F64(route.target.units) / 1e8 + 1e-12 + F64(route.via.size + 2) * 2e-15
}

pub spec fn meets_targets(network: Network, blocking: [ByClass]) -> Bool {
  blocking.size == network.trunks.size
    and are_chances(blocking)
    and every route in network.routes { is_within_target(route, blocking) }
}
