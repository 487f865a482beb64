// The Erlang fixed point. Each trunk is offered the traffic of its routes, less what the other
// trunks of each route block, so the trunks' blocking has to be solved for all together.
import ./erlang { ByClass }
import ./network { Network, Route }
import ./textbook

part proofs/fixed_point

// How far a trunk's blocking may be from what its offered traffic gives, in a converged solution.
// It's a ten-thousandth of the strictest target that can be written.
const tolerance = 1e-12

// How many iterations a calculation gets, unless --max-iterations says otherwise.
pub const default_iterations = 10_000

// If it didn't converge, `blocking` is only where the iteration stopped.
pub data Solution { blocking: List<ByClass>, has_converged: Bool, iterations: Size }

// The traffic that reaches a trunk, given the blocking on every trunk.
pub fn offered_load(network: Network, blocking: [ByClass], trunk: Size) -> ByClass {
  claim identical(result.ordinary, textbook.offered(network.routes, blocking, trunk, :ordinary))
  claim identical(result.priority, textbook.offered(network.routes, blocking, trunk, :priority))

  var load = ByClass {}
  for done, at in network.routes_over[trunk] {
    invariant identical(
      load,
      load_of(network.routes, network.routes_over[trunk][..done], blocking, trunk),
    )

    route = network.routes[at]
    var thinned: F64 = route.traffic
    for hop, other in route.via {
      invariant identical(
        thinned,
        textbook.surviving(
          route.traffic,
          route.via[..hop].filter(each => each != trunk),
          route.class,
          blocking,
        ),
      )

      if other != trunk { thinned *= 1.0 - blocking[other].get(route.class) }
    }

    load.add(route.class, thinned)
  }

  proof other_routes_add_nothing(network.routes, network.routes.size, blocking, trunk)
  load
}

// The chance that a call is blocked on some trunk of its route. This is 1 - product(1 - b), in a
// form that keeps the digits of a small chance.
pub fn route_blocking(route: Route, blocking: [ByClass]) -> F64 {
  // It's the textbook's figure, apart from rounding at each trunk.
  claim if textbook.are_chances(blocking) {
    (result - textbook.lost_share(route, blocking)).abs() <= F64(route.via.size) * 1e-15
  }

  var blocked = 0.0
  for hop, trunk in route.via {
    invariant if textbook.are_chances(blocking) {
      passing = textbook.surviving(1.0, route.via[..hop], route.class, blocking)
      0.0 <= passing <= 1.0 and (blocked - (1.0 - passing)).abs() <= F64(hop) * 1e-15
    }

    blocked += (1.0 - blocked) * blocking[trunk].get(route.class)
  }

  blocked
}

// The blocking that a trunk would have, given that of the others.
pub fn response(network: Network, circuits: [Size], blocking: [ByClass], trunk: Size) -> ByClass {
  spec chain = textbook.chain_in(network, blocking, trunk, circuits.get(trunk) else 0)
  claim identical(result.ordinary, chain.ordinary_blocking())
  claim identical(result.priority, chain.priority_blocking())

  load = offered_load(network, blocking, trunk)
  erlang.blocking(circuits[trunk], network.reserved[trunk], load)
}

// Whether `blocking` solves every trunk's equation.
pub fn is_fixed_point(network: Network, circuits: [Size], blocking: [ByClass]) -> Bool {
  claim result == textbook.is_solution(network, circuits, blocking)

  if not blocking.all(trunk => trunk.are_chances()) { return false }
  for trunk in 0..network.trunks.size {
    if not is_close(blocking[trunk], response(network, circuits, blocking, trunk)) { return false }
  }

  true
}

pub fn is_close(a: ByClass, b: ByClass) -> Bool {
  (a.ordinary - b.ordinary).abs() <= tolerance and (a.priority - b.priority).abs() <= tolerance
}

// Solves the network with the given number of circuits on each trunk. It always starts from no
// blocking, so the answer doesn't depend on what was solved before.
pub fn solve(network: Network, circuits: [Size], max_iterations: Size) -> Solution {
  require circuits.size == network.trunks.size

  claim never panics
  claim terminates
  claim result.blocking.size == network.trunks.size
  claim if result.has_converged { textbook.is_solution(network, circuits, result.blocking) }

  var blocking = List.filled(network.trunks.size, ByClass {})
  for done in 0..max_iterations {
    blocking = swept(network, circuits, blocking)
    if is_fixed_point(network, circuits, blocking) {
      sharp = sharpened(network, circuits, blocking, done + 1)
      return Solution { blocking: sharp, has_converged: true, iterations: done + 1 }
    }
  }

  Solution { blocking, has_converged: false, iterations: max_iterations }
}

// One iteration. Each trunk sees the updates before it, since updating them all at once can
// oscillate forever.
pub fn swept(network: Network, circuits: [Size], take blocking: List<ByClass>) -> List<ByClass> {
  require blocking.size == circuits.size == network.trunks.size

  claim result.size == network.trunks.size

  for trunk in 0..network.trunks.size {
    blocking[trunk] = response(network, circuits, blocking, trunk)
  }

  blocking
}

// A solution that is just within the tolerance can be many times that far from the true one, which
// is too far to tell a tie from a miss. This takes it closer than a target's margin.
pub fn sharpened(
  network: Network,
  circuits: [Size],
  solved: [ByClass],
  iterations: Size,
) -> List<ByClass> {
  require solved.size == circuits.size == network.trunks.size

  claim result.size == network.trunks.size
  claim if textbook.is_solution(network, circuits, solved) {
    textbook.is_solution(network, circuits, result)
  }

  var blocking = copy solved
  for _ in 0..extra_iterations(iterations) { blocking = swept(network, circuits, blocking) }
  if is_fixed_point(network, circuits, blocking) { blocking } else { solved }
}

// The slower a solution converged, the further off it is: by about a digit for each tenfold of its
// iterations. A fifth as many iterations again win at least a digit back.
pub fn extra_iterations(iterations: Size) -> Int {
  claim never panics
  claim result >= 1

  1 + iterations / 5 * max(iterations, 1).ilog10()
}

// Whether two networks have the same reserves, and offer the same calls to the same trunks.
pub spec fn are_loaded_alike(a: Network, b: Network) -> Bool {
  a.reserved == b.reserved and a.routes.size == b.routes.size and every at, route in a.routes {
    other = b.routes[at]
    route.via == other.via
      and route.class == other.class
      and identical(route.traffic, other.traffic)
  }
}

// An hour's figures depend only on the circuits, and on that hour's own traffic and reserves.
pub proof fn only_load_matters(a: Network, b: Network, circuits: List<Size>, max_iterations: Size) {
  require are_loaded_alike(a, b), circuits.size == a.trunks.size
  claim identical(solve(a, circuits, max_iterations), solve(b, circuits, max_iterations))

  ends_alike(a, b, circuits, max_iterations, 0)
}
