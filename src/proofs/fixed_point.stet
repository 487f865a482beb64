part of fixed_point

// The traffic that the routes at these positions offer a trunk.
pub spec fn load_of(routes: [Route], listed: [Int], blocking: [ByClass], trunk: Size) -> ByClass {
  at = listed.last() else return ByClass {}
  before = load_of(routes, listed[..listed.size - 1], blocking, trunk)
  route = routes.get(at) else return before
  others = route.via.filter(other => other != trunk)
  thinned = textbook.surviving(route.traffic, others, route.class, blocking)
  match route.class {
    :ordinary => ByClass { ..before, ordinary: before.ordinary + thinned }
    :priority => ByClass { ..before, priority: before.priority + thinned }
  }
}

pub proof fn other_routes_add_nothing(
  routes: [Route],
  count: Int,
  blocking: [ByClass],
  trunk: Size,
) {
  require 0 <= count <= routes.size
  decreases count

  spec load = load_of(routes, network.routes_using(routes[..count], trunk), blocking, trunk)
  claim identical(load.ordinary, textbook.offered(routes[..count], blocking, trunk, :ordinary))
  claim identical(load.priority, textbook.offered(routes[..count], blocking, trunk, :priority))

  if count > 0 { other_routes_add_nothing(routes, count - 1, blocking, trunk) }
}

proof fn offered_alike(a: Network, b: Network, count: Int, blocking: [ByClass], trunk: Size) {
  require are_loaded_alike(a, b), 0 <= count <= a.routes.size
  decreases count
  claim every class: erlang.Class {
    identical(
      textbook.offered(a.routes[..count], blocking, trunk, class),
      textbook.offered(b.routes[..count], blocking, trunk, class),
    )
  }

  if count > 0 { offered_alike(a, b, count - 1, blocking, trunk) }
}

proof fn equations_alike(a: Network, b: Network, circuits: List<Size>, blocking: [ByClass]) {
  require are_loaded_alike(a, b), circuits.size == a.trunks.size
  claim every trunk, count in circuits {
    identical(
      textbook.chain_in(a, blocking, trunk, count),
      textbook.chain_in(b, blocking, trunk, count),
    )
  } by {
    offered_alike(a, b, a.routes.size, blocking, trunk)
  }

  claim textbook.is_solution(a, circuits, blocking) == textbook.is_solution(b, circuits, blocking)
}

// Two iterations that begin alike still agree when they get to `trunk`.
proof fn updates_alike(
  a: Network,
  b: Network,
  circuits: List<Size>,
  start: List<ByClass>,
  trunk: Int,
) {
  require are_loaded_alike(a, b), start.size == circuits.size == a.trunks.size
  require 0 <= trunk <= circuits.size
  decreases trunk
  claim identical(
    swept.given(a, circuits, start).after(trunk).blocking,
    swept.given(b, circuits, start).after(trunk).blocking,
  )
  claim swept.given(a, circuits, start).after(trunk).blocking.size == circuits.size

  if trunk == 0 { return }
  updates_alike(a, b, circuits, start, trunk - 1)
  equations_alike(a, b, circuits, swept.given(a, circuits, start).after(trunk - 1).blocking)
}

proof fn sweeps_alike(a: Network, b: Network, circuits: List<Size>, start: List<ByClass>) {
  require are_loaded_alike(a, b), start.size == circuits.size == a.trunks.size
  claim identical(swept(a, circuits, start), swept(b, circuits, start))

  updates_alike(a, b, circuits, start, circuits.size)
}

// Sharpening one solution in two networks still agrees after `done` iterations.
proof fn sharpening_alike(
  a: Network,
  b: Network,
  circuits: List<Size>,
  solved: List<ByClass>,
  iterations: Size,
  done: Int,
) {
  require are_loaded_alike(a, b), solved.size == circuits.size == a.trunks.size
  require 0 <= done <= extra_iterations(iterations)
  decreases done
  claim identical(
    sharpened.given(a, circuits, solved, iterations).after(done).blocking,
    sharpened.given(b, circuits, solved, iterations).after(done).blocking,
  )
  claim sharpened.given(a, circuits, solved, iterations).after(done).blocking.size == circuits.size

  if done == 0 { return }
  sharpening_alike(a, b, circuits, solved, iterations, done - 1)
  before = sharpened.given(a, circuits, solved, iterations).after(done - 1).blocking
  sweeps_alike(a, b, circuits, before)
}

proof fn sharpened_alike(
  a: Network,
  b: Network,
  circuits: List<Size>,
  solved: List<ByClass>,
  iterations: Size,
) {
  require are_loaded_alike(a, b), solved.size == circuits.size == a.trunks.size
  claim identical(
    sharpened(a, circuits, solved, iterations),
    sharpened(b, circuits, solved, iterations),
  )

  last = extra_iterations(iterations)
  sharpening_alike(a, b, circuits, solved, iterations, last)
  equations_alike(
    a,
    b,
    circuits,
    sharpened.given(a, circuits, solved, iterations).after(last).blocking,
  )
}

// Two runs that agree after `done` iterations end with the same solution.
proof fn ends_alike(a: Network, b: Network, circuits: List<Size>, limit: Size, done: Int) {
  require are_loaded_alike(a, b), circuits.size == a.trunks.size, 0 <= done <= limit
  require solve.given(a, circuits, limit).reaches(done),
    solve.given(b, circuits, limit).reaches(done)
  require identical(
    solve.given(a, circuits, limit).after(done).blocking,
    solve.given(b, circuits, limit).after(done).blocking,
  )
  require solve.given(a, circuits, limit).after(done).blocking.size == circuits.size
  decreases limit - done
  claim identical(solve(a, circuits, limit), solve(b, circuits, limit))

  if done == limit {
    stopped = Solution {
      blocking: solve.given(a, circuits, limit).after(done).blocking,
      has_converged: false,
      iterations: limit,
    }

    prove identical(solve(a, circuits, limit), stopped)
    prove identical(solve(b, circuits, limit), stopped)
    return
  }

  before = solve.given(a, circuits, limit).after(done).blocking
  sweeps_alike(a, b, circuits, before)
  blocking = swept(a, circuits, before)
  equations_alike(a, b, circuits, blocking)
  if textbook.is_solution(a, circuits, blocking) {
    sharpened_alike(a, b, circuits, blocking, done + 1)
    sharp = sharpened(a, circuits, blocking, done + 1)
    solved = Solution { blocking: sharp, has_converged: true, iterations: done + 1 }
    prove identical(solve(a, circuits, limit), solved)
    prove identical(solve(b, circuits, limit), solved)
  } else {
    ends_alike(a, b, circuits, limit, done + 1)
  }
}
