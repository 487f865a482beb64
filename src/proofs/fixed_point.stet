part of fixed_point

// The traffic that the routes at these positions offer a trunk.
pub spec fn load_of(routes: [Route], listed: [Int], blocking: [ByClass], trunk: Size) -> ByClass {
  at = listed.last() else return ByClass {}
  before = load_of(routes, listed[..listed.size - 1], blocking, trunk)
  route = routes.get(at) else return before
  others = route.via.filter(other => other != trunk)
  thinned = textbook.surviving(route.traffic, others, route.class, blocking)
  match route.class {
    :ordinary => ByClass { ..before, ordinary: before.ordinary + thinned }
    :priority => ByClass { ..before, priority: before.priority + thinned }
  }
}

pub proof fn other_routes_add_nothing(
  routes: [Route],
  count: Int,
  blocking: [ByClass],
  trunk: Size,
) {
  require 0 <= count <= routes.size
  decreases count

  spec load = load_of(routes, network.routes_using(routes[..count], trunk), blocking, trunk)
  claim identical(load.ordinary, textbook.offered(routes[..count], blocking, trunk, :ordinary))
  claim identical(load.priority, textbook.offered(routes[..count], blocking, trunk, :priority))

  if count > 0 { other_routes_add_nothing(routes, count - 1, blocking, trunk) }
}

proof fn offered_alike(a: Network, b: Network, count: Int, blocking: [ByClass], trunk: Size) {
  require are_loaded_alike(a, b), 0 <= count <= a.routes.size
  decreases count
  claim every class: erlang.Class {
    identical(
      textbook.offered(a.routes[..count], blocking, trunk, class),
      textbook.offered(b.routes[..count], blocking, trunk, class),
    )
  }

  if count > 0 { offered_alike(a, b, count - 1, blocking, trunk) }
}

proof fn equations_alike(a: Network, b: Network, circuits: List<Size>, blocking: [ByClass]) {
  require are_loaded_alike(a, b), circuits.size == a.trunks.size
  claim every trunk, count in circuits {
    identical(
      textbook.chain_in(a, blocking, trunk, count),
      textbook.chain_in(b, blocking, trunk, count),
    )
  } by {
    offered_alike(a, b, a.routes.size, blocking, trunk)
  }

  claim textbook.is_solution(a, circuits, blocking) == textbook.is_solution(b, circuits, blocking)
}

// Two runs that begin an iteration alike still agree when they get to `trunk`.
proof fn sweeps_alike(
  a: Network,
  b: Network,
  circuits: List<Size>,
  limit: Size,
  done: Int,
  trunk: Int,
) {
  require are_loaded_alike(a, b),
    circuits.size == a.trunks.size,
    0 <= done < limit,
    0 <= trunk <= circuits.size
  require identical(
    solve.given(a, circuits, limit).after(done).blocking,
    solve.given(b, circuits, limit).after(done).blocking,
  )
  require solve.given(a, circuits, limit).after(done).blocking.size == circuits.size
  decreases trunk
  claim identical(
    solve.given(a, circuits, limit).after(done, trunk).blocking,
    solve.given(b, circuits, limit).after(done, trunk).blocking,
  )
  claim solve.given(a, circuits, limit).after(done, trunk).blocking.size == circuits.size

  if trunk == 0 { return }
  sweeps_alike(a, b, circuits, limit, done, trunk - 1)
  equations_alike(a, b, circuits, solve.given(a, circuits, limit).after(done, trunk - 1).blocking)
}

// Two runs that agree after `done` iterations end with the same solution.
proof fn ends_alike(a: Network, b: Network, circuits: List<Size>, limit: Size, done: Int) {
  require are_loaded_alike(a, b), circuits.size == a.trunks.size, 0 <= done <= limit
  require solve.given(a, circuits, limit).loop(1).reaches(done),
    solve.given(b, circuits, limit).loop(1).reaches(done)
  require identical(
    solve.given(a, circuits, limit).after(done).blocking,
    solve.given(b, circuits, limit).after(done).blocking,
  )
  require solve.given(a, circuits, limit).after(done).blocking.size == circuits.size
  decreases limit - done
  claim identical(solve(a, circuits, limit), solve(b, circuits, limit))

  if done == limit {
    stopped = Solution {
      blocking: solve.given(a, circuits, limit).after(done).blocking,
      has_converged: false,
      iterations: limit,
    }

    prove identical(solve(a, circuits, limit), stopped)
    prove identical(solve(b, circuits, limit), stopped)
    return
  }

  sweeps_alike(a, b, circuits, limit, done, circuits.size)
  blocking = solve.given(a, circuits, limit).after(done, circuits.size).blocking
  equations_alike(a, b, circuits, blocking)
  if textbook.is_solution(a, circuits, blocking) {
    solved = Solution { blocking, has_converged: true, iterations: done + 1 }
    prove identical(solve(a, circuits, limit), solved)
    prove identical(solve(b, circuits, limit), solved)
  } else {
    ends_alike(a, b, circuits, limit, done + 1)
  }
}
