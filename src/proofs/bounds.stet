part of bounds

// The erlangs of a route that reach one of its trunks.
spec fn thinned(route: Route, blocking: [ByClass], trunk: Size) -> F64 {
  textbook.surviving(
    route.traffic,
    route.via.filter(other => other != trunk),
    route.class,
    blocking,
  )
}

// Leaving a trunk out lets at least as much through.
proof fn skipping_keeps_more(
  amount: F64,
  via: [Size],
  class: erlang.Class,
  blocking: [ByClass],
  trunk: Size,
) {
  require 0.0 <= amount <= 5e9, textbook.are_chances(blocking)
  decreases via.size
  claim 0.0
    <= textbook.surviving(amount, via, class, blocking)
    <= textbook.surviving(amount, via.filter(other => other != trunk), class, blocking)
    <= amount

  last = via.last() else return
  rest = via[..via.size - 1]
  skipping_keeps_more(amount, rest, class, blocking, trunk)
  thinning_keeps_order(
    textbook.surviving(amount, rest, class, blocking),
    textbook.surviving(amount, rest.filter(other => other != trunk), class, blocking),
    textbook.refusal(blocking, last, class),
  )
}

proof fn thinning_keeps_order(less: F64, more: F64, refusal: F64) {
  require 0.0 <= less <= more <= 5e9, 0.0 <= refusal <= 1.0
  claim 0.0 <= less * (1.0 - refusal) <= more * (1.0 - refusal) <= more
}

proof fn thinning_scales(amount: F64, via: [Size], class: erlang.Class, blocking: [ByClass]) {
  require 0.0 <= amount <= 5e9, textbook.are_chances(blocking), via.size <= 1 << 48
  decreases via.size

  spec share = textbook.surviving(1.0, via, class, blocking)
  spec left = textbook.surviving(amount, via, class, blocking)
  claim is_scaled(amount, share, left, via.size)

  last = via.last() else return
  rest = via[..via.size - 1]
  thinning_scales(amount, rest, class, blocking)
  scaling_step(
    amount,
    textbook.surviving(1.0, rest, class, blocking),
    textbook.surviving(amount, rest, class, blocking),
    rest.size,
    textbook.refusal(blocking, last, class),
  )
}

spec fn is_scaled(amount: F64, share: F64, left: F64, hops: Size) -> Bool {
  0.0 <= share <= 1.0
    and 0.0 <= left <= amount
    and left / (amount + 1.0) >= amount / (amount + 1.0) * share - F64(hops + 1) * 2e-15
}

proof fn scaling_step(amount: F64, share: F64, left: F64, hops: Size, refusal: F64) {
  require 0.0 <= amount <= 5e9,
    0.0 <= refusal <= 1.0,
    hops < 1 << 48,
    is_scaled(amount, share, left, hops)
  claim is_scaled(amount, share * (1.0 - refusal), left * (1.0 - refusal), hops + 1)
}

proof fn kept_is_less(route: Route, share: F64, left: F64) {
  require route.via.size > 0, is_scaled(route.traffic, share, left, route.via.size)
  require 1.0 - share <= F64(route.target.units) / 1e8 + 1e-12 + F64(route.via.size + 2) * 2e-15
  claim route.traffic * (1.0 - route.allowed_blocking()) - (route.traffic + 1.0) * slack_for(route)
    <= left
}

proof fn thinned_is_between(route: Route, blocking: [ByClass], trunk: Size) {
  require textbook.are_chances(blocking),
    textbook.is_within_target(route, blocking),
    route.via.has(trunk)
  claim 0.0 <= least_traffic(route) <= thinned(route, blocking, trunk) <= route.traffic

  skipping_keeps_more(route.traffic, route.via, route.class, blocking, trunk)
  if route.via.size == 1 { return }

  thinning_scales(route.traffic, route.via, route.class, blocking)
  kept_is_less(
    route,
    textbook.surviving(1.0, route.via, route.class, blocking),
    textbook.surviving(route.traffic, route.via, route.class, blocking),
  )
}

// A route's traffic is lost in rounding long before a sum gets to 1e30.
spec fn is_lighter(light: ByClass, heavy: ByClass) -> Bool {
  0.0 <= light.ordinary <= heavy.ordinary <= 1e30
    and 0.0 <= light.priority <= heavy.priority <= 1e30
}

proof fn adding_keeps_order(light: F64, heavy: F64, less: F64, more: F64) {
  require 0.0 <= light <= heavy <= 1e30, 0.0 <= less <= more <= 5e9
  claim 0.0 <= light + less <= heavy + more <= 1e30
}

// What the first `done` of a trunk's routes offer it.
spec fn load_so_far(network: Network, trunk: Size, done: Size, blocking: [ByClass]) -> ByClass {
  require trunk < network.trunks.size, done <= network.routes_over[trunk].size

  fixed_point.load_of(network.routes, network.routes_over[trunk][..done], blocking, trunk)
}

spec fn is_least_so_far(network: Network, trunk: Size, done: Size, load: ByClass) -> Bool {
  require trunk < network.trunks.size, done <= network.routes_over[trunk].size

  every blocking: List<ByClass> {
    if textbook.meets_targets(network, blocking) {
      is_lighter(load, load_so_far(network, trunk, done, blocking))
    }
  }
}

spec fn is_full_so_far(network: Network, trunk: Size, done: Size, load: ByClass) -> Bool {
  require trunk < network.trunks.size, done <= network.routes_over[trunk].size

  every blocking: List<ByClass> {
    if textbook.meets_targets(network, blocking) {
      is_lighter(load_so_far(network, trunk, done, blocking), load)
    }
  }
}

spec fn plus(load: ByClass, class: erlang.Class, erlangs: F64) -> ByClass {
  match class {
    :ordinary => ByClass { ..load, ordinary: load.ordinary + erlangs }
    :priority => ByClass { ..load, priority: load.priority + erlangs }
  }
}

proof fn adding_least(network: Network, trunk: Size, done: Size, load: ByClass) {
  require trunk < network.trunks.size, done < network.routes_over[trunk].size
  require is_least_so_far(network, trunk, done, load)

  spec route = network.routes[network.routes_over[trunk][done]]
  spec after = plus(load, route.class, least_traffic(route))
  claim is_least_so_far(network, trunk, done + 1, after)

  prove every blocking: List<ByClass> {
    if textbook.meets_targets(network, blocking) {
      is_lighter(after, load_so_far(network, trunk, done + 1, blocking))
    }
  } by {
    thinned_is_between(route, blocking, trunk)
    real = load_so_far(network, trunk, done, blocking).get(route.class)
    adding_keeps_order(
      load.get(route.class),
      real,
      least_traffic(route),
      thinned(route, blocking, trunk),
    )
  }
}

proof fn adding_full(network: Network, trunk: Size, done: Size, load: ByClass) {
  require trunk < network.trunks.size, done < network.routes_over[trunk].size
  require is_full_so_far(network, trunk, done, load)

  spec route = network.routes[network.routes_over[trunk][done]]
  spec after = plus(load, route.class, route.traffic)
  claim is_full_so_far(network, trunk, done + 1, after)

  prove every blocking: List<ByClass> {
    if textbook.meets_targets(network, blocking) {
      is_lighter(load_so_far(network, trunk, done + 1, blocking), after)
    }
  } by {
    thinned_is_between(route, blocking, trunk)
    real = load_so_far(network, trunk, done, blocking).get(route.class)
    adding_keeps_order(real, load.get(route.class), thinned(route, blocking, trunk), route.traffic)
  }
}

proof fn best_case_passes_more(
  via: [Size],
  class: erlang.Class,
  least: [ByClass],
  real: [ByClass],
) {
  require are_best_cases(least, real), via.size <= 1 << 48
  decreases via.size

  spec best = textbook.surviving(1.0, via, class, least)
  spec passing = textbook.surviving(1.0, via, class, real)
  claim 0.0 <= best <= 1.0 and 0.0 <= passing <= 1.0 and best >= passing - F64(via.size) * 6e-12

  last = via.last() else return
  rest = via[..via.size - 1]
  best_case_passes_more(rest, class, least, real)
  passing_step(
    textbook.surviving(1.0, rest, class, least),
    textbook.surviving(1.0, rest, class, real),
    textbook.refusal(least, last, class),
    textbook.refusal(real, last, class),
    rest.size,
  )
}

proof fn passing_step(best: F64, passing: F64, least: F64, real: F64, hops: Size) {
  require 0.0 <= best <= 1.0,
    0.0 <= passing <= 1.0,
    best >= passing - F64(hops) * 6e-12,
    hops < 1 << 48
  require 0.0 <= least <= 1.0, 0.0 <= real <= 1.0, least <= real + 5e-12
  claim 0.0 <= best * (1.0 - least) <= 1.0 and 0.0 <= passing * (1.0 - real) <= 1.0
  claim best * (1.0 - least) >= passing * (1.0 - real) - F64(hops + 1) * 6e-12
}

proof fn best_case_loses_less(route: Route, least: List<ByClass>, real: List<ByClass>) {
  require are_best_cases(least, real), textbook.is_within_target(route, real)
  require every trunk in route.via { trunk < least.size }
  claim fixed_point.route_blocking(route, least) <= route.allowed_blocking() + slack_for(route)

  best_case_passes_more(route.via, route.class, least, real)
  prove textbook.are_chances(least)
}

proof fn close_is_best_case(least: F64, due: F64, real: F64) {
  require textbook.is_no_worse(least, due), 0.0 <= real <= 1.0, (real - due).abs() <= 1e-12
  claim least <= real + 5e-12
}

proof fn easier_is_best_case(rival: Plan, trunk: Size, modules: Size, load: ByClass) {
  require trunk < rival.order.size, rival.order[trunk] <= modules

  spec chain = rival.chain(trunk)
  spec group = rival.network.trunks[trunk]
  spec circuits = group.installed + modules * group.module_size

  require chain.is_monotone(), circuits <= 1 << 56
  require 0.0 <= load.ordinary <= chain.ordinary, 0.0 <= load.priority <= chain.priority

  spec easier = textbook.chain_of(circuits, rival.network.reserved[trunk], load)
  claim is_best_case(
    ByClass { ordinary: easier.ordinary_blocking(), priority: easier.priority_blocking() },
    rival.blocking[trunk],
  )

  prove circuits >= chain.circuits
  close_is_best_case(
    easier.ordinary_blocking(),
    chain.ordinary_blocking(),
    rival.blocking[trunk].ordinary,
  )
  close_is_best_case(
    easier.priority_blocking(),
    chain.priority_blocking(),
    rival.blocking[trunk].priority,
  )
}

// A route lets no more through than any one of its trunks does.
proof fn passes_less_than_trunk(
  via: [Size],
  class: erlang.Class,
  blocking: [ByClass],
  trunk: Size,
) {
  require textbook.are_chances(blocking)
  decreases via.size

  spec passing = textbook.surviving(1.0, via, class, blocking)
  claim 0.0 <= passing <= 1.0
  claim if via.has(trunk) { passing <= 1.0 - textbook.refusal(blocking, trunk, class) }

  last = via.last() else return
  rest = via[..via.size - 1]
  passes_less_than_trunk(rest, class, blocking, trunk)
  thinning_keeps_order(
    textbook.surviving(1.0, rest, class, blocking),
    1.0,
    textbook.refusal(blocking, last, class),
  )
  thinning_keeps_order(
    0.0,
    textbook.surviving(1.0, rest, class, blocking),
    textbook.refusal(blocking, last, class),
  )
}

proof fn best_case_is_enough(rival: Plan, trunk: Size, least: ByClass) {
  require trunk < rival.order.size, is_best_case(least, rival.blocking[trunk])
  claim every at in rival.network.routes_over[trunk] {
    route = rival.network.routes[at]
    least.get(route.class) <= route.allowed_blocking() + slack_for(route)
  } by {
    listed = rival.network.routes[at]
    prove listed.via.has(trunk) and textbook.is_within_target(listed, rival.blocking)
    passes_less_than_trunk(listed.via, listed.class, rival.blocking, trunk)
  }
}
