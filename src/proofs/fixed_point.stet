part of fixed_point

// The traffic that the routes at these positions offer a trunk.
pub spec fn load_of(routes: [Route], listed: [Int], blocking: [ByClass], trunk: Size) -> ByClass {
  at = listed.last() else return ByClass {}
  before = load_of(routes, listed[..listed.size - 1], blocking, trunk)
  route = routes.get(at) else return before
  others = route.via.filter(other => other != trunk)
  thinned = textbook.surviving(route.traffic, others, route.class, blocking)
  match route.class {
    :ordinary => ByClass { ..before, ordinary: before.ordinary + thinned }
    :priority => ByClass { ..before, priority: before.priority + thinned }
  }
}

pub proof fn other_routes_add_nothing(
  routes: [Route],
  count: Int,
  blocking: [ByClass],
  trunk: Size,
) {
  require 0 <= count <= routes.size
  decreases count

  spec load = load_of(routes, network.routes_using(routes[..count], trunk), blocking, trunk)
  claim identical(load.ordinary, textbook.offered(routes[..count], blocking, trunk, :ordinary))
  claim identical(load.priority, textbook.offered(routes[..count], blocking, trunk, :priority))

  if count > 0 { other_routes_add_nothing(routes, count - 1, blocking, trunk) }
}
