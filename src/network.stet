// The trunk groups and the call routes that an engineer lists, as they are in one busy hour.
import ./erlang { ByClass, Class }

pub type Kronor = Decimal(2)
pub type Percent = Decimal(6)

const certain: Percent = 100

pub type Price = Kronor where it > 0
pub type Target = Percent where 0 < it <= 100
pub type ModuleSize = u32 where it >= 1

// Circuits are counted in 32 bits, and a circuit carries at most one erlang.
pub type Traffic = F64 where 0.0 <= it <= 4_294_967_295.0

pub data Trunk {
  name: Text,
  installed: u32,
  module_size: ModuleSize,
  price: Price,               // of one module
  max_circuits: u32? = none,  // its ceiling, which counts the installed and reserved ones
} where installed <= (max_circuits else installed)

pub fn Trunk.circuits_with(self, modules: Size) -> Size { @installed + modules * @module_size }

// How many modules there's room for, if the trunk has a ceiling.
pub fn Trunk.most_modules(self) -> Size? {
  @max_circuits.map(ceiling => Size((ceiling - @installed) / @module_size))
}

pub fn Trunk.has_room_for(self, modules: Size) -> Bool {
  claim result == @is_within_max(Int(@installed) + modules * Int(@module_size))

  if @most_modules() is some(most) { modules <= most } else { true }
}

// `modules` and a step more, or as much of the step as there's room for.
pub fn Trunk.step_up(self, modules: Size, step: Size) -> Size {
  if @most_modules() is some(most) { min(modules + step, most) } else { modules + step }
}

pub spec fn Trunk.is_within_max(self, circuits: Int) -> Bool {
  if @max_circuits is some(ceiling) { circuits <= ceiling } else { true }
}

// In öre.
pub fn Trunk.cost_of(self, modules: Int) -> i128 { i128(@price.units) * modules }

pub data Route {
  name: Text,
  via: List<Size>,  // positions in the network's trunks
  traffic: Traffic,
  target: Target,
  class: Class,
}

// Rounding can't always settle a tie, so a route may be over its target by this much.
const tie_margin = 1e-12

// The highest chance of blocking with which the route meets its target.
pub fn Route.allowed_blocking(self) -> F64 {
  // A target is counted in millionths of a percent.
  claim (result - (F64(@target.units) / 1e8 + 1e-12)).abs() <= 1e-15
  claim 0.0 < result <= 1.0 + 1e-12

  F64(@target.units) / F64(certain.units) + tie_margin
}

pub type Network {
  pub readonly trunks: List<Trunk>,
  pub readonly reserved: List<u32>,  // An ordinary call needs more free circuits than this.
  pub readonly routes: List<Route>,
  pub readonly routes_over: List<List<Size>>,  // for each trunk, the routes that use it
}
  claim @routes_over.size == @reserved.size == @trunks.size
  claim every route in @routes {
    every trunk in route.via { trunk < @trunks.size }
  }

  // No route is missing from a trunk that it uses, or listed there twice.
  claim every trunk, listed in @routes_over { listed == routes_using(@routes, trunk) }

// The positions of the routes that go over a trunk.
pub spec fn routes_using(routes: [Route], trunk: Size) -> List<Int> {
  claim every at in result { 0 <= at < routes.size and routes[at].via.has(trunk) }

  last = routes.last() else return []
  before = routes_using(routes[..routes.size - 1], trunk)
  if last.via.has(trunk) { before + [routes.size - 1] } else { before }
}

pub fn Network.new(
  take trunks: List<Trunk>,
  take reserved: List<u32>,
  take routes: List<Route>,
) -> Network {
  require reserved.size == trunks.size
  require every route in routes {
    every hop, trunk in route.via { trunk < trunks.size and not route.via[..hop].has(trunk) }
  }

  claim identical(result.trunks, old trunks) and identical(result.routes, old routes)
  claim result.reserved == old reserved

  var routes_over = List.filled(trunks.size, List<Size>())
  for at, route in routes {
    // The lists are complete for the routes before this one.
    invariant every trunk, listed in routes_over { listed == routes_using(routes[..at], trunk) }

    for hop, used in route.via {
      invariant every trunk, listed in routes_over {
        before = routes_using(routes[..at], trunk)
        listed == if route.via[..hop].has(trunk) { before + [at] } else { before }
      }

      routes_over[used].push(at)
    }
  }

  Network { trunks, reserved, routes, routes_over }
}

pub fn Network.blocking_with(self, trunk: Size, modules: Size, load: ByClass) -> ByClass {
  erlang.blocking(@trunks[trunk].circuits_with(modules), @reserved[trunk], load)
}

// The circuits that each trunk has today.
pub fn Network.installed(self) -> List<Size> { @trunks.map(trunk => Size(trunk.installed)) }

// Whether both have as many routes, each over the same trunks.
pub fn Network.has_same_paths(self, other: Network) -> Bool {
  @routes.size == other.routes.size
    and every at, route in @routes { route.via == other.routes[at].via }
}
