// The hours that one order has to serve. They share their trunks and their routes' paths, and each
// has a network of its own, with that hour's reserves, traffic and targets.
import ./network { Network, Trunk }

pub type BusyHours {
  pub readonly trunks: List<Trunk>,
  pub readonly names: List<Text>,  // as declared. A file that declares none has one unnamed hour.
  pub readonly networks: List<Network>,
}
  claim @networks.size == max(@names.size, 1)
  claim every network in @networks { identical(network.trunks, @trunks) }
  claim every network in @networks { network.has_same_paths(@networks[0]) }

pub fn BusyHours.new(take names: List<Text>, take networks: List<Network>) -> BusyHours {
  require networks.size == max(names.size, 1)
  require every network in networks { network.trunks == networks[0].trunks }
  require every network in networks { network.has_same_paths(networks[0]) }

  claim result.names == old names and identical(result.networks, old networks)

  BusyHours { trunks: networks[0].trunks, names, networks }
}

pub fn BusyHours.are_named(self) -> Bool { not @names.is_empty() }

pub fn BusyHours.has_ceiling(self) -> Bool { @trunks.any(trunk => trunk.max_circuits is not none) }

pub fn BusyHours.without_ceilings(self) -> BusyHours {
  trunks = @trunks.map(trunk => Trunk { ..trunk, max_circuits: none })
  BusyHours(@names, @networks.map(hour => Network(trunks, hour.reserved, hour.routes)))
}

pub fn BusyHours.trunk_positions(self) -> List<Size> {
  List.filled_by(@trunks.size, at => Size(at))
}

// A route goes over the same trunks in every hour, so any hour can say which. This is private,
// since its reserves, traffic and targets are only the first hour's.
fn BusyHours.layout(self) -> read Network { @networks[0] }

pub fn BusyHours.goes_over(self, route: Size, trunk: Size) -> Bool {
  @layout().routes[route].via.has(trunk)
}

// The other trunks that share a route with any of these.
pub fn BusyHours.neighbors(self, trunks: [Size]) -> List<Size> {
  layout = @layout()
  var is_neighbor = List.filled(@trunks.size, false)
  for trunk in trunks {
    for route in layout.routes_over[trunk] {
      for other in layout.routes[route].via { is_neighbor[other] = true }
    }
  }

  @trunk_positions().filter(at => is_neighbor[at] and not trunks.has(at))
}

// About how many states and routes it takes to find a trunk's blocking in one hour.
pub fn BusyHours.work_on(self, trunk: Size, modules: Size) -> Int {
  20 * (@trunks[trunk].circuits_with(modules).isqrt() + 1) + @layout().routes_over[trunk].size
}

// A route that is over its target in one hour.
pub data Miss { hour: Size, route: Size }
