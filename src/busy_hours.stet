// The hours that one order has to serve. They share their trunks, and each has a network of its
// own, with that hour's reserves, traffic and targets.
import ./network { Network, Trunk }

pub type BusyHours {
  pub readonly trunks: List<Trunk>,
  pub readonly names: List<Text>,  // as declared. A file that declares none has one unnamed hour.
  pub readonly networks: List<Network>,
}
  claim @networks.size == max(@names.size, 1)
  claim every network in @networks { identical(network.trunks, @trunks) }

pub fn BusyHours.new(take names: List<Text>, take networks: List<Network>) -> BusyHours {
  require networks.size == max(names.size, 1)
  require every network in networks { network.trunks == networks[0].trunks }

  claim result.names == old names and identical(result.networks, old networks)

  BusyHours { trunks: networks[0].trunks, names, networks }
}

pub fn BusyHours.are_named(self) -> Bool { not @names.is_empty() }

pub fn BusyHours.has_ceiling(self) -> Bool { @trunks.any(trunk => trunk.max_circuits is not none) }

pub fn BusyHours.without_ceilings(self) -> BusyHours {
  trunks = @trunks.map(trunk => Trunk { ..trunk, max_circuits: none })
  BusyHours(@names, @networks.map(hour => Network(trunks, hour.reserved, hour.routes)))
}

pub fn BusyHours.trunk_positions(self) -> List<Size> { @networks[0].trunk_positions() }

// A route that is over its target in one hour.
pub data Miss { hour: Size, route: Size }
