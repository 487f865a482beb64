// The two reasons for which the search gives up.
import ./busy_hours { BusyHours, Miss }
import ./plan { Order }

// Adding came to an order that seems to meet every target, but `hour` didn't converge for it.
pub data NotConverged { hour: Size }

// Whether no hour ends with a route over its target, and `first` is the first not to converge.
pub spec fn is_stalled(hours: BusyHours, order: Order, max_iterations: Size, first: Size) -> Bool {
  first < hours.networks.size and every hour, network in hours.networks {
    (hour != first and plan.ends_within_targets(network, order, max_iterations, true))
      or (hour >= first and plan.ends_within_targets(network, order, max_iterations, false))
  }
}

// No order that fits was found to meet every target. `miss` is a route that ran out of room.
pub data NoRoom { miss: Miss, outlook: Outlook }

pub type Outlook =
  | ruled_out  // no order would be accepted
  | open       // not every order was ruled out
  | unsolved   // the route only missed in a calculation that didn't converge
