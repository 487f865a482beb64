// One order for all the busy hours. The search may propose any order, but only `accept` can make a
// JointPlan of it, and only a JointPlan is ever printed.
import ./busy_hours { BusyHours }
import ./plan { Order, Plan }

pub type JointPlan {
  pub readonly hours: read BusyHours,
  pub readonly order: Order,
  pub readonly plans: List<Plan>,  // one for each hour
}
  claim @order.size == @hours.trunks.size

  // Every hour converges and meets its own targets, with the same order.
  claim @plans.size == @hours.networks.size
  claim every hour, accepted in @plans {
    identical(accepted.network, @hours.networks[hour]) and accepted.order == @order
  }

// Whether each hour's figures are those of solving that hour by itself.
pub spec fn JointPlan.is_solved_in(self, max_iterations: Size) -> Bool {
  every accepted in @plans { accepted.is_solved_in(max_iterations) }
}

pub spec fn is_acceptable(hours: BusyHours, order: Order, max_iterations: Size) -> Bool {
  every network in hours.networks { plan.is_acceptable(network, order, max_iterations) }
}

// Fails with the Rejection of the first hour for which the order isn't good enough.
pub fn accept(hours: BusyHours, order: Order, max_iterations: Size) -> JointPlan {
  from hours
  require order.size == hours.trunks.size

  claim if succeeds { result.order == order and identical(result.hours, hours) }

  // It's rejected only if it doesn't fit, or some hour doesn't converge or misses a target.
  claim if succeeds { result.is_solved_in(max_iterations) }
  claim if is_acceptable(hours, order, max_iterations) { succeeds }
  claim every other: JointPlan {
    if identical(other.hours, hours)
        and other.order == order
        and other.is_solved_in(max_iterations) {
      succeeds
    }
  }

  var plans = List<Plan>()
  for network in hours.networks { plans.push(plan.accept(network, order, max_iterations)) }
  JointPlan { hours, order, plans }
}

pub fn JointPlan.cost(self) -> i128 { plan.cost_of(@hours.trunks, @order) }
