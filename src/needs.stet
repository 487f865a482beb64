// Which hours need the last module that a plan orders for a trunk.
import parallel
import ./bounds
import ./joint { JointPlan }
import ./memo { Memo }
import ./network { Network }
import ./plan { Order, Plan, Trial }

// For each trunk, the positions of those hours, in the order declared.
pub type NeededFor = List<List<Size>>

pub fn by_trunk(accepted: JointPlan, max_iterations: Size) -> NeededFor {
  claim are_exact(accepted, max_iterations, result)

  memos = parallel.map(accepted.plans, planned => Memo(planned.network, planned.circuits))
  parallel.filled_by(
    accepted.order.size,
    trunk => hours_needing(accepted, trunk, max_iterations, memos),
  )
}

pub spec fn are_exact(accepted: JointPlan, max_iterations: Size, needed_for: [List<Size>]) -> Bool {
  needed_for.size == accepted.order.size
    and every trunk, listed in needed_for { is_exact(accepted, trunk, max_iterations, listed) }
}

// Whether just the listed hours would miss a target, or not converge, with one module fewer. If
// the trunk gets any modules, there has to be such an hour.
pub spec fn is_exact(
  accepted: JointPlan,
  trunk: Size,
  max_iterations: Size,
  listed: [Size],
) -> Bool {
  require trunk < accepted.order.size

  if accepted.order[trunk] == 0 { return listed.is_empty() }
  fewer = accepted.order.with_item_at(trunk, accepted.order[trunk] - 1)
  not listed.is_empty() and is_rising(listed) and every hour, network in accepted.hours.networks {
    if listed.has(hour) {
      is_rejected(network, fewer, max_iterations)
    } else {
      plan.is_acceptable(network, fewer, max_iterations)
    }
  }
}

pub spec fn is_rising(hours: [Size]) -> Bool {
  every at in 1..hours.size { hours[at - 1] < hours[at] }
}

// Whether no plan can be made of the order, given that blocking is monotone.
pub spec fn is_rejected(network: Network, order: [Size], max_iterations: Size) -> Bool {
  every rival: Plan {
    if bounds.apply_to(network, rival) and rival.is_solved_in(max_iterations) {
      rival.order != order
    }
  }
}

fn hours_needing(
  accepted: JointPlan,
  trunk: Size,
  max_iterations: Size,
  memos: [Memo],
) -> List<Size> {
  require trunk < accepted.order.size

  claim is_exact(accepted, trunk, max_iterations, result)

  if accepted.order[trunk] == 0 { return [] }
  var fewer = copy accepted.order, needing = List<Size>()
  fewer[trunk] -= 1
  for hour, network in accepted.hours.networks {
    invariant every earlier in needing { earlier < hour }
    invariant is_rising(needing)
    invariant every earlier in 0..hour {
      if needing.has(earlier) {
        is_rejected(accepted.hours.networks[earlier], fewer, max_iterations)
      } else {
        plan.is_acceptable(accepted.hours.networks[earlier], fewer, max_iterations)
      }
    }

    // The bound saves a solution, and usually settles the hour in which the trunk is busiest.
    can_spare = bounds.may_be_enough(network, trunk, fewer[trunk])
      and is_enough(network, fewer, max_iterations, memos[hour])
    if not can_spare { needing.push(hour) }
  }

  if needing.is_empty() { panic("trimming leaves no module that every hour can spare") }
  needing
}

fn is_enough(network: Network, order: Order, max_iterations: Size, known: Memo) -> Bool {
  proved require plan.fits(network.trunks, order)

  claim if result { plan.is_acceptable(network, order, max_iterations) }
  claim if not result { is_rejected(network, order, max_iterations) }

  Trial(network, order, max_iterations, known).rejection() is none
}
