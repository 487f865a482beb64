// Adds modules to an order until every route meets its target in every hour.
import ./busy_hours { BusyHours, Miss }
import ./joint { JointPlan }
import ./no_plan { NotConverged }
import ./plan { Order, Trial }
import ./sketch { Sketch }

// Adding came to an order whose full trunks alone keep these routes over their targets.
// `has_converged` is for the hour of the first.
pub data Stuck {
  order: Order,
  misses: List<Miss>,
  shortfall: F64,
  has_converged: Bool,
  iterations: Int,  // that it took to get there, in all the hours
}

// Adds to the order until every route meets its target in every hour. More circuits on one trunk
// let more traffic through to the others, so this may take several rounds. The trunk
// `last_resort` only grows when no other can help.
// Fails if it gets Stuck, or if some hour doesn't converge for the order that it ends with.
pub fn add(
  hours: BusyHours,
  steps: [Size],
  take order: Order,
  max_iterations: Size,
  last_resort: Size? = none,
) -> JointPlan {
  from hours
  claim if succeeds {
    identical(result.hours, hours) and result.is_solved_in(max_iterations)
  }

  claim if fails NotConverged(failure) {
    any last: Order {
      no_plan.is_stalled(hours, last, max_iterations, failure.hour)
    }
  }

  var iterations = 0
  loop {
    trials = hours.networks.map(network => Trial(network, order, max_iterations))
    iterations += trials.sum(trial => trial.solution.iterations)
    if trials.all(trial => trial.meets_targets) {
      if trials.find_where(trial => not trial.solution.has_converged) is some(hour) {
        fail NotConverged { hour }
      }

      return joint.accept(hours, order, max_iterations) catch plan.Rejection(_) {
        panic("the same order was just solved, and met every target")
      }
    }

    draft = sketch_additions(hours, steps, order, trials, last_resort)
    if draft.order == order {
      misses = draft.all_misses()
      has_converged = trials[misses[0].hour].solution.has_converged
      fail Stuck { order, misses, shortfall: draft.total_shortfall(), has_converged, iterations }
    }

    order = draft.order
  }
}

// One round of adding. Overload converges slowly, but even an unfinished trial shows where to add.
pub fn sketch_additions(
  hours: BusyHours,
  steps: [Size],
  order: Order,
  trials: [Trial],
  last_resort: Size? = none,
) -> Sketch {
  from hours, steps

  var draft = Sketch(hours, steps, order, trials.map(trial => trial.solution.blocking))
  misses = draft.all_misses()
  draft.add_for(misses, except: last_resort)
  if draft.order == order { draft.add_for(misses) }
  draft
}
