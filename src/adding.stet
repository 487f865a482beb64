// Adds modules to an order until every route meets its target in every hour.
import ./budget { Budget }
import ./busy_hours { BusyHours, Miss }
import ./joint { JointPlan }
import ./no_plan { NotConverged }
import ./plan { Order, Trial }
import ./sketch { Sketch }

// Adding came to an order whose full trunks alone keep these routes over their targets.
// `has_converged` is for the hour of the first.
pub data Stuck {
  order: Order,
  misses: List<Miss>,
  shortfall: F64,
  has_converged: Bool,
  iterations: Int,  // that it took to get there, in all the hours
}

// The plan that adding leads to. The trunk `last_resort` only grows when no other can help.
// Fails if it gets Stuck, or if some hour doesn't converge for the order that it ends with.
pub fn add(
  hours: BusyHours,
  steps: [Size],
  take order: Order,
  max_iterations: Size,
  last_resort: Size? = none,
) -> JointPlan {
  from hours
  claim if succeeds {
    identical(result.hours, hours) and result.is_solved_in(max_iterations)
  }

  claim if fails NotConverged(failure) {
    any last: Order {
      no_plan.is_stalled(hours, last, max_iterations, failure.hour)
    }
  }

  (last, trials) =
    grow(hours, steps, order, last_resort, tried => solve_each_hour(hours, tried, max_iterations))
  if trials.find_where(trial => not trial.solution.has_converged) is some(hour) {
    fail NotConverged { hour }
  }

  joint.accept(hours, last, max_iterations) catch plan.Rejection(_) {
    panic("the same order was just solved, and met every target")
  }
}

data NotWorthIt {}

// The order that adding leads to, unless it gets stuck, saves nothing on `cost_to_beat` or spends
// the budget first. Its calculation may not have converged.
pub fn add_if_cheaper(
  hours: BusyHours,
  steps: [Size],
  take order: Order,
  max_iterations: Size,
  cost_to_beat: i128,
  edit budget: Budget,
) -> Order? {
  (last, _) = grow(hours, steps, order, none, tried => {
    if plan.cost_of(hours.trunks, tried) >= cost_to_beat or budget.is_spent() { fail NotWorthIt {} }
    trials = solve_each_hour(hours, tried, max_iterations)
    budget.charge(hours, tried, iterations_in(trials))
    trials
  }) catch Stuck(_) | NotWorthIt(_) {
    return none
  }

  last
}

// Solves and adds in rounds, and returns the first order whose trials meet every target. On heavy
// trunks that can take hundreds, since each one lets more traffic through to the other trunks.
// Fails if it gets Stuck, or if `solve` fails.
fn grow<E>(
  hours: BusyHours,
  steps: [Size],
  take order: Order,
  last_resort: Size?,
  solve: fn(Order) -> List<Trial> fails E,
) -> (Order, List<Trial>) {
  var iterations = 0
  loop {
    trials = solve(order)
    iterations += iterations_in(trials)
    if trials.all(trial => trial.meets_targets) { return (order, trials) }

    draft = sketch_additions(hours, steps, order, trials, last_resort)
    if draft.order == order {
      misses = draft.all_misses()
      has_converged = trials[misses[0].hour].solution.has_converged
      fail Stuck { order, misses, shortfall: draft.total_shortfall(), has_converged, iterations }
    }

    order = draft.order
  }
}

fn solve_each_hour(hours: BusyHours, order: Order, max_iterations: Size) -> List<Trial> {
  hours.networks.map(network => Trial(network, order, max_iterations))
}

fn iterations_in(trials: [Trial]) -> Int { trials.sum(trial => trial.solution.iterations) }

// One round of adding. Overload converges slowly, but even an unfinished trial shows where to add.
fn sketch_additions(
  hours: BusyHours,
  steps: [Size],
  order: Order,
  trials: [Trial],
  last_resort: Size?,
) -> Sketch {
  from hours, steps

  var draft = Sketch(hours, steps, order, trials.map(trial => trial.solution.blocking))
  misses = draft.all_misses()
  draft.add_for(misses, except: last_resort)
  if draft.order == order { draft.add_for(misses) }
  draft
}
