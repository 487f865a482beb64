// Makes an accepted plan cheaper, by exchanging modules between trunks and trimming spare ones.
import parallel
import ./adding
import ./bounds
import ./budget { Budget }
import ./busy_hours { BusyHours }
import ./joint { JointPlan }
import ./plan { Order }
import ./sketch { Sketch }
import ./spare_modules { has_no_spare_module, is_needed }
import ./steps { dearest_first }

part refining/exchanging, refining/trimming

pub type Refiner {
  hours: read BusyHours,
  max_iterations: Size,
  least: Order,
  steps: List<Size>,  // how many modules to move at a time on each trunk
  pub readonly best: JointPlan,
}
  claim identical(@best.hours, @hours) and @best.is_solved_in(@max_iterations)
  claim bounds.is_lower_bound(@hours, @least)
  claim @steps.size == @hours.trunks.size and every step in @steps { step >= 1 }
  claim every method {
    identical(@hours, old @hours) and @max_iterations == old @max_iterations
  }
  claim every method {
    plan.exact_cost(@hours.trunks, @best.order) <= plan.exact_cost(@hours.trunks, old @best.order)
  }

pub fn Refiner.new(
  take best: JointPlan,
  max_iterations: Size,
  take least: Order,
  take steps: List<Size>,
) -> Refiner {
  proved require best.is_solved_in(max_iterations) and bounds.is_lower_bound(best.hours, least)
  proved require steps.size == best.order.size and every step in steps { step >= 1 }

  Refiner { hours: best.hours, max_iterations, least, steps, best }
}

// Exchanges and trims in ever smaller steps, until not even a single module can be trimmed. The
// exchanges get the `allowance` for each size of step. Trimming is never cut short.
pub fn Refiner.refine(edit self, allowance: Budget) {
  claim has_no_spare_module(@best, @max_iterations)

  loop {
    var budget = allowance
    loop {
      if @exchange(@hours.trunk_positions(), edit budget) { continue }

      // An exchange may make better use of a second spare step, while there's budget to try one.
      if not @trim(if budget.is_spent() { :every_spare_step } else { :one_step }) { break }
    }

    if not @shrink_steps() { return }
  }
}

// Halves the dearest steps, and returns false if all are down to one module. The cheap ones wait,
// or it could take a vast number of them to make up for one dear step.
fn Refiner.shrink_steps(edit self) -> Bool {
  claim if not result {
    identical(self, old self) and every step in @steps { step == 1 }
  }

  coarse = @hours.trunk_positions().filter(trunk => @steps[trunk] > 1)
  costs = coarse.map(trunk => @hours.trunks[trunk].cost_of(@steps[trunk]))
  dearest = costs.max() else return false
  for at, trunk in coarse {
    if costs[at] > dearest / 2 { @steps[trunk] = @steps[trunk].ceil_div(2) }
  }

  true
}

// Makes the order the best so far if it's cheaper and is accepted. Returns whether it did.
pub fn Refiner.adopt(edit self, take order: Order) -> Bool {
  claim if not result { identical(self, old self) }
  claim if joint.is_acceptable(@hours, old order, @max_iterations) {
    plan.exact_cost(@hours.trunks, @best.order) <= plan.exact_cost(@hours.trunks, old order)
  }

  if plan.cost_of(@hours.trunks, order) >= @best.cost() { return false }
  @best = joint.accept(@hours, order, @max_iterations) catch plan.Rejection(_) { return false }
  true
}
