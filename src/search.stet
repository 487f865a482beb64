// Looks for the cheapest order that is accepted, by running the stages in turn.
import ./adding { Stuck }
import ./bounds
import ./budget { Budget }
import ./busy_hours { BusyHours }
import ./exhaustive
import ./joint { JointPlan }
import ./no_plan { NoRoom, NotConverged }
import ./plan { Order }
import ./refining { Refiner }
import ./relief
import ./spare_modules { has_no_spare_module }
import ./steps { first_steps }

// `is_cheapest` says that every cheaper order was ruled out.
pub data Found { plan: JointPlan, is_cheapest: Bool }

// `effort` limits the stages that look for a cheaper order, or for one that fits.
pub fn find_plan(hours: BusyHours, max_iterations: Size, effort: u32) -> Found {
  claim if succeeds {
    identical(result.plan.hours, hours) and result.plan.is_solved_in(max_iterations)
  }

  // No network is refused for any other reason than the one that the engineer is given.
  claim if fails NotConverged(failure) {
    any order: Order {
      no_plan.is_stalled(hours, order, max_iterations, failure.hour)
    }
  }

  claim if fails NoRoom(_) { hours.trunks.any(trunk => trunk.max_circuits is not none) }
  claim if fails NoRoom(failure) {
    failure.outlook != :ruled_out or exhaustive.is_unbeaten(hours, max_iterations, none)
  }

  // The engineer is never told to buy a module that the plan would be accepted without.
  claim if succeeds { has_no_spare_module(result.plan, max_iterations) }
  claim if succeeds and result.is_cheapest {
    exhaustive.is_unbeaten(hours, max_iterations, result.plan.order)
  }

  if bounds.out_of_reach(hours) is some(miss) { fail NoRoom { miss, outlook: :ruled_out } }

  least = bounds.least_order(hours)
  steps = first_steps(hours)
  best = adding.add(hours, steps, least, max_iterations) catch Stuck(stuck) {
    plan_that_fits(hours, steps, least, stuck, max_iterations, effort)
  }

  var refiner = Refiner(best, max_iterations, least, steps)
  allowance = Budget(:exchanging, effort)
  refiner.refine(allowance)
  outcome = exhaustive.improve(hours, least, refiner.best.order, max_iterations, effort)
  if outcome.order is some(order) and refiner.adopt(order) { refiner.refine(allowance) }
  Found { plan: refiner.best, is_cheapest: outcome.is_cheapest }
}

// Adding got stuck on full trunks, but there may still be an order that fits.
fn plan_that_fits(
  hours: BusyHours,
  steps: [Size],
  least: Order,
  stuck: Stuck,
  max_iterations: Size,
  effort: u32,
) -> JointPlan {
  from hours
  require hours.has_ceiling()
  proved require bounds.is_lower_bound(hours, least)

  claim if succeeds {
    identical(result.hours, hours) and result.is_solved_in(max_iterations)
  }

  claim if fails NotConverged(failure) {
    any last: Order {
      no_plan.is_stalled(hours, last, max_iterations, failure.hour)
    }
  }

  claim if fails NoRoom(failure) {
    failure.outlook != :ruled_out or exhaustive.is_unbeaten(hours, max_iterations, none)
  }

  allowance = Budget(:holding_back, effort)
  relief.hold_back(hours, steps, least, stuck, max_iterations, allowance) catch Stuck(closest) {
    walked = exhaustive.improve(hours, least, none, max_iterations, effort)
    miss = closest.misses[0]
    if walked.is_cheapest and walked.order is none { fail NoRoom { miss, outlook: :ruled_out } }

    no_room = NoRoom { miss, outlook: if closest.has_converged { :open } else { :unsolved } }
    order =
      walked.order else order_without_ceilings(hours, max_iterations, effort) else fail no_room
    joint.accept(hours, order, max_iterations) catch plan.Rejection(_) { fail no_room }
  }
}

// The last thing to try, so that a plan is never lost to ceilings that it fits.
fn order_without_ceilings(hours: BusyHours, max_iterations: Size, effort: u32) -> Order? {
  unlimited = hours.without_ceilings()
  found = find_plan(unlimited, max_iterations, effort) catch NotConverged(_) | NoRoom(_) {
    return none
  }

  found.plan.order
}
