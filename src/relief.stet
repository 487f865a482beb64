// Looks for an order that fits, after adding got stuck on full trunks. There may still be one,
// since a full trunk blocks less if its neighbors let less traffic through to it.
import ./bounds
import ./budget { Budget }
import ./busy_hours { BusyHours }
import ./exhaustive
import ./joint { JointPlan }
import ./plan { Order }
import ./search { NoRoom, NotConverged, Stuck }

pub fn find_plan(
  hours: BusyHours,
  steps: [Size],
  least: Order,
  stuck: Stuck,
  max_iterations: Size,
  effort: u32,
) -> JointPlan {
  from hours
  require hours.has_ceiling()
  proved require bounds.is_lower_bound(hours, least)

  claim if succeeds {
    identical(result.hours, hours) and result.is_solved_in(max_iterations)
  }

  claim if fails NotConverged(failure) {
    any last: Order { search.is_stalled(hours, last, max_iterations, failure.hour) }
  }

  claim if fails NoRoom(failure) {
    failure.outlook != :ruled_out or exhaustive.is_unbeaten(hours, max_iterations, none)
  }

  allowance = Budget(:holding_back, effort)
  hold_back(hours, steps, least, stuck, max_iterations, allowance) catch Stuck(closest) {
    walked = exhaustive.improve(hours, least, none, max_iterations, effort)
    miss = closest.misses[0]
    if walked.is_cheapest and walked.order is none { fail NoRoom { miss, outlook: :ruled_out } }

    no_room = NoRoom { miss, outlook: if closest.has_converged { :open } else { :unsolved } }
    order =
      walked.order else order_without_ceilings(hours, max_iterations, effort) else fail no_room
    joint.accept(hours, order, max_iterations) catch plan.Rejection(_) { fail no_room }
  }
}

// The last thing to try, so that a plan is never lost to ceilings that it fits.
fn order_without_ceilings(hours: BusyHours, max_iterations: Size, effort: u32) -> Order? {
  unlimited = hours.without_ceilings()
  found = search.find_plan(unlimited, max_iterations, effort) catch NotConverged(_) | NoRoom(_) {
    return none
  }

  found.plan.order
}

// Takes a step off each trunk that feeds a full one, makes up for that elsewhere, and keeps what
// comes closer to the targets. Fails with the closest once not even a single module helps, or the
// `allowance` is spent.
fn hold_back(
  hours: BusyHours,
  take steps: List<Size>,
  least: Order,
  take closest: Stuck,
  max_iterations: Size,
  allowance: Budget,
) -> JointPlan {
  from hours
  claim if succeeds {
    identical(result.hours, hours) and result.is_solved_in(max_iterations)
  }

  claim if fails NotConverged(failure) {
    any last: Order { search.is_stalled(hours, last, max_iterations, failure.hour) }
  }

  var budget = allowance
  loop {
    before = closest.shortfall
    for trunk in hours.trunk_positions() {
      if closest.order[trunk] == least[trunk] or not feeds_full_trunk(hours, closest, trunk) {
        continue
      }

      if budget.is_spent() { fail closest }

      var order = copy closest.order
      order[trunk] = max(order[trunk] - steps[trunk], least[trunk])
      return search.add(
        hours,
        steps,
        order,
        max_iterations,
        last_resort: trunk,
      ) catch Stuck(other) {
        budget.charge(hours, other.order, other.iterations)
        if other.shortfall < closest.shortfall { closest = other }
        continue
      }
    }

    if closest.shortfall < before { continue }
    if steps.all(step => step == 1) { fail closest }
    for edit step in steps { step = step.ceil_div(2) }
  }
}

// Whether some route over this trunk goes on to a full one that a missing route uses.
fn feeds_full_trunk(hours: BusyHours, stuck: Stuck, trunk: Size) -> Bool {
  hours.neighbors([trunk]).any(other => {
    not hours.trunks[other].has_room_for(stuck.order[other] + 1)
      and stuck.misses.any(miss => hours.goes_over(miss.route, other))
  })
}
