// Looks for an order that fits, after adding got stuck on full trunks. There may still be one,
// since a full trunk blocks less if its neighbors let less traffic through to it.
import ./adding { Stuck }
import ./budget { Budget }
import ./busy_hours { BusyHours }
import ./joint { JointPlan }
import ./no_plan { NotConverged }
import ./plan { Order }

// Takes a step off each trunk that feeds a full one, makes up for that elsewhere, and keeps what
// comes closer to the targets. Fails with the closest once not even a single module helps, or the
// `allowance` is spent.
pub fn hold_back(
  hours: BusyHours,
  take steps: List<Size>,
  least: Order,
  take closest: Stuck,
  max_iterations: Size,
  allowance: Budget,
) -> JointPlan {
  from hours
  claim if succeeds {
    identical(result.hours, hours) and result.is_solved_in(max_iterations)
  }

  claim if fails NotConverged(failure) {
    any last: Order {
      no_plan.is_stalled(hours, last, max_iterations, failure.hour)
    }
  }

  var budget = allowance
  loop {
    before = closest.shortfall
    for trunk in hours.trunk_positions() {
      if closest.order[trunk] == least[trunk] or not feeds_full_trunk(hours, closest, trunk) {
        continue
      }

      if budget.is_spent() { fail closest }

      var order = copy closest.order
      order[trunk] = max(order[trunk] - steps[trunk], least[trunk])
      return adding.add(
        hours,
        steps,
        order,
        max_iterations,
        last_resort: trunk,
      ) catch Stuck(other) {
        budget.charge(hours, other.order, other.iterations)
        if other.shortfall < closest.shortfall { closest = other }
        continue
      }
    }

    if closest.shortfall < before { continue }
    if steps.all(step => step == 1) { fail closest }
    for edit step in steps { step = step.ceil_div(2) }
  }
}

// Whether some route over this trunk goes on to a full one that a missing route uses.
fn feeds_full_trunk(hours: BusyHours, stuck: Stuck, trunk: Size) -> Bool {
  hours.neighbors([trunk]).any(other => {
    not hours.trunks[other].has_room_for(stuck.order[other] + 1)
      and stuck.misses.any(miss => hours.goes_over(miss.route, other))
  })
}
