// Goes through every order that fits and is cheaper than any known one, by branch and bound. That
// settles a small network. For a large one it stops after a fixed amount of work, and not of time,
// so that the same file always gives the same plan.
import ./bounds
import ./budget { Budget }
import ./busy_hours { BusyHours }
import ./erlang { ByClass }
import ./joint { JointPlan }
import ./network { Network, Trunk }
import ./plan { Order, Plan, Rejection, Trial }

part proofs/exhaustive

pub data Outcome {
  order: Order?,      // the cheapest that was found, or else the known one
  is_cheapest: Bool,  // whether every cheaper order was ruled out, or every order if there's none
}

// The trunks before `at` have their modules chosen, and those after it are at their least.
type Walk {
  hours: read BusyHours,
  least: [Size],
  at: Size = 0,
  order: Order,
  cost: i128,
  best_case: List<List<ByClass>>,  // by hour, the least blocking that each trunk could end up with
}
  claim @at < @order.size and @order.size == @least.size == @hours.trunks.size
  claim @best_case.size == @hours.networks.size
  claim every blocking in @best_case { blocking.size == @order.size }
  claim bounds.is_lower_bound(@hours, @least)
  claim @cost == plan.exact_cost(@hours.trunks, @order)
  claim every trunk in 0..@at { @hours.trunks[trunk].has_room_for(@order[trunk]) }
  claim every hour, network in @hours.networks {
    every trunk in 0..@at {
      is_best_case_for(network, trunk, @order[trunk], @best_case[hour][trunk])
    }
  }
  claim every trunk in @at + 1..@order.size { @order[trunk] == @least[trunk] }
  claim every blocking in @best_case {
    every trunk in @at + 1..@order.size { identical(blocking[trunk], ByClass {}) }
  }
  claim every method { identical(@hours, old @hours) }

// Whether no order would be accepted that is cheaper than `best`, or none at all if that's none.
// That leaves out an order with an idle module, which gives the same figures as a cheaper one
// without it.
pub spec fn is_unbeaten(hours: BusyHours, max_iterations: Size, best: Order?) -> Bool {
  every rival: JointPlan {
    if is_contender(hours, max_iterations, rival) {
      best is some(order)
        and plan.exact_cost(hours.trunks, rival.order) >= plan.exact_cost(hours.trunks, order)
    }
  }
}

pub spec fn is_contender(hours: BusyHours, max_iterations: Size, rival: JointPlan) -> Bool {
  bounds.is_rival(hours, max_iterations, rival)
    and every trunk in 0..rival.order.size { not is_idle_in_every_hour(rival, trunk) }
}

pub spec fn is_idle_in_every_hour(rival: JointPlan, trunk: Size) -> Bool {
  require trunk < rival.order.size

  every accepted in rival.plans { bounds.has_idle_module(accepted, trunk) }
}

pub fn improve(
  hours: BusyHours,
  least: [Size],
  known: Order?,
  max_iterations: Size,
  effort: u32,
) -> Outcome {
  require hours.trunks.size > 0
  proved require bounds.is_lower_bound(hours, least)

  claim if result.is_cheapest { is_unbeaten(hours, max_iterations, result.order) }
  claim result.order == known
    or (result.order is some(order) and joint.is_acceptable(hours, order, max_iterations))

  var outcome = Outcome { order: known, is_cheapest: true }
  var to_beat = known.map(order => plan.cost_of(hours.trunks, order))
  var walk = Walk(hours, least), budget = Budget(:exhaustive, effort)
  loop {
    invariant identical(walk.hours, hours)
    invariant if to_beat is some(cost) {
      outcome.order is some(order) and cost == plan.exact_cost(hours.trunks, order)
    }

    invariant outcome.order == known
      or (outcome.order is some(order) and joint.is_acceptable(hours, order, max_iterations))
    invariant if outcome.is_cheapest { walk.has_passed_none_under(max_iterations, to_beat) }

    while (to_beat is some(cost) and walk.cost >= cost)
        or not walk.fits()
        or walk.has_idle_module() {
      invariant identical(walk.hours, hours)
      invariant if outcome.is_cheapest { walk.has_passed_none_under(max_iterations, to_beat) }

      proof later_choices_cost_more(walk)

      if not walk.back_up() { return outcome }
    }

    if budget.is_spent() { return Outcome { ..outcome, is_cheapest: false } }
    budget.charge_for_trunk(hours, walk.at, walk.order[walk.at])

    if not walk.try_choice() {
      walk.add_module()
    } else if walk.at + 1 < hours.trunks.size {
      walk.go_on()
    } else {
      (rejection, iterations) = judge(hours, walk.order, max_iterations)
      budget.charge(hours, walk.order, iterations)
      if rejection == :not_converged {
        outcome.is_cheapest = false
      } else if rejection is none {
        outcome.order = walk.order
        to_beat = walk.cost
      }

      walk.add_module()
    }
  }
}

// Returns any reason to reject the order, and the iterations that were spent. An hour that
// converges and misses a target rules the order out, even if another hour couldn't be solved.
fn judge(hours: BusyHours, order: Order, max_iterations: Size) -> (Rejection?, Int) {
  proved require plan.fits(hours.trunks, order)

  claim if result.0 is none { joint.is_acceptable(hours, order, max_iterations) }
  claim every rival: JointPlan {
    if bounds.is_rival(hours, max_iterations, rival) and rival.order == order { result.0 is none }
  }

  var rejection: Rejection? = none, iterations = 0
  for network in hours.networks {
    trial = Trial(network, order, max_iterations)
    iterations += trial.solution.iterations
    rejection = trial.rejection() else rejection
    if rejection == :misses_target { break }
  }

  (rejection, iterations)
}

fn Walk.new(hours: BusyHours, least: [Size]) -> Walk {
  require hours.trunks.size > 0
  proved require bounds.is_lower_bound(hours, least)

  claim identical(result.hours, hours)
    and result.at == 0
    and result.order == least
    and result.least == least

  best_case = List.filled(hours.networks.size, List.filled(least.size, ByClass {}))
  Walk { hours, least, order: least, cost: plan.cost_of(hours.trunks, least), best_case }
}

// Whether the current trunk's routes can still meet their targets in every hour.
fn Walk.try_choice(edit self) -> Bool {
  claim @at == old @at and @order == old @order
  claim if result {
    every hour in 0..@best_case.size { @has_best_case(hour) }
  }

  claim every rival: JointPlan {
    if bounds.apply_to_all(@hours, rival) and @is_on(rival.order) { result }
  }

  for hour in 0..@best_case.size {
    if not @try_choice_in(hour) { return false }
  }

  true
}

// Records the current trunk's best case in one hour, and returns whether its routes can still meet
// their targets then.
fn Walk.try_choice_in(edit self, hour: Size) -> Bool {
  require hour < @best_case.size

  claim @at == old @at and @order == old @order
  claim @has_best_case(hour)
  claim every other in 0..hour { identical(@best_case[other], (old @best_case)[other]) }
  claim every rival: JointPlan {
    if bounds.apply_to_all(@hours, rival) and @is_on(rival.order) { result }
  } by {
    best_cases_hold(self, hour, rival)
  }

  network = @hours.networks[hour]
  @best_case[hour][@at] = bounds.best_case(network, @at, @order[@at])
  network.routes_over[@at].all(at => bounds.may_meet_target(network.routes[at], @best_case[hour]))
}

fn Walk.fits(self) -> Bool { @hours.trunks[@at].has_room_for(@order[@at]) }

// Whether the current trunk would block nothing in any hour without its last module.
fn Walk.has_idle_module(self) -> Bool {
  claim every rival: JointPlan {
    if result and bounds.apply_to_all(@hours, rival) and @has_ahead(rival.order) {
      is_idle_in_every_hour(rival, @at)
    }
  }

  @order[@at] > @least[@at]
    and @hours.networks.all(network => bounds.blocks_nothing(network, @at, @order[@at] - 1))
}

fn Walk.add_module(edit self) {
  claim @at == old @at and @order == (old @order).with_item_at(@at, (old @order)[@at] + 1)
  claim every order: Order {
    if @has_passed(order) { (old self).has_passed(order) or (old self).is_on(order) }
  }

  @order[@at] += 1
  proof cost_changes(@hours.trunks, old @order, @order, @at, @order.size)
  @cost += @hours.trunks[@at].cost_of(1)
}

fn Walk.go_on(edit self) {
  require @at + 1 < @order.size
  proved require @fits()
  proved require every hour in 0..@best_case.size { @has_best_case(hour) }

  claim every rival: JointPlan {
    if bounds.apply_to_all(@hours, rival) and @has_passed(rival.order) {
      (old self).has_passed(rival.order)
    }
  }

  @at += 1
}

// Goes on to the next choice for the trunk before. Returns false if this is the first trunk.
fn Walk.back_up(edit self) -> Bool {
  claim every order: Order {
    if order.size == @order.size and (not result or @has_passed(order)) {
      (old self).has_passed(order) or (old self).has_ahead(order)
    }
  }

  if @at == 0 { return false }
  @cost -= @hours.trunks[@at].cost_of(@order[@at] - @least[@at])
  @order[@at] = @least[@at]
  proof cost_changes(@hours.trunks, old @order, @order, @at, @order.size)
  for edit blocking in @best_case { blocking[@at] = ByClass {} }
  @at -= 1
  @add_module()
  true
}
