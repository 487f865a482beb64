// Looks for the cheapest order that is accepted.
import parallel
import ./adding { Stuck }
import ./bounds
import ./budget { Budget }
import ./busy_hours { BusyHours }
import ./exhaustive
import ./joint { JointPlan }
import ./no_plan { NoRoom, NotConverged }
import ./plan { Order }
import ./relief
import ./sketch { Sketch }

// `is_cheapest` says that every cheaper order was ruled out.
pub data Found { plan: JointPlan, is_cheapest: Bool }

// How many trunks are tried for a step less, as long as any step is more than one module.
const coarse_trims = 32

type Search {
  hours: read BusyHours,
  max_iterations: Size,
  least: Order,
  steps: List<Size>,  // how many modules to move at a time on each trunk
  best: JointPlan,
}
  claim identical(@best.hours, @hours) and @best.is_solved_in(@max_iterations)
  claim bounds.is_lower_bound(@hours, @least)
  claim @steps.size == @hours.trunks.size and every step in @steps { step >= 1 }
  claim every method {
    identical(@hours, old @hours) and @max_iterations == old @max_iterations
  }
  claim every method {
    plan.exact_cost(@hours.trunks, @best.order) <= plan.exact_cost(@hours.trunks, old @best.order)
  }

// Whether the order would be rejected with this many modules fewer on one trunk.
pub spec fn is_needed(
  hours: BusyHours,
  max_iterations: Size,
  order: [Size],
  trunk: Size,
  modules: Size,
) -> Bool {
  require trunk < order.size

  order[trunk] < modules or every rival: JointPlan {
    if bounds.is_rival(hours, max_iterations, rival) {
      rival.order != order.with_item_at(trunk, order[trunk] - modules)
    }
  }
}

pub spec fn has_no_spare_module(found: JointPlan, max_iterations: Size) -> Bool {
  every trunk in 0..found.order.size {
    is_needed(found.hours, max_iterations, found.order, trunk, 1)
  }
}

// `effort` limits the stages that look for a cheaper order, or for one that fits.
pub fn find_plan(hours: BusyHours, max_iterations: Size, effort: u32) -> Found {
  claim if succeeds {
    identical(result.plan.hours, hours) and result.plan.is_solved_in(max_iterations)
  }

  // No network is refused for any other reason than the one that the engineer is given.
  claim if fails NotConverged(failure) {
    any order: Order {
      no_plan.is_stalled(hours, order, max_iterations, failure.hour)
    }
  }

  claim if fails NoRoom(_) { hours.trunks.any(trunk => trunk.max_circuits is not none) }
  claim if fails NoRoom(failure) {
    failure.outlook != :ruled_out or exhaustive.is_unbeaten(hours, max_iterations, none)
  }

  // The engineer is never told to buy a module that the plan would be accepted without.
  claim if succeeds { has_no_spare_module(result.plan, max_iterations) }
  claim if succeeds and result.is_cheapest {
    exhaustive.is_unbeaten(hours, max_iterations, result.plan.order)
  }

  if bounds.out_of_reach(hours) is some(miss) { fail NoRoom { miss, outlook: :ruled_out } }

  least = bounds.least_order(hours)
  steps = first_steps(hours)
  best = adding.add(hours, steps, least, max_iterations) catch Stuck(stuck) {
    plan_that_fits(hours, steps, least, stuck, max_iterations, effort)
  }

  var search = Search { hours, max_iterations, least, steps, best }
  allowance = Budget(:exchanging, effort)
  search.refine(allowance)
  outcome = exhaustive.improve(hours, search.least, search.best.order, max_iterations, effort)
  if outcome.order is some(order) and search.adopt(order) { search.refine(allowance) }
  Found { plan: search.best, is_cheapest: outcome.is_cheapest }
}

// Adding got stuck on full trunks, but there may still be an order that fits.
fn plan_that_fits(
  hours: BusyHours,
  steps: [Size],
  least: Order,
  stuck: Stuck,
  max_iterations: Size,
  effort: u32,
) -> JointPlan {
  from hours
  require hours.has_ceiling()
  proved require bounds.is_lower_bound(hours, least)

  claim if succeeds {
    identical(result.hours, hours) and result.is_solved_in(max_iterations)
  }

  claim if fails NotConverged(failure) {
    any last: Order {
      no_plan.is_stalled(hours, last, max_iterations, failure.hour)
    }
  }

  claim if fails NoRoom(failure) {
    failure.outlook != :ruled_out or exhaustive.is_unbeaten(hours, max_iterations, none)
  }

  allowance = Budget(:holding_back, effort)
  relief.hold_back(hours, steps, least, stuck, max_iterations, allowance) catch Stuck(closest) {
    walked = exhaustive.improve(hours, least, none, max_iterations, effort)
    miss = closest.misses[0]
    if walked.is_cheapest and walked.order is none { fail NoRoom { miss, outlook: :ruled_out } }

    no_room = NoRoom { miss, outlook: if closest.has_converged { :open } else { :unsolved } }
    order =
      walked.order else order_without_ceilings(hours, max_iterations, effort) else fail no_room
    joint.accept(hours, order, max_iterations) catch plan.Rejection(_) { fail no_room }
  }
}

// The last thing to try, so that a plan is never lost to ceilings that it fits.
fn order_without_ceilings(hours: BusyHours, max_iterations: Size, effort: u32) -> Order? {
  unlimited = hours.without_ceilings()
  found = find_plan(unlimited, max_iterations, effort) catch NotConverged(_) | NoRoom(_) {
    return none
  }

  found.plan.order
}

// A step is one module, or about a 256th of the busiest hour's traffic if that's more, so that a
// huge trunk with small modules takes few steps too.
fn first_steps(hours: BusyHours) -> List<Size> {
  claim result.size == hours.trunks.size and every step in result { step >= 1 }

  List.filled_by(hours.trunks.size, trunk => {
    var peak = 0.0
    for network in hours.networks { peak = max(peak, bounds.full_load(network, trunk).total()) }
    erlangs = peak.floor().to_int() else panic("each route's traffic fits in 32 bits")
    Size(1 + Size(erlangs) / 256 / hours.trunks[trunk].module_size)
  })
}

// Exchanges and trims in ever smaller steps, until not even a single module can be trimmed. The
// exchanges get the `allowance` for each size of step. Trimming is never cut short.
fn Search.refine(edit self, allowance: Budget) {
  claim has_no_spare_module(@best, @max_iterations)

  loop {
    var budget = allowance
    while @exchange(@hours.trunk_positions(), edit budget) or @trim(budget) {}
    if not @shrink_steps() { return }
  }
}

// Halves the dearest steps, and returns false if all are down to one module. The cheap ones wait,
// or it could take a vast number of them to make up for one dear step.
fn Search.shrink_steps(edit self) -> Bool {
  claim if not result {
    identical(self, old self) and every step in @steps { step == 1 }
  }

  coarse = @hours.trunk_positions().filter(trunk => @steps[trunk] > 1)
  costs = coarse.map(trunk => @hours.trunks[trunk].cost_of(@steps[trunk]))
  dearest = costs.max() else return false
  for at, trunk in coarse {
    if costs[at] > dearest / 2 { @steps[trunk] = @steps[trunk].ceil_div(2) }
  }

  true
}

// Moves capacity between these trunks and their neighbors. Returns whether that saved money.
//
// Solving the network is the slow part, so all the exchanges are sketched and then solved together.
// If one that the sketch misjudged spoils them, each half of the trunks gets a try of its own.
fn Search.exchange(edit self, trunks: [Size], edit budget: Budget) -> Bool {
  if budget.is_spent() { return false }

  var draft = Sketch(@hours, @steps, @best.order, @best.plans.map(hour => hour.blocking))
  for trunk in trunks { draft.exchange_around(trunk) }
  if draft.order == @best.order { return false }

  completed =
    adding.add_if_cheaper(@hours, @steps, draft.order, @max_iterations, @best.cost(), edit budget)
  if completed is some(order) and @adopt(order) { return true }

  if trunks.size == 1 { return false }
  half = trunks.size / 2
  has_improved = @exchange(trunks[..half], edit budget)
  @exchange(trunks[half..], edit budget) or has_improved
}

// Takes a step off each trunk that can spare it, the dearest first. Returns whether any could.
// An exchange may make better use of a second step, so that is left until their budget is spent.
fn Search.trim(edit self, budget: Budget) -> Bool {
  claim if not result and @steps.all(step => step == 1) {
    has_no_spare_module(@best, @max_iterations)
  }

  // Each try solves the whole network, and a large step that is passed over is found later anyway.
  is_last_stage = @steps.all(step => step == 1)
  dearest = sketch.dearest_first(@hours.trunks, @steps, @hours.trunk_positions())
  can_spare = parallel.map(@hours.trunk_positions(), trunk => {
    (is_last_stage or dearest.first_items(coarse_trims).has(trunk)) and @can_spare_step(trunk)
  })

  if not can_spare.has(true) { return false }

  // Two trunks may each be able to spare a step when they can't both, so solve them again.
  for trunk in dearest {
    if can_spare[trunk] and @take_off(trunk, @steps[trunk]) and budget.is_spent() {
      @take_off_the_rest(trunk)
    }
  }

  true
}

// Takes off all the steps that the trunk can spare, and twice as many at a time while that works.
fn Search.take_off_the_rest(edit self, trunk: Size) {
  var modules = @steps[trunk]
  while modules >= @steps[trunk] {
    modules = if @take_off(trunk, modules) { modules * 2 } else { modules / 2 }
  }
}

// Returns whether the trunk could spare them.
fn Search.take_off(edit self, trunk: Size, modules: Size) -> Bool {
  @trimmed(trunk, modules) is some(order) and @adopt(order)
}

fn Search.can_spare_step(self, trunk: Size) -> Bool {
  require trunk < @steps.size

  claim result or is_needed(@hours, @max_iterations, @best.order, trunk, @steps[trunk])

  order = @trimmed(trunk, @steps[trunk]) else return false
  _ = joint.accept(@hours, order, @max_iterations) catch plan.Rejection(_) { return false }
  true
}

// The best order with fewer modules on one trunk, unless that is known to be too little.
fn Search.trimmed(self, trunk: Size, modules: Size) -> Order? {
  if @best.order[trunk] - modules < @least[trunk] { return none }
  var order = copy @best.order
  order[trunk] -= modules
  order
}

// Makes the order the best so far if it's cheaper and is accepted. Returns whether it did.
fn Search.adopt(edit self, take order: Order) -> Bool {
  claim if not result { identical(self, old self) }
  claim if joint.is_acceptable(@hours, old order, @max_iterations) {
    plan.exact_cost(@hours.trunks, @best.order) <= plan.exact_cost(@hours.trunks, old order)
  }

  if plan.cost_of(@hours.trunks, order) >= @best.cost() { return false }
  @best = joint.accept(@hours, order, @max_iterations) catch plan.Rejection(_) { return false }
  true
}
