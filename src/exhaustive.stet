// Goes through every order that is cheaper than a known one, by branch and bound. That settles a
// small network. For a large one it stops after a fixed amount of work, and not of time, so that
// the same file always gives the same plan.
import ./bounds
import ./erlang { ByClass }
import ./fixed_point
import ./network { Network, Trunk }
import ./plan { Order, Plan }

part proofs/exhaustive

pub data Outcome {
  order: Order,       // the cheapest that was found, or else the known one
  is_cheapest: Bool,  // whether every cheaper order was ruled out
}

// The trunks before `at` have their modules chosen, and those after it are at their least.
type Walk {
  network: read Network,
  least: [Size],
  at: Size = 0,
  order: Order,
  cost: i128,
  best_case: List<ByClass>,  // the least blocking that each trunk could end up with
}
  claim @at < @order.size and @order.size == @best_case.size == @least.size == @network.trunks.size
  claim bounds.is_lower_bound(@network, @least)
  claim @cost == plan.exact_cost(@network.trunks, @order)
  claim every trunk in 0..@at {
    is_best_case_for(@network, trunk, @order[trunk], @best_case[trunk])
  }
  claim every trunk in @at + 1..@order.size {
    @order[trunk] == @least[trunk] and identical(@best_case[trunk], ByClass {})
  }
  claim every method { identical(@network, old @network) }

// Whether every order that would be accepted costs at least this much. That leaves out an order
// with an idle module, which gives the same figures as a cheaper one without it.
pub spec fn is_least_cost(network: Network, max_iterations: Size, cost: Int) -> Bool {
  every rival: Plan {
    if is_contender(network, max_iterations, rival) {
      plan.exact_cost(network.trunks, rival.order) >= cost
    }
  }
}

pub spec fn is_contender(network: Network, max_iterations: Size, rival: Plan) -> Bool {
  bounds.is_rival(network, max_iterations, rival)
    and every trunk in 0..rival.order.size { not bounds.has_idle_module(rival, trunk) }
}

// About how many states and routes are visited for each unit of effort.
const work_per_effort = 1_000_000

pub fn improve(
  network: Network,
  least: [Size],
  known: [Size],
  max_iterations: Size,
  effort: u32,
) -> Outcome {
  require network.trunks.size > 0
  proved require bounds.is_lower_bound(network, least)

  claim if result.is_cheapest {
    is_least_cost(network, max_iterations, plan.exact_cost(network.trunks, result.order))
  }

  claim result.order == known or plan.is_acceptable(network, result.order, max_iterations)

  var outcome = Outcome { order: known, is_cheapest: true }
  var to_beat = plan.cost_of(network.trunks, known)
  var walk = Walk(network, least), work_left = Int(effort) * work_per_effort
  loop {
    invariant identical(walk.network, network)
      and to_beat == plan.exact_cost(network.trunks, outcome.order)
    invariant outcome.order == known or plan.is_acceptable(network, outcome.order, max_iterations)
    invariant if outcome.is_cheapest { walk.has_passed_none_under(max_iterations, to_beat) }

    while walk.cost >= to_beat or walk.has_idle_module() {
      invariant identical(walk.network, network)
      invariant if outcome.is_cheapest { walk.has_passed_none_under(max_iterations, to_beat) }

      proof later_choices_cost_more(walk)

      if not walk.back_up() { return outcome }
    }

    if work_left <= 0 { return Outcome { ..outcome, is_cheapest: false } }
    work_left -= walk.work_on(walk.at)

    if not walk.try_choice() {
      walk.add_module()
    } else if walk.at + 1 < network.trunks.size {
      walk.go_on()
    } else {
      solution = fixed_point.solve(network, plan.circuits_with(network, walk.order), max_iterations)
      work_left -= solution.iterations * network.trunk_positions().sum(at => walk.work_on(at))
      if not solution.has_converged {
        outcome.is_cheapest = false
      } else if network.routes.all(route => plan.meets_target(route, solution.blocking)) {
        outcome.order = walk.order
        to_beat = walk.cost
      }

      walk.add_module()
    }
  }
}

fn Walk.new(network: Network, least: [Size]) -> Walk {
  require network.trunks.size > 0
  proved require bounds.is_lower_bound(network, least)

  claim identical(result.network, network)
    and result.at == 0
    and result.order == least
    and result.least == least

  best_case = List.filled(least.size, ByClass {})
  Walk { network, least, order: least, cost: plan.cost_of(network.trunks, least), best_case }
}

// Records the current trunk's best case, and returns whether its routes can still meet their
// targets.
fn Walk.try_choice(edit self) -> Bool {
  claim @at == old @at and @order == old @order
  claim is_best_case_for(@network, @at, @order[@at], @best_case[@at])
  claim every rival: Plan {
    if bounds.apply_to(@network, rival) and @is_on(rival.order) { result }
  } by {
    best_cases_hold(self, rival)
  }

  @best_case[@at] = bounds.best_case(@network, @at, @order[@at])
  @network.routes_over[@at].all(route => bounds.may_meet_target(@network.routes[route], @best_case))
}

// Whether the current trunk would block nothing without its last module.
fn Walk.has_idle_module(self) -> Bool {
  claim every rival: Plan {
    if result and bounds.apply_to(@network, rival) and @has_ahead(rival.order) {
      bounds.has_idle_module(rival, @at)
    }
  }

  @order[@at] > @least[@at] and bounds.blocks_nothing(@network, @at, @order[@at] - 1)
}

fn Walk.add_module(edit self) {
  claim @at == old @at and @order == (old @order).with_item_at(@at, (old @order)[@at] + 1)
  claim every order: Order {
    if @has_passed(order) { (old self).has_passed(order) or (old self).is_on(order) }
  }

  @order[@at] += 1
  proof cost_changes(@network.trunks, old @order, @order, @at, @order.size)
  @cost += @network.trunks[@at].cost_of(1)
}

fn Walk.go_on(edit self) {
  require @at + 1 < @order.size
  proved require is_best_case_for(@network, @at, @order[@at], @best_case[@at])

  claim every rival: Plan {
    if bounds.apply_to(@network, rival) and @has_passed(rival.order) {
      (old self).has_passed(rival.order)
    }
  }

  @at += 1
}

// Goes on to the next choice for the trunk before. Returns false if this is the first trunk.
fn Walk.back_up(edit self) -> Bool {
  claim every order: Order {
    if order.size == @order.size and (not result or @has_passed(order)) {
      (old self).has_passed(order) or (old self).has_ahead(order)
    }
  }

  if @at == 0 { return false }
  @cost -= @network.trunks[@at].cost_of(@order[@at] - @least[@at])
  @order[@at] = @least[@at]
  proof cost_changes(@network.trunks, old @order, @order, @at, @order.size)
  @best_case[@at] = ByClass {}
  @at -= 1
  @add_module()
  true
}

// About how many states and routes it takes to find one trunk's blocking.
fn Walk.work_on(self, trunk: Size) -> Int {
  circuits = @network.trunks[trunk].circuits_with(@order[trunk])
  20 * (circuits.isqrt() + 1) + @network.routes_over[trunk].size
}
