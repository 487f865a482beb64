part of exhaustive

spec fn is_best_case_for(network: Network, trunk: Size, modules: Size, least: ByClass) -> Bool {
  require trunk < network.trunks.size

  every rival: Plan {
    if bounds.apply_to(network, rival) and rival.order[trunk] <= modules {
      bounds.is_best_case(least, rival.blocking[trunk])
    }
  }
}

// Whether an hour's best case is up to date for the current trunk.
spec fn Walk.has_best_case(self, hour: Size) -> Bool {
  require hour < @best_case.size

  is_best_case_for(@hours.networks[hour], @at, @order[@at], @best_case[hour][@at])
}

// Whether an order has the walk's choices for the first `count` trunks.
spec fn Walk.agrees(self, order: [Size], count: Int) -> Bool {
  require count <= @order.size

  order.size == @order.size and every trunk in 0..count { order[trunk] == @order[trunk] }
}

// The walk goes through the orders as a dictionary lists them. These are behind it.
spec fn Walk.has_passed(self, order: [Size]) -> Bool {
  any trunk in 0..=@at { @agrees(order, trunk) and order[trunk] < @order[trunk] }
}

// These have the current choice for the current trunk.
spec fn Walk.is_on(self, order: [Size]) -> Bool { @agrees(order, @at + 1) }

// These have that choice or a later one, so backing up skips them.
spec fn Walk.has_ahead(self, order: [Size]) -> Bool {
  @agrees(order, @at) and order[@at] >= @order[@at]
}

spec fn Walk.has_passed_none_under(self, max_iterations: Size, to_beat: i128?) -> Bool {
  every rival: JointPlan {
    if is_contender(@hours, max_iterations, rival) and @has_passed(rival.order) {
      to_beat is some(cost) and plan.exact_cost(@hours.trunks, rival.order) >= cost
    }
  }
}

spec fn cost_of_first(trunks: [Trunk], order: [Size], count: Int) -> Int {
  require count <= order.size

  range_list(0, count).sum(at => order[at] * (trunks.get(at)?.price.units else 0))
}

// `after` differs from `before` only on one trunk.
proof fn cost_changes(trunks: [Trunk], before: [Size], after: [Size], trunk: Size, count: Int) {
  require trunk < before.size == trunks.size, 0 <= count <= before.size
  require after == before.with_item_at(trunk, after.get(trunk) else 0)
  decreases count

  spec change = (after[trunk] - before[trunk]) * trunks[trunk].price.units
  claim cost_of_first(trunks, after, count)
    == cost_of_first(trunks, before, count) + if trunk < count { change } else { 0 }

  if count > 0 { cost_changes(trunks, before, after, trunk, count - 1) }
}

proof fn later_choices_cost_more(walk: Walk) {
  claim every rival: JointPlan {
    if bounds.apply_to_all(walk.hours, rival) and walk.has_ahead(rival.order) {
      plan.exact_cost(walk.hours.trunks, rival.order) >= walk.cost
    }
  }
}

proof fn best_cases_hold(walk: Walk, hour: Size, rival: JointPlan) {
  require hour < walk.best_case.size, walk.has_best_case(hour)
  claim if bounds.apply_to_all(walk.hours, rival) and walk.is_on(rival.order) {
    bounds.are_best_cases(walk.best_case[hour], rival.plans[hour].blocking)
  }
}
