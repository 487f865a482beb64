part of refining

// How many trunks are tried for a step less, as long as any step is more than one module.
const coarse_trims = 32

type Amount = one_step | every_spare_step

// Takes this much off each trunk that can spare a step, the dearest first. Returns whether any
// could.
fn Refiner.trim(edit self, amount: Amount) -> Bool {
  claim if not result and @steps.all(step => step == 1) {
    has_no_spare_module(@best, @max_iterations)
  }

  // Each try solves the whole network, and a large step that is passed over is found later anyway.
  is_last_stage = @steps.all(step => step == 1)
  dearest = dearest_first(@hours.trunks, @steps, @hours.trunk_positions())
  can_spare = parallel.map(@hours.trunk_positions(), trunk => {
    (is_last_stage or dearest.first_items(coarse_trims).has(trunk)) and @can_spare_step(trunk)
  })

  if not can_spare.has(true) { return false }

  // Two trunks may each be able to spare a step when they can't both, so solve them again.
  for trunk in dearest {
    if can_spare[trunk] and @take_off(trunk, @steps[trunk]) and amount == :every_spare_step {
      @take_off_the_rest(trunk)
    }
  }

  true
}

// Takes off all the steps that the trunk can spare, and twice as many at a time while that works.
fn Refiner.take_off_the_rest(edit self, trunk: Size) {
  var modules = @steps[trunk]
  while modules >= @steps[trunk] {
    modules = if @take_off(trunk, modules) { modules * 2 } else { modules / 2 }
  }
}

// Returns whether the trunk could spare them.
fn Refiner.take_off(edit self, trunk: Size, modules: Size) -> Bool {
  @trimmed(trunk, modules) is some(order) and @adopt(order)
}

fn Refiner.can_spare_step(self, trunk: Size) -> Bool {
  require trunk < @steps.size

  claim result or is_needed(@hours, @max_iterations, @best.order, trunk, @steps[trunk])

  order = @trimmed(trunk, @steps[trunk]) else return false
  _ = joint.accept(@hours, order, @max_iterations) catch plan.Rejection(_) { return false }
  true
}

// The best order with fewer modules on one trunk, unless that is known to be too little.
fn Refiner.trimmed(self, trunk: Size, modules: Size) -> Order? {
  if @best.order[trunk] - modules < @least[trunk] { return none }
  var order = copy @best.order
  order[trunk] -= modules
  order
}
