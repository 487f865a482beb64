// A quick estimate of what changing an order would do. The traffic on each trunk is held as it was
// at the last solution, so a change to one trunk needs no iteration.
import ./busy_hours { BusyHours, Miss }
import ./erlang { ByClass }
import ./fixed_point
import ./network { Network, Route }
import ./plan { Order }
import ./steps { dearest_first }

// The most steps that are taken in a row. A larger change is left to another round or to coarser
// steps, since on a huge trunk it could take a hundred thousand.
const max_moves = 256

pub type Sketch {
  hours: read BusyHours,
  steps: [Size],  // how many modules to move at a time on each trunk
  pub readonly order: Order,
  estimates: List<Estimate>,  // one for each hour
}

// The figures of one hour, for each trunk.
type Estimate {
  network: read Network,
  loads: List<ByClass>,
  blocking: List<ByClass>,
  blocking_if_grown: List<ByClass>,  // with one more step
}

// `blocking` has each hour's solution for `order`.
pub fn Sketch.new(
  hours: BusyHours,
  steps: [Size],
  order: [Size],
  blocking: [List<ByClass>],
) -> Sketch {
  from hours, steps

  estimates =
    List.filled_by(blocking.size, at => Estimate(hours.networks[at], steps, order, blocking[at]))
  Sketch { hours, steps, order, estimates }
}

fn Estimate.new(network: Network, steps: [Size], order: [Size], blocking: [ByClass]) -> Estimate {
  from network

  loads = List.filled_by(order.size, trunk => fixed_point.offered_load(network, blocking, trunk))
  blocking_if_grown = List.filled_by(order.size, trunk => {
    network.blocking_with(
      trunk,
      network.trunks[trunk].step_up(order[trunk], steps[trunk]),
      loads[trunk],
    )
  })

  Estimate { network, loads, blocking, blocking_if_grown }
}

fn Sketch.resize(edit self, trunk: Size, modules: Size) {
  @order[trunk] = modules
  grown = @grown(trunk)
  for edit estimate in @estimates {
    estimate.blocking[trunk] = estimate.blocking_with(trunk, modules)
    estimate.blocking_if_grown[trunk] = estimate.blocking_with(trunk, grown)
  }
}

fn Estimate.blocking_with(self, trunk: Size, modules: Size) -> ByClass {
  @network.blocking_with(trunk, modules, @loads[trunk])
}

fn Sketch.grown(self, trunk: Size) -> Size {
  @hours.trunks[trunk].step_up(@order[trunk], @steps[trunk])
}

fn Sketch.is_full(self, trunk: Size) -> Bool {
  not @hours.trunks[trunk].has_room_for(@order[trunk] + 1)
}

fn Sketch.step_cost(self, trunk: Size) -> i128 {
  @hours.trunks[trunk].cost_of(@grown(trunk) - @order[trunk])
}

fn Estimate.misses(self, route: Size) -> Bool {
  not plan.meets_target(@network.routes[route], @blocking)
}

pub fn Sketch.all_misses(self) -> List<Miss> {
  var missing = List<Miss>()
  for hour, estimate in @estimates {
    for route in 0..estimate.network.routes.size {
      if estimate.misses(route) { missing.push(Miss { hour, route }) }
    }
  }

  missing
}

pub fn Sketch.total_shortfall(self) -> F64 {
  @estimates.sum(
    estimate => estimate.network.routes.sum(route => shortfall(route, estimate.blocking))
  )
}

fn Sketch.misses_over(self, trunk: Size) -> List<Miss> {
  var missing = List<Miss>()
  for hour, estimate in @estimates {
    for route in estimate.network.routes_over[trunk] {
      if estimate.misses(route) { missing.push(Miss { hour, route }) }
    }
  }

  missing
}

// Adds modules, the best buy first, until the routes in `missing` meet their targets or it has made
// `max_moves`. It adds nothing to `except`, and nothing for a route that there's no room for.
pub fn Sketch.add_for(edit self, take missing: List<Miss>, except: Size? = none) {
  missing.retain(miss => @has_room_for(miss, except))
  for _ in 0..max_moves {
    if missing.is_empty() { return }
    trunk =
      @best_buy(missing, except) else panic("a route that misses its target is blocked somewhere")
    @resize(trunk, @grown(trunk))
    missing.retain(miss => @estimates[miss.hour].misses(miss.route))
    if @is_full(trunk) { missing.retain(miss => @has_room_for(miss, except)) }
  }
}

// Whether the route would meet its target if the trunks that can still grow blocked nothing.
fn Sketch.has_room_for(self, miss: Miss, except: Size?) -> Bool {
  estimate = @estimates[miss.hour]
  route = estimate.network.routes[miss.route]
  fixed = route.via.filter(trunk => except == trunk or @is_full(trunk))
  fixed.is_empty() or plan.meets_target(Route { ..route, via: fixed }, estimate.blocking)
}

// The trunk where one more step does most for the missing routes of all hours, for each krona.
fn Sketch.best_buy(edit self, missing: [Miss], except: Size?) -> Size? {
  var gains = Map<Size, F64>()
  for miss in missing {
    edit estimate = @estimates[miss.hour]
    route = estimate.network.routes[miss.route]
    before = shortfall(route, estimate.blocking)
    for trunk in route.via {
      if except == trunk or estimate.blocking[trunk].get(route.class) == 0.0 { continue }
      current = replace(edit estimate.blocking[trunk], estimate.blocking_if_grown[trunk])
      gains.get_or_insert(trunk, 0.0) += before - shortfall(route, estimate.blocking)
      estimate.blocking[trunk] = current
    }
  }

  gains.retain((trunk, _) => not @is_full(trunk))

  // One step may gain nothing measurable on a swamped trunk, so a tie goes to the most blocked.
  gains.entry_list()
    .max_by(gain => {
      (
        gain.value / F64(@step_cost(gain.key)),
        @estimates.sum(estimate => estimate.blocking[gain.key].ordinary),
      )
    })?.key
}

// How far a route is above its target, as a share of that target.
fn shortfall(route: Route, blocking: [ByClass]) -> F64 {
  max(fixed_point.route_blocking(route, blocking) / route.allowed_blocking() - 1.0, 0.0)
}

// Tries a step less and a step more on the trunk, each with the opposite change on its neighbors,
// and keeps whichever saves money.
pub fn Sketch.exchange_around(edit self, trunk: Size) {
  if @with_step_less(trunk) is some(other) and other.cost() < @cost() { self = other }
  if @is_full(trunk) { return }
  other = @with_step_more(trunk)
  if other.cost() < @cost() { self = other }
}

fn Sketch.cost(self) -> i128 { plan.cost_of(@hours.trunks, @order) }

// Returns none if the trunk would block too much for its neighbors to make up for.
fn Sketch.with_step_less(take self, trunk: Size) -> Sketch? {
  before = copy @order
  @resize(trunk, try Size.of(@order[trunk] - @steps[trunk]))
  if not @estimates.all(estimate => estimate.is_enough_alone(trunk)) { return none }

  @add_for(@misses_over(trunk), except: trunk)
  if not @misses_over(trunk).is_empty() { return none }

  @trim_around(@hours.trunk_positions().filter(at => @order[at] > before[at]))
  self
}

// Whether the routes over a trunk would meet their targets if no other trunk blocked anything.
fn Estimate.is_enough_alone(self, trunk: Size) -> Bool {
  @network.routes_over[trunk].all(at => {
    route = @network.routes[at]
    @blocking[trunk].get(route.class) <= route.allowed_blocking()
  })
}

fn Sketch.with_step_more(take self, trunk: Size) -> Sketch {
  @resize(trunk, @grown(trunk))
  @trim_around([trunk])
  self
}

// Takes what can be spared off the other trunks that share a route with one that has grown.
fn Sketch.trim_around(edit self, grown: [Size]) {
  for trunk in dearest_first(@hours.trunks, @steps, @hours.neighbors(grown)) {
    for _ in 0..max_moves {
      if not @can_spare_step(trunk) { break }
      @resize(trunk, @order[trunk] - @steps[trunk])
    }
  }
}

fn Sketch.can_spare_step(edit self, trunk: Size) -> Bool {
  fewer = Size.of(@order[trunk] - @steps[trunk]) else return false
  for edit estimate in @estimates {
    if not estimate.can_do_with(trunk, fewer) { return false }
  }

  true
}

fn Estimate.can_do_with(edit self, trunk: Size, fewer: Size) -> Bool {
  if_shrunk = @blocking_with(trunk, fewer)
  current = replace(edit @blocking[trunk], if_shrunk)
  is_enough = not @network.routes_over[trunk].any(route => @misses(route))
  @blocking[trunk] = current
  is_enough
}
