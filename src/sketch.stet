// A quick estimate of what changing an order would do. The traffic on each trunk is held as it was
// at the last solution, so a change to one trunk needs no iteration.
import ./erlang { ByClass }
import ./fixed_point
import ./network { Network, Route, Trunk }
import ./plan { Order }

// The most steps that are taken in a row. A larger change is left to another round or to coarser
// steps, since on a huge trunk it could take a hundred thousand.
const max_moves = 256

pub type Sketch {
  network: read Network,
  steps: [Size],  // how many modules to move at a time on each trunk
  loads: List<ByClass>,
  pub readonly order: Order,
  blocking: List<ByClass>,
  blocking_if_grown: List<ByClass>,  // with one more step
}

// `blocking` is the solution for `order`.
pub fn Sketch.new(network: Network, steps: [Size], order: [Size], blocking: [ByClass]) -> Sketch {
  loads = List.filled_by(order.size, trunk => fixed_point.offered_load(network, blocking, trunk))
  var sketch = Sketch { network, steps, loads, order, blocking, blocking_if_grown: blocking }
  for trunk, modules in order {
    sketch.blocking_if_grown[trunk] = sketch.blocking_with(trunk, modules + steps[trunk])
  }

  sketch
}

fn Sketch.resize(edit self, trunk: Size, modules: Size) {
  @order[trunk] = modules
  @blocking[trunk] = @blocking_with(trunk, modules)
  @blocking_if_grown[trunk] = @blocking_with(trunk, modules + @steps[trunk])
}

fn Sketch.blocking_with(self, trunk: Size, modules: Size) -> ByClass {
  @network.blocking_with(trunk, modules, @loads[trunk])
}

fn Sketch.step_cost(self, trunk: Size) -> i128 { @network.trunks[trunk].cost_of(@steps[trunk]) }

fn Sketch.misses(self, route: Size) -> Bool {
  not plan.meets_target(@network.routes[route], @blocking)
}

// Adds modules, the best buy first, until the routes in `missing` meet their targets or it has made
// `max_moves`. They have to be able to meet them without more on the trunk `except`.
pub fn Sketch.add_for(edit self, take missing: List<Size>, except: Size? = none) {
  for _ in 0..max_moves {
    if missing.is_empty() { return }
    trunk =
      @best_buy(missing, except) else panic("a route that misses its target is blocked somewhere")
    @resize(trunk, @order[trunk] + @steps[trunk])
    missing.retain(route => @misses(route))
  }
}

// The trunk where one more step does most for the missing routes, for each krona.
fn Sketch.best_buy(edit self, missing: [Size], except: Size?) -> Size? {
  var gains = Map<Size, F64>()
  for at in missing {
    route = @network.routes[at]
    before = shortfall(route, @blocking)
    for trunk in route.via {
      if except == trunk or @blocking[trunk].get(route.class) == 0.0 { continue }
      current = replace(edit @blocking[trunk], @blocking_if_grown[trunk])
      gains.get_or_insert(trunk, 0.0) += before - shortfall(route, @blocking)
      @blocking[trunk] = current
    }
  }

  // One step may gain nothing measurable on a swamped trunk, so a tie goes to the most blocked.
  gains.entry_list()
    .max_by(gain => {
      (gain.value / F64(@step_cost(gain.key)), @blocking[gain.key].ordinary)
    })?.key
}

// How far a route is above its target, as a share of that target.
fn shortfall(route: Route, blocking: [ByClass]) -> F64 {
  max(fixed_point.route_blocking(route, blocking) / route.allowed_blocking() - 1.0, 0.0)
}

// Tries a step less and a step more on the trunk, each with the opposite change on its neighbors,
// and keeps whichever saves money.
pub fn Sketch.exchange_around(edit self, trunk: Size) {
  if @with_step_less(trunk) is some(other) and other.cost() < @cost() { self = other }
  other = @with_step_more(trunk)
  if other.cost() < @cost() { self = other }
}

fn Sketch.cost(self) -> i128 { plan.cost_of(@network.trunks, @order) }

// Returns none if the trunk would block too much for its neighbors to make up for.
fn Sketch.with_step_less(take self, trunk: Size) -> Sketch? {
  before = copy @order
  @resize(trunk, try Size.of(@order[trunk] - @steps[trunk]))
  if not @is_enough_alone(trunk) { return none }

  @add_for(@network.routes_over[trunk].filter(route => @misses(route)), except: trunk)
  if @network.routes_over[trunk].any(route => @misses(route)) { return none }

  @trim_around(@network.trunk_positions().filter(at => @order[at] > before[at]))
  self
}

// Whether the routes over a trunk would meet their targets if no other trunk blocked anything.
fn Sketch.is_enough_alone(self, trunk: Size) -> Bool {
  @network.routes_over[trunk].all(at => {
    route = @network.routes[at]
    @blocking[trunk].get(route.class) <= route.allowed_blocking()
  })
}

fn Sketch.with_step_more(take self, trunk: Size) -> Sketch {
  @resize(trunk, @order[trunk] + @steps[trunk])
  @trim_around([trunk])
  self
}

// Takes what can be spared off the other trunks that share a route with one that has grown.
fn Sketch.trim_around(edit self, grown: [Size]) {
  for trunk in dearest_first(@network.trunks, @steps, @network.neighbors(grown)) {
    for _ in 0..max_moves {
      if not @can_spare_step(trunk) { break }
      @resize(trunk, @order[trunk] - @steps[trunk])
    }
  }
}

fn Sketch.can_spare_step(edit self, trunk: Size) -> Bool {
  fewer = Size.of(@order[trunk] - @steps[trunk]) else return false
  if_shrunk = @blocking_with(trunk, fewer)
  current = replace(edit @blocking[trunk], if_shrunk)
  is_enough = not @network.routes_over[trunk].any(route => @misses(route))
  @blocking[trunk] = current
  is_enough
}

// The trunks at these positions, by the price of a step.
pub fn dearest_first(trunks: [Trunk], steps: [Size], positions: [Size]) -> List<Size> {
  positions.sorted_by(at => -trunks[at].cost_of(steps[at]))
}
