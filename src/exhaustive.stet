// Goes through every order that is cheaper than a known one, by branch and bound. That settles a
// small network. For a large one it stops after a fixed amount of work, and not of time, so that
// the same file always gives the same plan.
import ./bounds
import ./erlang { ByClass }
import ./fixed_point
import ./network { Network }
import ./plan { Order }

pub data Outcome {
  order: Order,       // the cheapest that was found, or else the known one
  is_cheapest: Bool,  // whether every cheaper order was ruled out
}

// The trunks before `at` have their modules chosen, and those after it are at their least.
type Walk {
  network: read Network,
  least: [Size],
  at: Size = 0,
  order: Order,
  cost: i128,
  best_case: List<ByClass>,  // the least blocking that each trunk could end up with
}

// About how many states and routes are visited for each unit of effort.
const work_per_effort = 1_000_000

pub fn improve(
  network: Network,
  least: [Size],
  known: [Size],
  max_iterations: Size,
  effort: u32,
) -> Outcome {
  var outcome = Outcome { order: known, is_cheapest: true }, to_beat = plan.cost_of(network, known)
  var walk = Walk(network, least), work_left = Int(effort) * work_per_effort
  loop {
    while walk.cost >= to_beat or walk.has_idle_module() {
      if not walk.back_up() { return outcome }
    }

    if work_left <= 0 { return Outcome { ..outcome, is_cheapest: false } }
    work_left -= walk.work_on(walk.at)

    if not walk.try_choice() {
      walk.add_module()
    } else if walk.at + 1 < network.trunks.size {
      walk.at += 1
    } else {
      solution = fixed_point.solve(network, plan.circuits_with(network, walk.order), max_iterations)
      work_left -= solution.iterations * network.trunk_positions().sum(at => walk.work_on(at))
      if not solution.has_converged {
        outcome.is_cheapest = false
      } else if network.routes.all(route => plan.meets_target(route, solution.blocking)) {
        outcome.order = walk.order
        to_beat = walk.cost
      }

      walk.add_module()
    }
  }
}

fn Walk.new(network: Network, least: [Size]) -> Walk {
  best_case = List.filled(least.size, ByClass {})
  Walk { network, least, order: least, cost: plan.cost_of(network, least), best_case }
}

// Records the current trunk's best case, and returns whether its routes can still meet their
// targets.
fn Walk.try_choice(edit self) -> Bool {
  @best_case[@at] = bounds.best_case(@network, @at, @order[@at])
  @network.routes_over[@at].all(route => bounds.may_meet_target(@network.routes[route], @best_case))
}

// Whether the current trunk would block nothing without its last module, even at its full traffic.
fn Walk.has_idle_module(self) -> Bool {
  if @order[@at] == @least[@at] { return false }
  load = bounds.full_load(@network, @at)
  @network.trunks[@at].blocking_with(@order[@at] - 1, load).ordinary == 0.0
}

fn Walk.add_module(edit self) {
  @order[@at] += 1
  @cost += @network.trunks[@at].cost_of(1)
}

// Goes on to the next choice for the trunk before. Returns false if this is the first trunk.
fn Walk.back_up(edit self) -> Bool {
  if @at == 0 { return false }
  @cost -= @network.trunks[@at].cost_of(@order[@at] - @least[@at])
  @order[@at] = @least[@at]
  @best_case[@at] = ByClass {}
  @at -= 1
  @add_module()
  true
}

// About how many states and routes it takes to find one trunk's blocking.
fn Walk.work_on(self, trunk: Size) -> Int {
  circuits = @network.trunks[trunk].circuits_with(@order[trunk])
  20 * (circuits.isqrt() + 1) + @network.routes_over[trunk].size
}
