// Limits how long a stage may go on trying orders. It counts work and not time, so that the same
// file always gives the same plan.
import ./busy_hours { BusyHours }

pub const default_effort = 300

// What each stage gets for a unit of --effort, and the effort that it gets however little is asked
// for. By default, exchanging has up to about a second for each size of step, holding back about
// ten, and the exhaustive stage about one.
pub table Stage | work_per_effort: u32 | least_effort: u32 {
  exchanging    | 500_000              | default_effort
  holding_back  | 10_000_000           | default_effort
  exhaustive    | 1_000_000            | 0
}

// About how many more states and routes may be visited, for each hour.
pub type Budget { work_left: i128 }

pub fn Budget.new(stage: Stage, effort: u32) -> Budget {
  Budget { work_left: i128(max(effort, stage.least_effort)) * stage.work_per_effort }
}

pub fn Budget.is_spent(self) -> Bool { @work_left <= 0 }

// Pays for solving the order, in this many iterations for all the hours together.
pub fn Budget.charge(edit self, hours: BusyHours, order: [Size], iterations: Int) {
  work = hours.trunk_positions().sum(trunk => hours.work_on(trunk, order[trunk]))
  @work_left -= i128(iterations) * work / hours.networks.size
}

// Pays for finding one trunk's blocking, once in each hour.
pub fn Budget.charge_for_trunk(edit self, hours: BusyHours, trunk: Size, modules: Size) {
  @work_left -= hours.work_on(trunk, modules)
}
