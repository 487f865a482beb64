// Limits how long a stage may go on trying orders. It counts work and not time, so that the same
// file always gives the same plan.
import ./busy_hours { BusyHours }

// Less --effort than this only shortens the exhaustive stage.
const least_effort = 300

// About how many more states and routes may be visited, for each hour.
pub type Budget { work_left: i128 }

pub fn Budget.new(effort: u32, work_per_effort: u32) -> Budget {
  Budget { work_left: i128(max(effort, least_effort)) * work_per_effort }
}

pub fn Budget.is_spent(self) -> Bool { @work_left <= 0 }

// Pays for solving the order, in this many iterations for all the hours together.
pub fn Budget.charge(edit self, hours: BusyHours, order: [Size], iterations: Int) {
  layout = hours.networks[0]
  work = hours.trunk_positions().sum(trunk => layout.work_on(trunk, order[trunk]))
  @work_left -= i128(iterations) * work / hours.networks.size
}
