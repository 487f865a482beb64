// What it means for a plan to have no spare module, which trimming is proved to achieve.
import ./bounds
import ./busy_hours { BusyHours }
import ./joint { JointPlan }

// Whether the order would be rejected with this many modules fewer on one trunk.
pub spec fn is_needed(
  hours: BusyHours,
  max_iterations: Size,
  order: [Size],
  trunk: Size,
  modules: Size,
) -> Bool {
  require trunk < order.size

  order[trunk] < modules or every rival: JointPlan {
    if bounds.is_rival(hours, max_iterations, rival) {
      rival.order != order.with_item_at(trunk, order[trunk] - modules)
    }
  }
}

pub spec fn has_no_spare_module(found: JointPlan, max_iterations: Size) -> Bool {
  every trunk in 0..found.order.size {
    is_needed(found.hours, max_iterations, found.order, trunk, 1)
  }
}
