// The stages move modules a step at a time, and each trunk has its own size of step.
import ./bounds
import ./busy_hours { BusyHours }
import ./network { Trunk }

// A step is one module, or about a 256th of the busiest hour's traffic if that's more, so that a
// huge trunk with small modules takes few steps too.
pub fn first_steps(hours: BusyHours) -> List<Size> {
  claim result.size == hours.trunks.size and every step in result { step >= 1 }

  List.filled_by(hours.trunks.size, trunk => {
    var peak = 0.0
    for network in hours.networks { peak = max(peak, bounds.full_load(network, trunk).total()) }
    erlangs = peak.floor().to_int() else panic("each route's traffic fits in 32 bits")
    Size(1 + Size(erlangs) / 256 / hours.trunks[trunk].module_size)
  })
}

// The trunks at these positions, by the price of a step.
pub fn dearest_first(trunks: [Trunk], steps: [Size], positions: [Size]) -> List<Size> {
  positions.sorted_by(at => -trunks[at].cost_of(steps[at]))
}
