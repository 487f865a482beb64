// Solves a network faster when its circuits are nearly those of an earlier solution. A trunk that
// the change doesn't reach is offered the very same traffic as then, so its blocking is looked up.
import ./erlang { ByClass }
import ./fixed_point { Solution }
import ./network { Network }
import ./textbook

// Few solutions take more, and a slow one could otherwise fill the memory.
const iterations_kept = 32

type Entry { circuits: Size, reserved: Size, load: ByClass, blocking: ByClass }
  claim identical(
    @blocking.ordinary,
    textbook.chain_of(@circuits, @reserved, @load).ordinary_blocking(),
  )
  claim identical(
    @blocking.priority,
    textbook.chain_of(@circuits, @reserved, @load).priority_blocking(),
  )

fn Entry.new(circuits: Size, reserved: Size, load: ByClass) -> Entry {
  Entry { circuits, reserved, load, blocking: erlang.blocking(circuits, reserved, load) }
}

fn Entry.is_for(self, circuits: Size, reserved: Size, load: ByClass) -> Bool {
  @load.ordinary.bits() == load.ordinary.bits()
    and @load.priority.bits() == load.priority.bits()
    and @circuits == circuits
    and @reserved == reserved
}

pub type Memo { by_trunk: List<List<Entry>> }

// Remembers what each trunk is offered, and blocks, on the way to the solution for these circuits.
pub fn Memo.new(network: Network, circuits: [Size]) -> Memo {
  var by_trunk = List.filled(circuits.size, List<Entry>())
  var blocking = List.filled(circuits.size, ByClass {})
  for _ in 0..iterations_kept {
    before = copy blocking
    for trunk, reserved in network.reserved {
      load = fixed_point.offered_load(network, blocking, trunk)
      entry = Entry(circuits[trunk], reserved, load)
      blocking[trunk] = entry.blocking
      by_trunk[trunk].push_unique(entry)
    }

    if blocking == before { break }
  }

  Memo { by_trunk }
}

// It still starts from no blocking, so it converges just when the plain solver does.
pub fn solve(network: Network, circuits: [Size], max_iterations: Size, known: Memo) -> Solution {
  require circuits.size == network.trunks.size

  claim same as fixed_point.solve

  var blocking = List.filled(network.trunks.size, ByClass {})
  for done in 0..max_iterations {
    blocking = swept(network, circuits, blocking, known)
    if is_fixed_point(network, circuits, blocking, known) {
      sharp = sharpened(network, circuits, blocking, done + 1, known)
      return Solution { blocking: sharp, has_converged: true, iterations: done + 1 }
    }
  }

  Solution { blocking, has_converged: false, iterations: max_iterations }
}

fn swept(
  network: Network,
  circuits: [Size],
  take blocking: List<ByClass>,
  known: Memo,
) -> List<ByClass> {
  require blocking.size == circuits.size == network.trunks.size

  claim same as fixed_point.swept

  for trunk in 0..network.trunks.size {
    blocking[trunk] = response(network, circuits, blocking, trunk, known)
  }

  blocking
}

fn sharpened(
  network: Network,
  circuits: [Size],
  solved: [ByClass],
  iterations: Size,
  known: Memo,
) -> List<ByClass> {
  require solved.size == circuits.size == network.trunks.size

  claim same as fixed_point.sharpened

  var blocking = copy solved
  for _ in 0..fixed_point.extra_iterations(iterations) {
    blocking = swept(network, circuits, blocking, known)
  }

  if is_fixed_point(network, circuits, blocking, known) { blocking } else { solved }
}

fn is_fixed_point(network: Network, circuits: [Size], blocking: [ByClass], known: Memo) -> Bool {
  claim same as fixed_point.is_fixed_point

  if not blocking.all(trunk => trunk.are_chances()) { return false }
  for trunk in 0..network.trunks.size {
    due = response(network, circuits, blocking, trunk, known)
    if not fixed_point.is_close(blocking[trunk], due) { return false }
  }

  true
}

fn response(
  network: Network,
  circuits: [Size],
  blocking: [ByClass],
  trunk: Size,
  known: Memo,
) -> ByClass {
  claim same as fixed_point.response

  load = fixed_point.offered_load(network, blocking, trunk)
  known.find(trunk, circuits[trunk], network.reserved[trunk], load)
    else erlang.blocking(circuits[trunk], network.reserved[trunk], load)
}

fn Memo.find(self, trunk: Size, circuits: Size, reserved: Size, load: ByClass) -> ByClass? {
  spec chain = textbook.chain_of(circuits, reserved, load)
  claim if result is some(found) {
    identical(found.ordinary, chain.ordinary_blocking())
      and identical(found.priority, chain.priority_blocking())
  }

  entries = try @by_trunk.get(trunk)
  entries.first_where(entry => entry.is_for(circuits, reserved, load))?.blocking
}
