// Blocking on a single trunk group: Erlang's loss formula, extended with trunk reservation.
import ./textbook

part proofs/erlang

pub type Class = ordinary | priority

// A figure for each class of call: traffic in erlangs, or a chance of blocking.
pub data ByClass { ordinary: F64 = 0.0, priority: F64 = 0.0 }

pub fn ByClass.get(self, class: Class) -> F64 {
  match class {
    :ordinary => @ordinary
    :priority => @priority
  }
}

pub fn ByClass.total(self) -> F64 { @ordinary + @priority }

pub fn ByClass.are_chances(self) -> Bool { 0.0 <= @ordinary <= 1.0 and 0.0 <= @priority <= 1.0 }

pub fn ByClass.add(edit self, class: Class, amount: F64) {
  match class {
    :ordinary => @ordinary += amount
    :priority => @priority += amount
  }
}

// Whether a call is let in when `free` of the trunk's circuits are idle.
fn is_admitted(class: Class, free: Int, reserved: Size) -> Bool {
  // An ordinary call that takes a circuit leaves the whole reserve free.
  claim if class == :ordinary { result == (free - 1 >= reserved) }
  claim if class == :priority { result == (free >= 1) }

  match class {
    :ordinary => free > reserved
    :priority => free > 0
  }
}

// The weights of a trunk's states: of them all, and of those that turn each class away.
data Tally { total: F64 = 0.0, blocked: ByClass = ByClass {} }

fn Tally.add(edit self, weight: F64, free: Int, reserved: Size) {
  @total += weight
  if not is_admitted(:ordinary, free, reserved) { @blocked.ordinary += weight }
  if not is_admitted(:priority, free, reserved) { @blocked.priority += weight }
}

// The traffic that is let in while `free` circuits are idle.
fn admitted_load(load: ByClass, free: Int, reserved: Size) -> F64 {
  if is_admitted(:ordinary, free, reserved) { load.total() } else { load.priority }
}

// The likeliest number of busy circuits.
fn likeliest_busy(circuits: Size, reserved: Size, load: ByClass) -> Int {
  unreserved = max(circuits - reserved, 0)
  max(
    load.total().floor().to_int_clamped(0, unreserved),
    load.priority.floor().to_int_clamped(0, circuits),
  )
}

// States that are this much less likely than the likeliest one are lost in rounding.
const negligible = 1e-20

// The chance that a call of each class is turned away by a trunk that is offered `load`.
pub fn blocking(circuits: Size, reserved: Size, load: ByClass) -> ByClass {
  spec chain = textbook.chain_of(circuits, reserved, load)
  claim identical(result.ordinary, chain.ordinary_blocking())
  claim identical(result.priority, chain.priority_blocking())

  tally = tally_states(circuits, reserved, load)
  ByClass {
    ordinary: tally.blocked.ordinary / tally.total,
    priority: tally.blocked.priority / tally.total,
  }
}

// An ordinary call is never better off than on a trunk that doesn't have the reserved circuits at
// all, apart from rounding. This leaves out a trunk whose priority traffic alone would fill the
// rest.
pub proof fn reserve_never_helps_ordinary_calls(unreserved: Size, reserved: u32, load: ByClass) {
  require textbook.chain_of(unreserved, 0, load).is_in_range(),
    unreserved + reserved <= 1_000_000_000_000_000
  require load.priority <= F64(unreserved)

  spec long = textbook.chain_of(unreserved + reserved, reserved, load)
  spec short = textbook.chain_of(unreserved, 0, load)
  claim blocking(unreserved + reserved, reserved, load).ordinary
    >= blocking(unreserved, 0, load).ordinary - F64(Int(reserved) + 1) * 1e-15
  claim long.ordinary_blocking() >= short.ordinary_blocking() - F64(Int(reserved) + 1) * 1e-15
  claim 0.0 <= short.ordinary_blocking() <= 1.0

  same_peak(long, short)
  longer_blocks_more(long, short)
}

// The number of busy circuits is a birth-death chain, in which
// weight(n + 1) = weight(n) * admitted load / (n + 1). Walking outward from the likeliest state
// keeps each weight at most 1, so nothing overflows, and takes about 20 * sqrt(load) steps however
// many circuits there are.
fn tally_states(circuits: Size, reserved: Size, load: ByClass) -> Tally {
  // A trunk that has only reserved circuits turns ordinary calls away in every state.
  claim if circuits <= reserved { identical(result.blocked.ordinary, result.total) }

  spec chain = textbook.chain_of(circuits, reserved, load)
  claim identical(result.total, chain.weight_from(0))
  claim identical(result.blocked.ordinary, chain.weight_from(chain.unreserved()))
  claim identical(result.blocked.priority, chain.weight_from(circuits))

  peak = likeliest_busy(circuits, reserved, load)
  var tally = Tally {}, weight = 1.0
  tally.add(weight, circuits - peak, reserved)

  for busy in reverse 0..peak {
    invariant identical(weight, chain.weight(busy))
    invariant tally.leads_down(chain, busy - 1)

    // Nearly every state lets all calls in, and a path of their own makes those much faster.
    if is_admitted(:ordinary, circuits - busy, reserved) {
      weight *= F64(busy + 1) / load.total()
      if weight < negligible { break }
      tally.total += weight
      continue
    }

    weight *= F64(busy + 1) / load.priority
    if weight < negligible { break }
    tally.add(weight, circuits - busy, reserved)
  }

  weight = 1.0
  for busy in peak..circuits {
    invariant identical(weight, chain.weight(busy))
    invariant tally.leads_up(chain, busy + 1)

    if is_admitted(:ordinary, circuits - busy - 1, reserved) {
      weight *= load.total() / F64(busy + 1)
      if weight < negligible { break }
      tally.total += weight
      continue
    }

    weight *= admitted_load(load, circuits - busy, reserved) / F64(busy + 1)
    if weight < negligible { break }
    tally.add(weight, circuits - busy - 1, reserved)
  }

  tally
}
