part of erlang

// Adding the states from `busy` down would give the sums for the peak and all that is below it.
spec fn Tally.leads_down(self, chain: textbook.Chain, busy: Int) -> Bool {
  peak = chain.peak()
  shut = chain.unreserved()
  full = chain.circuits
  identical(chain.add_downward(@total, busy, 0), chain.add_downward(0.0, peak, 0))
    and identical(
      chain.add_downward(@blocked.ordinary, busy, shut),
      chain.add_downward(0.0, peak, shut),
    )
    and identical(
      chain.add_downward(@blocked.priority, busy, full),
      chain.add_downward(0.0, peak, full),
    )
}

// Adding the states from `busy` up would give the whole sums.
spec fn Tally.leads_up(self, chain: textbook.Chain, busy: Int) -> Bool {
  shut = chain.unreserved()
  full = chain.circuits
  identical(chain.add_upward(@total, busy, 0), chain.weight_from(0))
    and identical(chain.add_upward(@blocked.ordinary, busy, shut), chain.weight_from(shut))
    and identical(chain.add_upward(@blocked.priority, busy, full), chain.weight_from(full))
}

proof fn whole_part(erlangs: F64, limit: Size, count: Size) {
  require 0.0 <= erlangs <= 1e16, 1 <= count <= limit <= 1_000_000_000_000_000

  spec whole = erlangs.floor().to_int_clamped(0, limit)
  claim if count <= whole { F64(count) <= erlangs } else { erlangs <= F64(count) }
}

proof fn weights_rise_to_peak(chain: textbook.Chain, busy: Int) {
  require chain.is_in_range(), 0 <= busy < chain.circuits
  claim 0.0 <= chain.arriving(busy) <= 1e16
  claim if busy < chain.peak() { F64(busy + 1) <= chain.arriving(busy) }
  claim if busy >= chain.peak() { chain.arriving(busy) <= F64(busy + 1) }

  whole_part(chain.priority, chain.circuits, busy + 1)
  if busy < chain.unreserved() {
    whole_part(chain.ordinary + chain.priority, chain.unreserved(), busy + 1)
  }
}

proof fn weight_is_small(chain: textbook.Chain, busy: Int) {
  require chain.is_in_range()
  decreases (busy - chain.peak()).abs()
  claim 0.0 <= chain.weight(busy) <= 1.0

  if 0 <= busy < chain.peak() {
    weight_is_small(chain, busy + 1)
    weights_rise_to_peak(chain, busy)
    scaling_down(chain.weight(busy + 1), F64(busy + 1), chain.arriving(busy))
  } else if chain.peak() < busy <= chain.circuits {
    weight_is_small(chain, busy - 1)
    weights_rise_to_peak(chain, busy - 1)
  }
}

proof fn scaling_down(weight: F64, above: F64, below: F64) {
  require 0.0 <= weight <= 1.0, 0.0 <= above <= below, 1.0 <= below <= 1e16
  claim 0.0 <= weight * (above / below) <= 1.0
}

// A sum of weights, and the part of it that some of its states make up.
spec fn is_share(part: F64, whole: F64) -> Bool { 0.0 <= part <= whole and 1.0 <= whole <= 1e18 }

// A weight is lost in rounding long before a sum of them gets to 1e18.
proof fn adding_keeps_share(part: F64, whole: F64, weight: F64) {
  require is_share(part, whole), 0.0 <= weight <= 1.0
  claim is_share(part, whole + weight) and is_share(part + weight, whole + weight)
}

proof fn downward_keeps_share(chain: textbook.Chain, part: F64, whole: F64, busy: Int, first: Int) {
  require chain.is_in_range(), is_share(part, whole)
  decreases busy + 1
  claim is_share(chain.add_downward(part, busy, first), chain.add_downward(whole, busy, 0))

  if busy < 0 { return }
  weight = chain.weight(busy)
  weight_is_small(chain, busy)
  adding_keeps_share(part, whole, weight)
  downward_keeps_share(
    chain,
    if busy >= first { part + weight } else { part },
    whole + weight,
    busy - 1,
    first,
  )
}

proof fn lower_sums_are_share(chain: textbook.Chain, first: Int) {
  require chain.is_in_range()

  spec peak = chain.peak()
  claim is_share(chain.add_downward(0.0, peak, first), chain.add_downward(0.0, peak, 0))

  start = if peak >= first { 0.0 + 1.0 } else { 0.0 }
  prove identical(chain.weight(peak), 1.0)
  downward_keeps_share(chain, start, 0.0 + 1.0, peak - 1, first)
}

// `long` is `short` with a reserve on top.
spec fn extends(long: textbook.Chain, short: textbook.Chain) -> Bool {
  long.circuits == short.circuits + long.reserved
    and short.reserved == 0
    and identical(long.ordinary, short.ordinary)
    and identical(long.priority, short.priority)
    and long.peak() == short.peak()
}

proof fn same_weight(long: textbook.Chain, short: textbook.Chain, busy: Int) {
  require extends(long, short), 0 <= busy <= short.circuits
  decreases (busy - short.peak()).abs()
  claim identical(long.weight(busy), short.weight(busy))

  if busy < short.peak() { same_weight(long, short, busy + 1) }
  if busy > short.peak() { same_weight(long, short, busy - 1) }
}

proof fn same_downward(
  long: textbook.Chain,
  short: textbook.Chain,
  sum: F64,
  busy: Int,
  first: Int,
) {
  require extends(long, short), busy <= short.circuits
  decreases busy + 1
  claim identical(long.add_downward(sum, busy, first), short.add_downward(sum, busy, first))

  if busy < 0 { return }
  same_weight(long, short, busy)
  same_downward(
    long,
    short,
    if busy >= first { sum + short.weight(busy) } else { sum },
    busy - 1,
    first,
  )
}

// Whether part / whole is at least `floor`, apart from rounding in each of some additions.
spec fn reaches(part: F64, whole: F64, floor: F64, additions: Size) -> Bool {
  opaque
  0.0 <= floor <= 1.0 and part / whole >= floor - F64(additions) * 1e-15
}

proof fn reaches_itself(part: F64, whole: F64) {
  require is_share(part, whole)
  claim reaches(part, whole, part / whole, 1)
}

proof fn reaches_later(part: F64, whole: F64, floor: F64, fewer: Size, more: Size) {
  require is_share(part, whole), reaches(part, whole, floor, fewer), fewer <= more <= 1 << 32
  claim reaches(part, whole, floor, more)
}

// Adding one weight to both sums moves their ratio toward 1.
proof fn adding_raises_share(part: F64, whole: F64, weight: F64, floor: F64, additions: Size) {
  require is_share(part, whole), 0.0 <= weight <= 1.0
  require reaches(part, whole, floor, additions), additions <= 1 << 32
  claim reaches(part + weight, whole + weight, floor, additions + 1)
}

// Every state in the reserve turns ordinary calls away.
proof fn reserve_raises_share(long: textbook.Chain, part: F64, whole: F64, busy: Int, floor: F64) {
  require long.is_in_range(), long.reserved < 1 << 32, is_share(part, whole)

  spec shut = long.unreserved()

  require shut < busy <= long.circuits + 1, reaches(part, whole, floor, busy - shut)
  decreases long.circuits - busy + 1

  claim reaches(
    long.add_upward(part, busy, shut),
    long.add_upward(whole, busy, 0),
    floor,
    long.reserved + 1,
  )

  reaches_later(part, whole, floor, busy - shut, long.reserved + 1)
  if busy > long.circuits { return }
  weight = long.weight(busy)
  weight_is_small(long, busy)
  adding_keeps_share(part, whole, weight)
  adding_raises_share(part, whole, weight, floor, busy - shut)
  reserve_raises_share(long, part + weight, whole + weight, busy + 1, floor)
}

proof fn longer_upward(
  long: textbook.Chain,
  short: textbook.Chain,
  part: F64,
  whole: F64,
  busy: Int,
) {
  require extends(long, short), long.is_in_range(), long.reserved < 1 << 32

  spec shut = short.circuits

  require is_share(part, whole), 0 <= busy <= shut + 1
  decreases shut - busy + 1

  claim reaches(
    long.add_upward(part, busy, shut),
    long.add_upward(whole, busy, 0),
    short.add_upward(part, busy, shut) / short.add_upward(whole, busy, 0),
    long.reserved + 1,
  )

  reaches_itself(part, whole)
  if busy > shut {
    reserve_raises_share(long, part, whole, busy, part / whole)
    return
  }

  weight = long.weight(busy)
  same_weight(long, short, busy)
  if weight < 1e-20 { return }

  weight_is_small(long, busy)
  adding_keeps_share(part, whole, weight)
  longer_upward(
    long,
    short,
    if busy >= shut { part + weight } else { part },
    whole + weight,
    busy + 1,
  )
}

proof fn same_peak(long: textbook.Chain, short: textbook.Chain) {
  require long.circuits == short.circuits + long.reserved, short.reserved == 0, long.is_in_range()
  require identical(long.ordinary, short.ordinary), identical(long.priority, short.priority)
  require long.priority <= F64(short.circuits)
  claim extends(long, short)

  if long.reserved == 0 { return }
  whole_part(long.priority, long.circuits, short.circuits + 1)
}

proof fn longer_blocks_more(long: textbook.Chain, short: textbook.Chain) {
  require extends(long, short), long.is_in_range(), long.reserved < 1 << 32
  claim long.ordinary_blocking() >= short.ordinary_blocking() - F64(long.reserved + 1) * 1e-15
  claim 0.0 <= short.ordinary_blocking() <= 1.0

  peak = long.peak()
  shut = short.circuits
  same_downward(long, short, 0.0, peak, shut)
  same_downward(long, short, 0.0, peak, 0)
  lower_sums_are_share(long, shut)
  longer_upward(
    long,
    short,
    long.add_downward(0.0, peak, shut),
    long.add_downward(0.0, peak, 0),
    peak + 1,
  )
  prove reaches(
    long.weight_from(shut),
    long.weight_from(0),
    short.ordinary_blocking(),
    long.reserved + 1,
  )
}
