# Notes

## Open questions about the spec
- **How are circuits reserved?** We use classic trunk reservation: an ordinary call is let in only
  while more than `reserved` circuits are free, and a priority call may take any free circuit. The
  other reading, a fixed set of circuits for priority calls alone, would give other figures.
- **Must the order be the very cheapest?** The spec describes adding and trimming, which can't
  promise that, so we take it as the aim and not as a condition for accepting a plan.
- **Do blocked calls try another path?** We assume not. A route is one fixed path, and a call that
  is blocked on it is lost.

## Rules that must always hold
1. I'm never given a plan in which one of my routes misses its own blocking target.
2. I'm never given a plan whose calculation didn't converge.
3. Capacity is added only in whole modules.
4. No installed circuit is ever removed.
5. Ordinary calls never count reserved circuits as available.
6. I'm never told to buy a module that the plan would be accepted without.
