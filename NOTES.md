# Notes

## Open questions about the spec
- **How are circuits reserved?** We use classic trunk reservation: an ordinary call is let in only
  while more than `reserved` circuits are free, and a priority call may take any free circuit. The
  other reading, a fixed set of circuits for priority calls alone, would give other figures.
- **Must the order be the very cheapest?** The spec describes adding and trimming, which can't
  promise that, so we take it as the aim and not as a condition for accepting a plan. The report
  says whether every cheaper order was ruled out.
- **Do blocked calls try another path?** We assume not. A route is one fixed path, and a call that
  is blocked on it is lost.
- **Should modules be bought only to make the calculation converge?** If the first order that seems
  to meet every target doesn't converge, we give no plan, and name `--max-iterations`. By default
  that takes heavy traffic with a loose target, such as 20,000 erlangs at 50% over two equal trunks.
  The alternative is to go on adding modules until it converges, which gives a dearer plan.

## Rules that must always hold
1. I'm never given a plan in which one of my routes misses its own blocking target.
2. I'm never given a plan whose calculation didn't converge.
3. Capacity is added only in whole modules.
4. No installed circuit is ever removed.
5. Ordinary calls never count reserved circuits as available.
6. I'm never told to buy a module that the plan would be accepted without.

## Other rules
- A route that is exactly on its target meets it. The comparison is made before rounding.
- A route with no traffic is still held to its target, so it needs a usable circuit on each trunk.
- A trunk may reserve more circuits than it has. The reserve doesn't grow when modules are added.
- There's no ceiling on how far a trunk may grow.
- A price is above 0, with at most two decimals. A target is above 0% and at most 100%, with at most
  six. Circuit counts and traffic in the file are at most 4294967295.
- Names are case-sensitive, and have no ASCII space, comma, `=` or `#`. An accented letter is the
  same whether it's one character or two. A route may share a trunk's name.
- A file is refused for an unknown or repeated field, a repeated name, a route that uses a trunk
  twice, or having no routes. One mistake is reported at a time.
- It's also refused for a control character other than a tab, a Unicode line separator or a mark of
  text direction, even in a comment. A CR or a form feed may begin or end a line.
- Once there is a plan, a cheaper order whose calculation doesn't converge is passed over.
- If only today's circuits fail to converge, the plan stands, and the Today column shows `?`.
- The same file and options always give the same plan.
