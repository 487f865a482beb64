# Notes

## Rules that must always hold
1. I'm never given a plan in which one of my routes is over its own blocking target by more
   than the margin of 1e-12, in any hour. A route that is exactly on its target meets it.
2. I'm never given a plan whose calculation didn't converge, in any hour.
3. A plan gives each trunk its installed circuits and a whole number of modules more. It never
   removes a circuit, and never goes past the trunk's `max`.
4. Ordinary calls never count reserved circuits as available.
5. I'm never told to buy a module that the plan would be accepted without, however quickly the
   plan comes. Some hour needs each trunk that I order for, and `Needed for` tells me exactly which.
6. An hour's figures depend only on the circuits and on that hour's own traffic and reserves.
7. When I'm told that no order is cheaper, no cheaper order that fits would be accepted.
8. A price is used just as I wrote it, with at most two decimals, or my file is refused.

## Other rules
- If the first order that meets every hour's targets doesn't converge in some hour, there's no plan,
  and the first such hour in the order declared is named. Nothing is bought just to converge.
- Once there is a plan, a cheaper order whose calculation doesn't converge is passed over. The plan
  is then not called the cheapest, unless that order is known to miss a target in some hour.
- A calculation that converges within `--max-iterations` gets a few more, to sharpen its figures.
- A route is compared with its target before its figure is rounded for the report.
- A route with no traffic is still held to its target, so it needs a usable circuit on each trunk.
- A trunk may reserve more circuits than it has. The reserve doesn't grow when modules are added.
- The same file and options always give the same plan.
- A price is above 0. A target is above 0% and at most 100%, with at most six decimals, not counting
  zeros at the end. Circuit counts and traffic in the file are at most 4294967295.
- Names are case-sensitive, and have no ASCII space, comma, `=` or `#`. An accented letter is the
  same whether it's one character or two. A route may share a trunk's name.
- A `traffic`, `target` or `reserved` that has a colon in it is read as a list of hours.
- A file is refused for an unknown or repeated field, a repeated name, a route that uses a trunk
  twice, or having no routes. It's also refused for a control character other than a tab, a Unicode
  line separator or a mark of text direction, even in a comment. A CR or a form feed may begin or
  end a line.
- One mistake is reported at a time, with its line if it has one, even on a trunk that no route uses.
