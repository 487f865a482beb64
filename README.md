# Telephone trunk dimensioning

A command that works out which circuit modules to order for the busy hour, so that every call route
meets its blocking target as cheaply as it can.

    stet build
    tmp/main examples/sverige.txt

That prints the order list, each trunk's offered traffic and blocking for both classes of call, and
each route's chance of blocking, today and with the order installed:

    Order for            Modules  Circuits  SEK each        SEK
    Stockholm-Göteborg         2        60  48000.00   96000.00
    Göteborg-Malmö             3        90  31000.00   93000.00
    Stockholm-Sundsvall        1        30  39000.00   39000.00
    Total                                             228000.00

    Trunk                Installed  Planned  Reserved  Erlangs   Ordinary   Priority
    Stockholm-Göteborg         120      180         4   155.50  0.876886%  0.000000%
    Göteborg-Malmö              60      150         2    97.08  0.000034%  0.000000%
    Stockholm-Sundsvall         60       90         2    60.20  0.015765%  0.000003%
    Sundsvall-Luleå             60       60         2    22.20  0.000000%  0.000000%

    Route     Class     Erlangs       Today    Planned  Target
    sto-göt   ordinary   105.00  18.808373%  0.876886%      1%
    sto-mal   ordinary    48.00  49.090612%  0.876920%      1%
    göt-mal   ordinary    47.00  37.297244%  0.000034%      2%
    sto-sun   ordinary    38.00  12.137554%  0.015765%      1%
    sto-lul   ordinary    21.00  12.137554%  0.015765%      1%
    larm-mal  priority     2.50   0.063070%  0.000000%   0.01%
    larm-lul  priority     1.20   0.004837%  0.000003%   0.01%

    Plan accepted: the calculation converged, and every route meets its target.
    No cheaper order meets every target.

## The network file

It's UTF-8, with a line for each trunk group and each route, in any order. `#` starts a comment.
Give `-` as the file to read standard input.

    trunk north installed=60 reserved=2 module=30 price=39000
    trunk south installed=30 module=30 price=31000.50 max=90
    route through via=north,south traffic=42.5 target=1%
    route alarm   via=north       traffic=1.2  target=0.01% class=priority

| Field | Meaning |
|-|-|
| `installed` | The circuits that the trunk has today, including the reserved ones. |
| `reserved` | An ordinary call is let in only while more circuits than this are free. 0 if left out. |
| `max` | The most circuits that the trunk can have in all, counting the installed and reserved ones. No ceiling if left out. |
| `module`, `price` | The circuits in one module, and what it costs in kronor. A price has at most two digits after its point, so `1.500` is refused. |
| `via` | The trunks on each of which a call needs a circuit. |
| `traffic` | The erlangs offered in the busy hour, with a decimal point and not a comma. |
| `target` | The highest chance of blocking that the route may have. The `%` is required. |
| `class` | `priority` calls may take any free circuit. `ordinary` if left out. |

Rounding can't always settle a tie, so a route meets its target if its chance of blocking is over
by no more than a margin of 1e-12. That's a ten-thousandth of the report's last digit.

## A ceiling on a trunk

`max` is a whole number up to 4294967295, and can't be below `installed`. It's the same in every
hour. A trunk may be planned exactly up to it, and a module that would go past it is never ordered.
With `installed=30 module=30`, `max=89` leaves room for one module, `max=90` for two, and `max=30`
for none. When a trunk is full, the command goes on with the others, even where they cost more. "No
cheaper order" speaks only of orders that fit.

If it finds no order that fits and meets every target, it prints no plan, and names a route and any
hour:

    trunks: no plan: the search reached max with route through still over its target. No order that fits meets every target.

Unless every order was ruled out, that last sentence is "More --effort or --max-iterations may find
an order that fits." If the route only missed in a calculation that didn't converge, the message
then says just that it didn't converge.

## Several busy hours

For one order that serves several hours, declare each with a line `hour NAME`, anywhere in the file.
The name can't have a colon. `traffic`, `target` and `reserved` then each take one value for all
hours, or a list that names every hour exactly once, in any order, such as
`target=day:1%,evening:2%`. This is examples/day-and-evening.txt:

    hour day
    hour evening

    trunk north installed=30 module=30 price=39000
    trunk south installed=30 module=30 price=31000

    route through via=north,south traffic=day:11,evening:14 target=5%
    route up      via=north       traffic=day:8,evening:19  target=2%
    route down    via=south       traffic=day:36,evening:22 target=1%

Each hour is solved by itself on the same circuits, and has to converge and meet its own targets.
The report has one order list, and then the hours in the order declared:

    Order for  Modules  Circuits  SEK each        SEK  Needed for
    north            1        30  39000.00   39000.00  evening
    south            2        60  31000.00   62000.00  day
    Total                                   101000.00

    Hour day

    Trunk  Installed  Planned  Reserved  Erlangs   Ordinary   Priority
    north         30       60         0    19.00  0.000000%  0.000000%
    south         30       90         0    47.00  0.000001%  0.000001%

    Route    Class     Erlangs       Today    Planned  Target
    through  ordinary    11.00  39.160381%  0.000001%      5%
    up       ordinary     8.00   0.016174%  0.000000%      2%
    down     ordinary    36.00  39.150539%  0.000001%      1%

    Hour evening

    Trunk  Installed  Planned  Reserved  Erlangs   Ordinary   Priority
    north         30       60         0    33.00  0.000723%  0.000723%
    south         30       90         0    36.00  0.000000%  0.000000%

    Route    Class     Erlangs       Today    Planned  Target
    through  ordinary    14.00  31.192414%  0.000723%      5%
    up       ordinary    19.00  13.481472%  0.000723%      2%
    down     ordinary    22.00  20.470692%  0.000000%      1%

    Plan accepted: the calculation converged, and every route meets its target.
    No cheaper order meets every target.

`Needed for` names the hours that would miss a target, or not converge, with one module fewer on
that trunk and the rest of the order unchanged.

Several hours take about as long as that many separate runs.

## How it plans

Blocking comes from the Erlang fixed point, the usual approximation that treats trunks as blocking
independently. Starting from the fewest modules that each trunk could get by with, the command adds
the best buy until every route is within target, exchanges modules between neighboring trunks, and
trims what can be spared. It then goes through the orders that might still be cheaper. On a small
network that usually finishes, and the last line says that none is. Otherwise it stops early, and
says that a cheaper order may exist. Every stage looks at all the hours together. The exchanges stop
after a set amount of work too, but trimming always goes on until no module can be spared.

Adding can get stuck on full trunks. The command then takes modules off their neighbors, so that
less traffic reaches them, for up to about ten seconds' work. Failing that, it goes through the
orders that fit, and last it tries the order that it would give with no ceilings. Each of those gets
the whole `--effort` again. It can still miss an order that fits when the ceilings leave almost no
slack, even on three trunks, and then says that one may yet be found.

| Option | Default | Meaning |
|-|-|-|
| `--effort N` | 300 | How long to go through the orders. 300 is about a second for each hour, and 0 skips it. Above 300, it also gives the exchanges and the work on full trunks that much longer. |
| `--max-iterations N` | 10000 | When to give up on solving one hour's fixed point. |

The exit code is 0 for an accepted plan, 1 if the calculation didn't converge (no plan is printed,
and the hour is named) or no order was found that fits, 2 for bad input, and 3 if the report
couldn't be written. A closed pipe ends it quietly, with 141.

## How long it takes

These were measured on four cores, with no options. At its slowest, the same shared machine took
about half as long again. Each network of 500 trunks has 5,000 routes, and slow/times.sh builds and
times the main ones.

| Network | Seconds |
|-|-:|
| 500 trunks, routes of 1 to 37 erlangs at 1%, modules of 30 circuits | 2 |
| The same with 3 hours, or 24 | 6, 43 |
| The same with 20 times the traffic (`busy`) | 11 |
| The same with modules of one circuit (`fine`), and with 20 times the traffic too | 7, 26 |
| `fine` with every fifth trunk capped a circuit under its plan (`capped`, refused) | 17 |
| 500 trunks around a core, at 5%, with modules of one circuit (`hub`) | 15 |
| `busy` and `hub`, with every second trunk capped at its plan or a circuit under | 17 to 34 |
| 2,000 trunks and 20,000 routes, with modules of 30 circuits, or of one | 8, 41 |
| Six trunks with a route of 20,000 erlangs at 5% (`six`) | 2 |
| Five trunks with a route at 10% of 50,000 erlangs, 200,000 or a million | 5, 10, 44 |

To be sure that no module is spare, it solves the whole network once for each trunk, and again
whenever that finds one. So these stay slow:
- Thousands of trunks. Twice as many take up to four times as long.
- Hundreds of trunks with both heavy routes and lenient targets, whose calculation converges slowly.
  `hub` with 20 times the traffic takes four minutes.
- Routes of a million erlangs or more with lenient targets, even on a few trunks.
- Any of these with many hours, or with tight ceilings, which can double or triple the time.

## What's proved and what's tested

The claims about blocking are stated in the formulas of src/textbook.stet, which call none of the
code. Those about which orders would be accepted use the program's own solver, with the same
`--max-iterations`. The proofs start from each hour's network as it was read, and say nothing of a
run that panics or never ends. What they say of a plan holds in every hour, with the same order.

They don't promise that a plan is found whenever there is one. Getting no plan shows that there's
none only if the message says "No order that fits meets every target".

Proved, for every input:
- In a plan, each trunk has its installed circuits plus a whole number of modules, and never fewer
  than are installed.
- A trunk's traffic is that of exactly the routes over it, each thinned by its other trunks. Its
  blocking is that of Erlang's chain of states, in which ordinary calls are turned away once only
  the reserve is free. A route's blocking is 1 less the chance of passing every trunk, to within
  1e-15 for each trunk. All of these are formulas in 64-bit floats.
- A route of up to 900 trunks meets its target whenever that formula, on its trunks' calculated
  blocking, puts it on the target or under.
- In a plan, a trunk blocks ordinary calls at least as often as its unreserved circuits alone would,
  to within 2e-12 and about 1e-15 for each reserved circuit. This leaves out a trunk that has more
  priority erlangs than unreserved circuits, or over 1e15 circuits or erlangs. On a trunk with only
  reserved circuits, every state that is counted turns ordinary calls away.
- Apart from the help, only a report is printed, and it's of an accepted plan for the network that
  was read. An order's row is given the plan's modules, circuits and cost, a trunk's row its planned
  circuits, thinned traffic and blocking, and a route's row its blocking today and as planned. A
  figure for today comes from a converged solution for the installed circuits.
- An hour's figures, today and as planned, are those of solving that hour by itself. For the same
  paths, classes and `--max-iterations`, they depend only on the circuits and on that hour's traffic
  and reserves.
- An hour that `Needed for` leaves out would converge and meet its targets with one module fewer on
  that trunk. The hours that it has come once each, in the order declared.
- The rows made for the order list are one for each trunk that gets modules, and their total. The
  report ends by saying that no order is cheaper only if the search ruled them all out.
- On a file with no `max`, the search gives up only if some order seems to meet every target, but
  its calculation doesn't converge. It picks the first hour that doesn't converge for that order.
  This relies on a check, made on every run, that such a file never runs out of room.
- The exit code is 0 only after the whole report or the help, and 1 only if the search gave up.

Checked on every run, with a proof that no plan can be made without passing the check:
- The calculation converged: each trunk's blocking is between 0 and 1, and within 1e-12 of what
  those formulas give for its thinned traffic.
- Each route's calculated blocking is at most its own target and the margin, and so is the formula's, apart from
  rounding.
- No trunk has more circuits than its `max`. That check refuses no order that fits.
- `Needed for` has at least one hour for each trunk that gets modules.

Proved, given that more circuits or less traffic never raise a trunk's blocking by over 3e-12:
- No single module of a plan can be left out, with the rest still accepted in every hour.
- An hour that `Needed for` has would miss a target, or not converge, with one module fewer.
- When the report says that no cheaper order meets every target, no cheaper one that fits would be
  accepted. When the search rules out every order that fits, none would be accepted. Both leave out
  orders with an idle module: one whose trunk would block no call in any hour without it.

Only tested:
- That more circuits or less traffic never raise blocking, on small trunks and on random ones of up
  to 4e9 erlangs.
- That an idle module changes no figure, so that an order with one is never the cheapest.
- That the reserve doesn't help ordinary calls where priority calls alone would fill the rest.
- That the formulas in floats are close to the true figures. They're compared with the Erlang B
  table, cases worked by hand, and a separate plain model.
- That the calculated blocking is close enough to the true one for a route that is exactly on its
  target to meet it. That's tried on up to four trunks whose true figures are known exactly.
- How long it takes, and what a plan costs when it isn't called the cheapest.
- That the solver converges and the search ends, and that the exhaustive stage finishes on the
  tests' small networks.
- That an order isn't called the cheapest when a cheaper one couldn't be solved.
- That a plan is found if the order for no ceilings fits, as long as the calculations converge.
- The message when there's no plan: which route it names, and that it says "No order that fits" only
  when the search ruled them all out.
- Reading the file and the options, including `max`, that a price is used as it's written or
  refused, and which hour gets which value of a list.
- That an hour is given its own name in `Needed for`, over its tables and when there's no plan.
- Which rows the other two tables have, the rows' other cells, the layout, and how numbers are
  written. Every printed figure is compared with the model on generated networks, and with a
  solution in awk on one of 500 trunks, plain, with ceilings and with hours.

The proofs that rest on the assumption have tests that don't. Modules are taken out of plans for up
to 40 trunks, for heavy traffic, with the exchanges cut short, and for a sample of the 500 trunks.
The cheapest order is compared with trying every order on up to six trunks, and on 27 that fall into
nine separate parts.
For several hours, it's compared with trying every order on up to three trunks, and `Needed for` is
compared with the model, and with awk for a sample of the 500 trunks.
With ceilings, plans and refusals on up to three trunks are compared with the model's verdict on
every order of up to four modules more on each trunk than the plan for no ceilings.
