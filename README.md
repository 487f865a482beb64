# Telephone trunk dimensioning

This command tells a switching engineer how many more circuits to order for a telephone network, so
that few enough calls are blocked in the busiest hour, and at as low a cost as it can find.

- A **trunk**, or trunk group, is a bundle of circuits between two exchanges. A circuit carries one
  call at a time.
- A **route** is a fixed path over one or more trunks. A call on it needs a circuit on each of them.
  If any of them has none for it, the call is **blocked**, and is lost. Each route has a **target**,
  which is the highest chance of blocking that it may have.
- A **module** is the number of circuits that are bought at a time for a trunk, such as 30. An
  **order** says how many modules to add to each trunk, and a **plan** is an order that has been
  checked against every target.
- An **erlang** measures traffic. One erlang would keep one circuit busy for the whole hour, as 20
  calls of three minutes each do.

A trunk can also reserve its last few free circuits for priority calls, such as alarms.

## Running it

You describe the network in a text file. This one is examples/sverige.txt:

    # The busy hour between five exchanges. A module of 30 circuits is one E1 line.
    trunk Stockholm-Göteborg  installed=120 reserved=4 module=30 price=48000
    trunk Göteborg-Malmö      installed=60  reserved=2 module=30 price=31000
    trunk Stockholm-Sundsvall installed=60  reserved=2 module=30 price=39000
    trunk Sundsvall-Luleå     installed=60  reserved=2 module=30 price=56000

    route sto-göt  via=Stockholm-Göteborg                  traffic=105 target=1%
    route sto-mal  via=Stockholm-Göteborg,Göteborg-Malmö   traffic=48  target=1%
    route göt-mal  via=Göteborg-Malmö                      traffic=47  target=2%
    route sto-sun  via=Stockholm-Sundsvall                 traffic=38  target=1%
    route sto-lul  via=Stockholm-Sundsvall,Sundsvall-Luleå traffic=21  target=1%
    route larm-mal via=Göteborg-Malmö,Stockholm-Göteborg   traffic=2.5 target=0.01% class=priority
    route larm-lul via=Sundsvall-Luleå,Stockholm-Sundsvall traffic=1.2 target=0.01% class=priority

From the top of the project, build the command and give it that file:

    stet build
    tmp/main examples/sverige.txt

It prints this report:

    Order for            Modules  Circuits  SEK each        SEK
    Stockholm-Göteborg         2        60  48000.00   96000.00
    Göteborg-Malmö             3        90  31000.00   93000.00
    Stockholm-Sundsvall        1        30  39000.00   39000.00
    Total                                             228000.00

    Trunk                Installed  Planned  Reserved  Erlangs   Ordinary   Priority
    Stockholm-Göteborg         120      180         4   155.50  0.876886%  0.000000%
    Göteborg-Malmö              60      150         2    97.08  0.000034%  0.000000%
    Stockholm-Sundsvall         60       90         2    60.20  0.015765%  0.000003%
    Sundsvall-Luleå             60       60         2    22.20  0.000000%  0.000000%

    Route     Class     Erlangs       Today    Planned  Target
    sto-göt   ordinary   105.00  18.808373%  0.876886%      1%
    sto-mal   ordinary    48.00  49.090612%  0.876920%      1%
    göt-mal   ordinary    47.00  37.297244%  0.000034%      2%
    sto-sun   ordinary    38.00  12.137554%  0.015765%      1%
    sto-lul   ordinary    21.00  12.137554%  0.015765%      1%
    larm-mal  priority     2.50   0.063070%  0.000000%   0.01%
    larm-lul  priority     1.20   0.004837%  0.000003%   0.01%

    Plan accepted: the calculation converged, and every route meets its target.
    No cheaper order meets every target.

## Reading the report

The first table is the order list, with a row for each trunk that gets modules. `Modules` is how
many to buy, and `Circuits` is how many circuits they add. `SEK each` is the price of one module in
kronor, and `SEK` is what the row costs. If the installed circuits are enough, the report says
"Nothing to order" instead.

The second table shows each trunk once the order is installed.

| Column | Meaning |
|-|-|
| `Installed` | The circuits that the trunk has today. |
| `Planned` | The circuits that it has with the order. |
| `Reserved` | How many of its last free circuits only priority calls may take. |
| `Erlangs` | The traffic that reaches it, which leaves out the calls that other trunks block. |
| `Ordinary`, `Priority` | The chance that it blocks a call of that class. |

The third table shows each route.

| Column | Meaning |
|-|-|
| `Class` | Whether its calls are ordinary or have priority. |
| `Erlangs` | The traffic that callers offer it. |
| `Today` | Its chance of blocking with the installed circuits. |
| `Planned` | Its chance of blocking with the order. |
| `Target` | The highest chance of blocking that it may have. |

The figures come from a calculation that is repeated until they stop changing, and it's then said to
have converged. A `?` under `Today` means that it didn't converge for today's circuits, which can
happen when they're badly overloaded. The plan still stands. To get the figure, run the command
again with more iterations, such as `--max-iterations 100000`.

The report ends with one of two lines:
- "No cheaper order meets every target." means that the command ruled out every cheaper order.
- "No single module can be trimmed. More --effort or --max-iterations may find a cheaper order."
  means that the plan needs each of its modules, but a different order might cost less. That's usual
  on a large network.

## Options and exit codes

| Option | Default | Meaning |
|-|-|-|
| `--effort N` | 300 | How long to go through the orders that might be cheaper. 300 is about a second for each hour, and 0 skips it. Above 300, it also gives the exchanging of modules and the work on full trunks that much longer. |
| `--max-iterations N` | 10000 | How many times to repeat one hour's calculation before giving up on it. |

The exit code is 0 for an accepted plan. It's 1 if there's no plan, because the calculation didn't
converge or no order was found that fits, and the message then names the hour if there are any. It's
2 for bad input, and 3 if the report couldn't be written. A closed pipe ends the command quietly,
with 141.

## The network file

The file is UTF-8, with a line for each trunk group and each route, in any order. `#` starts a
comment. Give `-` as the file to read standard input.

    trunk north installed=60 reserved=2 module=30 price=39000
    trunk south installed=30 module=30 price=31000.50 max=90
    route through via=north,south traffic=42.5 target=1%
    route alarm   via=north       traffic=1.2  target=0.01% class=priority

| Field | Meaning |
|-|-|
| `installed` | The circuits that the trunk has today, including the reserved ones. |
| `reserved` | An ordinary call is let in only while more circuits than this are free. It's 0 if left out. |
| `max` | The most circuits that the trunk can have in all, counting the installed and reserved ones. There's no ceiling if it's left out. |
| `module`, `price` | The circuits in one module, and what it costs in kronor. A price has at most two digits after its point, so `1.500` is refused. |
| `via` | The trunks on each of which a call needs a circuit. |
| `traffic` | The erlangs offered in the busy hour, with a decimal point and not a comma. |
| `target` | The highest chance of blocking that the route may have. The `%` is required. |
| `class` | `priority` calls may take any free circuit. A route is `ordinary` if this is left out. |

Rounding can't always settle a tie, so a route meets its target if its chance of blocking is over
by no more than a margin of 1e-12. That's a ten-thousandth of the report's last digit.

## A ceiling on a trunk

`max` is a whole number up to 4294967295, and can't be below `installed`. It's the same in every
hour. A trunk may be planned exactly up to it, and a module that would go past it is never ordered.
With `installed=30 module=30`, `max=89` leaves room for one module, `max=90` for two, and `max=30`
for none. When a trunk is full, the command goes on with the others, even where they cost more. "No
cheaper order" speaks only of orders that fit.

If it finds no order that fits and meets every target, it prints no plan, and names a route and any
hour:

    trunks: no plan: the search reached max with route through still over its target. No order that fits meets every target.

Unless every order was ruled out, that last sentence is "More --effort or --max-iterations may find
an order that fits." If the route only missed in a calculation that didn't converge, the message
then says just that it didn't converge.

## Several busy hours

For one order that serves several hours, declare each with a line `hour NAME`, anywhere in the file.
The name can't have a colon. `traffic`, `target` and `reserved` then each take one value for all
hours, or a list that names every hour exactly once, in any order, such as
`target=day:1%,evening:2%`. This is examples/day-and-evening.txt:

    hour day
    hour evening

    trunk north installed=30 module=30 price=39000
    trunk south installed=30 module=30 price=31000

    route through via=north,south traffic=day:11,evening:14 target=5%
    route up      via=north       traffic=day:8,evening:19  target=2%
    route down    via=south       traffic=day:36,evening:22 target=1%

Each hour is solved by itself on the same circuits, and has to converge and meet its own targets.
The report has one order list, and then the hours in the order declared:

    Order for  Modules  Circuits  SEK each        SEK  Needed for
    north            1        30  39000.00   39000.00  evening
    south            2        60  31000.00   62000.00  day
    Total                                   101000.00

    Hour day

    Trunk  Installed  Planned  Reserved  Erlangs   Ordinary   Priority
    north         30       60         0    19.00  0.000000%  0.000000%
    south         30       90         0    47.00  0.000001%  0.000001%

    Route    Class     Erlangs       Today    Planned  Target
    through  ordinary    11.00  39.160381%  0.000001%      5%
    up       ordinary     8.00   0.016174%  0.000000%      2%
    down     ordinary    36.00  39.150539%  0.000001%      1%

    Hour evening

    Trunk  Installed  Planned  Reserved  Erlangs   Ordinary   Priority
    north         30       60         0    33.00  0.000723%  0.000723%
    south         30       90         0    36.00  0.000000%  0.000000%

    Route    Class     Erlangs       Today    Planned  Target
    through  ordinary    14.00  31.192414%  0.000723%      5%
    up       ordinary    19.00  13.481472%  0.000723%      2%
    down     ordinary    22.00  20.470692%  0.000000%      1%

    Plan accepted: the calculation converged, and every route meets its target.
    No cheaper order meets every target.

`Needed for` names the hours that would miss a target, or not converge, with one module fewer on
that trunk and the rest of the order unchanged.

Several hours take about as long as that many separate runs.

## How it plans

Blocking comes from the Erlang fixed point, the usual approximation that treats trunks as blocking
independently. The search for an order has these stages, which src/search.stet runs in turn. Each
looks at all the hours together.

1. It starts from the fewest modules that each trunk could get by with (src/bounds.stet).
2. It adds the best buy until every route is within its target (src/adding.stet).
3. It exchanges modules between neighboring trunks, and trims what can be spared
   (src/refining.stet). Exchanging stops after a set amount of work, but trimming always goes on
   until no module can be spared.
4. It goes through the orders that might still be cheaper (src/exhaustive.stet). On a small network
   that usually finishes, and the last line says that none is. Otherwise it stops early, and says
   that a cheaper order may exist.

Adding can get stuck on full trunks. The command then takes modules off their neighbors, so that
less traffic reaches them, for up to about ten seconds' work (src/relief.stet). Failing that, it
goes through the orders that fit, and last it tries the order that it would give with no ceilings.
Each of those gets the whole `--effort` again. It can still miss an order that fits when the
ceilings leave almost no room, even on three trunks, and then says that one may yet be found.

## How long it takes

These were measured on four cores, with no options. At its slowest, the same shared machine took
about half as long again. slow/times.sh builds and times the main ones.

Two of the networks have 500 trunks and 5,000 routes of 1 to 37 erlangs each. In the national
network, the routes are spread evenly, most targets are 1%, and a module has 30 circuits. In the
network with a core, every route goes over one of ten central trunks, the targets are 5%, and a
module has one circuit.

| Network | Seconds |
|-|-:|
| The national network | 2 |
| The national network with 3 hours, or with 24 | 6, 43 |
| The national network with 20 times the traffic | 11 |
| The national network with modules of one circuit, and with 20 times the traffic too | 7, 26 |
| The national network with modules of one circuit, and every fifth trunk capped a circuit under its plan, which is refused | 17 |
| The network with a core | 15 |
| That one, or the national one with 20 times the traffic, with every second trunk capped at its plan or a circuit under | 17 to 34 |
| 2,000 trunks and 20,000 routes, with modules of 30 circuits, or of one | 8, 41 |
| Six trunks with a route of 20,000 erlangs at 5% | 2 |
| Five trunks with a route at 10% of 50,000 erlangs, 200,000 or a million | 5, 10, 44 |

To be sure that no module is spare, the command solves the whole network once for each trunk, and
again whenever that finds one. So some networks stay slow:
- Thousands of trunks are slow, and twice as many take up to four times as long.
- Hundreds of trunks with both heavy routes and lenient targets converge slowly. The network with a
  core and 20 times the traffic takes four minutes.
- Routes of a million erlangs or more with lenient targets are slow even on a few trunks.
- Many hours make any of these slower still, and tight ceilings can double or triple the time.

## What's proved and what's tested

A rule that is proved holds for every input, and one that is tested has only been tried on some.

### In short

You can rely on these rules for any plan that is printed.

- It only adds whole modules, and never removes an installed circuit. That is proved.
- Its calculation converged, every route is within its target and the margin in every hour, and no
  trunk is over its `max`. That is checked on every run, and it's proved that no plan skips the
  check.
- Its figures follow Erlang's formulas, in which ordinary calls can't take the reserve, and each
  hour is solved by itself. That is proved of the formulas as a computer rounds them.
- No module can be left out of it, `Needed for` is exact, and "No cheaper order" is true. That is
  proved given two things that are only tested: that more circuits or less traffic never raise a
  trunk's blocking, and that a module on a trunk that already blocks nothing changes no figure.

Reading your file, laying out the report and the time that it takes are only tested. Nothing
promises that a plan is found whenever there is one. Getting no plan shows that there's none only if
the message says "No order that fits meets every target".

The rest of this page gives each rule in full, with its exceptions.

### What the proofs cover

The proofs start from each hour's network as it was read, and say nothing of a run that panics or
never ends. What they say of a plan holds in every hour, with the same order. The claims about
blocking are stated in the formulas of src/textbook.stet, which call none of the code. Those about
which orders would be accepted use the program's own solver, with the same `--max-iterations`.

### Proved for every input

These are about the plan and its figures.
- Each trunk has its installed circuits plus a whole number of modules, and never fewer than are
  installed.
- A trunk's traffic is that of exactly the routes over it, each thinned by its other trunks. Its
  blocking is that of Erlang's chain of states, in which ordinary calls are turned away once only
  the reserve is free. A route's blocking is 1 less the chance of passing every trunk, to within
  1e-15 for each trunk. All of these are formulas in 64-bit floats.
- A route of up to 900 trunks meets its target whenever that formula, on its trunks' calculated
  blocking, puts it on the target or under.
- A trunk blocks ordinary calls at least as often as its unreserved circuits alone would, to within
  2e-12 and about 1e-15 for each reserved circuit. This leaves out a trunk that has more priority
  erlangs than unreserved circuits, or over 1e15 circuits or erlangs. On a trunk with only reserved
  circuits, every state that is counted turns ordinary calls away.
- An hour's figures, today and as planned, are those of solving that hour by itself. For the same
  paths, classes and `--max-iterations`, they depend only on the circuits and on that hour's traffic
  and reserves.

These are about what is printed.
- Apart from the help, only a report is printed, and it's of an accepted plan for the network that
  was read.
- The rows made for the order list are one for each trunk that gets modules, and their total.
- An order's row is given the plan's modules, circuits and cost. A trunk's row is given its planned
  circuits, thinned traffic and blocking, and a route's row its blocking today and as planned. A
  figure for today comes from a converged solution for the installed circuits.
- An hour that `Needed for` leaves out would converge and meet its targets with one module fewer on
  that trunk. The hours that it has come once each, in the order declared.
- The report ends by saying that no order is cheaper only if the search ruled them all out.

These are about how a run ends.
- On a file with no `max`, the search gives up only if some order seems to meet every target, but
  its calculation doesn't converge. It picks the first hour that doesn't converge for that order.
  This relies on a check, made on every run, that such a file never runs out of room.
- The exit code is 0 only after the whole report or the help, and 1 only if the search gave up.

### Checked on every run

It's proved that no plan is printed without passing these checks.
- The calculation converged: each trunk's blocking is between 0 and 1, and within 1e-12 of what the
  formulas give for its thinned traffic.
- Each route's calculated blocking is at most its own target and the margin. So is the formula's,
  apart from rounding.
- No trunk has more circuits than its `max`. That check refuses no order that fits.
- `Needed for` has at least one hour for each trunk that gets modules.

### Proved on one assumption

These assume that more circuits or less traffic never raise a trunk's blocking by over 3e-12.
- No single module of a plan can be left out, with the rest still accepted in every hour.
- An hour that `Needed for` has would miss a target, or not converge, with one module fewer.
- When the report says that no cheaper order meets every target, no cheaper one that fits would be
  accepted. When the search rules out every order that fits, none would be accepted. Both leave out
  orders with an idle module, which is one whose trunk would block no call in any hour without it.

The same rules have tests that don't make the assumption. "The model" here is src/model.tests, a
slow and plain version of the calculation that shares no code with it.
- Modules are taken out of plans for up to 40 trunks, for heavy traffic, with the exchanging cut
  short, and for a sample of the national network's trunks.
- The cheapest order is compared with trying every order on up to six trunks, and on 27 that fall
  into nine separate parts. For several hours, that's done on up to three trunks.
- `Needed for` is compared with the model, and with a solution in awk for a sample of the national
  network's trunks.
- With ceilings, plans and refusals on up to three trunks are compared with the model's verdict on
  every order of up to four modules more on each trunk than the plan for no ceilings.

### Only tested

These are about the calculation.
- More circuits or less traffic never raise blocking. That's tried on small trunks, and on random
  ones of up to 4e9 erlangs.
- An idle module changes no figure, so an order with one is never the cheapest.
- The reserve doesn't help ordinary calls where priority calls alone would fill the rest.
- The formulas in floats are close to the true figures. They're compared with the Erlang B table,
  cases worked by hand, and the model.
- The calculated blocking is close enough to the true one for a route that is exactly on its target
  to meet it. That's tried on up to four trunks whose true figures are known exactly.

These are about the search.
- The solver converges, the search ends, and going through every cheaper order finishes on the
  tests' small networks.
- An order isn't called the cheapest when a cheaper one couldn't be solved.
- A plan is found if the order for no ceilings fits, as long as the calculations converge.
- Only tests show how long a run takes, and what a plan costs when it isn't called the cheapest.

These are about reading and printing.
- The file and the options are read correctly. That includes `max`, that a price is used as it's
  written or refused, and which hour gets which value of a list.
- When there's no plan, the message names the right route, and says "No order that fits" only when
  the search ruled them all out.
- An hour is given its own name in `Needed for`, over its tables and when there's no plan.
- The tables of trunks and routes have the right rows. The cells that aren't named above, the layout
  and the way that numbers are written are right too. Every printed figure is compared with the
  model on generated networks, and with the solution in awk on the national network, plain, with
  ceilings and with hours.
