# Telephone trunk dimensioning

A command that works out which circuit modules to order for the busy hour, so that every call route
meets its blocking target as cheaply as it can.

    stet build
    tmp/main examples/sverige.txt

That prints the order list, each trunk's offered traffic and blocking for both classes of call, and
each route's chance of blocking, today and with the order installed:

    Order for            Modules  Circuits  SEK each        SEK
    Stockholm-Göteborg         2        60  48000.00   96000.00
    Göteborg-Malmö             3        90  31000.00   93000.00
    Stockholm-Sundsvall        1        30  39000.00   39000.00
    Total                                             228000.00

    Trunk                Installed  Planned  Reserved  Erlangs   Ordinary   Priority
    Stockholm-Göteborg         120      180         4   155.50  0.876886%  0.000000%
    Göteborg-Malmö              60      150         2    97.08  0.000034%  0.000000%
    Stockholm-Sundsvall         60       90         2    60.20  0.015765%  0.000003%
    Sundsvall-Luleå             60       60         2    22.20  0.000000%  0.000000%

    Route     Class     Erlangs       Today    Planned  Target
    sto-göt   ordinary   105.00  18.808373%  0.876886%      1%
    sto-mal   ordinary    48.00  49.090612%  0.876920%      1%
    göt-mal   ordinary    47.00  37.297244%  0.000034%      2%
    sto-sun   ordinary    38.00  12.137554%  0.015765%      1%
    sto-lul   ordinary    21.00  12.137554%  0.015765%      1%
    larm-mal  priority     2.50   0.063070%  0.000000%   0.01%
    larm-lul  priority     1.20   0.004837%  0.000003%   0.01%

    Plan accepted: the calculation converged, and every route meets its target.
    No cheaper order meets every target.

## The network file

It's UTF-8, with a line for each trunk group and each route, in any order. `#` starts a comment.
Give `-` as the file to read standard input.

    trunk north installed=60 reserved=2 module=30 price=39000
    trunk south installed=30 module=30 price=31000.50
    route through via=north,south traffic=42.5 target=1%
    route alarm   via=north       traffic=1.2  target=0.01% class=priority

| Field | Meaning |
|-|-|
| `installed` | The circuits that the trunk has today, including the reserved ones. |
| `reserved` | An ordinary call is let in only while more circuits than this are free. 0 if left out. |
| `module`, `price` | The circuits in one module, and what it costs in kronor. |
| `via` | The trunks on each of which a call needs a circuit. |
| `traffic` | The erlangs offered in the busy hour, with a decimal point and not a comma. |
| `target` | The highest chance of blocking that the route may have. The `%` is required. |
| `class` | `priority` calls may take any free circuit. `ordinary` if left out. |

## How it plans

Blocking comes from the Erlang fixed point, the usual approximation that treats trunks as blocking
independently. Starting from the fewest modules that each trunk could get by with, the command adds
the best buy until every route is within target, exchanges modules between neighboring trunks, and
trims what can be spared. It then goes through the orders that might still be cheaper. On a small
network that finishes, and the last line says that none is. On a large one it stops early, and says
that a cheaper order may exist. 500 trunks and 5,000 routes take 2 to 10 seconds.

| Option | Default | Meaning |
|-|-|-|
| `--effort N` | 300 | How long that last stage may go on. 300 is about a second, and 0 skips it. |
| `--max-iterations N` | 10000 | When to give up on solving the fixed point. |

The exit code is 0 for an accepted plan, 1 if the calculation didn't converge (no plan is printed),
2 for bad input, and 3 if the output couldn't be written.

## What's proved and what's tested

Proved, for every input:
- In a plan, each trunk has its installed circuits plus a whole number of modules, and never fewer
  than are installed.
- The admission rule lets an ordinary call in exactly when that leaves the whole reserve free. On a
  trunk with only reserved circuits, every state that is counted turns ordinary calls away.

Checked on every run, with a proof that no plan can be made without passing the check:
- The calculation converged: each trunk's blocking is within 1e-12 of what its thinned traffic gives.
- Each route's calculated blocking is at most its own target.

Only tested:
- The blocking figures themselves, including the thinning and the effect of a reserve. They're
  compared with the Erlang B table, cases worked by hand, and a separate plain model.
- That a plan is found, that none of its modules can be left out, and that no order is cheaper when
  the report says so. The last is compared with trying every order on small networks.
- Reading the file, and printing the plan.
