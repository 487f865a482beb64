// The command's plans and refusals for trunks that have a `max`.
import server/scenarios
import /src/main { expect_no_plan, expect_report, run_on }

test "a trunk is planned exactly up to its max" with scenarios {
  file = """
    trunk north installed=60 module=30 price=39000 max=4294967295
    trunk south installed=30 module=30 price=31000 max=90
    route through via=north,south traffic=20 target=1%
    route up via=north traffic=25 target=2%
    route down via=south traffic=25.5 target=2%
    """
  report = """
    Order for  Modules  Circuits  SEK each       SEK
    south            2        60  31000.00  62000.00
    Total                                   62000.00

    Trunk  Installed  Planned  Reserved  Erlangs   Ordinary   Priority
    north         60       60         0    45.00  0.543418%  0.543418%
    south         30       90         0    45.39  0.000000%  0.000000%

    Route    Class     Erlangs       Today    Planned  Target
    through  ordinary    20.00  37.362264%  0.543419%      1%
    up       ordinary    25.00   0.017519%  0.543418%      2%
    down     ordinary    25.50  37.351288%  0.000000%      2%

    Plan accepted: the calculation converged, and every route meets its target.
    No cheaper order meets every target.

    """
  expect_report(file, report)
}

test "a module that would go past max gives way to a dearer one" with scenarios {
  file = """
    trunk north installed=60 module=30 price=39000
    trunk south installed=30 module=30 price=31000 max=89
    route through via=north,south traffic=20 target=1%
    route up via=north traffic=25 target=2%
    route down via=south traffic=25.5 target=2%
    """
  report = """
    Order for  Modules  Circuits  SEK each       SEK
    north            1        30  39000.00  39000.00
    south            1        30  31000.00  31000.00
    Total                                   70000.00

    Trunk  Installed  Planned  Reserved  Erlangs   Ordinary   Priority
    north         60       90         0    44.87  0.000000%  0.000000%
    south         30       60         0    45.50  0.641511%  0.641511%

    Route    Class     Erlangs       Today    Planned  Target
    through  ordinary    20.00  37.362264%  0.641512%      1%
    up       ordinary    25.00   0.017519%  0.000000%      2%
    down     ordinary    25.50  37.351288%  0.641511%      2%

    Plan accepted: the calculation converged, and every route meets its target.
    No cheaper order meets every target.

    """
  expect_report(file, report)
}

test "a trunk whose max is what it has gets nothing" with scenarios {
  file = """
    trunk cable installed=20 module=2 price=9000
    trunk radio installed=31 reserved=1 max=31 module=1 price=1000
    trunk unused installed=0 max=0 module=30 price=500
    route island via=cable,radio traffic=19.5 target=1%
    route alarm via=radio traffic=0.5 target=0.1% class=priority
    """
  report = """
    Order for  Modules  Circuits  SEK each       SEK
    cable            7        14   9000.00  63000.00
    Total                                   63000.00

    Trunk   Installed  Planned  Reserved  Erlangs     Ordinary     Priority
    cable          20       34         0    19.33    0.073856%    0.073856%
    radio          31       31         1    19.99    0.852999%    0.013540%
    unused          0        0         0     0.00  100.000000%  100.000000%

    Route   Class     Erlangs       Today    Planned  Target
    island  ordinary    19.50  14.682314%  0.926225%      1%
    alarm   priority     0.50   0.002334%  0.013540%    0.1%

    Plan accepted: the calculation converged, and every route meets its target.
    No cheaper order meets every target.

    """
  expect_report(file, report)
}

test "max counts the reserved circuits" with scenarios {
  file = """
    trunk a installed=20 reserved=2 module=1 price=1000 max=32
    trunk b installed=20 module=1 price=7300
    trunk c installed=24 module=4 price=9100 max=40
    route long via=a,b,c traffic=20 target=1.5%
    """
  report = """
    Order for  Modules  Circuits  SEK each        SEK
    a               12        12   1000.00   12000.00
    b               12        12   7300.00   87600.00
    c                2         8   9100.00   18200.00
    Total                                   117800.00

    Trunk  Installed  Planned  Reserved  Erlangs   Ordinary   Priority
    a             20       32         2    19.88  0.796040%  0.000000%
    b             20       32         0    19.78  0.295832%  0.295832%
    c             24       32         0    19.78  0.295832%  0.295832%

    Route  Class     Erlangs       Today    Planned  Target
    long   ordinary    20.00  24.316409%  1.382126%    1.5%

    Plan accepted: the calculation converged, and every route meets its target.
    No cheaper order meets every target.

    """
  expect_report(file, report)
}

test "max is the same in every hour" with scenarios {
  file = """
    hour day
    hour evening
    trunk north installed=60 module=30 price=39000
    trunk south installed=30 module=30 price=31000 max=60
    route through via=north,south traffic=20 target=1%
    route up via=north traffic=day:25,evening:10 target=2%
    route down via=south traffic=day:25.5,evening:26 target=2%
    """
  report = """
    Order for  Modules  Circuits  SEK each       SEK  Needed for
    north            1        30  39000.00  39000.00  day
    south            1        30  31000.00  31000.00  day,evening
    Total                                   70000.00

    Hour day

    Trunk  Installed  Planned  Reserved  Erlangs   Ordinary   Priority
    north         60       90         0    44.87  0.000000%  0.000000%
    south         30       60         0    45.50  0.641511%  0.641511%

    Route    Class     Erlangs       Today    Planned  Target
    through  ordinary    20.00  37.362264%  0.641512%      1%
    up       ordinary    25.00   0.017519%  0.000000%      2%
    down     ordinary    25.50  37.351288%  0.641511%      2%

    Hour evening

    Trunk  Installed  Planned  Reserved  Erlangs   Ordinary   Priority
    north         60       90         0    29.85  0.000000%  0.000000%
    south         30       60         0    46.00  0.752236%  0.752236%

    Route    Class     Erlangs       Today    Planned  Target
    through  ordinary    20.00  37.964829%  0.752236%      1%
    up       ordinary    10.00   0.000000%  0.000000%      2%
    down     ordinary    26.00  37.964829%  0.752236%      2%

    Plan accepted: the calculation converged, and every route meets its target.
    No cheaper order meets every target.

    """
  expect_report(file, report)
}

test "a cheap trunk is left small, so that a full one isn't swamped" with scenarios {
  file = """
    trunk full installed=30 max=30 module=30 price=1000
    trunk cheap installed=10 module=30 price=1000
    trunk dear installed=10 module=30 price=90000
    route local via=full traffic=11 target=1%
    route feeding via=cheap,full traffic=10 target=40%
    route across via=cheap,dear traffic=0.1 target=30%
    route other via=dear traffic=10 target=40%
    """
  report = """
    Order for  Modules  Circuits  SEK each       SEK
    dear             1        30  90000.00  90000.00
    Total                                   90000.00

    Trunk  Installed  Planned  Reserved  Erlangs    Ordinary    Priority
    full          30       30         0    18.83   0.443004%   0.443004%
    cheap         10       10         0    10.06  21.714439%  21.714439%
    dear          10       40         0    10.08   0.000000%   0.000000%

    Route    Class     Erlangs       Today     Planned  Target
    local    ordinary    11.00   0.445699%   0.443004%      1%
    feeding  ordinary    10.00  21.962274%  22.061247%     40%
    across   ordinary     0.10  38.715902%  21.714439%     30%
    other    ordinary    10.00  21.818640%   0.000000%     40%

    Plan accepted: the calculation converged, and every route meets its target.
    No cheaper order meets every target.

    """
  expect_report(file, report)
}

const cramped = """
  trunk a installed=30 max=30 module=30 price=1
  trunk b installed=30 max=59 module=30 price=1
  route easy via=a traffic=0 target=100%
  route hard via=a,b traffic=20 target=1.55%
  """

test "prints no plan if no order fits, and names the route" with scenarios {
  by_hour = "hour day\nhour evening\n" + cramped.replace("1.55%", "day:2%,evening:1%")
  (options, file, ending) = each(
    ("", "{cramped}", ". No order that fits meets every target."),
    ("", by_hour, " in hour evening. No order that fits meets every target."),
    ("--effort 0", "{cramped}", ". More --effort or --max-iterations may find an order that fits."),
  )
  reason = "the search reached max with route hard still over its target{ending}"
  expect_no_plan(file, reason, options)
}

test "with no effort, it says that an order that fits may yet be found" with scenarios {
  file = """
    trunk north installed=30 max=30 module=30 price=39000
    trunk south installed=30 max=59 module=30 price=31000
    route through via=north,south traffic=20 target=1.55%
    """
  reason = "the search reached max with route through still over its target. "
    + "More --effort or --max-iterations may find an order that fits."
  expect_no_plan(file, reason, "--effort 0")
}

test "doesn't blame max for a miss in a calculation that didn't converge" with scenarios {
  file = cramped.replace("1.55%", "1.57%")
  reason = "the calculation didn't converge with --max-iterations 1"
  expect_no_plan(file, reason, "--max-iterations 1")
  expect run_on(file).exit_code == 0
}
